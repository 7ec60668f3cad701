// What a stroke on the stone's board does. These choices are no part of a design.
import ./rules/wheel { Repeats }

pub table Tool | label: Str {
  draw         | "Draw"
  add          | "Add"
  remove       | "Remove"
}

pub var tool = Tool.draw
pub var copies: Repeats = 1

pub fn choose(tool: Tool) { @tool = tool }
pub fn set_copies(copies: Repeats) { @copies = copies }
