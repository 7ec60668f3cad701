import ../rules/wheel { most_repeats }
import ../tools { Tool }

pub view ToolPicker() {
  <div class="tools">
    <div class="segmented" role="group" aria-label="Tool">
      for tool in Tool.all key tool.name {
        <button aria-pressed={tools.tool == tool} on.click={tools.choose(tool)}>
          {tool.label}
        </button>
      }
    </div>
    <label>
      "Copies"
      <select value={tools.copies} on.change={tools.set_copies(value)}>
        for count in 1..=most_repeats { <option value={count}>{count}</option> }
      </select>
    </label>
  </div>
}
