import test_tabs { open_tab }
import ../reading { lines_in, numbers, numbers_in, starts }
import ../rules/door { door_of }
import ../rules/helpers { fingerprint }
import ../rules/path
import ../rules/point { Point }
import ../rules/presets { Preset }
import ../rules/samples { jagged, wheel_of }
import ../rules/shape { stone_shape }
import ../rules/wheel { Wheel }

// What comes between the first `before` and the next `after`.
fn between(plan: Str, before: Str, after: Str) -> Text {
  (_, rest) = plan.cut_text(before)
  (rest else panic("the plan has no {before}")).cut_text(after).0
}

fn lines_of(plan: Str, id: Str) -> List<List<Point>> {
  lines_in(between(plan, "id=\"{id}\" d=\"", `"`))
}

fn flags_of(plan: Str) -> List<Point> { lines_of(plan, "flags").map(flag => flag[0]) }

test "the cutting plan has the stone and one turn of its track, at the same scale" with test_tabs {
  tab = open_tab("/")
  tab.click("Square")
  tab.click("Cutting plan")
  [file] = tab.downloads() else panic("not one download")
  plan = file.text()
  expect file.name == "wheel-and-road.svg"

  // The track is 872.5 long and 123.74 × √2 deep at most. Its base is 40, and each margin is 20.
  expect plan.contains(`viewBox="0 0 913 625"`) and plan.contains(`width="228.25mm"`)
  expect plan.contains(`id="stone" d="M0 123.74L`) and plan.contains("L123.74 123.74L")
  expect plan.contains(`id="track" d="M0 123.74L`) and plan.contains(" 123.74V214.99H0Z")
}

// A fingerprint changes if any character of the plan does.
test "the square's plan is just this one, with no marks and no warning" {
  expect fingerprint(cutting_plan(door_of(Preset.square.shape()))) == "ba23b010"
}

test "a dig adds only its marks, the warning and the warning's strip to the triangle's plan" {
  plan = cutting_plan(door_of(Preset.triangle.shape()))
  marks = "<g stroke-linecap" + between(plan, "<g stroke-linecap", "</g>") + "</g>"
  warning = "<text" + between(plan, "<text", "</text>") + "</text>"
  bare = plan.replace(marks, "").replace(warning, "")
  expect fingerprint(bare.replace(` 662"`, ` 625"`).replace("165.5mm", "156.25mm")) == "44e88ccf"
}

test "the triangle's plan has the page's flags and count, until it's chiseled" with test_tabs {
  tab = open_tab("/")
  tab.click("Triangle")
  tab.click("Cutting plan")
  plan = tab.downloads()[0].text()
  expect plan.contains(">This stone digs into the track at 2 places in each repeat.</text>")

  // Its sides are 87.5 from the axle, so a repeat is 2 × 87.5 × asinh(√3) long.
  flags = flags_of(plan)
  for valley in [115.2, 345.7, 576.2] {
    expect flags.count(flag => valley - 45.0 < flag.x < valley) == 1
    expect flags.count(flag => valley < flag.x < valley + 45.0) == 1
  }

  // Each flies toward its valley, clear of its own wall.
  for flag in between(plan, `id="flags" d="`, `"`).split('M').list()[1..] {
    [x, _, _, pennant, ..] = numbers_in(flag) else panic("an odd flag")
    expect (pennant < 0.0) == (x % 230.5 > 115.2)
  }

  board_width = numbers(tab, "#track-board .axle-line", "d")[2]
  shown = starts(tab, "#track-board .flags")
    .filter(flag => 0.0 <= flag.x < board_width)
    .map(flag => flag * (691.4 / board_width))
  expect flags.size == 6 and shown.size == 6
  expect shown.all(foot => flags.any(flag => flag.distance_to(foot) < 0.1))

  tab.click("Chisel it clear")
  tab.click("Cutting plan")
  cured = tab.downloads().last()?.text() else panic("no download")
  for sign in [flag_red, gouge_red, "flags", "gouges", "digs"] {
    expect plan.contains(sign) and not cured.contains(sign)
  }
}

fn door_with(wheel: Wheel) -> Door {
  door_of(stone_shape(wheel.rim().map(tip => tip * 1.01), Point {}))
}

test "a dig that runs over the end of the turn is red at both ends, and has one flag" {
  // The notch that's straight below the axle stands on a spike of track.
  door = door_with(wheel_of(angle => min(150.0, 60.0 + 900.0 * min(angle, 6.2832 - angle))))
  plan = cutting_plan(door)
  gouges = lines_of(plan, "gouges")
  expect gouges.size == door.digs.size + 1 and flags_of(plan).size == door.digs.size
  expect gouges.any(gouge => gouge.size > 1 and gouge[0].x == 0.0)
  expect gouges.any(gouge => {
    gouge.size > 1 and gouge[gouge.size - 1].x.is_near(door.turn_length(), 0.01)
  })

  expect_as_on_page(door)
}

// The page copies the first repeat's digs all along the track, and flags the middle of each.
fn expect_as_on_page(door: Door) {
  plan = cutting_plan(door)
  if door.digs.is_empty() {
    expect not plan.contains(flag_red)
      and not plan.contains(gouge_red)
      and not plan.contains("<text")
    return
  }

  turn = door.turn_length()
  shown = door.track.repeated(door.digs.map(dig => dig.surface), 0.0, turn)
  gouges = lines_of(plan, "gouges")
  expect_same_places(gouges.flatten(), shown.flatten(), turn)
  expect_same_places(flags_of(plan), shown.map(stretch => stretch[stretch.size / 2]), turn)
  expect flags_of(plan).size == door.digs.size * door.wheel.repeats
  expect plan.contains(" at {door.digs.size} place")

  // No red line jumps from one end of the turn to the other, or over track that's clear.
  longest_step = path.length(door.track.surface(0, 840)) / 100.0 + 5.0
  expect gouges.all(gouge => {
    path.edges(gouge).all(edge => edge.from.distance_to(edge.to) < longest_step)
  })
}

fn expect_same_places(marked: [Point], shown: [Point], turn: F64) {
  expect marked.all(mark => -0.01 < mark.x < turn + 0.01 and is_among(mark, shown))
  expect shown.all(place => not (0.0 <= place.x < turn - 0.01) or is_among(place, marked))
}

fn is_among(point: Point, others: [Point]) -> Bool {
  others.any(other => (other.x - point.x).abs() < 0.01 and (other.y - point.y).abs() < 0.01)
}

test "the plan marks and flags each dig that the page does, and nothing else" (seed: u32) {
  set_time_limit(120s)
  expect_as_on_page(door_with(jagged(seed)))
}

test "the warning has a strip of the sheet to itself, even for the smallest stone" {
  radius = each(10.0, 95.0)
  plan = cutting_plan(door_with(wheel_of(angle => radius / ((angle % 2.0944) - 1.0472).cos())))
  [_, _, width, height] = numbers_in(between(plan, `viewBox="`, `"`)) else panic("an odd viewBox")
  [x, y, size] = numbers_in(between(plan, "<text", ">").replace("-", "")) else panic("an odd text")
  base = 2.0 * (margin + 2.02 * radius) + 2.02 * radius + base_thickness
  expect y - size > base and y + size < height and x + 58.0 * 0.6 * size < width
  expect size * millimeters_per_pixel >= 4.0
}
