// The page as a whole, and the door as it rolls in the scene.
import test_tabs { BrowserTab, css, open_blank_tab, open_tab, wait }
import ./driving { open_with, slider }
import ./reading { corners, numbers, posed_rim }
import ./rules/path
import ./rules/point { Point }

with test_tabs

// The axle is on the level line, and the stone that's drawn touches the drawn track right below it.
fn expect_resting_on_track(tab: BrowserTab) {
  [x, y, _] = numbers(tab, "#scene .door", "transform") else panic("an odd transform")
  expect y == 0.0
  (axle, down) = (Point { x }, Point { y: 1.0 })
  stone = path.first_hit(path.edges(path.closed(posed_rim(tab))), axle, down) else panic("no stone")
  ground =
    path.first_hit(path.edges(corners(tab, "#scene .surface")), axle, down) else panic("no ground")
  expect stone.is_near(ground, 0.1)
}

// The whole way is 6.6 times a radius of 108.
const whole_way = 712.8

fn axle_x(tab: BrowserTab) -> F64 { numbers(tab, "#scene .door", "transform")[0] }

test "the door rolls open by itself, on its track and with its axle level" {
  tab = open_tab("/")
  tab.set_frame_rate(10)
  for second in 1..=7 {
    wait(1s)
    expect axle_x(tab).is_near(whole_way * F64(second) / 8.0, 12.0)
    expect_resting_on_track(tab)
  }

  wait(2s)
  expect axle_x(tab) == whole_way
}

test "the door can be paused, rolled on and rolled shut" {
  tab = open_tab("/")
  tab.set_frame_rate(10)
  wait(2s)
  tab.click("Pause")
  paused_at = axle_x(tab)
  wait(2s)
  expect axle_x(tab) == paused_at
  tab.click("Roll it open")
  wait(7s)
  tab.click("Roll it shut")
  wait(9s)
  expect axle_x(tab) == 0.0 and tab.texts(css(".turns")) == ["0.00 turns"]
}

test "the slider stops the door where it says" {
  tab = open_tab("/")
  tab.type(slider, "250")
  wait(1s)
  expect axle_x(tab) == 178.2
  expect_resting_on_track(tab)
}

test "the shut door covers the cave mouth" {
  tab = open_tab("/")
  tab.type(slider, "500")
  tab.type(slider, "0")
  stone = path.edges(path.closed(posed_rim(tab)))
  expect corners(tab, "#scene .mouth").all(corner => path.surrounds(stone, corner))
}

test "the door can be pushed, but only while the pointer is down" {
  tab = open_tab("/")
  tab.type(slider, "500")
  tab.point_at(css("#scene"), 300.0, 100.0)
  tab.pointer_down()
  tab.point_at(css("#scene"), 400.0, 100.0)
  tab.pointer_up()
  tab.point_at(css("#scene"), 700.0, 100.0)
  expect axle_x(tab).is_near(whole_way / 2.0 + 100.0, 2.0)
}

test "for someone who wants less motion, the door starts open and still" {
  tab = open_blank_tab()
  tab.set_reduced_motion(true)
  tab.visit("/")
  expect axle_x(tab) == whole_way and tab.is_visible("Roll it shut")
}

test "the border repeats the track's bumps, and its tiles join" {
  tab = open_tab("/")
  tab.click("Square")

  // At a longest radius of 17, a repeat is 21.2 long and 12 to 17 deep. Three of them fill a tile.
  expect numbers(tab, "#frieze", "width") == [64.0]
  outline = corners(tab, "#border .lower")
  ground = path.edges(outline[..outline.size - 1])
  depths = List.filled_by(7, i => {
    depth = path.first_hit(ground, Point { x: 64.0 * F64(i) / 6.0 }, Point { y: 1.0 })
    (depth else panic("a gap")).round().to_int_clamped()
  })

  expect depths == [12, 17, 12, 17, 12, 17, 12]
}

test "the page fits a phone, where the scene follows the door" {
  tab = open_tab("/")
  tab.resize(360, 740)
  tab.click("Moon")
  expect not tab.overflows_horizontally(css("html"))
  for step in ["1000", "500", "0"] {
    tab.type(slider, step)
    [left, _, width, _] = numbers(tab, "#scene", "viewBox") else panic("an odd viewBox")
    expect width == 520.0 and left + 108.0 <= axle_x(tab) <= left + width - 108.0
  }
}

test "the example in README.md runs as it's shown" {
  tab = open_with(["Triangle"])
  expect tab.texts(css("output")) == ["3 repeats to a turn"]
  expect tab.texts(css("dd")) == ["6.91 m", "2.30 m", "0.88–1.75 m"]
  expect tab.is_visible("Digs into the track at 2 places in each repeat.")
  tab.click("Chisel it clear")
  expect tab.is_visible("Chiseled away 1% of the stone.") and tab.count(css(".flags")) == 0
  expect tab.texts(css("dd"))[0] == "6.88 m"
  tab.click("Cutting plan")
  expect tab.downloads().map(file => file.name) == ["wheel-and-road.svg"]
}

test "nothing that's pressed at random makes the page panic" {
  set_time_limit(120s)
  tab = open_tab("/")
  tab.set_frame_rate(2)
  tab.run_random_steps(80)
}
