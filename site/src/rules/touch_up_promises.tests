// What has to hold of every touch-up, tried on generated ones.
import math { tau }
import random
import ./door { Door, door_of }
import ./helpers { design_of, drawn_stone }
import ./link
import ./loops { loop_joined_where_near, loop_joined_where_touching }
import ./mounting { Refusal }
import ./path
import ./plain_search { expect_cut_away }
import ./point { Point }
import ./presets { Preset }
import ./samples { box_stroke, circle_stroke, filling_the_board, past_the_edge, scribble, tangle }
import ./shape { Shape, is_within_board, on_board, stone_shape }
import ./touch_up { TouchUp, drawn_in_copies, touched_up }
import ./wheel { Repeats }

// A slow model of the rules, on tiles that are 4 pixels wide and cover a little more than the
// board. It's worked out twice, with every tile near a line as stone and with none, and the truth
// has to lie between.
const across = 108
const tile_count: Int = across * across

type Tiles = List<Bool>

fn middle_of(tile: Int) -> Point {
  Point { x: F64(tile % across) - 53.5, y: F64(tile / across) - 53.5 } * 4.0
}

fn tile_at(point: Point) -> Int {
  (point.y / 4.0 + 54.0).to_int_clamped(0, 107) * across
    + (point.x / 4.0 + 54.0).to_int_clamped(0, 107)
}

fn tiles_where(is_wanted: fn(Int) -> Bool) -> Tiles {
  List.filled_by(tile_count, tile => is_wanted(tile))
}

fn inside(corners: [Point]) -> Tiles {
  walls = path.edges(path.closed(corners))
  rows = List.filled_by(across, row => {
    y = middle_of(row * across).y
    walls.filter(wall => min(wall.from.y, wall.to.y) <= y <= max(wall.from.y, wall.to.y))
  })

  tiles_where(tile => path.surrounds(rows[tile / across], middle_of(tile)))
}

fn near_line(corners: [Point]) -> Tiles {
  var is_near = List.filled(tile_count, false)
  for point in path.subdivided(path.closed(corners), 1.0) {
    for (x, y) in [(-1.0, -1.0), (1.0, -1.0), (-1.0, 1.0), (1.0, 1.0)] {
      is_near[tile_at(point + Point { x, y })] = true
    }
  }

  is_near
}

fn reached(start: Int, is_open: Tiles) -> Tiles {
  var found = List.filled(tile_count, false), waiting: List<Int> = [start]
  while waiting.pop() is some(tile) {
    if not (0 <= tile < tile_count) or found[tile] or not is_open[tile] { continue }
    found[tile] = true
    waiting.extend([tile - 1, tile + 1, tile - across, tile + across])
  }

  found
}

fn filled_in(piece: Tiles) -> Tiles {
  water = reached(0, tiles_where(tile => not piece[tile] or middle_of(tile).length() > 290.0))
  water.map(is_wet => not is_wet)
}

// The tiles that some outlines surely cover, and those that they may.
data Cover { least: Tiles, most: Tiles }

fn cover_of(outlines: [List<Point>]) -> Cover {
  var least = List.filled(tile_count, false), most = List.filled(tile_count, false)
  for outline in outlines {
    (is_inside, is_near) = (inside(outline), near_line(outline))
    for tile in 0..tile_count {
      if is_inside[tile] and not is_near[tile] { least[tile] = true }
      if is_inside[tile] or is_near[tile] { most[tile] = true }
    }
  }

  Cover { least, most }
}

fn loops_of(corners: [Point], center: Point, copies: Int) -> List<List<Point>> {
  List.filled_by(copies, i => {
    corners.map(corner => center + (corner - center).turned(-tau * F64(i) / F64(copies)))
  })
}

fn expect_between(door: Door, least: Tiles, most: Tiles) {
  (stone, axle) = (inside(door.outline), tile_at(door.axle))
  (sure, possible) = (filled_in(reached(axle, least)), filled_in(reached(axle, most)))
  expect tiles_where(tile => sure[tile] and not stone[tile]).find(true) is none
  expect tiles_where(tile => stone[tile] and not possible[tile]).find(true) is none
}

// Whether each corner is inside an outline, or all but on it.
fn is_within(corners: [Point], outline: [Point]) -> Bool {
  walls = path.edges(path.closed(outline))
  corners.all(corner => path.surrounds(walls, corner) or path.clearance(walls, corner) < 0.1)
}

fn expect_touched_rightly(before: Door, after: Door, touch_up: TouchUp, loops: [List<Point>]) {
  (stone, cover) = (cover_of([before.outline]), cover_of(loops))
  match touch_up {
    :add => {
      expect is_within(before.outline, after.outline)
      expect_between(
        after,
        tiles_where(tile => stone.least[tile] or cover.least[tile]),
        tiles_where(tile => stone.most[tile] or cover.most[tile]),
      )
    }
    :remove => {
      expect is_within(after.outline, before.outline)
      expect_between(
        after,
        tiles_where(tile => stone.least[tile] and not cover.most[tile]),
        tiles_where(tile => stone.most[tile] and not cover.least[tile]),
      )
    }
  }

  // A loop may have been nudged.
  lines = ([before.outline] + loops).flat_map(corners => path.edges(path.closed(corners)))
  expect path.edges(path.closed(after.outline)).all(edge => {
    middle = edge.from.part_way_to(edge.to, 0.5)
    lines.any(line => line.distance_to(middle) < 0.25)
  })

  expect after.axle == before.axle
}

fn expect_refused_rightly(door: Door, refusal: Refusal, touch_up: TouchUp, loops: [List<Point>]) {
  match refusal {
    :no_room => expect touch_up == :remove and loops.any(corners => {
      walls = path.edges(path.closed(corners))
      path.surrounds(walls, door.axle) or path.clearance(walls, door.axle) < 10.1
    })
    :off_board => expect touch_up == :add and not loops.flatten().all(is_within_board)
    :no_change => expect_touched_rightly(door, door, touch_up, loops)
    :too_intricate => panic("these are far from the limit")
  }
}

// Boxes are on a coarse grid, so that their sides often meet each other's, and run along spokes.
fn any_stroke(edit rng: random.Rng, near: Point) -> List<Point> {
  (x, y) = ((near.x / 20.0).to_int_clamped() * 20, (near.y / 20.0).to_int_clamped() * 20)
  stroke = match rng.below(4) {
    0 => circle_stroke(near, 5.0 + 45.0 * rng.float())
    1 => scribble(u32(rng.below(100_000))).map(point => near + point * 0.3)
    else =>
      box_stroke(x - 20 * rng.below(3), y - 20 * rng.below(3), x + 20, y + 20 * (1 + rng.below(2)))
  }

  stroke.map(on_board)
}

fn on_rim(edit rng: random.Rng, door: Door) -> Point { door.axle + door.wheel.tip(rng.below(840)) }

fn expect_shared(shape: Shape) {
  design = design_of(shape)
  expect link.open(link.write(design)) == design
}

test "a touch-up does what the model does, and makes no edge of its own" (seed: u32) {
  set_time_limit(240s)
  expect_like_model(seed)
}

fn expect_like_model(seed: u32) {
  var rng = random.new(seed)
  drawn = if seed % 3 == 0 { drawn_stone(tangle(seed / 3)) } else { none }
  var door = door_of(drawn else Preset.all[rng.below(Preset.all.size)].shape())
  for _ in 0..2 {
    (touch_up, copies) = (TouchUp.all[rng.below(2)], Repeats(max(1, rng.below(12) - 3)))
    stroke = any_stroke(edit rng, on_rim(edit rng, door))
    loops = loops_of(
      loop_joined_where_touching(stroke, path.Bounds.around(Point {}, 200.0)),
      door.axle,
      copies,
    )
    shape = touched_up(door, touch_up, stroke, copies) catch refusal {
      expect_refused_rightly(door, refusal, touch_up, loops)
      continue
    }

    after = door_of(shape)
    expect_touched_rightly(door, after, touch_up, loops)
    door = after
  }
}

// A pointer can be far off the board, on a wide screen. Such a long loop has rounder corners.
test "Remove takes all that its loop covers, however far off the board that goes" (seed: u32) {
  set_time_limit(240s)
  var rng = random.new(seed)
  (door, copies) = (door_of(filling_the_board(edit rng)), Repeats(max(1, rng.below(12) - 3)))
  closed_stroke = past_the_edge(edit rng, 20_000.0)

  // Half of the strokes are let go far away, and closed from there.
  stroke = closed_stroke[..closed_stroke.size - rng.below(2)]
  after = door_of(touched_up(door, :remove, stroke, copies))
  expect_cut_away(door.outline, after.outline, stroke, door.axle, copies, 4.0)
}

// The outline that a stroke leaves on a round stone, whose rim is 100 from the board's middle.
fn outline_after(touch_up: TouchUp, stroke: [Point]) -> List<Point> {
  door = door_of(stone_shape(circle_stroke(Point {}, 100.0), Point {}))
  shape = touched_up(door, touch_up, stroke, 1) catch :no_change { return door.outline }
  door_of(shape).outline
}

// Smoothing treats the corner where a loop starts a little differently from the rest.
fn expect_same_effect(stroke: [Point], closed_loop: [Point], angle: F64) {
  for touch_up in TouchUp.all {
    [actual, expected] = [stroke, closed_loop].map(line => {
      path.closed(outline_after(touch_up, line.map(point => point.turned(angle))))
    }) else panic("not two outlines")

    expect path.runs_along(actual, expected, 3.0) and path.runs_along(expected, actual, 3.0)
  }
}

test "a stroke whose ends never meet is closed by a straight line, however near they pass" (
  seed: u32,
) {
  set_time_limit(240s)
  var rng = random.new(seed)

  // Its sides are from 1 to 60 apart, and it points either into the stone or out of it.
  (start, step) = [(60.0, 20.0), (140.0, -20.0)][rng.below(2)]
  side =
    List.filled_by(5, i => Point { x: 0.5 * F64(60.0).pow(rng.float()), y: start + step * F64(i) })
  stroke = side + side[rng.below(2)..].reversed().map(point => Point { ..point, x: -point.x })
  expect_same_effect(stroke, path.closed(stroke), tau * rng.float())
}

test "a stroke whose ends cross or touch loses its tails, at any angle" (seed: u32) {
  set_time_limit(240s)
  expect_tails_lost(seed)
}

test "a tail of a millimeter comes off too, so a loop that's just off the stone isn't added" {
  expect_tails_lost(2_615_039_869)
}

fn expect_tails_lost(seed: u32) {
  var rng = random.new(seed)
  (knot, half) = (Point { y: 85.0 + 30.0 * rng.float() }, 5.0 + 40.0 * rng.float())
  ahead = [-60.0, 60.0][rng.below(2)]
  (left, right) = (knot + Point { x: -half, y: ahead }, knot + Point { x: half, y: ahead })

  // Each tail carries its side on past the knot. The second may stop right on it.
  start = knot.part_way_to(left, -0.2 - 0.3 * rng.float())
  end = knot.part_way_to(right, -0.5 * rng.float() * F64(rng.below(2)))
  stroke = [start, left, right, end]
  expect_same_effect(stroke, [knot, left, right, knot], tau * rng.float())
}

// A wheel with repeats would hide a lopsided outline, so the outline is looked at too.
fn expect_repeats(door: Door, copies: Int) {
  expect door.wheel.repeats >= copies
  stone = cover_of([door.outline])
  for tile in 0..tile_count {
    turned = door.axle + (middle_of(tile) - door.axle).turned(tau / F64(copies))
    if stone.least[tile] { expect stone.most[tile_at(turned)] }
  }
}

test "a stone that's drawn in copies has their repeats, and keeps them" (seed: u32) {
  set_time_limit(240s)
  expect_copies_alike(seed)
}

test "copies come out alike, though lines all but touch or a thorn is all but a splinter" {
  expect_copies_alike(each(283, 5_440, 32_768))
}

fn expect_copies_alike(seed: u32) {
  var rng = random.new(seed)
  (stroke, copies) = (tangle(seed), Repeats(2 + rng.below(7)))
  cover = cover_of(loops_of(loop_joined_where_near(stroke), Point {}, copies))
  shape = drawn_in_copies(stroke, copies) catch refusal {
    sure = filled_in(cover.least)
    match refusal {
      :no_room =>
        expect tiles_where(tile => middle_of(tile).length() < 13.0 and not sure[tile]).has(true)
      else => expect refusal == :off_board and stroke.any(point => point.length() > 200.0)
    }

    return
  }

  door = door_of(shape)
  expect_between(door, filled_in(cover.least), filled_in(cover.most))
  expect_repeats(door, copies)
  nick = any_stroke(edit rng, on_rim(edit rng, door))
  touched = touched_up(door, TouchUp.all[rng.below(2)], nick, copies) catch _ { return }
  expect_repeats(door_of(touched), copies)
  expect_shared(touched)
}

test "a stone that was symmetric keeps its repeats, however it was made" (seed: u32) {
  set_time_limit(240s)
  expect_symmetry_kept(seed)
}

fn expect_symmetry_kept(seed: u32) {
  var rng = random.new(seed)
  (shape, copies) = match rng.below(7) {
    0 => (Preset.square.shape(), 4)
    1 => (Preset.triangle.shape(), 3)
    2 => (Preset.battlements.shape(), 5)
    3 => (Preset.logs.shape(), [2, 3, 6][rng.below(3)])
    4 => (stone_shape(door_of(Preset.egg.shape()).outline, Point {}), 2)
    5 => (
      stone_shape(loop_joined_where_near(circle_stroke(Point {}, 120.0)), Point {}),
      2 + rng.below(7),
    )
    else =>
      (stone_shape(door_of(drawn_in_copies(box_stroke(-20, -150, 0, 20), 7)).outline, Point {}), 7)
  }

  door = door_of(shape)
  stroke = any_stroke(edit rng, on_rim(edit rng, door))
  touched = touched_up(door, TouchUp.all[rng.below(2)], stroke, Repeats(copies)) catch _ { return }
  expect door_of(touched).wheel.repeats >= copies
}

// Add and Remove take turns, each with a small circle about a point of the rim as it then is.
fn after_touch_ups(take shape: Shape, copies: Repeats, least_x: F64, seed: Int) -> Shape {
  var rng = random.new(seed), done = 0
  while done < 30 {
    door = door_of(shape)
    center = on_rim(edit rng, door)
    if center.x < least_x { continue }
    stroke = circle_stroke(center, 12.0).map(on_board)
    shape = touched_up(door, TouchUp.all[done % 2], stroke, copies) catch refusal {
      expect refusal != :too_intricate
      continue
    }

    done += 1
  }

  shape
}

test "30 touch-ups of the boulder's right side leave its left just as it was" {
  set_time_limit(120s)
  boulder = Preset.boulder.shape()
  shape = after_touch_ups(boulder, 1, 40.0, each(1..=3))
  (before, after) = (door_of(boulder).outline, door_of(shape).outline)
  (left, still_left) =
    (before.filter(corner => corner.x < 0.0), after.filter(corner => corner.x < 0.0))
  expect still_left.size == left.size and left.all(corner => still_left.has(corner))
  expect_shared(shape)
}

test "30 small touch-ups of any preset fit in a link, even with 8 copies" {
  set_time_limit(240s)
  shape = after_touch_ups(each(Preset.all).shape(), 8, -200.0, 1)
  expect_shared(shape)
}
