import ./door { Door, door_of }
import ./flood { Flood }
import ./helpers { drawn_stone, fingerprint }
import ./link_format { LinkedShape }
import ./presets { points }
import ./samples { hand_circle, tangle }

// Smoothing moves the outline of a tangle by less than this.
const blur = 7.0

test "the stone is all that its stroke encloses, and no line inside it is an edge" (seed: u32) {
  set_time_limit(120s)
  expect_enclosed_kept(tangle(seed))
}

fn expect_enclosed_kept(stroke: [Point]) {
  flood = Flood.around(stroke)
  places = List
    .filled_by(400, i => Point { x: F64(i % 20) - 9.5, y: F64(i / 20) - 9.5 } * 19.0)
    .filter(place => path.clearance(flood.shore, place) > blur)
  (inside, outside) =
    (places.filter(place => not flood.reaches(place)), places.filter(place => flood.reaches(place)))
  roomy = inside.filter(place => path.clearance(flood.shore, place) > 10.0 + blur)
  shape = drawn_stone(stroke) else {
    expect roomy.is_empty()
    return
  }

  door = door_of(shape)
  rim = path.closed(door.wheel.rim().map(tip => door.axle + tip))
  (stone, offcuts) = (path.edges(rim), path.edges(path.closed(door.outline)))
  expect outside.all(place => not path.surrounds(stone, place))
  for place in inside {
    is_hatched = not door.hidden_outline.is_empty() and path.surrounds(offcuts, place)
    expect path.surrounds(stone, place) or is_hatched
  }

  // Only the outer boundary stops a spoke, is violet, or is in the axle's way.
  marked = rim + door.hidden_outline.flatten() + door.outline_slivers.flatten()
  expect marked.all(point => path.clearance(flood.shore, point) < blur)
  outline = Outline(door.outline)
  expect roomy.all(place => outline.holds_axle(place))
}

test "a hollow is stone if the line wholly surrounds it, even by just touching itself" {
  mouth = each(-20, 0, 20)
  door = door_of(stone_from(points([
    (-150, -150), (0, -150), (-60, -30), (60, -30), (mouth, -150), (150, -150), (150, 150),
    (-150, 150), (-150, -150),
  ])))
  expect Outline(door.outline).holds_axle(Point { y: -60.0 }) == (mouth <= 0)
}

test "a line that goes into the stone and comes back the same way leaves no crack" {
  crack: List<(Int, Int)> = [(0, -100), (13, -40), (70, -25), (41, 60)]
  box: List<(Int, Int)> = [(100, -100), (100, 100), (-100, 100), (-100, -100)]
  door = door_of(stone_from(points([(-100, -100)] + crack + crack.reversed() + box)))
  expect door.hidden_outline.is_empty() and door.wheel.shortest_radius() > 99.9
}

test "coloring a stone in doesn't wear its corners down" {
  box: List<(Int, Int)> = [(-150, -150), (150, -150), (150, 150), (-150, 150), (-150, -150)]
  shading = List.filled_by(200, i => (if i % 2 == 0 { -100 } else { 100 }, i - 100))
  door = door_of(stone_from(points(box + shading + [(-150, -150)])))
  expect door.hidden_outline.is_empty() and door.wheel.shortest_radius() > 149.9
  expect [105, 315, 525, 735].all(spoke => door.wheel.tip(spoke).length() > 208.0)
}

test "lobes that meet at a point stay apart, so no spoke gets from one to the other" {
  // The right lobe is drawn either way round, so the line crosses at the middle or only touches.
  side = each(-90, 90)
  stroke = points([(-150, -90), (0, 0), (150, side), (150, -side), (0, 0), (-150, 90), (-150, -90)])
  outline = Outline(door_of(stone_from(stroke)).outline)
  carved = outline.carve(Point { x: -100.0, y: each(0.0, 1.0, 20.0) }) else panic("no room")
  expect path.bounds(carved.rim()).right < 101.0
}

// Changes if any corner of the stone or its axle moves by a dot.
fn stone_fingerprint(stroke: [Point]) -> Text { fingerprint("{LinkedShape(stone_from(stroke))}") }

test "a stroke that never meets itself makes just this stone, dot for dot" {
  expect stone_fingerprint(points([(-150, -90), (110, -90), (110, 70), (-150, 70), (-150, -80)]))
    == "3da5fffe"
  expect stone_fingerprint(hand_circle(0.9, 6.0)) == "51cae709"

  // The sides of this bent crack are so close that they cross once they're smoothed.
  cracked = points([
    (-100, -100), (0, -100), (0, -50), (40, -50), (10, -19), (41, -51), (1, -51), (1, -100),
    (100, -100), (100, 100), (-100, 100), (-100, -100),
  ])
  expect stone_fingerprint(cracked) == "d058b712"
}

test "a dot or a line makes no stone" {
  expect stone_from([]) fails Refusal.no_room
  expect stone_from(points([(5, 5), (5, 5)])) fails Refusal.no_room
  expect stone_from(points([(-100, 0), (100, 9)])) fails Refusal.no_room
}

test "a sword whose blade is 26 wide has room for an axle" {
  sword = points([
    (-5, -190), (21, -190), (21, 100), (190, 100), (190, 106), (21, 106), (21, 190), (-5, 190),
    (-5, 106), (-190, 106), (-190, 100), (-5, 100), (-5, -190),
  ])
  expect door_of(stone_from(sword)).axle.x.is_near(8.0, 6.0)
}

test "any stroke that's accepted as a stone makes a door" (stroke: List<(i8, i8)>) {
  set_time_limit(120s)
  drawn = drawn_stone(points(stroke.map(((x, y)) => (Int(x), Int(y))))) else return
  expect Door.from_shape(drawn) is not none
}
