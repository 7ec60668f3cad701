// The lemmas behind the claims in track.stet.
part of track

proof fn skip_repeats(spoke: Int, size: Int, repeats: Int) {
  require size > 0
  claim (spoke + size * repeats).floor_div(size) == spoke.floor_div(size) + repeats
  claim (spoke + size * repeats).floor_mod(size) == spoke.floor_mod(size)
}

// The rule within one repeat holds across the join too.
proof fn steps_evenly(track: Track, spoke: Int) {
  claim track.along(spoke + 1) == track.along(spoke) + track.depth(spoke) + track.depth(spoke + 1)
}

// Follows an x through `turn_at` and `contact`, and adds up what each of them rounds away.
proof fn there_and_back(track: Track, x: F64) {
  require x.abs() <= 100_000.0
  claim (track.contact(track.turn_at(x)).x - x).abs() <= 0.01

  spec paces = x / pixels_per_pace
  prove (paces * pixels_per_pace - x).abs() <= 1e-6
  spec spoke = track.spoke_before(floored(paces))
  steps_evenly(track, spoke)
  spec from = track.footprint(spoke)
  spec to = track.footprint(spoke + 1)
  lies_between(from.along, from.step_to(to), paces)
  lands(from, to, paces)
  spec part = part_after(from.depth, to.depth, paces - F64(from.along))
  reads_back(track, spoke, part)
  errors_add(
    track.contact(F64(spoke) + part).x,
    from.part_way_to(to, part).x,
    paces * pixels_per_pace,
    x,
  )
}

proof fn lies_between(low: Int, high: Int, paces: F64) {
  require paces.abs() <= 2.7e9 and low <= floored(paces) < high <= low + 400_000
  claim F64(low) <= paces <= F64(high) and floored(paces).abs() <= 2_800_000_000
}

// The part that's solved for does cover the paces that were asked for.
proof fn lands(from: Footprint, to: Footprint, paces: F64) {
  require from.along.abs() <= 3_000_000_000 and paces.abs() <= 3e9
  require F64(from.along) <= paces <= F64(from.along + from.depth + to.depth)

  spec part = part_after(from.depth, to.depth, paces - F64(from.along))
  claim -1e-5 <= part <= 1.00001
  claim (from.part_way_to(to, part).x - paces * pixels_per_pace).abs() <= 0.001

  prove -0.001 <= paces - F64(from.along) <= F64(from.depth + to.depth) + 0.001
}

// Adding a part to a spoke and splitting them again rounds the part, and may even give the spoke on
// either side. The track has no gaps, so that hardly moves the contact.
proof fn reads_back(track: Track, spoke: Int, part: F64) {
  require spoke.abs() <= 2_900_000_000 and track.along(spoke).abs() <= 2_900_000_000
  require -1e-5 <= part <= 1.00001

  spec from = track.footprint(spoke)
  spec to = track.footprint(spoke + 1)
  spec turn = F64(spoke) + part
  claim (track.contact(turn).x - from.part_way_to(to, part).x).abs() <= 0.005

  spec whole = floored(turn)
  spec rest = turn - F64(whole)
  splits_again(spoke, part, whole)
  spec drawn = track.footprint(whole).part_way_to(track.footprint(whole + 1), rest).x
  spec meant = from.part_way_to(to, part).x
  prove identical(track.contact(turn).x, drawn)
  if whole == spoke {
    nudged(from, to, part, rest)
  } else if whole > spoke {
    steps_evenly(track, spoke)
    prove to.along == from.step_to(to)
    at_end(from, to, part)
    at_start(to, track.footprint(whole + 1), rest)
    both_near(drawn, meant, F64(to.along) * pixels_per_pace)
  } else {
    steps_evenly(track, whole)
    prove from.along == track.footprint(whole).step_to(from)
    at_start(from, to, part)
    at_end(track.footprint(whole), from, rest)
    both_near(drawn, meant, F64(from.along) * pixels_per_pace)
  }
}

proof fn splits_again(spoke: Int, part: F64, whole: Int) {
  require spoke.abs() <= 2_900_000_000 and -1e-5 <= part <= 1.00001
  require whole == floored(F64(spoke) + part)

  spec rest = F64(spoke) + part - F64(whole)
  claim spoke - 1 <= whole <= spoke + 1
  claim if whole == spoke { (rest - part).abs() <= 1e-5 }
  claim if whole > spoke { (part - 1.0).abs() <= 2e-5 and rest.abs() <= 2e-5 }
  claim if whole < spoke { part.abs() <= 2e-5 and (rest - 1.0).abs() <= 2e-5 }
}

proof fn both_near(a: F64, b: F64, middle: F64) {
  require (a - middle).abs() <= 0.001 and (b - middle).abs() <= 0.001 and middle.abs() <= 1e6
  claim (a - b).abs() <= 0.005
}

proof fn errors_add(drawn: F64, meant: F64, scaled: F64, x: F64) {
  require (drawn - meant).abs() <= 0.005 and (meant - scaled).abs() <= 0.001
  require (scaled - x).abs() <= 1e-6 and x.abs() <= 1e6
  claim (drawn - x).abs() <= 0.01
}

proof fn nudged(from: Footprint, to: Footprint, exact: F64, part: F64) {
  require from.along.abs() <= 3_000_000_000
  require -0.001 <= exact <= 1.001 and (part - exact).abs() <= 1e-5
  claim (from.part_way_to(to, part).x - from.part_way_to(to, exact).x).abs() <= 0.001
}

proof fn at_start(from: Footprint, to: Footprint, part: F64) {
  require part.abs() <= 2e-5 and from.along.abs() <= 3_000_000_000
  claim (from.part_way_to(to, part).x - F64(from.along) * pixels_per_pace).abs() <= 0.001
}

proof fn at_end(from: Footprint, to: Footprint, part: F64) {
  require (part - 1.0).abs() <= 2e-5 and from.along.abs() <= 3_000_000_000
  claim (from.part_way_to(to, part).x - F64(from.step_to(to)) * pixels_per_pace).abs() <= 0.001
}
