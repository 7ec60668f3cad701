// Groups marked positions into unbroken runs, so that each overhang or dig is reported once.

// From `start` up to, but not including, `end`.
pub data Run { start: Int, end: Int }

pub fn Run.covers(self, position: Int) -> Bool { @start <= position < @end }

pub fn runs(marks: [Bool]) -> List<Run> {
  // No mark is dropped, and nothing that's unmarked is taken in.
  claim every i in 0..marks.size {
    marks[i] == any run in result { run.covers(i) }
  }

  claim every run in result { 0 <= run.start < run.end <= marks.size }

  // There's a gap between one run and the next, so no stretch is counted twice.
  claim every i in 1..result.size { result[i - 1].end < result[i].start }

  var found = List<Run>()
  for i, is_marked in marks {
    if not is_marked { continue }
    if found.size > 0 and found[found.size - 1].end == i {
      found[found.size - 1].end = i + 1
    } else {
      found.push(Run { start: i, end: i + 1 })
    }
  }

  found
}

// The same for marks around a ring. A run that crosses the join ends past the last position.
pub fn runs_around(marks: [Bool]) -> List<Run> {
  claim every i in 0..marks.size {
    marks[i] == any run in result { run.start <= i < run.end or i + marks.size < run.end }
  }

  claim every run in result {
    0 <= run.start < marks.size and run.start < run.end <= run.start + marks.size
  }

  var found = runs(marks)
  if found.size > 1 and found[0].start == 0 and found[found.size - 1].end == marks.size {
    first = found.remove(0)
    found[found.size - 1].end += first.end
  }

  found
}

// The items that a run around a ring covers.
pub fn Run.items_of<T: Copy>(self, ring: [T]) -> List<T> {
  List.filled_by(@end - @start, i => ring[(@start + i) % ring.size])
}

expect runs([true, true, false, true]) == [Run { start: 0, end: 2 }, Run { start: 3, end: 4 }]
expect runs_around([true, true, false, true]) == [Run { start: 3, end: 6 }]
expect runs_around([true, true]) == [Run { start: 0, end: 2 }]

test "the runs around a ring cover each mark once, and nothing else" (marks: List<Bool>) {
  positions = List.filled_by(marks.size, i => i)
  covered = runs_around(marks).flat_map(run => run.items_of(positions))
  expect covered.sorted() == positions.filter(i => marks[i])
}
