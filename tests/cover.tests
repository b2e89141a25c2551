import ./beaches { staffed }
import ./radio { Radio }

test "a stretch is uncovered until its guard has arrived" {
  var day = Radio(["A"])
  expect day.sign_in("ann") == "ann walk A"
  expect day.water() == "A uncovered" and day.board.to_close == ["A"]
  expect day.arrive("ann", "A") == "ann watch A"
  expect day.water() == "A staffed ann" and day.board.to_close.is_empty()
}

test "both neighbors widen over an empty tower, until it's filled" {
  var day = staffed(["A", "B", "C"], ["ann", "bo", "cy", "di"])
  expect day.send(:absent("bo")) == "ann watch A+B, bo absent, cy watch C+B, di walk B"
  expect day.water() == "A staffed ann, B widened ann cy, C staffed cy"
  expect day.arrive("di", "B") == "ann watch A, cy watch C, di watch B"
}

test "a neighbor without the qualifications doesn't count" {
  var day = staffed(["A", "B surf"], ["ann"])
  expect day.water() == "A staffed ann, B uncovered" and day.board.to_close == ["B"]
}

test "a guard takes on one extra stretch, and closing it frees them for the other" {
  var day = staffed(["A", "B surf", "C"], ["bo surf"])
  expect day.water() == "A widened bo, B staffed bo, C uncovered"
  expect day.send(:closed("A")) == "bo watch B+C"
  expect day.water() == "A closed, B staffed bo, C widened bo" and day.board.to_close.is_empty()
  expect day.send(:reopened("A")) == "bo watch B+A" and day.board.to_close == ["C"]
}

test "a closed stretch's tower is filled last" {
  var day = Radio(["A", "B"])
  expect day.send(:closed("A")) == ""
  expect day.sign_in("ann") == "ann walk B"
  expect day.sign_in("bo") == "bo walk A"
}

// Tries every way for the guards from `tower` on to look, and returns the fewest stretches left.
fn fewest_uncovered(is_staffed: [Bool], is_covered: [Bool], tower: Int) -> Int {
  if tower == is_staffed.size { return is_covered.count(covered => not covered) }

  var fewest = is_staffed.size
  for stretch in [tower - 1, tower + 1] {
    var after = copy is_covered
    if is_staffed[tower] and 0 <= stretch < after.size { after[stretch] = true }
    fewest = min(fewest, fewest_uncovered(is_staffed, after, tower + 1))
  }

  fewest
}

test "whichever of seven guards are away, no other widening would close less" {
  names = ["a", "b", "c", "d", "e", "f", "g"]
  full = staffed(names, names)
  for pattern in 0..128 {
    is_staffed = List.filled_by(7, tower => ((pattern >> tower) & 1) == 1)
    var day = copy full
    for tower, name in names {
      if not is_staffed[tower] { _ = day.send(:absent(name)) }
    }

    expect day.board.to_close.size == fewest_uncovered(is_staffed, is_staffed, 0)
  }
}
