import ./head { golden_angle }

fn off_by(error: Int) -> Head { Head { turn: golden_angle + error, seeds: 200 } }

test "a ring can only be marked where its spirals are clear" {
  expect mark(off_by(0), 70)?.answer == Counts { left: 13, right: 21 }
  expect mark(off_by(0), 88) is none
}

test "a lineup finds its golden head, even in a mirror" {
  expect line_up([off_by(600), off_by(0).mirrored(), off_by(-400)])?.answer == 1
}

test "a lineup needs exactly one golden head" {
  expect line_up([]) is none
  expect line_up([off_by(600), off_by(-400)]) is none
  expect line_up([off_by(0), off_by(600), off_by(0).mirrored()]) is none
}

test "a decoy can't be wildly wrong, or pack as well as the golden head" {
  expect line_up([off_by(0), off_by(1000)]) is not none
  expect line_up([off_by(0), off_by(each(1001, -30, -800))]) is none
}

test "a golden head alone isn't a lineup" { expect line_up([off_by(0)]) is none }

test "a lineup's golden head can't be told by its size" {
  expect line_up([Head { ..off_by(0), seeds: 100 }, off_by(600), off_by(-400)]) is none
}
