fn through_storage(game: Game) -> Game? {
  resume(try json.try_decode<KeptGame>(json.encode(try keep(game))))
}

fn expect_to_come_back(game: Game) {
  var expected = copy game
  if game.is_timed { expected.close_flower() }
  expect through_storage(game) == expected
}

test "a game comes back as it was after every move, except that a timed look is over" {
  set_time_limit(120s)
  var game = Game(Field { kind: each(:classic, :wild), number: 7 }, each(true, false), id: "a")
  for round in 1..=10 {
    expect_to_come_back(game)
    for _ in 0..=round % 2 {
      game.open_flower()
      expect_to_come_back(game)
      game.close_flower()
      expect_to_come_back(game)
    }

    game.estimate(Counts { left: 18 + round, right: if round == 3 { 2 } else { 80 } })
    game.choose(round % 3)
    expect game.outcomes.size == round
    expect_to_come_back(game)
    game.advance()
  }

  expect game.phase == :finished and keep(game) is none
}

const count = Answer.counted(21, 13, false)

fn counts(size: Size) -> List<Answer> { List.filled(size, count) }

fn picks(choices: [Size]) -> List<Answer> {
  counts(6) + choices.map(choice => Answer.picked(choice))
}

fn is_resumed(answers: [Answer], phase: Phase, looked_twice: Bool) -> Bool {
  resume(KeptGame { field: 7, is_timed: true, answers, phase, looked_twice }) is not none
}

test is_resumed {
  // Ten answers are the most, and after them there's only the last result.
  picks([2, 0, 0, 3]), :revealed, false       => true
  picks([2, 0, 0, 3]), :answering, false      => false
  picks([2, 0, 0, 3]), :finished, false       => false
  picks([2, 0, 0, 3, 0]), :revealed, false    => false
  // An answer has to suit its round, and be one that the controls can give.
  counts(7), :revealed, false                 => false
  [:picked(0)], :revealed, false              => false
  picks([3]), :revealed, false                => false
  picks([2, 2, 3, 4]), :revealed, false       => false
  [:counted(2, 80, false)], :revealed, false  => true
  [:counted(80, 2, false)], :revealed, false  => true
  [:counted(1, 13, false)], :revealed, false  => false
  [:counted(21, 81, false)], :revealed, false => false
  // A result needs an answer, and a timed flower is never kept open.
  counts(0), :waiting, false                  => true
  counts(0), :revealed, false                 => false
  counts(0), :glimpsing, false                => false
  // A second look comes after a first, is paid for, and isn't to be had in a lineup.
  counts(1), :answering, true                 => true
  counts(1), :waiting, true                   => false
  counts(1), :revealed, true                  => false
  counts(6), :answering, false                => true
  counts(6), :answering, true                 => false
  counts(6), :waiting, false                  => false
}

test "a kept game is of one kind, and only a classic one has the `field` that older pages read" {
  rest = `"is_timed":true,"answers":[],"phase":"waiting","looked_twice":false}`
  for (start, field) in [(`{"field":7,`, Field.classic(7)), (`{"wild":7,`, Field.wild(7))] {
    expect json.encode(keep(Game(field, true))) == start + rest
    expect resume(json.decode<KeptGame>(start + rest))?.field == field
  }

  expect resume(json.decode<KeptGame>(each(`{`, `{"field":7,"wild":7,`) + rest)) is none
}
