fn answer_correctly(edit game: Game) {
  game.open_flower()
  game.close_flower()
  match copy game.puzzle {
    :counting(marked) => game.estimate(marked.answer)
    :spotting(lineup) => game.choose(lineup.answer)
  }
}

test "a perfect game scores 1000, even if every move is made twice" {
  var game = Game(Field { kind: each(:classic, :wild), number: 7 }, true)
  for _ in 1..=rounds {
    answer_correctly(edit game)
    answer_correctly(edit game)
    game.advance()
    game.advance()
  }

  expect game.phase == :finished and game.score() == 1000
}

test "a flower can't be skipped, or answered before it has opened and closed" {
  var game = Game(Field.classic(7), true)
  game.advance()
  game.close_flower()
  game.estimate(Counts { left: 8, right: 13 })
  expect game == Game(Field.classic(7), true)
  game.open_flower()
  game.estimate(Counts { left: 8, right: 13 })
  game.close_flower()
  game.choose(0)
  expect game.outcome() is none
}

test "there's one second look in a round, and only that round pays for it" {
  var game = Game(Field.classic(7), true)
  for _ in 1..=2 {
    game.open_flower()
    expect game.phase == :glimpsing
    game.close_flower()
  }

  game.open_flower()
  expect game.phase == :answering
  answer_correctly(edit game)
  game.advance()
  answer_correctly(edit game)
  expect game.outcomes.map(outcome => outcome.points()) == [90, 100]
}
