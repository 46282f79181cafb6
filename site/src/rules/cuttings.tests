import ./spirals { Counts }

fn rounds_offered(game: Game) -> List<Round> { offered(game).map(cutting => cutting.round()) }

test "a round's flowers are added by its answer, even a wrong one, and by no other move" {
  in_the_end: List<Round> = [1, 2, 3, 4, 5, 6, 7, 7, 7, 8, 8, 8, 9, 9, 9, 9, 10, 10, 10, 10]
  var game = Game(Field { kind: each(:classic, :wild), number: 7 }, true)
  for round in 1..=10 {
    earlier = in_the_end.filter(it => it < round)
    expect rounds_offered(game) == earlier
    game.open_flower()
    expect rounds_offered(game) == earlier
    game.close_flower()
    expect rounds_offered(game) == earlier
    if round <= 6 { game.estimate(Counts { left: 2, right: 2 }) } else { game.choose(1) }
    expect rounds_offered(game) == in_the_end.filter(it => it <= round)
    game.advance()
  }

  expect game.phase == :finished and rounds_offered(game) == in_the_end
}
