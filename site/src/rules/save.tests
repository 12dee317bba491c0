test "a saved game loads as it was" (seed: Seed, turns: List<(Move, u8)>) {
  var game = Game(seed), save = Save(seed)
  for (move, days) in turns {
    for next in [move] + List.filled(days % 40, Move.pass_day) {
      if game.play(next) { save.record(next) }
    }
  }

  expect json.decode<Save>(json.encode(save)).replay() == game
}
