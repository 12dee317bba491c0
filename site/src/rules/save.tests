test "a saved game loads as it was" (seed: Seed, turns: List<(Move, u8)>) {
  var game = Game(seed), save = Save(seed)
  for (move, days) in turns {
    for next in [move] + List.filled(days % 40, Move.pass_day) {
      if game.play(next) { save.record(next) }
    }
  }

  expect json.decode<Save>(json.encode(save)).replay() == game
}

test "a move that's repeated more often than a run can hold is still saved" {
  var save = Save(1)
  for _ in 0..10_001 { save.record(:choose(:oak)) }
  expect json.decode<Save>(json.encode(save)).runs.map(run => run.times) == [10_000, 1]
}

test "a save says how many of its runs are old, from its first new move on" {
  var save = Save(1)
  expect json.encode(save) == `{"seed":1,"runs":[]}`
  save.record(:buy_rig)
  expect json.encode(save) == `{"seed":1,"runs":[{"move":"buy_rig","times":1}],"old_runs":0}`

  // A move that repeats the last old one joins its run.
  save = old_save(1, [(`"pass_day"`, 5)])
  save.record(:pass_day)
  expect json.encode(save) == `{"seed":1,"runs":[{"move":"pass_day","times":6}],"old_runs":1}`
}

// A save as the first version wrote it.
fn old_save(seed: Seed, runs: [(Str, Int)]) -> Save {
  list = runs.map(((move, times)) => `{"move":` + move + `,"times":` + "{times}" + `}`).join(",")
  json.decode<Save>(`{"seed":` + "{seed}" + `,"runs":[` + list + `]}`)
}

fn replay_json(seed: Seed, runs: [(Str, Int)]) -> Game { old_save(seed, runs).replay() }

test "a save that's been edited by hand gets only the moves that are allowed" {
  game = replay_json(1, [
    (`"withdraw"`, 1),
    (`{"choose":"tulip"}`, 1),
    (`{"load":-1}`, 1),
    (`"buy_rig"`, 50),
    (`"pass_day"`, 10_000),
  ])

  // Six rigs leave $25,000, and the 226th day's rent is too much for the bank.
  expect (game.design.legs, game.lab.rigs.size) == (:pine, 10)
  expect (game.stage, game.today(), game.cash()) == (:bankrupt, 226, -20_200)
}

// These figures were recorded from the first version. If they change, so do players' saved games.
test "an old save plays out as it did" {
  game = replay_json(7, [
    (`{"choose":"oak"}`, 1),
    (`"buy_rig"`, 1),
    (`{"load":4}`, 1),
    (`"pass_day"`, 20),
    (`{"stop":4}`, 1),
    (`{"launch":["schools",{"price":80,"years":6}]}`, 1),
    (`"pass_day"`, 100),
    (`{"revise":{"price":75,"years":4}}`, 1),
    (`"pass_day"`, 200),
    (`"withdraw"`, 1),
    (`{"choose":"glue"}`, 1),
    (`{"launch":["cafes",{"price":110,"years":8}]}`, 1),
    (`"pass_day"`, 1_000),
  ])

  expect (game.today(), game.register.refunded(), game.cash()) == (1_320, 1_828, 12_046)
}

// A launch that was withdrawn at once, and then the same one again, as saved before buyers forgot.
const second_try: [(Str, Int)] = [
  (`{"launch":["cafes",{"price":80,"years":3}]}`, 1),
  (`"withdraw"`, 1),
  (`{"launch":["cafes",{"price":80,"years":3}]}`, 1),
]

// These figures were recorded from the last version in which every launch was remembered.
test "a launch in an old save keeps the orders that it got" {
  game = replay_json(12, second_try + [(`"pass_day"`, 400)])
  expect game.register.shipments.map(shipment => shipment.size()) == List.filled(12, 133)
  expect (game.today(), game.register.refunded(), game.cash()) == (400, 8, 45_544)
}

test "an old save's next launch goes by what buyers have forgotten, and loads that way" {
  var save = old_save(12, second_try)
  var game = save.replay()
  month = List.filled(30, Move.pass_day)
  for move in [Move.withdraw, Move.launch(:cafes, Terms { price: 80, years: 3 })] + month {
    expect game.play(move)
    save.record(move)
    expect json.decode<Save>(json.encode(save)).replay() == game
  }

  expect game.models.map(model => model.opinion.boredom) == [0, 18, 0]
  expect game.register.shipments.map(shipment => shipment.size()) == [212]
}
