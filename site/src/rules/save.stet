// A saved game is its seed and its moves. It's loaded by playing them again, so even a save that's
// been edited by hand can't break a rule.
import json { Json }
import ./game { Game, Move }
import ./promises
import ./wear { Seed }

// No game has as many days as this.
const most_repeats = 10_000

data Run { move: Move, times: Int } where 1 <= times <= most_repeats
Run is Json

// The first `old_runs` were played before buyers could forget a model. They're replayed that way,
// or their launches would get other orders and rewrite the game. It's none if all the runs are old.
pub type Save { seed: Seed, runs: List<Run> = [], old_runs: Size? = none }
pub Save is Json

pub fn Save.new(seed: Seed) -> Save {
  claim result.seed == seed and result.moves().is_empty()

  Save { seed }
}

spec fn Save.moves(self) -> [Move] { @runs.flat_map(run => List.filled(run.times, run.move)) }

pub fn Save.record(edit self, move: Move) {
  claim @seed == old @seed and @moves() == old @moves() + [move]

  if @old_runs is none { @old_runs = @runs.size }
  if @runs.last() is some(run) and run.move == move and run.times < most_repeats {
    @runs[@runs.size - 1].times += 1
  } else {
    @runs.push(Run { move, times: 1 })
  }
}

pub fn Save.replay(self) -> Game {
  claim result.seed == @seed
  claim promises.obeys_the_bank(result) and promises.obeys_the_lease(result)

  var game = Game(@seed)
  for i, run in @runs {
    buyers_forget = @old_runs is some(old_runs) and i >= old_runs
    for _ in 0..run.times { _ = game.play(run.move, buyers_forget) }
  }

  game
}
