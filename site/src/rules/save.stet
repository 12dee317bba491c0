// A saved game is its seed and its moves. It's loaded by playing them again, so even a save that's
// been edited by hand can't break a rule.
import json { Json }
import ./game { Game, Move }
import ./promises
import ./wear { Seed }

// No game has as many days as this.
const most_repeats = 10_000

data Run { move: Move, times: Int } where 1 <= times <= most_repeats
Run is Json

pub type Save { seed: Seed, runs: List<Run> = [] }
pub Save is Json

pub fn Save.new(seed: Seed) -> Save {
  claim result.seed == seed and result.moves().is_empty()

  Save { seed }
}

spec fn Save.moves(self) -> [Move] { @runs.flat_map(run => List.filled(run.times, run.move)) }

pub fn Save.record(edit self, move: Move) {
  claim @seed == old @seed and @moves() == old @moves() + [move]

  if @runs.last() is some(run) and run.move == move and run.times < most_repeats {
    @runs[@runs.size - 1].times += 1
  } else {
    @runs.push(Run { move, times: 1 })
  }
}

pub fn Save.replay(self) -> Game {
  claim result.seed == @seed
  claim promises.obeys_the_bank(result) and promises.obeys_the_lease(result)

  var game = Game(@seed)
  for run in @runs {
    for _ in 0..run.times { _ = game.play(run.move) }
  }

  game
}
