// A saved game is its seed and its moves. It's loaded by playing them again, so even a save that's
// been edited by hand can't break a rule.
import json { Json }
import ./game { Game, Move }
import ./market { Market }
import ./promises
import ./warranty { Terms }
import ./wear { Seed }

// No game has as many days as this.
const most_repeats = 10_000

data Run { move: Move, times: Int } where 1 <= times <= most_repeats
Run is Json

// A run is old if it was played before buyers could forget a model. The versions of that time
// didn't write `old_runs`, so read it through `count_old_runs`.
pub type Save { seed: Seed, runs: List<Run> = [], old_runs: Size? = none }
pub Save is Json

pub fn Save.new(seed: Seed) -> Save {
  claim result.seed == seed and result.moves().is_empty()

  Save { seed }
}

spec fn Save.moves(self) -> [Move] { @runs.flat_map(run => List.filled(run.times, run.move)) }

// The old runs come first. If a save doesn't say how many there are, it has had no new move yet.
fn Save.count_old_runs(self) -> Size { @old_runs else @runs.size }

pub fn Save.record(edit self, move: Move) {
  claim @seed == old @seed and @moves() == old @moves() + [move]

  // Unless the count is written down now, this move would be taken for an old one.
  @old_runs = @count_old_runs()
  if @runs.last() is some(run) and run.move == move and run.times < most_repeats {
    @runs[@runs.size - 1].times += 1
  } else {
    @runs.push(Run { move, times: 1 })
  }
}

pub fn Save.replay(self) -> Game {
  claim result.seed == @seed
  claim promises.obeys_the_bank(result) and promises.obeys_the_lease(result)

  var game = Game(@seed)
  for i, run in @runs {
    is_old = i < @count_old_runs()
    for _ in 0..run.times {
      if is_old and run.move is :launch(market, terms) {
        replay_old_launch(edit game, market, terms)
      } else {
        _ = game.play(run.move)
      }
    }
  }

  game
}

// An old launch was priced by every earlier model. By today's rule it could get other orders, which
// would rewrite the rest of the game.
fn replay_old_launch(edit game: Game, market: Market, terms: Terms) {
  // In all but that, it keeps the promises that `Game.play` does.
  spec move = Move.launch(market, terms)
  spec was = old game
  claim if not promises.is_allowed(was, move) { identical(game, was) }
  claim if promises.is_allowed(was, move) {
    promises.runs_the_rigs(was, move, game)
      and promises.keeps_the_models(was, move, game)
      and promises.ships_the_orders(was, move, game)
      and promises.pays_the_bills(was, move, game)
      and game.stage == promises.next_stage(was, move, game)
      and game.models.last()?.opinion == was.opinion_given(market, was.models)
  }

  if game.allows(:launch(market, terms)) {
    game.launch(game.opinion_given(market, game.models), terms)
  }
}
