// What each move has to do, and to leave alone. `Game.play` is proved to keep all of these.
// They have their own numbers and their own sums, so that a slip in the game isn't repeated here.
// Each `match` names every move, so a new one has to say what it does.
import ./game { Game, Move }
import ./wear

// A sample gets 400 sittings a day until it's stopped or replaced, a model is launched, or the
// lease ends. Then it's noted as it stands.
pub spec fn runs_the_rigs(was: Game, move: Move, now: Game) -> Bool {
  match move {
    :buy_rig => now.lab.rigs == was.lab.rigs + [none] and now.lab.notebook == was.lab.notebook
    :load(rig) => now.lab.has_loaded(
      was.lab,
      rig,
      was.design,
      wear.build(was.seed, was.design, now.chairs_built),
    )
    :stop(rig) => now.lab.has_cleared(was.lab, rig)
    :launch(_, _) => now.lab.has_cleared_all(was.lab, 0)
    :pass_day if was.stage != :testing => now.lab == was.lab
    :pass_day if has_time_to_sell(now) => now.lab.has_sat(was.lab, 400)
    :pass_day => now.lab.has_cleared_all(was.lab, 400)
    :choose(_) | :revise(_) | :withdraw => now.lab == was.lab
  }
}

// A shipment in 30 days would still be within the ten years' lease.
spec fn has_time_to_sell(game: Game) -> Bool { game.register.today + 30 <= 3_600 }
