// The clock, which makes the days pass. Every move is made through here, since a move can stop it.
//
// It stops by itself at the news in `pause_at_news`, and in a tab that's hidden or has fallen
// behind. The player stops it with Pause, or by leaving the room, or by opening a question or the
// help.
import widgets/toasts
import ./rules/books { overdraft }
import ./rules/game { Move, Stage }
import ./session
import ./views/words { dollars }

pub var is_running = false
pub var is_fast = false

// The clock stopped because a model's sales ended, and the player has yet to read how they went.
pub var is_review_due = false

pub fn start() { @is_running = true }

pub fn pause() { @is_running = false }

pub fn toggle_speed() { @is_fast = not @is_fast }

pub fn dismiss_review() { @is_review_due = false }

table days_a_tick(stage: Stage) -> Int {
  :testing => 1
  :selling => 6
  else     => 30
}

task tick {
  run while @is_running

  loop {
    await sleep(200ms)

    // Nobody should come back from another tab to find that they've gone bankrupt.
    if session.is_stale or not Window.is_visible() { pause() }
    speed = if @is_fast { 3 } else { 1 }
    if @is_running { pass_days(speed * days_a_tick(session.stage)) }
  }
}

// A button makes its move with this, whether or not that can stop the clock.
pub fn play(move: Move) { play_all([move]) }

pub fn play_all(moves: [Move]) { play_until(moves, () => false) }

// The days end early if the clock stops.
fn pass_days(days: Int) {
  play_until(List.filled(days, Move.pass_day), () => not @is_running)
}

// The moves share one save, since writing out a long game for each would freeze the page.
fn play_until(moves: [Move], should_stop: fn() -> Bool) {
  stage = session.stage
  var was_in_credit = session.cash >= 0
  session.play_until(moves, () => {
    pause_at_news(stage, was_in_credit)
    was_in_credit = session.cash >= 0
    should_stop()
  })
}

// The arguments are from before the latest move.
fn pause_at_news(stage: Stage, was_in_credit: Bool) {
  if stage == :testing and session.stage == :selling {
    // No day may pass after a launch until the player starts the clock, so that a mistaken one can
    // be taken back. Fast forward stays on.
    pause()
  } else if session.stage != stage {
    pause()
    @is_fast = false
    if stage == :selling and not session.factory.is_over() { @is_review_due = true }
  } else if was_in_credit and session.cash < 0 {
    pause()
    warning = "You're overdrawn. The bank closes you below {dollars(-overdraft)}."
    toasts.show(warning, kind: :warning)
  } else if stage == :testing and session.factory.lab.is_idle() {
    pause()
  }
}
