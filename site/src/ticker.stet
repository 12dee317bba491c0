// Makes the days pass, and stops when there's something to decide.
import widgets/toasts
import ./rules/books { overdraft }
import ./rules/game { Move, Stage }
import ./session
import ./views/words { dollars }

pub var is_running = false
pub var is_fast = false

// The clock stopped because a model's sales ended, and the player has yet to read how they went.
pub var is_review_due = false

pub fn start() { @is_running = true }

pub fn pause() { @is_running = false }

pub fn toggle_speed() { @is_fast = not @is_fast }

pub fn dismiss_review() { @is_review_due = false }

table days_a_tick(stage: Stage) -> Int {
  :testing => 1
  :selling => 6
  else     => 30
}

task tick {
  run while @is_running

  loop {
    await sleep(200ms)

    // Nobody should come back from another tab to find that they've gone bankrupt.
    if session.is_stale or not Window.is_visible() { pause() }
    speed = if @is_fast { 3 } else { 1 }
    if @is_running { play(:pass_day, times: speed * days_a_tick(session.stage)) }
  }
}

// Plays a move after which the clock may have to stop, and repeats it only until then. The repeats
// share one save, since writing out a long game for each would freeze the page.
pub fn play(move: Move, times: Int = 1) {
  stage = session.stage
  var was_in_credit = session.cash >= 0
  session.play_until(List.filled(times, move), () => {
    pause_at_news(stage, was_in_credit)
    was_in_credit = session.cash >= 0
    not @is_running
  })
}

// The arguments are from before the latest move.
fn pause_at_news(stage: Stage, was_in_credit: Bool) {
  if session.stage != stage {
    pause()
    @is_fast = false
    if stage == :selling and not session.factory.is_over() { @is_review_due = true }
  } else if was_in_credit and session.cash < 0 {
    pause()
    warning = "You're overdrawn. The bank closes you below {dollars(-overdraft)}."
    toasts.show(warning, kind: :warning)
  } else if stage == :testing and session.factory.lab.is_idle() {
    pause()
  }
}
