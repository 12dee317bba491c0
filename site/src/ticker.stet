// Makes the days pass, and stops when there's something to decide.
import widgets/toasts
import ./rules/books { overdraft }
import ./rules/game { Stage }
import ./session
import ./views/words { dollars }

pub var is_running = false
pub var is_fast = false

pub fn start() { @is_running = true }

pub fn pause() { @is_running = false }

pub fn toggle_speed() { @is_fast = not @is_fast }

table days_a_tick(stage: Stage) -> Int {
  :testing => 1
  :selling => 6
  else     => 30
}

task tick {
  run while @is_running

  loop {
    await sleep(200ms)

    // Nobody should come back from another tab to find that they've gone bankrupt.
    if session.is_stale or not Window.is_visible() { pause() }
    speed = if @is_fast { 3 } else { 1 }
    for _ in 0..speed * days_a_tick(session.stage) {
      if @is_running { pass_day() }
    }
  }
}

fn pass_day() {
  stage = session.stage
  was_in_credit = session.cash >= 0
  session.play(:pass_day)
  pause_if_idle()
  if session.stage != stage {
    pause()
  } else if was_in_credit and session.cash < 0 {
    pause()
    toasts.show(
      "You're overdrawn. The bank closes you below {dollars(-overdraft)}.",
      kind: :warning,
    )
  }
}

pub fn pause_if_idle() {
  if session.stage == :testing and session.factory.lab.is_idle() { pause() }
}
