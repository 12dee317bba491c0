// What a tab is told when it has fallen behind another, and how it catches up.
import widgets/dialog
import ../navigation
import ../questions
import ../session

fn catch_up() {
  // A question that's still open was about the game as it used to be.
  questions.ask.stop()
  session.catch_up()
  navigation.reset()
}

pub view OtherTab() {
  <dialog.AlertDialog class="notice" aria-label="Another tab" on.close={catch_up()}>
    <h2>"Someone's sitting in your chair"</h2>
    <p>"This factory has been played in another tab."</p>
    <button class="primary" on.click={catch_up()}>"Carry on here"</button>
  </dialog.AlertDialog>
}
