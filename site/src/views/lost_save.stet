// What a player is told in place of the welcome, if their save couldn't be read.
import widgets/dialog

pub view LostSave(on.close) {
  <dialog.AlertDialog class="notice" aria-label="Unreadable save" on.close={on.close()}>
    <h2>"Your saved factory couldn't be read"</h2>
    <p>"This is a new one. Sorry to pull the chair out from under you."</p>
    <button class="primary" on.click={on.close()}>"Take a seat"</button>
  </dialog.AlertDialog>
}
