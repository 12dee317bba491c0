import widgets/dialog
import ../art/machine { Machine }
import ../rules/books { overdraft, starting_cash }
import ../session
import ./words { dollars }

pub view Help(on.close) {
  <dialog.Dialog class="notice" aria-label="How to play" on.close={on.close()}>
    <h2>"Somebody has to break these chairs. Better that it's you."</h2>
    <div class="briefing">
      <Machine number={1} design={session.design} is_empty={false} broken={none} is_sitting={true}/>
      <ol>
        <li>
          <b>"Design a chair. "</b>"Any part may hide a flaw, and a chair fails at its weakest."
        </li>
        <li>
          <b>"Have it sat on. "</b>"Longer tests tell you more, but every day delays the launch."
        </li>
        <li><b>"Promise what you dare. "</b>"People pay far more for a long warranty."</li>
        <li>
          <b>"Wait for the post. "</b>
          "Each chair that breaks under warranty gets one full refund, even years later."
        </li>
      </ol>
    </div>
    <p>
      "You have {dollars(starting_cash)} and a ten-year lease. Retire as rich as you can, "
      "and never owe the bank more than {dollars(overdraft)}."
    </p>
    <button class="primary" on.click={on.close()}>"Take a seat"</button>
  </dialog.Dialog>
}
