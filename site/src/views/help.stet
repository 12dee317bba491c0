import widgets/dialog
import ../art/machine { Machine }
import ../rules/books { overdraft, starting_cash }
import ../session
import ./words { dollars }

pub view Help(on.close) {
  <dialog.Dialog class="notice" aria-label="How to play" on.close={on.close()}>
    <h2>"Somebody has to break these chairs. Better that it's you."</h2>
    <div class="briefing">
      <Machine number={1} design={session.design} is_empty={false} broken={none} is_sitting={true}/>
      <ol>
        <li>
          <b>"Design a chair. "</b>"Any part may hide a flaw, and a chair fails at its weakest."
        </li>
        <li>
          <b>"Have it sat on. "</b>"Longer tests tell you more, but every day delays the launch."
        </li>
        <li><b>"Promise what you dare. "</b>"People pay far more for a long warranty."</li>
        <li>
          <b>"Wait for the post. "</b>
          "Each chair that breaks under warranty gets one full refund, even years later."
        </li>
      </ol>
    </div>
    <p>
      "You have {dollars(starting_cash)} and a ten-year lease. Retire as rich as you can, "
      "and never owe the bank more than {dollars(overdraft)}."
    </p>
    <button class="primary" on.click={on.close()}>"Take a seat"</button>
    <Glossary/>
  </dialog.Dialog>
}

view Glossary() {
  <details>
    <summary>"What the figures mean"</summary>
    <ul>
      <li id="forgetting">
        <b>"What buyers will pay "</b>
        "is less for parts that you've offered their market before. But they forget a model that you "
        "withdraw within 29 days of its launch, before its first shipment. Its parts then count only if "
        "a model that they remember had them too. From the 30th day it counts, even if nobody ordered it."
      </li>
      <li>
        <b>"A design's curve "</b>
        "rests on its samples and its customers' chairs. A refunded chair broke. Any other counts "
        "as standing up to today, or to the end of its warranty if that came first."
      </li>
      <li>
        <b>"The parts book "</b>
        "follows each part through every chair that had it. When another part broke first, this "
        "one survived that far. Past the most sittings seen, its share is unknown, unless none was left."
      </li>
      <li>
        <b>"Going by its parts "</b>
        "multiplies the three parts' shares, so it works for a chair that you've never built. "
        "But parts can wear differently in other company."
      </li>
      <li>
        <b>"Refunds to come "</b>
        "add up each covered chair's price, times its chance of breaking in the rest of its warranty. "
        "In the worst case, they all come back. Your cash, the bank and your score ignore both."
      </li>
      <li>
        <b>"“At least” "</b>
        "means that a warranty runs past what's known. The figure supposes that nothing breaks "
        "out there, so the truth may be much worse."
      </li>
    </ul>
  </details>
}
