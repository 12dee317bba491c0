// After the factory has closed: the last warranties run out, and the secrets are told.
import ../art/chair { PartIcon }
import ../art/machine { Machine }
import ../new_factory
import ../rules/books { overdraft, starting_cash }
import ../rules/parts { Part, Slot }
import ../rules/wear { Flaw }
import ../session
import ./clock { ClockButtons }
import ./model_list { ModelList }
import ./takings { Takings }
import ./words { dollars, thousands }

table rank(cash: Int) -> Str {
  ..40_000         => "Rock Bottom"
  40_000..200_000  => "Footstool"
  200_000..400_000 => "Backbencher"
  400_000..600_000 => "Sitting Pretty"
  600_000..800_000 => "Chair of the Board"
  else             => "Heir to the Throne"
}

pub view Ending() {
  <div class="desk main-first ending">
    <ModelList/>
    <div class="pile">
      if session.factory.is_over() {
        <Verdict/>
        <Secrets/>
      } else {
        <WindingUp/>
      }
      <Takings/>
    </div>
  </div>
}

view WindingUp() {
  <section class="panel">
    <header class="timed">
      <h2>"The factory is shut. The warranties aren't."</h2>
      <ClockButtons label="Wait for the post"/>
    </header>
    <p>"There's no more rent to pay. Whatever is left when the last warranty ends is yours."</p>
  </section>
}

view Verdict() {
  live is_bankrupt = session.stage == :bankrupt
  live broken_samples = session.factory.lab.notes().count(note => note.seen.broken is not none)

  <section class="panel verdict">
    <Machine
      number={1}
      design={session.design}
      is_empty={false}
      broken={if @is_bankrupt { Slot.legs } else { none }}
      is_sitting={not @is_bankrupt}
    />
    <div class="pile">
      if @is_bankrupt {
        <h2>"The bottom has fallen out"</h2>
        <p>
          "Your debts passed {dollars(overdraft)}, and the bank has taken everything. It left the chairs."
        </p>
      } else {
        <h2>"You retire with {dollars(session.cash)}"</h2>
        <p>
          "You began with {dollars(starting_cash)}, and every warranty has been honored. Your rank: "
          <b id="rank">{rank(session.cash)}</b>
        </p>
      }
      <dl class="figures">
        <div><dt>"Broken on purpose"</dt><dd>{@broken_samples.with_commas()}</dd></div>
        <div><dt>"Sent back"</dt><dd>{session.factory.register.refunded().with_commas()}</dd></div>
        <div><dt>"Paid in refunds"</dt><dd>{dollars(session.factory.books().refunds)}</dd></div>
      </dl>
      <button class="primary" on.click={new_factory.open()}>"Open another factory"</button>
    </div>
  </section>
}

// This is the only view that reads the hidden model.
view Secrets() {
  <section class="panel">
    <h2>"What your suppliers never told you"</h2>
    <p class="hint">
      "A typical life for each part, before its neighbors help or harm it. The next factory's will differ."
    </p>
    <ul class="secrets">
      for part in Part.all {
        quality = wear.quality(session.factory.seed, part)
        <li class="tile" class.flawed={quality.flaw != :sound} data-part={part.name}>
          <PartIcon part={part}/>
          <b>{part.label}</b>
          <small>"{thousands(quality.typical_life.to_int_clamped())} sittings"</small>
          <small>{describe(quality.flaw)}</small>
        </li>
      }
    </ul>
  </section>
}

table describe(flaw: Flaw) -> Str {
  :sound   => "Wore out slowly"
  :fatigue => "Sudden fatigue"
  :duds    => "Some were duds"
}
