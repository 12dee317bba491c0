// The row of rigs, and the buttons that work them.
import ../art/machine { Machine }
import ../rules/books { rent_a_day, rig_price }
import ../rules/game { Move, most_rigs }
import ../rules/lab { Sample, sittings_a_day }
import ../session
import ../ticker
import ./clock { ClockButtons }
import ./words { dollars }

live lab = session.factory.lab

// The free rigs that there's enough cash to load.
live loadable = min(@lab.free_rigs().size, max(session.cash, 0) / session.design.sample_cost())

fn start_testing() {
  if @lab.is_idle() {
    session.play_all(@lab.free_rigs().map(rig => Move.load(rig)))
  }

  ticker.start()
}

pub view Rigs() {
  live start_label = if not @lab.is_idle() {
    "Keep testing"
  } else if @loadable == 0 {
    "No cash for samples"
  } else {
    "Test {@loadable.with_noun("sample", "samples")} · {dollars(@loadable * session.design.sample_cost())}"
  }

  <section class="panel" aria-label="Test rigs">
    <header>
      <div>
        <h2>"Test rigs"</h2>
        <p class="hint">
          "Each sits {sittings_a_day} times a day. Every day costs {dollars(rent_a_day)} and sells nothing."
        </p>
      </div>
      if @lab.rigs.size < most_rigs {
        <button disabled={not session.factory.allows(:buy_rig)} on.click={session.play(:buy_rig)}>
          "Buy a rig · {dollars(rig_price)}"
        </button>
      }
      <ClockButtons
        label={@start_label}
        is_disabled={@lab.is_idle() and @loadable == 0}
        on.start={start_testing()}
      />
    </header>
    <ol class="rigs">
      for rig, sample in @lab.rigs key rig { <Rig rig={rig} sample={sample}/> }
    </ol>
  </section>
}

view Rig(rig: Int, sample: Sample?) {
  live is_busy = @lab.is_busy(rig)
  live broken = sample?.seen().broken

  <li>
    <Machine
      number={rig + 1}
      design={sample?.design else session.design}
      is_empty={sample is none}
      broken={@broken}
      is_sitting={@is_busy and ticker.is_running}
    />
    <b class="counter">{(sample?.seen().sittings else 0).with_commas()}</b>
    <span class="state" data-slot={@broken?.name}>
      if @broken is some(slot) {
        "{slot.label} broke"
      } else if @is_busy {
        "Standing"
      } else {
        "Empty"
      }
    </span>
    <button
      class="small"
      disabled={not @is_busy and not session.factory.allows(:load(rig))}
      on.click={if @is_busy { ticker.play(:stop(rig)) } else { session.play(:load(rig)) }}
    >
      if @is_busy { "Stop" } else { "Load {dollars(session.design.sample_cost())}" }
      <span class="sr-only">", rig {rig + 1}"</span>
    </button>
  </li>
}
