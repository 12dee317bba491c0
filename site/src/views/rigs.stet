// The row of rigs, and the buttons that work them.
import ../art/machine { Machine }
import ../rules/books { rent_a_day, rig_price }
import ../rules/game { Move, most_rigs }
import ../rules/lab { Sample, sittings_a_day }
import ../session
import ../ticker
import ./clock { ClockButtons }
import ./words { dollars }

live lab = session.factory.lab

// The free rigs that there's enough cash to load.
live loadable = min(@lab.free_rigs().size, max(session.cash, 0) / session.design.sample_cost())

fn start_testing() {
  if @lab.is_idle() {
    session.play_all(@lab.free_rigs().map(rig => Move.load(rig)))
  }

  ticker.start()
}

fn stop_all() {
  for rig in 0..@lab.rigs.size { ticker.play(:stop(rig)) }
}

// A double click would otherwise pay for a sample and throw it away.
fn load_or_stop(rig: Int, event: PointerEvent) {
  if event.click_count > 1 { return }
  if @lab.is_busy(rig) { ticker.play(:stop(rig)) } else { session.play(:load(rig)) }
}

pub view Rigs() {
  live start_label = if not @lab.is_idle() {
    "Keep testing"
  } else if @loadable == 0 {
    "No cash for samples"
  } else {
    "Test {@loadable.with_noun("sample", "samples")} · {dollars(@loadable * session.design.sample_cost())}"
  }

  <section class="panel" aria-label="Test rigs">
    <header>
      <div>
        <h2>"Test rigs"</h2>
        <p class="hint">
          "A day is {sittings_a_day} sittings, {dollars(rent_a_day)} in rent, and no sales."
        </p>
      </div>
      if @lab.rigs.size < most_rigs {
        <button disabled={not session.factory.allows(:buy_rig)} on.click={session.play(:buy_rig)}>
          "Buy a rig · {dollars(rig_price)}"
        </button>
      }
      <button disabled={@lab.is_idle()} on.click={stop_all()}>"Stop all"</button>
      <ClockButtons
        label={@start_label}
        is_disabled={@lab.is_idle() and @loadable == 0}
        on.start={start_testing()}
      />
    </header>
    <ol class="rigs">
      for rig, sample in @lab.rigs key rig { <Rig rig={rig} sample={sample}/> }
    </ol>
  </section>
}

view Rig(rig: Int, sample: Sample?) {
  live is_busy = @lab.is_busy(rig)
  live broken = sample?.seen().broken

  <li>
    <Machine
      number={rig + 1}
      design={sample?.design else session.design}
      is_empty={sample is none}
      broken={@broken}
      is_sitting={@is_busy and ticker.is_running}
    />
    <b class="counter">{(sample?.seen().sittings else 0).with_commas()}</b>
    <span class="state" data-slot={@broken?.name}>
      if @broken is some(slot) {
        "{slot.label} broke"
      } else if @is_busy {
        "Standing"
      } else {
        "Empty"
      }
    </span>
    <button
      class="small"
      disabled={not @is_busy and not session.factory.allows(:load(rig))}
      on.click={load_or_stop(rig, event)}
    >
      if @is_busy { "Stop" } else { "Load {dollars(session.design.sample_cost())}" }
      <span class="sr-only">", rig {rig + 1}"</span>
    </button>
    if sample is some(loaded) and loaded.design != session.design {
      <small class="other-design">{loaded.design.label()}</small>
    }
  </li>
}
