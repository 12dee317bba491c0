// The row of rigs, and the buttons that work them.
import ../art/machine { Machine }
import ../rules/books { rent_a_day, rig_price }
import ../rules/game { Move, most_rigs }
import ../rules/lab { Sample, sittings_a_day }
import ../session
import ../ticker
import ./clock { ClockButtons }
import ./control { Control }
import ./words { dollars }

live lab = session.factory.lab

// The free rigs that there's enough cash to load.
live loadable = min(@lab.free_rigs().size, max(session.cash, 0) / session.design.sample_cost())

fn load_if_idle() {
  if @lab.is_idle() { ticker.play_all(@lab.free_rigs().map(rig => Move.load(rig))) }
}

fn stop_all() {
  for rig in 0..@lab.rigs.size { ticker.play(:stop(rig)) }
}

// A dud can break between the two halves of a double click, which would then buy another.
fn load(rig: Int, press: PointerEvent) {
  if press.click_count <= 1 { ticker.play(:load(rig)) }
}

pub view Rigs() {
  live start_label = if not @lab.is_idle() {
    "Keep testing"
  } else if @loadable == 0 {
    "No cash for samples"
  } else {
    "Test {@loadable.with_noun("sample", "samples")} · {dollars(@loadable * session.design.sample_cost())}"
  }

  <section class="panel" aria-label="Test rigs">
    <header class="timed">
      <div>
        <h2>"Test rigs"</h2>
        <p class="hint">
          "A day is {sittings_a_day} sittings, {dollars(rent_a_day)} in rent, and no sales."
        </p>
      </div>
      <ClockButtons
        label={@start_label}
        is_disabled={@lab.is_idle() and @loadable == 0}
        on.start={load_if_idle()}
      />
      <div class="rig-buttons">
        <Control is_ready={not @lab.is_idle()} on.press={stop_all()}>"Stop all"</Control>
        <Control
          class="buy"
          is_ready={session.factory.allows(:buy_rig)}
          on.press={ticker.play(:buy_rig)}
        >
          if @lab.rigs.size < most_rigs {
            "Buy a rig · {dollars(rig_price)}"
          } else {
            "The lab is full"
          }
        </Control>
      </div>
    </header>
    <ol class="rigs">
      for rig, sample in @lab.rigs key rig { <Rig rig={rig} sample={sample}/> }
    </ol>
  </section>
}

view Rig(rig: Int, sample: Sample?) {
  live is_busy = @lab.is_busy(rig)
  live broken = sample?.seen().broken

  <li>
    <Machine
      number={rig + 1}
      design={sample?.design else session.design}
      is_empty={sample is none}
      broken={@broken}
      is_sitting={@is_busy and ticker.is_running}
    />
    <b class="counter">{(sample?.seen().sittings else 0).with_commas()}</b>
    <span class="state" data-slot={@broken?.name}>
      if @broken is some(slot) {
        "{slot.label} broke"
      } else if @is_busy {
        "Standing"
      } else {
        "Empty"
      }
    </span>
    <Control class="small" is_ready={@is_busy} on.press={ticker.play(:stop(rig))}>
      "Stop"<span class="sr-only">", rig {rig + 1}"</span>
    </Control>
    <Control
      class="small"
      is_ready={session.factory.allows(:load(rig))}
      on.press={load(rig, value)}
    >
      "Load {dollars(session.design.sample_cost())}"<span class="sr-only">", rig {rig + 1}"</span>
    </Control>
    if sample is some(loaded) and loaded.design != session.design {
      <small class="other-design">{loaded.design.label()}</small>
    }
  </li>
}
