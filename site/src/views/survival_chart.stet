// The survival chart. Its curves stretch to fit, while its words and markers keep their size.
import ../rules/by_parts { ByParts }
import ../rules/knowledge { Evidence }
import ../rules/parts { Part, Slot }
import ../rules/survival { Curve }
import ./chart { Chart, Keys }
import ./plot { across, band, down, staircase, staircase_by_parts, tick_size }
import ./words { counted, other_company, part_name, percent, thousands }

const ticks = 5

// A reading is at a multiple of this, which is also as far as an arrow key moves it.
const sittings_a_step = 100

// What a chart is of, and what it shows beside its evidence. An offer marks the end of its
// warranty, and the returns desk sets a model's customers against its tests.
pub type Subject =
  | design(ByParts)
  | offer(ByParts, promised: Int)
  | part(Part)
  | returns(customers: Curve)

// The axis has to run this far, for all that's shown beside the evidence.
fn Subject.reach(self) -> Int {
  match self {
    :design(parts) => parts.reach()
    :offer(parts, promised) => max(parts.reach(), promised)
    :part(_) => 0
    :returns(customers) => customers.reach
  }
}

pub view SurvivalChart(evidence: Evidence, subject: Subject) {
  // How far across the chart the mouse, a finger or the keyboard has gone, from 0 to 1. It isn't
  // kept in sittings, since the axis grows during a test, and the reading has to stay under the
  // mouse.
  var pointer: F64? = none

  live for_part = if subject is :part(part) { " for {part_name(part)}" } else { "" }
  live tick = tick_size(max(max(evidence.curve.reach, subject.reach()), 20_000), ticks)
  live width = @tick * ticks
  live pointed = @pointer.map(way => nearest_step(way, @width))
  live sittings = @pointed else evidence.curve.reach
  live keys = Keys {
    label: "Read the survival chart{@for_part}",
    position: @sittings / sittings_a_step,
    last: @width / sittings_a_step,
    caption: "{@sittings.with_commas()} sittings",
  }

  <figure>
    <Chart
      class="survival"
      aria-label="Survival chart{@for_part}"
      keys={@keys}
      on.step={@pointer = F64(value * sittings_a_step) / F64(@width)}
      on.touch={@pointer = value}
      on.leave={@pointer = none}
      on.pointermove={if not event.touch { @pointer = event.x / event.width }}
      on.pointerleave={if not event.touch { @pointer = none }}
    >
      <Unknown
        from={across(evidence.curve.reach, @width)}
        top={down(evidence.curve.last.high)}
        is_shown={evidence.curve.last.share > 0.0}
      />
      <Axes tick={@tick} evidence={evidence}/>
      <svg viewBox="0 0 100 100" preserveAspectRatio="none">
        <path class="band" d={band(evidence.curve, @width)}/>
        <path class="tested" d={staircase(evidence.curve, @width)}/>
        match subject {
          :design(parts) | :offer(parts, _) => <path
            class="by-parts"
            d={staircase_by_parts(parts, @width)}
          />
          :returns(customers) => <path class="customers" d={staircase(customers, @width)}/>
          :part(_) => {}
        }
      </svg>
      if subject is :offer(_, promised) { <Promise x={across(promised, @width)}/> }
      for i, test in evidence.samples key i {
        <Marker
          x={across(test.sittings, @width)}
          y={down(evidence.curve.at(test.sittings).share)}
          broken={test.broken}
        />
      }
      if @pointer is not none {
        <line
          class="cursor"
          x1="{across(@sittings, @width)}%"
          x2="{across(@sittings, @width)}%"
          y2="100%"
        />
      }
    </Chart>
    <figcaption>
      <Legend subject={subject}/>
      if subject is not :returns(_) { <p class="hint basis">{basis(evidence)}</p> }
      <p class="reading">{reading(evidence, @sittings)}</p>
      match subject {
        :design(parts) | :offer(parts, _) => {
          <p class="parts-reading">{reading_by_parts(parts, @pointed else parts.reach())}</p>
          <p class="hint">{other_company}</p>
        }
        :returns(customers) => if customers.reach > 0 {
          <p class="reading">{reading_in_use(customers, @pointed else customers.reach)}</p>
        }
        :part(_) => {}
      }
    </figcaption>
  </figure>
}

// The sittings to read at this way across a chart that's `width` sittings wide.
fn nearest_step(way: F64, width: Int) -> Int {
  steps = way * F64(width) / F64(sittings_a_step)
  sittings_a_step * steps.round().to_int_clamped(0, width / sittings_a_step)
}

fn basis(evidence: Evidence) -> Text {
  samples = counted(evidence.samples.size, "sample", "samples")
  "This rests on {samples} and {counted(evidence.sold(), "customer's chair", "customers' chairs")}."
}

fn reading(evidence: Evidence, sittings: Int) -> Text {
  curve = evidence.curve
  if curve.reach == 0 { return "No rig has sat on this design." }
  standing = curve.at(sittings)
  place = if evidence.sold() == 0 { " on the rigs" } else { "" }
  start = "After {sittings.with_commas()} sittings{place}:"
  if not curve.is_known_at(sittings) { return "{start} nobody knows." }
  "{start} {percent(standing.share)} standing (likely {percent(standing.low)} to {percent(standing.high)})."
}

fn reading_by_parts(parts: ByParts, sittings: Int) -> Text {
  untried = parts.unknown_at(1)
  if sittings == 0 and not untried.is_empty() {
    return "By its parts: nothing has sat on {untried.map(part_name).join(", ")}."
  }

  start = "By its parts, after {sittings.with_commas()} sittings:"
  if not parts.unknown_at(sittings).is_empty() { return "{start} nobody knows." }
  "{start} {percent(parts.share_at(sittings))} standing."
}

fn reading_in_use(customers: Curve, sittings: Int) -> Text {
  at = min(sittings, customers.reach)
  "After {at.with_commas()} sittings in use: {percent(customers.at(at).share)} standing."
}

view Axes(tick: Int, evidence: Evidence) {
  for level in 0..=100 by 25 {
    <line class="grid" x2="100%" y1="{level}%" y2="{level}%"/>
    <text class="side" x="-8" y="{level}%" dy="4">"{100 - level}%"</text>
  }
  <text class="side" x="-14" y="100%" dy="19">"sittings"</text>
  if evidence.sold() == 0 {
    <text class="side" x="-14" y="100%" dy="35">"samples"</text>
  } else {
    <text class="side" x="-22" y="100%" dy="35">"chairs"</text>
  }
  for i in 0..=ticks {
    <text class="tick" x="{across(i, ticks)}%" y="100%" dy="19">{thousands(i * tick)}</text>
    chairs = evidence.curve.chairs_reaching(i * tick)
    <text class="remaining" x="{across(i, ticks)}%" y="100%" dy="35">
      if chairs < 10_000 { {chairs.with_commas()} } else { {thousands(chairs)} }
    </text>
  }
}

view Unknown(from: F64, top: F64, is_shown: Bool) {
  if not is_shown { return }
  <rect class="unknown" x="{from}%" y="{top}%" width="{100.0 - from}%" height="{100.0 - top}%"/>
  if from < 75.0 {
    <text class="shrug" x="{(from + 100.0) / 2.0}%" y="{(top + 100.0) / 2.0}%" dy="-8">
      "untested"
    </text>
  }
}

view Promise(x: F64) {
  <line class="promise" x1="{x}%" x2="{x}%" y1="-7" y2="100%"/>
  <text class="promise-label" class.flipped={x > 80.0} x="{x}%" y="-11">"warranty ends"</text>
}

view Marker(x: F64, y: F64, broken: Slot?) {
  <circle class="marker" data-slot={broken?.name} cx="{x}%" cy="{y}%" r="5.5"/>
}

view Legend(subject: Subject) {
  <p class="legend">
    for slot in Slot.all {
      if subject is :part(part) and part.slot != slot { continue }
      <span data-slot={slot.name}>"{slot.label} broke"</span>
    }
    <span class="key-standing">"Last seen standing"</span>
    <span class="key-band">"Likely range"</span>
    match subject {
      :design(_) | :offer(_, _) => <span class="key-parts">"Going by its parts"</span>
      :returns(_) => <span class="key-customers">"Customers' chairs"</span>
      :part(_) => {}
    }
  </p>
}
