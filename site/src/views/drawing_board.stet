// Choosing the next chair's parts.
import ../art/chair { PartIcon, Portrait }
import ../rules/market { Market }
import ../rules/parts { Part, Slot }
import ../session
import ../ticker
import ./words { dollars }

pub view DrawingBoard() {
  <section class="panel board" aria-label="Drawing board">
    <h2>"Drawing board"</h2>
    <div class="sketch">
      <Portrait design={session.design}/>
      <dl class="facts">
        <div class="cost"><dt>"Costs to make"</dt><dd>{dollars(session.design.cost())}</dd></div>
        for market in Market.all {
          <div>
            <dt>"{market.label} pay up to"</dt>
            <dd>{dollars(session.factory.opinion(market).top_price(1))}</dd>
          </div>
        }
      </dl>
      <small>"with a 1-year warranty"</small>
    </div>
    for slot in Slot.all {
      <fieldset>
        <legend data-slot={slot.name}>{slot.label}</legend>
        <div class="parts">
          for part in slot.choices() { <PartButton part={part}/> }
        </div>
        <p class="pitch">"“{session.design.part(slot).pitch}”"</p>
      </fieldset>
    }
  </section>
}

view PartButton(part: Part) {
  live is_available = session.factory.allows(:choose(part))
  live tag = if @is_available { dollars(part.cost) } else { "in {part.since}" }

  <button
    class="plain tile"
    aria-label="{part.label}, {@tag}"
    aria-pressed={session.design.part(part.slot) == part}
    disabled={not @is_available}
    on.click={ticker.play(:choose(part))}
  >
    <PartIcon part={part}/>
    <b>{part.label}</b>
    <small>{@tag}</small>
  </button>
}
