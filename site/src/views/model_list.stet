// Every model so far, with what has become of its chairs.
import ../art/chair { Portrait }
import ../navigation
import ../rules/game { Model }
import ../rules/report { ModelTotals }
import ../session
import ./plot { across }
import ./to_come { Expected }
import ./words { dollars, model_name }

pub view ModelList(selected: Int? = none) {
  <section class="panel models" aria-label="Models">
    <h2>"Your models"</h2>
    if session.factory.models.is_empty() { <p>"You never launched one."</p> }
    for position, model in reverse session.factory.models key position {
      <button
        class="plain tile"
        aria-pressed={selected == position}
        on.click={navigation.inspect(position)}
      >
        <Portrait design={model.design}/>
        <Summary position={position} model={model}/>
      </button>
    }
    <p class="legend">
      <span class="key-refunded">"Refunded"</span>
      <span class="key-covered">"Still covered"</span>
      <span class="key-safe">"Out of warranty"</span>
    </p>
  </section>
}

view Summary(position: Int, model: Model) {
  live totals = ModelTotals(session.factory, position)

  <span class="summary">
    <b>{model_name(position, model.design)}</b>
    <small>
      "{model.opinion.market.label}: {@totals.refunded.with_commas()} of {@totals.sold.with_commas()} refunded"
    </small>
    if session.to_come.get(position) is some(to_come) {
      <span class="to-come">
        "Refunds to come: "<span class="expected"><Expected to_come={to_come}/></span>
      </span>
      <span class="to-come">"Worst case: {dollars(to_come.worst)}"</span>
    }
    if @totals.sold > 0 {
      <span class="bar">
        <span class="refunded" style.width="{across(@totals.refunded, @totals.sold)}%"></span>
        <span class="covered" style.width="{across(@totals.outstanding, @totals.sold)}%"></span>
      </span>
    }
  </span>
}
