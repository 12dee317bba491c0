import ../rules/report { ModelTotals }
import ../session
import ./to_come { Expected }
import ./words { dollars }

pub view ModelFigures(position: Int) {
  to_come = session.to_come.get(position) else return
  totals = ModelTotals(session.factory, position)

  <dl class="figures">
    <div>
      <dt>"Sales"</dt>
      <dd>{dollars(totals.sales)}</dd>
      <dd class="hint">"{totals.sold.with_commas()} sold"</dd>
    </div>
    <div>
      <dt>"Refunds"</dt>
      <dd class.loss={totals.refunds > 0}>{dollars(totals.refunds)}</dd>
      <dd class="hint">
        "{totals.refunded.with_commas()} back, {totals.outstanding.with_commas()} still covered"
      </dd>
    </div>
    <div>
      <dt>"Earned"</dt>
      <dd class.loss={totals.earned() < 0}>{dollars(totals.earned())}</dd>
      <dd class="hint">"after materials, before rent"</dd>
    </div>
    <div class="to-come">
      <dt>"Refunds to come"</dt>
      <dd><Expected to_come={to_come}/></dd>
      <dd class="hint">"worst case {dollars(to_come.worst)}"</dd>
    </div>
  </dl>
}
