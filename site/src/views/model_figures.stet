import ../rules/report { Record }
import ../session
import ./to_come { Expected }
import ./words { dollars }

pub view ModelFigures(position: Int) {
  to_come = session.to_come.get(position) else return
  record = Record(session.factory, position)

  <dl class="figures">
    <div>
      <dt>"Sales"</dt>
      <dd>{dollars(record.sales)}</dd>
      <dd class="hint">"{record.sold.with_commas()} sold"</dd>
    </div>
    <div>
      <dt>"Refunds"</dt>
      <dd class.loss={record.refunds > 0}>{dollars(record.refunds)}</dd>
      <dd class="hint">
        "{record.refunded.with_commas()} back, {record.outstanding.with_commas()} still covered"
      </dd>
    </div>
    <div>
      <dt>"Earned"</dt>
      <dd class.loss={record.earned() < 0}>{dollars(record.earned())}</dd>
      <dd class="hint">"after materials, before rent"</dd>
    </div>
    <div class="to-come">
      <dt>"Refunds to come"</dt>
      <dd><Expected to_come={to_come}/></dd>
      <dd class="hint">"worst case {dollars(to_come.worst)}"</dd>
    </div>
  </dl>
}
