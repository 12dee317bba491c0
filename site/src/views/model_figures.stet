import ../rules/report { Record }
import ./words { dollars }

pub view ModelFigures(record: Record) {
  <dl class="figures">
    <div>
      <dt>"Sales"</dt>
      <dd>{dollars(record.sales)}</dd>
      <dd class="hint">"{record.sold.with_commas()} sold"</dd>
    </div>
    <div>
      <dt>"Refunds"</dt>
      <dd class.loss={record.refunds > 0}>{dollars(record.refunds)}</dd>
      <dd class="hint">
        "{record.refunded.with_commas()} back, {record.outstanding.with_commas()} still covered"
      </dd>
    </div>
    <div>
      <dt>"Earned"</dt>
      <dd class.loss={record.earned() < 0}>{dollars(record.earned())}</dd>
      <dd class="hint">"after materials, before rent"</dd>
    </div>
  </dl>
}
