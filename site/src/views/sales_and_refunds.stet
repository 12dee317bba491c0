// The panel that sets each quarter's sales against its refunds.
import ../rules/report { periods }
import ../session
import ./bar_chart { BarChart }

pub view SalesAndRefunds() {
  <section class="panel trade" aria-label="Sales and refunds">
    <header>
      <h2>"What goes out, and what comes back"</h2>
      <p class="legend">
        <span class="key-up">"Sales each quarter"</span><span class="key-down">"Refunds"</span>
      </p>
    </header>
    <BarChart
      label="Sales and refunds by quarter"
      quarters={periods(session.factory, 3).map(quarter => (quarter.sales, quarter.refunds))}
    />
  </section>
}
