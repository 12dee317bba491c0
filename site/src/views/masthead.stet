// The title, and the figures that are always in sight.
import ../rules/calendar { closing_day, date_text, days_a_year }
import ../rules/refunds
import ../session
import ./to_come { Expected }
import ./words { dollars }

pub view Masthead(children: view()) {
  <header class="masthead">
    <h1>"The Sitting Machine"</h1>
    <dl>
      <div class="date">
        <dt>
          if session.today < closing_day {
            "Year {session.today / days_a_year + 1} of {closing_day / days_a_year}"
          } else {
            "After the lease"
          }
        </dt>
        <dd id="date">{date_text(session.today)}</dd>
      </div>
      <div>
        <dt>"Cash"</dt><dd id="cash" class.overdrawn={session.cash < 0}>{dollars(session.cash)}</dd>
      </div>
      if not session.factory.is_over() {
        <div class="owed">
          <dt>"Refunds to come"</dt>
          <dd id="to-come"><Expected to_come={refunds.total(session.to_come)}/></dd>
        </div>
      }
      <div class="covered">
        <dt>"Under warranty"</dt>
        <dd id="outstanding">{session.factory.register.outstanding().with_commas()}</dd>
      </div>
    </dl>
    <div class="menu">children()</div>
    <div
      class="lease"
      style.width="{F64(min(session.today, closing_day)) * 100.0 / F64(closing_day)}%"
    ></div>
  </header>
}
