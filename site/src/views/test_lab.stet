// The screen where chairs are designed and broken.
import icons { Icon }
import ../rules/books { overdraft, rent_a_day }
import ../rules/calendar { days_a_month, days_a_year }
import ../rules/market { Market }
import ../session
import ./drawing_board { DrawingBoard }
import ./notebook { Notebook }
import ./parts_book { PartsBook }
import ./rigs { Rigs }
import ./survival_chart { SurvivalChart }
import ./words { dollars }

pub view TestLab(on.sell) {
  live longest = session.factory.lab.longest_test(session.design)

  <div class="desk">
    <DrawingBoard/>
    <div class="pile">
      <Rigs/>
      // Above the rigs, this would push their buttons into each other's places.
      if session.cash < 0 {
        <p class="alert warning" id="overdrawn">
          "Launch soon. The first sales take {days_a_month} days, which is {dollars(days_a_month * rent_a_day)} in rent, "
          "and the bank will lend you {dollars(overdraft + session.cash)} more."
        </p>
      }
      <section class="panel" aria-label="Survival">
        <header>
          <div>
            <h2>"Survival of {session.design.label()}"</h2>
            <p class="hint" id="equivalent">{equivalent(session.evidence.curve.reach, @longest)}</p>
          </div>
          <button class="onward" on.click={on.sell()}>
            "Set price and warranty"<Icon name={icons.arrow_right}/>
          </button>
        </header>
        <SurvivalChart evidence={session.evidence} subject={:design(session.by_parts)}/>
      </section>
      <Notebook/>
      <PartsBook key={session.factory.seed}/>
    </div>
  </div>
}

fn equivalent(sittings: Int, longest_test: Int) -> Text {
  if sittings == 0 {
    return "Test some samples to see how long they last, or sell it blind."
  }

  longest = if sittings == longest_test { "The longest test" } else { "The longest use seen" }
  "{longest} equals {years_in(:homes, sittings)} years in a home, "
    + "{years_in(:cafes, sittings)} in a café or {years_in(:schools, sittings)} in a school."
}

fn years_in(market: Market, sittings: Int) -> Text {
  (F64(sittings) / F64(market.sittings_a_day * days_a_year)).to_fixed(1)
}
