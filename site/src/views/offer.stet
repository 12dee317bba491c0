// Choosing who to sell to and on what terms, beside what is known of the risk.
import ../art/scene { Scene }
import ../navigation
import ../rules/forecast { Forecast, Outcome, PartsRisk, promised_sittings }
import ../rules/game { months_of_sales }
import ../rules/knowledge { Evidence }
import ../rules/market { Market }
import ../rules/warranty { Terms }
import ../session
import ../ticker
import ./survival_chart { SurvivalChart }
import ./terms { TermsFields }
import ./words { come_back, dollars, not_known_that_far }

// These are kept here so that a half-made offer outlasts a trip back to the lab.
var chosen = Market.cafes
var draft = Terms { price: 80, years: 3 }

live opinion = session.factory.opinion(@chosen)
live months = months_of_sales(session.today)
live promised = promised_sittings(@chosen, @draft.years)
live odds = Forecast(session.design, @opinion, @draft, @months, session.evidence.curve)
live parts_risk = PartsRisk(session.by_parts, @promised)

fn launch() {
  ticker.play(:launch(@chosen, @draft))
  navigation.show_new_screen()
}

pub view Offer() {
  <div class="desk">
    <OfferForm/>
    <section class="panel" aria-label="The gamble">
      <Scene market={@chosen} design={session.design} chairs={List.filled(10, none)}/>
      <div>
        <h2>"The gamble on {session.design.label()}"</h2>
        <p id="coverage">{coverage(session.evidence, @promised)}</p>
      </div>
      <SurvivalChart evidence={session.evidence} subject={:offer(session.by_parts, @promised)}/>
      <dl class="figures">
        <Chance label="Profit if you're lucky" outcome={@odds.lucky}/>
        <Chance
          label={
            if session.evidence.curve.reach < @promised {
              "If nothing else breaks"
            } else if session.evidence.sold() == 0 {
              "If the tests are typical"
            } else {
              "If past chairs are typical"
            }
          }
          outcome={@odds.as_tested}
        />
        <Chance label="If you're unlucky" outcome={@odds.unlucky}/>
        <Chance
          label="Going by its parts"
          outcome={@odds.outcome_at(@parts_risk.percent_returned)}
          is_at_least={@parts_risk.is_at_least()}
        />
      </dl>
      if @parts_risk.is_at_least() {
        <p class="hint" id="unknown-parts">
          "By its parts it could be worse. {not_known_that_far(@parts_risk.unknown)}"
        </p>
      }
    </section>
  </div>
}

view OfferForm() {
  <section class="panel" aria-label="The offer">
    <h2>"The offer"</h2>
    <div class="markets" role="group" aria-label="Market">
      for market in Market.all {
        <button
          class="plain tile"
          aria-label={market.label}
          aria-pressed={market == @chosen}
          on.click={@chosen = market}
        >
          <b>{market.label}</b>
          <small>"{market.sittings_a_day} sittings a day"</small>
        </button>
      }
    </div>
    <p class="hint" id="mood">
      {character(@chosen)}
      if @opinion.boredom > 0 {
        " They'll pay {@opinion.boredom}% less for parts that you've offered them before."
      }
      if @opinion.distrust > 0 { " Your record of returns takes off {@opinion.distrust}%." }
    </p>
    <TermsFields terms={@draft} opinion={@opinion} on.change={@draft = value}/>
    <dl class="facts">
      <div>
        <dt>"Chairs sold in {@months.with_noun("month", "months")}"</dt>
        <dd>{@odds.chairs.with_commas()}</dd>
      </div>
      <div><dt>"Each costs to make"</dt><dd>{dollars(session.design.cost())}</dd></div>
      <div>
        <dt>"Profit after rent, before refunds"</dt>
        <dd class.loss={@odds.margin < 0}>{dollars(@odds.margin)}</dd>
      </div>
    </dl>
    <button class="primary" disabled={@odds.chairs == 0} on.click={launch()}>
      if @odds.chairs == 0 { "Nobody will pay that" } else { "Launch this chair" }
    </button>
    <p class="hint">
      "A launch stops every test, since the crew is needed on the production line."
    </p>
  </section>
}

table character(market: Market) -> Str {
  :homes   => "Homes sit gently, and pay for handsome parts."
  :cafes   => "Cafés want style, and never leave a seat empty for long."
  :schools => "Schools buy in bulk, and care more for the warranty than the looks."
}

fn coverage(evidence: Evidence, sittings: Int) -> Text {
  curve = evidence.curve
  if curve.reach == 0 {
    return "Nothing has sat on this chair. The whole warranty is a guess."
  }

  is_only_tested = evidence.sold() == 0
  if curve.at(sittings).share == 0.0 {
    source = if is_only_tested { "Your tests say" } else { "What you've seen says" }
    return "{source} that no chair will outlast this warranty."
  }

  longest = if is_only_tested { "Your longest test" } else { "What you've seen" }
  if curve.reach >= sittings { return "{longest} covers the whole warranty." }
  "{longest} covers {100 * curve.reach / sittings}% of this warranty. The rest is a guess."
}

view Chance(label: Str, outcome: Outcome, is_at_least: Bool = false) {
  <div>
    <dt>{label}</dt>
    <dd class.loss={outcome.profit < 0}>{dollars(outcome.profit)}</dd>
    <dd class="hint">{come_back(outcome.percent_returned, is_at_least)}</dd>
  </div>
}
