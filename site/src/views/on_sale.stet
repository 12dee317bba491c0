// The year in which a model is on sale.
import ../art/scene { Scene }
import ../questions
import ../rules/calendar { days_a_month }
import ../rules/forecast { PartsRisk, percent_back, promised_sittings }
import ../rules/game { Model, months_of_sales }
import ../rules/returns { InUse }
import ../session
import ../ticker
import ./clock { ClockButtons }
import ./model_figures { ModelFigures }
import ./model_list { ModelList }
import ./takings { Takings }
import ./terms { TermsFields }
import ./words { come_back, model_name, not_known_that_far, other_company }

pub view OnSale(position: Int, model: Model) {
  live month = (session.today - model.launched_on) / days_a_month + 1
  live chairs = InUse(session.known, position).typical_ten()

  <div class="desk main-first">
    <div class="pile">
      <section class="panel" aria-label="Terms">
        <h2>{model_name(position, model.design)}</h2>
        <TermsFields
          terms={model.terms}
          opinion={model.opinion}
          on.change={ticker.play(:revise(value))}
        />
        <Risk promised={promised_sittings(model.opinion.market, model.terms.years)}/>
        <p class="hint">
          "A change is only for new sales. Every chair keeps the terms that it was sold on."
        </p>
        <button on.click={questions.ask(:withdraw)}>"Withdraw this model"</button>
      </section>
      <ModelList/>
    </div>
    <div class="pile">
      <section class="panel" aria-label="On sale">
        <header class="timed">
          <h2 id="progress">"On sale: month {@month} of {months_of_sales(model.launched_on)}"</h2>
          <ClockButtons label="Keep selling"/>
        </header>
        // The room fills up as the months go by.
        <Scene
          market={model.opinion.market}
          design={model.design}
          chairs={@chairs[..min(@chairs.size, @month)]}
        />
        <ModelFigures position={position}/>
      </section>
      <Takings/>
    </div>
  </div>
}

// The share that comes back on a warranty of so many sittings.
view Risk(promised: Int) {
  live parts_risk = PartsRisk(session.by_parts, promised)
  curve = session.evidence.curve

  <dl class="facts risk">
    <div>
      <dt>"By this design"</dt>
      <dd>{come_back(percent_back(curve.at(promised).share), not curve.is_known_at(promised))}</dd>
    </div>
    <div>
      <dt>"By its parts"</dt>
      <dd>{come_back(@parts_risk.percent_returned, @parts_risk.is_at_least())}</dd>
    </div>
  </dl>
  <p class="hint">
    if @parts_risk.is_at_least() { "{not_known_that_far(@parts_risk.unknown)} " }
    {other_company}
  </p>
}
