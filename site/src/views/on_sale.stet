// The year in which a model is on sale.
import widgets/dialog
import ../art/chair { Portrait }
import ../art/scene { Scene }
import ../rules/calendar { days_a_month }
import ../rules/game { Model, months_of_sales }
import ../rules/report { Record }
import ../session
import ../ticker
import ./bar_chart { SalesAndRefunds }
import ./clock { ClockButtons }
import ./model_figures { ModelFigures }
import ./terms { TermsFields }
import ./words { model_name }

action withdraw() {
  skip if running

  ticker.pause()
  detail = "The chairs that you've sold keep their warranties."
  if await dialog.confirm("Stop selling this model?", detail: detail, accept: "Withdraw it") {
    ticker.play(:withdraw)
  }
}

pub view OnSale(model: Model) {
  live position = session.factory.models.size - 1
  live month = (session.today - model.launched_on) / days_a_month + 1

  <div class="desk main-first">
    <section class="panel" aria-label="Terms">
      <h2>{model_name(@position, model.design)}</h2>
      <Portrait design={model.design}/>
      <TermsFields
        terms={model.terms}
        opinion={model.opinion}
        on.change={session.play(:revise(value))}
      />
      <p class="hint">
        "A change is only for new sales. Every chair keeps the terms that it was sold on."
      </p>
      <button on.click={withdraw()}>"Withdraw this model"</button>
    </section>
    <div class="pile">
      <section class="panel" aria-label="On sale">
        <header>
          <h2 id="progress">"On sale: month {@month} of {months_of_sales(model.launched_on)}"</h2>
          <ClockButtons label="Keep selling" on.start={ticker.start()}/>
        </header>
        <Scene market={model.opinion.market} design={model.design} chairs={List.filled(10, none)}/>
        <ModelFigures record={Record(session.factory, @position)}/>
      </section>
      <SalesAndRefunds/>
    </div>
  </div>
}
