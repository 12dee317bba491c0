// The year in which a model is on sale.
import ../art/scene { Scene }
import ../navigation
import ../rules/calendar { days_a_month }
import ../rules/game { Model, months_of_sales }
import ../rules/report { Record }
import ../rules/returns { seen_of, typical_ten }
import ../session
import ../ticker
import ./clock { ClockButtons }
import ./model_figures { ModelFigures }
import ./model_list { ModelList }
import ./takings { Takings }
import ./terms { TermsFields }
import ./words { model_name }

pub view OnSale(model: Model) {
  live position = session.factory.models.size - 1
  live month = (session.today - model.launched_on) / days_a_month + 1
  live chairs = typical_ten(seen_of(session.factory, @position))

  <div class="desk main-first">
    <div class="pile">
      <section class="panel" aria-label="Terms">
        <h2>{model_name(@position, model.design)}</h2>
        <TermsFields
          terms={model.terms}
          opinion={model.opinion}
          on.change={session.play(:revise(value))}
        />
        <p class="hint">
          "A change is only for new sales. Every chair keeps the terms that it was sold on."
        </p>
        <button on.click={navigation.ask(:withdraw)}>"Withdraw this model"</button>
      </section>
      <ModelList/>
    </div>
    <div class="pile">
      <section class="panel" aria-label="On sale">
        <header class="timed">
          <h2 id="progress">"On sale: month {@month} of {months_of_sales(model.launched_on)}"</h2>
          <ClockButtons label="Keep selling" on.start={ticker.start()}/>
        </header>
        // The room fills up as the months go by.
        <Scene
          market={model.opinion.market}
          design={model.design}
          chairs={@chairs[..min(@chairs.size, @month)]}
        />
        <ModelFigures record={Record(session.factory, @position)}/>
      </section>
      <Takings/>
    </div>
  </div>
}
