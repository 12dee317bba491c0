// How each model held up in use, set against what its tests said.
import ../art/scene { Scene }
import ../navigation
import ../rules/game { Model }
import ../rules/knowledge { Evidence }
import ../rules/parts { Slot }
import ../rules/returns { InUse, complaints }
import ../session
import ./letter { Letter }
import ./model_figures { ModelFigures }
import ./model_list { ModelList }
import ./survival_chart { SurvivalChart }
import ./words { model_name, part_name }

pub view ReturnsDesk() {
  if session.factory.models.get(navigation.model) is some(model) {
    <div class="desk main-first">
      <ModelList selected={navigation.model}/>
      <Postmortem position={navigation.model} model={model}/>
    </div>
  } else {
    <section class="panel">
      <h2>"A spotless record"</h2>
      <p>
        "Nothing has come back, because nothing has been sold. Launch a chair, and watch this desk."
      </p>
    </section>
  }
}

view Postmortem(position: Int, model: Model) {
  live in_use = InUse(session.known, position)
  live tests = Evidence.of_samples(session.factory.lab.results(model.design))

  <div class="pile">
    <section class="panel" aria-label="Returns">
      <header>
        <h2>{model_name(position, model.design)}</h2>
        <p class="legend" id="causes">
          for slot in Slot.all {
            <span data-slot={slot.name}>
              "{part_name(model.design.part(slot))}: {@in_use.count(chair => chair.broken == slot).with_commas()}"
            </span>
          }
        </p>
      </header>
      <Scene market={model.opinion.market} design={model.design} chairs={@in_use.typical_ten()}/>
      <ModelFigures position={position}/>
      <p id="verdict">{verdict(model, @in_use)}</p>
      <SurvivalChart evidence={@tests} subject={:returns(@in_use.curve())}/>
    </section>
    <div class="letters">
      for i, complaint in complaints(session.factory, position) key i {
        <Letter complaint={complaint}/>
      }
    </div>
  </div>
}

fn verdict(model: Model, in_use: InUse) -> Text {
  broken = in_use.count(chair => chair.broken is not none)
  if broken == 0 { return "Not one has come back." }
  if model.longest_test == 0 {
    return "You launched this untested, so your customers did the testing."
  }

  missed = in_use.count(chair => chair.broken is not none and chair.sittings > model.longest_test)
  "Your tests had reached {model.longest_test.with_commas()} sittings at the launch. "
    + "{100 * missed / broken}% of the returns broke later than that."
}
