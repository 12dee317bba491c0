// The pause between one model's sales and the next one's design.
import widgets/dialog
import ../rules/calendar { year_of }
import ../rules/game { Model }
import ../rules/parts { Part }
import ../rules/report { ModelTotals }
import ../session
import ./model_figures { ModelFigures }
import ./words { model_name, part_name }

pub view Review(position: Int, model: Model, on.close) {
  live is_open = session.stage == :testing
  live new_parts =
    Part.all.filter(part => year_of(model.launched_on) < part.since <= year_of(session.today))

  <dialog.AlertDialog class="notice" aria-label="End of sales" on.close={on.close()}>
    <h2>"That's the last of the {model_name(position, model.design)}"</h2>
    <ModelFigures position={position}/>
    if ModelTotals(session.factory, position).sold > 0 {
      <p>
        "Don't get attached to the money. Every chair that's still covered is being sat on right now."
      </p>
    }
    if not @is_open {
      <p>"The lease leaves no time for another model."</p>
    } else if not @new_parts.is_empty() {
      <p id="new-parts">
        <b>"New in the catalog: "</b>
        "{@new_parts.map(part_name).join(", ")}."
      </p>
    }
    <button class="primary" on.click={on.close()}>
      if @is_open { "Design the next chair" } else { "Close the factory" }
    </button>
  </dialog.AlertDialog>
}
