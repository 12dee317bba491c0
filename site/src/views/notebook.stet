// Every design that has been tested, to compare and to go back to.
import fields
import extra/data_table
import ../rules/lab { Lab }
import ../rules/parts { Slot }
import ../session
import ../ticker

// `position` is the design's place in the lab's list.
data Entry {
  position: Int,
  design: Text,
  samples: Int,
  longest: Int,
  legs: Int,
  joints: Int,
  seat: Int,
}

Entry is fields.Fields

fn entries_of(lab: Lab) -> List<Entry> {
  var entries = List<Entry>()
  for position, design in lab.designs() {
    tests = lab.results(design)
    entries.push(Entry {
      position,
      design: design.label(),
      samples: tests.size,
      longest: lab.longest_test(design),
      legs: tests.count(test => test.broken == Slot.legs),
      joints: tests.count(test => test.broken == Slot.joints),
      seat: tests.count(test => test.broken == Slot.seat),
    })
  }

  entries
}

fn put_on_board(position: Int) {
  design = copy session.factory.lab.designs()[position]
  for part in design.parts() { ticker.play(:choose(part)) }
}

pub view Notebook() {
  live columns = [
    data_table.column("design", "Design", cell_class: "wrap"),
    data_table.column("samples", "Samples"),
    data_table.column("longest", "Longest test"),
    data_table.column("legs", "Legs broke"),
    data_table.column("joints", "Joints broke"),
    data_table.column("seat", "Seat broke"),
  ]
  live entries = entries_of(session.factory.lab)
  live pages = data_table.table(@entries, entry => entry.design, @columns, is_paged: false)

  if @entries.is_empty() { return }
  <section class="panel notebook">
    <h2>"Lab notebook"</h2>
    <data_table.Table table={@pages} label="Tested designs" style.max-height="28rem">
      view cell(entry, field) {
        match field {
          "design" => <button class="link" on.click={put_on_board(entry.position)}>
            {entry.design}
          </button>
          "longest" => "{entry.longest.with_commas()}"
          else => "{@pages.cell_text(entry, field)}"
        }
      }
    </data_table.Table>
  </section>
}
