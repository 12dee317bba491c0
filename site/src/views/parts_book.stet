// How each part has held up, in every chair that had it.
import fields
import extra/data_table
import ../rules/knowledge { Evidence }
import ../rules/parts { Part }
import ../rules/survival { Curve }
import ../session
import ./survival_chart { SurvivalChart }
import ./words { part_name, percent }

// A share is none where it's unknown.
data Entry {
  part: Text,
  chairs: Int,
  breaks: Int,
  longest: Int,
  at_10k: F64?,
  at_20k: F64?,
  at_40k: F64?,
}

Entry is fields.Fields

fn Entry.new(part: Part, evidence: Evidence) -> Entry {
  Entry {
    part: part_name(part),
    chairs: evidence.chairs,
    breaks: evidence.breaks,
    longest: evidence.curve.reach,
    at_10k: known_share(evidence.curve, 10_000),
    at_20k: known_share(evidence.curve, 20_000),
    at_40k: known_share(evidence.curve, 40_000),
  }
}

fn known_share(curve: Curve, sittings: Int) -> F64? {
  if curve.is_known_at(sittings) { curve.at(sittings).share } else { none }
}

pub view PartsBook() {
  var charted: Part? = none

  live columns = [
    data_table.column("part", "Part"),
    data_table.column("chairs", "Chairs"),
    data_table.column("breaks", "Breaks"),
    data_table.column("longest", "Most sittings"),
    data_table.column("at_10k", "At 10,000"),
    data_table.column("at_20k", "At 20,000"),
    data_table.column("at_40k", "At 40,000"),
  ]
  live catalog = Part.all.filter(part => session.factory.allows(:choose(part)))
  live book = @catalog.map(part => (part, session.parts[part]))
  live tried = @book.filter(((_, evidence)) => evidence.curve.reach > 0)
  live entries = @book.map(((part, evidence)) => Entry(part, evidence))
  live pages = data_table.table(@entries, entry => entry.part, @columns)

  <section class="panel parts-book" aria-label="Parts book">
    <header>
      <div>
        <h2>"Parts book"</h2>
        <p class="hint">
          "The share of each part still standing at so many sittings, in every chair that had it."
        </p>
      </div>
      <select aria-label="Chart a part" disabled={@tried.is_empty()} value={edit @charted}>
        <option value="">"Chart a part…"</option>
        for (part, _) in @tried key part { <option value={part.name}>{part_name(part)}</option> }
      </select>
    </header>
    if @tried.first_where(((part, _)) => part == @charted) is some((part, evidence)) {
      <SurvivalChart evidence={evidence} subject={:part(part)}/>
    }
    <data_table.Table table={@pages} label="Parts">
      view cell(entry, field) {
        match field {
          "part" => "{entry.part}"
          "chairs" => "{entry.chairs.with_commas()}"
          "breaks" => "{entry.breaks.with_commas()}"
          "longest" => if entry.longest == 0 {
            <Untried chairs={entry.chairs}/>
          } else {
            "{entry.longest.with_commas()}"
          }
          "at_10k" => <Share share={entry.at_10k}/>
          "at_20k" => <Share share={entry.at_20k}/>
          else => <Share share={entry.at_40k}/>
        }
      }
    </data_table.Table>
  </section>
}

// On a phone, this and the name are all that shows of the part's row.
view Untried(chairs: Int) {
  <span class="untried">
    "untried"
    if chairs > 0 {
      <span class="its-chairs">" · {chairs.with_noun("chair", "chairs")}"</span>
    }
  </span>
}

view Share(share: F64?) {
  if share is some(known) { {percent(known)} } else { <span class="hint">"unknown"</span> }
}
