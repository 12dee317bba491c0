// The books, year by year.
import fields
import extra/data_table
import ../rules/calendar { first_year }
import ../rules/game { Game }
import ../rules/report { Period, periods }
import ../session
import ./bar_chart { BarChart }
import ./sales_and_refunds { SalesAndRefunds }
import ./words { dollars }

data Year {
  year: Int,
  sales: Int,
  refunds: Int,
  materials: Int,
  testing: Int,
  rent: Int,
  cash: Int,
}

Year is fields.Fields

table amount(row: Year, field: Str) -> Int {
  _ | "sales"     => row.sales
  _ | "refunds"   => row.refunds
  _ | "materials" => row.materials
  _ | "testing"   => row.testing
  _ | "rent"      => row.rent
  _ | _           => row.cash
}

fn years_of(game: Game) -> List<Year> {
  var years = List<Year>()
  for i, period in periods(game, 12) {
    Period { sales, refunds, materials, testing, rent, cash } = period
    years.push(Year { year: first_year + i, sales, refunds, materials, testing, rent, cash })
  }

  years
}

pub view Accounts() {
  live columns = [
    data_table.column("year", "Year"),
    data_table.column("sales", "Sales"),
    data_table.column("refunds", "Refunds"),
    data_table.column("materials", "Materials"),
    data_table.column("testing", "Rigs and samples"),
    data_table.column("rent", "Rent"),
    data_table.column("cash", "Cash at the end"),
  ]
  live ledger = data_table.table(years_of(session.factory), row => "{row.year}", @columns)
  live balances =
    periods(session.factory, 3).map(quarter => (max(quarter.cash, 0), max(-quarter.cash, 0)))

  <div class="pile">
    <div class="columns">
      <SalesAndRefunds/>
      <section class="panel balances" aria-label="Cash">
        <h2>"Cash at the end of each quarter"</h2>
        <BarChart label="Cash by quarter" quarters={@balances}/>
      </section>
    </div>
    <section class="panel">
      <h2>"The ledger"</h2>
      <data_table.Table table={@ledger} label="Ledger" empty="Not a dollar has moved yet.">
        view cell(row, field) {
          if field == "year" { "{row.year}" } else { {dollars(amount(row, field))} }
        }
      </data_table.Table>
    </section>
  </div>
}
