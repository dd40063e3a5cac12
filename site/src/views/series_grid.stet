// A series as a spreadsheet, with a row for each half hour and a column for each day.
import fields
import extra/data_table
import extra/data_table/grid
import widgets/toasts
import ../rules/series { Series }
import ../rules/week { HalfHour, day_size }
import ../state/saved
import ../wording
import ./series_forms { Thousandths, range_problem, unit }

// The grid finds a column by its field's name, so the days can't be a list.
data Row {
  at: HalfHour,
  from: Text,
  mon: Thousandths,
  tue: Thousandths,
  wed: Thousandths,
  thu: Thousandths,
  fri: Thousandths,
  sat: Thousandths,
  sun: Thousandths,
}

Row is fields.Fields

const day_fields: List<Text> = ["mon", "tue", "wed", "thu", "fri", "sat", "sun"]

fn Row.new(amounts: [Int], at: HalfHour) -> Row {
  on = List.filled_by(7, day => Thousandths.units(amounts[week.slot_at(day, at)]))
  Row {
    at,
    from: wording.clock(at),
    mon: on[0],
    tue: on[1],
    wed: on[2],
    thu: on[3],
    fri: on[4],
    sat: on[5],
    sun: on[6],
  }
}

fn Row.amounts(self) -> List<Int> {
  [@mon, @tue, @wed, @thu, @fri, @sat, @sun].map(amount => amount.units)
}

fn columns() -> List<data_table.Column> {
  days = List.filled_by(
    7,
    day => data_table.column(
      day_fields[day],
      wording.short_day_name(day),
      sortable: false,
      width: 108,
    ),
  )
  [data_table.column("from", "From", sortable: false, width: 80)] + days
}

pub view SeriesGrid(series: Series) {
  live amounts = series.amounts(saved.home)
  live rows = List.filled_by(day_size, at => Row(@amounts, at))
  live table = data_table.table(@rows, row => "{row.at}", columns(), is_paged: false)
  live cursor = grid.cursor(
    @table,
    can_edit: (_, field) => day_fields.has(field),
    on.edit: save(series, value.map(change => change.after)),
  )

  <p class="note">
    "In {unit(series)}. Type over a cell, or paste a column or a block from a spreadsheet."
  </p>
  <grid.Grid table={@table} cursor={@cursor} label="Every half hour" style.max-height="15rem">
    view cell(row, field) {
      match day_fields.find(field) {
        some(day) => "{wording.decimal(row.amounts()[day])}"
        none => "{row.from}"
      }
    }
  </grid.Grid>
}

// One amount that's out of range stops the whole edit, so that a paste isn't left half done.
fn save(series: Series, rows: [Row]) {
  if not rows.all(row => row.amounts().all(amount => series.allows(amount))) {
    return toasts.show("Nothing was changed. {range_problem(series)}", kind: :error)
  }

  saved.change(plan => {
    for row in rows {
      for day, amount in row.amounts() {
        series.set(edit plan.home, week.slot_at(day, row.at), amount)
      }
    }
  })
}
