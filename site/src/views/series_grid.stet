// A series as a spreadsheet, with a row for each half hour and a column for each day.
import extra/data_table
import extra/data_table/grid
import ../rules/series { Series }
import ../rules/week { day_size }
import ../state/language
import ../state/saved
import ../wording
import ./series_forms { unit }
import ./series_row { Row, day_fields }

fn columns() -> List<data_table.Column> {
  days = List.filled_by(
    7,
    day => data_table.column(
      day_fields[day],
      wording.short_day_name(day),
      sortable: false,
      width: 108,
      numeric: true,
    ),
  )
  [data_table.column("from", "From", sortable: false, width: 80)] + days
}

// The grid's state, which the dialog holds so that Done can see a cell that's still open.
pub helper sheet(series: Series) {
  live amounts = series.amounts(saved.home.week)
  live rows = List.filled_by(day_size, at => Row(series, language.has_decimal_comma, @amounts, at))
  pub live table = data_table.table(@rows, row => "{row.at}", columns(), is_paged: false)

  // The grid skips a cell that can't be edited, so a week that was pasted over the times would lose
  // Monday and land a day early. This way the row's own check refuses it.
  pub live cursor = grid.cursor(@table, can_edit: (_, _) => true, on.edit: save(series, value))

  // The open cell's id, while it has an amount. Leaving a cell sets it, so one that stays open has
  // been refused.
  pub live waiting: HtmlName? = if @cursor.editing is some(cell) and not cell.text.is_blank() {
    @cursor.editor_id
  } else {
    none
  }
}

pub view SeriesGrid(series: Series, sheet: sheet, reminded: [HtmlName]) {
  <p class="note">
    "In {unit(series)}, rounded to 3 decimal places. Type over a cell, or paste a column or a block from a spreadsheet."
  </p>
  <grid.Grid
    table={sheet.table}
    cursor={sheet.cursor}
    label="Every half hour"
    style.max-height="15rem"
  >
    view cell(row, field) {
      match day_fields.find(field) {
        some(day) => "{wording.decimal(row.amounts()[day])}"
        none => "{row.from}"
      }
    }
  </grid.Grid>
  if reminded.has(sheet.cursor.editor_id) {
    <p class="reminder" role="alert">
      "The open cell isn’t set yet. Press Enter there, or clear it to drop it."
    </p>
  }
}

// The rest of an edited row may be out of date, if another tab has changed it meanwhile.
fn save(series: Series, changes: [grid.Edit<Row>]) {
  saved.change_amounts(typical => {
    for change in changes {
      for day, amount in change.after.amounts() {
        if change.fields.has(day_fields[day]) {
          series.set(edit typical, week.slot_at(day, change.after.at), amount)
        }
      }
    }
  })
}
