// A series as a spreadsheet, with a row for each half hour and a column for each day.
import decimal
import fields
import unicode
import extra/data_table
import extra/data_table/grid
import ../rules/amount { nearest_thousandths }
import ../rules/series { Series }
import ../rules/week { HalfHour, day_size }
import ../state/language
import ../state/saved
import ../wording
import ./series_forms { unit }

// A cell is read without knowing her language, so it notes a comma for its row to judge.
pub data Amount { thousandths: Int, has_comma: Bool = false }

pub Amount is Shown, FromText {
  misfit = "This isn't in the right format."

  fn text(self) -> Text {
    decimal.text(@thousandths, 3).replace(".", if @has_comma { "," } else { "." })
  }

  fn read(text: Str) -> Amount? {
    Amount {
      thousandths: try nearest_thousandths(text.replace(",", ".")),
      has_comma: text.has(','),
    }
  }
}

// The grid finds a column by its field's name, so the days can't be a list. The limits are on the
// row, so that the grid itself refuses the whole of an edit, and doesn't report it as made.
pub data Row {
  series: Series,
  takes_comma: Bool,
  at: HalfHour,
  from: Text,
  mon: Amount,
  tue: Amount,
  wed: Amount,
  thu: Amount,
  fri: Amount,
  sat: Amount,
  sun: Amount,
}
  where names_half_hour(from, at),
    "From can only be the row’s own time. Paste amounts under the days.",
    takes_comma or not [mon, tue, wed, thu, fri, sat, sun].any(amount => amount.has_comma),
    "Write it with a decimal point, and no comma.",
    not series.is_price or are_allowed(series, [mon, tue, wed, thu, fri, sat, sun]),
    "Enter a price from -999 to 999.",
    series.is_price or are_allowed(series, [mon, tue, wed, thu, fri, sat, sun]),
    "Enter from 0 to 25 kWh per half hour."

// The hyphens and dashes, and the minus sign that looks like one.
const dashes = "-\u{2010}\u{2011}\u{2012}–—\u{2015}−"

// Only the amounts are kept, so anything in From besides the row's own half hour would be lost.
fn names_half_hour(text: Str, at: HalfHour) -> Bool {
  for dash in dashes.chars {
    if text.cut_text("{dash}") is (start, some(end)) {
      return is_time(start, at) and (is_time(end, at + 1) or is_time(end, (at + 1) % day_size))
    }
  }

  is_time(text, at)
}

// A spreadsheet may write 04:00 as 4:00, and may add the seconds.
fn is_time(text: Str, half_hours: Int) -> Bool {
  (written, time) = (unicode.trim(text), wording.clock(half_hours))
  [time, "{time}:00"].any(form => written == form or "0{written}" == form)
}

fn are_allowed(series: Series, amounts: [Amount]) -> Bool {
  amounts.all(amount => series.allows(amount.thousandths))
}

pub Row is fields.Fields

const day_fields: List<Text> = ["mon", "tue", "wed", "thu", "fri", "sat", "sun"]

fn Row.new(series: Series, takes_comma: Bool, amounts: [Int], at: HalfHour) -> Row {
  on = List.filled_by(7, day => Amount { thousandths: amounts[week.slot_at(day, at)] })
  Row {
    series,
    takes_comma,
    at,
    from: wording.clock(at),
    mon: on[0],
    tue: on[1],
    wed: on[2],
    thu: on[3],
    fri: on[4],
    sat: on[5],
    sun: on[6],
  }
}

fn Row.amounts(self) -> List<Int> {
  [@mon, @tue, @wed, @thu, @fri, @sat, @sun].map(amount => amount.thousandths)
}

fn columns() -> List<data_table.Column> {
  days = List.filled_by(
    7,
    day => data_table.column(
      day_fields[day],
      wording.short_day_name(day),
      sortable: false,
      width: 108,
      numeric: true,
    ),
  )
  [data_table.column("from", "From", sortable: false, width: 80)] + days
}

// The grid's state, which the dialog holds so that Done can see a cell that's still open.
pub helper sheet(series: Series) {
  live amounts = series.amounts(saved.home.week)
  live rows = List.filled_by(day_size, at => Row(series, language.has_decimal_comma, @amounts, at))
  pub live table = data_table.table(@rows, row => "{row.at}", columns(), is_paged: false)

  // The grid skips a cell that can't be edited, so a week that was pasted over the times would lose
  // Monday and land a day early. This way the row's own check refuses it.
  pub live cursor = grid.cursor(@table, can_edit: (_, _) => true, on.edit: save(series, value))

  // Leaving a cell sets it, so one that stays open has been refused.
  pub live is_waiting = @cursor.editing is some(cell) and not cell.text.is_blank()
  pub var is_reminded = false

  pub fn remind() { @is_reminded = @is_waiting }

  task forget_reminder {
    run while not @is_waiting

    @is_reminded = false
  }
}

pub view SeriesGrid(series: Series, sheet: sheet) {
  <p class="note">
    "In {unit(series)}, rounded to 3 decimal places. Type over a cell, or paste a column or a block from a spreadsheet."
  </p>
  <grid.Grid
    table={sheet.table}
    cursor={sheet.cursor}
    label="Every half hour"
    style.max-height="15rem"
  >
    view cell(row, field) {
      match day_fields.find(field) {
        some(day) => "{wording.decimal(row.amounts()[day])}"
        none => "{row.from}"
      }
    }
  </grid.Grid>
  if sheet.is_reminded {
    <p class="reminder" role="alert">
      "The open cell isn’t set yet. Press Enter there, or clear it to drop it."
    </p>
  }
}

// The rest of an edited row may be out of date, if another tab has changed it meanwhile.
fn save(series: Series, changes: [grid.Edit<Row>]) {
  saved.change_amounts(typical => {
    for change in changes {
      for day, amount in change.after.amounts() {
        if change.fields.has(day_fields[day]) {
          series.set(edit typical, week.slot_at(day, change.after.at), amount)
        }
      }
    }
  })
}
