// One half hour of a series as the grid holds it, and what the grid refuses to put there.
import decimal
import fields
import ../from_column { names_half_hour }
import ../rules/amount { nearest_thousandths }
import ../rules/series { Series }
import ../rules/week { HalfHour }
import ../wording

// A cell is read without knowing her language, so it notes a comma for its row to judge.
pub data Amount { thousandths: Int, has_comma: Bool = false }

pub Amount is Shown, FromText {
  misfit = "This isn't in the right format."

  fn text(self) -> Text {
    decimal.text(@thousandths, 3).replace(".", if @has_comma { "," } else { "." })
  }

  fn read(text: Str) -> Amount? {
    Amount {
      thousandths: try nearest_thousandths(text.replace(",", ".")),
      has_comma: text.has(','),
    }
  }
}

// The grid finds a column by its field's name, so the days can't be a list. The limits are on the
// row, so that the grid itself refuses the whole of an edit, and doesn't report it as made.
//
// Stet only takes a plain string as a `where`'s message, so these can't be built from Series'
// limits. series_row.tests fails if the two ever differ.
pub data Row {
  series: Series,
  takes_comma: Bool,
  at: HalfHour,
  from: Text,
  mon: Amount,
  tue: Amount,
  wed: Amount,
  thu: Amount,
  fri: Amount,
  sat: Amount,
  sun: Amount,
}
  where names_half_hour(from, at),
    "From can only be the row’s own time. Paste amounts under the days.",
    takes_comma or not [mon, tue, wed, thu, fri, sat, sun].any(amount => amount.has_comma),
    "Write it with a decimal point, and no comma.",
    not series.is_price or are_allowed(series, [mon, tue, wed, thu, fri, sat, sun]),
    "Enter a price from -999 to 999.",
    series.is_price or are_allowed(series, [mon, tue, wed, thu, fri, sat, sun]),
    "Enter from 0 to 25 kWh per half hour."

fn are_allowed(series: Series, amounts: [Amount]) -> Bool {
  amounts.all(amount => series.allows(amount.thousandths))
}

pub Row is fields.Fields

pub const day_fields: List<Text> = ["mon", "tue", "wed", "thu", "fri", "sat", "sun"]

pub fn Row.new(series: Series, takes_comma: Bool, amounts: [Int], at: HalfHour) -> Row {
  on = List.filled_by(7, day => Amount { thousandths: amounts[week.slot_at(day, at)] })
  Row {
    series,
    takes_comma,
    at,
    from: wording.clock(at),
    mon: on[0],
    tue: on[1],
    wed: on[2],
    thu: on[3],
    fri: on[4],
    sat: on[5],
    sun: on[6],
  }
}

pub fn Row.amounts(self) -> List<Int> {
  [@mon, @tue, @wed, @thu, @fri, @sat, @sun].map(amount => amount.thousandths)
}
