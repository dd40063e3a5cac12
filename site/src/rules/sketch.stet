// A line that's being drawn over one day of a series.
import ./home { TypicalWeek }
import ./series { Series }
import ./week { Days, HalfHour, day_size }

// It has an amount for each half hour that the pointer has passed, and where the pointer is now.
pub type Sketch { amounts: [Int?; day_size], at: HalfHour, amount: Int }

pub fn Sketch.new(at: HalfHour, amount: Int) -> Sketch {
  var amounts: [Int?; day_size] = [none; day_size]
  amounts[at] = amount
  Sketch { amounts, at, amount }
}

// A quick drag skips half hours, so those between the two places are put on a straight line.
pub fn Sketch.draw_to(edit self, at: HalfHour, amount: Int) {
  for passed in min(@at, at) + 1..max(@at, at) {
    @amounts[passed] = @amount + (amount - @amount) * (passed - @at) / (at - @at)
  }

  @amounts[at] = amount
  (@at, @amount) = (at, amount)
}

pub fn Sketch.amount_at(self, at: HalfHour) -> Int? { @amounts[at] }

pub fn Sketch.apply(self, edit typical: TypicalWeek, series: Series, days: Days) {
  for day in 0..7 {
    for at in 0..day_size {
      if days[day] and @amounts[at] is some(amount) {
        series.set(edit typical, week.slot_at(day, at), amount)
      }
    }
  }
}

test "skipped half hours are filled in, in either direction" {
  var sketch = Sketch(5, 100)
  sketch.draw_to(2, 400)
  sketch.draw_to(2, 450)
  expect sketch.amounts[1..7] == [none, 450, 300, 200, 100, none]
}
