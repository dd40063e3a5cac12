// Splits a row of values into stretches in which the value stays the same.

pub data Run<T> { value: T, start: Int, length: Int }

pub fn Run.end(self) -> Int { @start + @length }

pub fn runs<T: Equal + Copy + Owned>(values: [T]) -> List<Run<T>> {
  var found = List<Run<T>>(), start = 0
  for end in 1..=values.size {
    if end < values.size and values[end] == values[start] { continue }
    found.push(Run { value: values[start], start, length: end - start })
    start = end
  }

  found
}

expect runs([7, 7, 8, 7]).map(run => (run.value, run.start, run.end()))
  == [(7, 0, 2), (8, 2, 3), (7, 3, 4)]
