// Short ways for tests to write records.
import time { Date }
import ./records { Comparison, Lab, Measurement, Outcome, Record }

// Day 1 is 2026-01-01.
pub fn day(number: Int) -> Date {
  Date { year: 2026, month: 1, day: 1 }.plus_days(number - 1) else panic("a test's day is in range")
}

pub fn comparison(
  id: Str,
  on: Int,
  instrument: Str,
  outcome: Outcome,
  standard: Str,
) -> Comparison {
  Comparison { id, date: day(on), instrument, standard, outcome }
}

pub fn compared(id: Str, on: Int, instrument: Str, outcome: Outcome, standard: Str) -> Record {
  :comparison(comparison(id, on, instrument, outcome, standard))
}

pub fn measured(id: Str, on: Int, instrument: Str) -> Record {
  :measurement(Measurement { id, date: day(on), instrument })
}

pub fn lab_of(entries: [Record]) -> Lab {
  var lab = Lab.new()
  for record in entries { lab.add(record) }
  lab
}
