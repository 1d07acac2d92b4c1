import ./records { Outcome }
import ./samples { comparison, day }

fn sound(on: Int, outcome: Outcome) -> Verdict {
  Verdict { comparison: comparison("id", on, "gauge", outcome, "block"), is_sound: true }
}

fn unsound(on: Int, outcome: Outcome) -> Verdict {
  Verdict { ..sound(on, outcome), is_sound: false }
}

fn days(first: Int?, last: Int?) -> Period {
  Period { instrument: "gauge", first: first.map(day), last: last.map(day) }
}

fn period_of(failure: Verdict, others: [Verdict]) -> Period {
  Bounds.of(others + [failure]).failure_period(failure)
}

test "with nothing to bound it, doubt covers the instrument's whole life" {
  expect period_of(sound(5, :failed_check), []) == days(none, none)
}

test "doubt reaches back to the last sound comparison that left the instrument in tolerance" {
  outcome: Outcome = each(:passed_check, :passed_calibration, :adjusted_calibration)
  others = [
    sound(1, :passed_check),
    sound(2, outcome),
    unsound(3, outcome),
    sound(4, :failed_calibration),
  ]
  expect period_of(sound(5, :failed_check), others) == days(2, none)
}

test "only a sound recalibration ends doubt" {
  outcome: Outcome = each(:passed_calibration, :adjusted_calibration)
  others = [
    sound(6, :passed_check),
    sound(7, :failed_calibration),
    unsound(8, outcome),
    sound(9, outcome),
    sound(10, outcome),
  ]
  expect period_of(sound(5, :failed_check), others) == days(none, 9)
  expect Bounds.of(others).inherited_period(unsound(5, outcome).comparison) == days(5, 9)
}

test "a comparison on the date of the failure bounds nothing" {
  expect period_of(sound(5, :failed_check), [sound(5, each(Outcome.all))]) == days(none, none)
}

test "an adjustment ends its own doubt if it's sound" {
  expect period_of(sound(5, :adjusted_calibration), []) == days(none, 5)
  expect period_of(unsound(5, :adjusted_calibration), []) == days(none, none)
}

test "a pass that can't be relied on leaves the days up to it open to the next failure" {
  pass = unsound(4, each(:passed_check, :passed_calibration))
  others = [sound(2, :passed_check), sound(7, :failed_check), sound(9, :failed_check)]
  expect Bounds.of(others + [pass]).uncleared_period(pass.comparison) == (day(7), days(2, 4))
}

test "it leaves nothing open unless a later failure of its own instrument reaches back past it" {
  pass = unsound(4, :passed_check)
  elsewhere = comparison("id", 7, "scale", :failed_check, "block")
  others: List<Verdict> = each(
    [sound(3, :failed_check)],
    [sound(4, :failed_check)],
    [Verdict { comparison: elsewhere, is_sound: true }],
    [sound(4, :passed_check), sound(7, :failed_check)],
    [sound(6, :passed_check), sound(7, :failed_check)],
  )
  expect Bounds.of(others + [pass]).uncleared_period(pass.comparison) is none
}
