// The spec's rules of doubt, written for claims. None of this runs, and it's kept apart from the
// code that it judges, so that one slip can't change both.
import time { Date }
import ./periods { Verdict }
import ./records { Comparison, Measurement }
import ./timeline { Period, Point }

pub spec fn is_failure(comparison: Comparison) -> Bool {
  comparison.outcome is :failed_check | :failed_calibration | :adjusted_calibration
}

pub spec fn is_calibration(comparison: Comparison) -> Bool {
  comparison.outcome is :passed_calibration | :failed_calibration | :adjusted_calibration
}

pub spec fn is_sound_recalibration(verdict: Verdict) -> Bool {
  verdict.is_sound and verdict.comparison.outcome is :passed_calibration | :adjusted_calibration
}

pub spec fn is_defensible_check(verdict: Verdict) -> Bool {
  is_sound_recalibration(verdict)
    or (verdict.is_sound and verdict.comparison.outcome is :passed_check)
}

// The instrument that was compared, and the standard that it was compared against, on that date.
pub spec fn subject(comparison: Comparison) -> Point {
  Point { instrument: comparison.instrument, date: comparison.date }
}

pub spec fn reference(comparison: Comparison) -> Point {
  Point { instrument: comparison.standard, date: comparison.date }
}

// The instrument that took a measurement, on that date.
pub spec fn taken(measurement: Measurement) -> Point {
  Point { instrument: measurement.instrument, date: measurement.date }
}

spec fn is_between(comparison: Comparison, instrument: Text, after: Date, before: Date) -> Bool {
  comparison.instrument == instrument and after < comparison.date < before
}

// Doubt reaches back to the failed instrument's last defensible check, and no further.
pub spec fn reaches_back(verdicts: [Verdict], failure: Comparison, point: Point) -> Bool {
  point.instrument == failure.instrument
    and point.date <= failure.date
    and not any check in verdicts {
      is_defensible_check(check)
        and is_between(check.comparison, point.instrument, point.date, failure.date)
    }
}

// Doubt runs forward until the instrument is soundly recalibrated.
pub spec fn runs_forward(verdicts: [Verdict], start: Comparison, point: Point) -> Bool {
  point.instrument == start.instrument and start.date <= point.date and not any later in verdicts {
    is_sound_recalibration(later)
      and is_between(later.comparison, point.instrument, start.date, point.date)
  }
}

// A failure's doubt goes both ways, unless it's an adjustment that was itself a sound
// recalibration.
pub spec fn failure_reaches(verdicts: [Verdict], failure: Verdict, point: Point) -> Bool {
  reaches_back(verdicts, failure.comparison, point)
    or (not is_sound_recalibration(failure) and runs_forward(verdicts, failure.comparison, point))
}

// A comparison passed, and yet a later failure of the same instrument reaches back past it, since
// neither it nor any other check from that date on is defensible.
pub spec fn reaches_past(verdicts: [Verdict], failure: Comparison, pass: Comparison) -> Bool {
  is_failure(failure)
    and not is_failure(pass)
    and pass.date < failure.date
    and reaches_back(verdicts, failure, subject(pass))
    and not any check in verdicts {
      is_defensible_check(check) and subject(check.comparison) == subject(pass)
    }
}

// Such a pass leaves the dates up to its own open to that failure.
pub spec fn leaves_uncleared(verdicts: [Verdict], pass: Comparison, point: Point) -> Bool {
  point.date <= pass.date and any failure in verdicts {
    reaches_past(verdicts, failure.comparison, pass)
      and reaches_back(verdicts, failure.comparison, point)
  }
}

// An instrument is in doubt if its own failure reaches that date, or if it has inherited doubt by
// being calibrated against a doubtful standard.
pub spec fn is_in_doubt(verdicts: [Verdict], point: Point) -> Bool {
  any verdict in verdicts { casts_doubt(verdicts, verdict, point) }
}

pub spec fn casts_doubt(verdicts: [Verdict], verdict: Verdict, point: Point) -> Bool {
  (is_failure(verdict.comparison) and failure_reaches(verdicts, verdict, point))
    or (is_calibration(verdict.comparison)
      and not verdict.is_sound
      and runs_forward(verdicts, verdict.comparison, point))
}

// Where doubt about a comparison's standard puts the comparison's own instrument in doubt.
pub spec fn passes_on(verdicts: [Verdict], comparison: Comparison, point: Point) -> Bool {
  (is_calibration(comparison) and runs_forward(verdicts, comparison, point))
    or leaves_uncleared(verdicts, comparison, point)
}

// The failure whose id is `named`, or any failure if that's none.
pub spec fn is_followed(comparison: Comparison, named: Text?) -> Bool {
  is_failure(comparison) and if named is some(id) { comparison.id == id }
}

// A chain of at most `length` comparisons leads from `point` up to a failure that's followed.
pub spec fn is_traced(verdicts: [Verdict], named: Text?, point: Point, length: Int) -> Bool {
  decreases length

  length > 0 and any verdict in verdicts {
    (is_followed(verdict.comparison, named) and failure_reaches(verdicts, verdict, point))
      or (passes_on(verdicts, verdict.comparison, point)
        and is_traced(verdicts, named, reference(verdict.comparison), length - 1))
  }
}

// A chain of that length does, and no shorter one.
pub spec fn is_shortest(verdicts: [Verdict], named: Text?, point: Point, length: Int) -> Bool {
  is_traced(verdicts, named, point, length) and every other: Int {
    if is_traced(verdicts, named, point, other) { length <= other }
  }
}

// A chain of any length does.
pub spec fn is_reached(verdicts: [Verdict], named: Text?, point: Point) -> Bool {
  any length: Int { is_traced(verdicts, named, point, length) }
}

// A comparison is sound exactly when its standard was free of doubt on that date.
pub spec fn are_consistent(verdicts: [Verdict]) -> Bool {
  every verdict in verdicts {
    verdict.is_sound == not is_in_doubt(verdicts, reference(verdict.comparison))
  }
}

// A reading of a lab is a verdict on each of its comparisons. Two may differ on which are sound.
pub spec fn have_same_comparisons(a: [Verdict], b: [Verdict]) -> Bool {
  a.size == b.size and every at, verdict in a { verdict.comparison == b[at].comparison }
}

// The first reading relies on no comparison that the second doesn't.
pub spec fn is_warier(wary: [Verdict], trusting: [Verdict]) -> Bool {
  have_same_comparisons(wary, trusting) and every at, verdict in wary {
    if verdict.is_sound { trusting[at].is_sound }
  }
}

// A comparison is only distrusted if a chain leads from its standard to a failure. So a circle
// can't put itself in doubt.
pub spec fn are_justified(verdicts: [Verdict]) -> Bool {
  every verdict in verdicts {
    verdict.is_sound or is_reached(verdicts, none, reference(verdict.comparison))
  }
}

// An instrument is in doubt exactly when a chain leads from it to some failure.
pub spec fn is_all_doubt_reached(verdicts: [Verdict]) -> Bool {
  every point: Point {
    is_in_doubt(verdicts, point) == is_reached(verdicts, none, point)
  }
}

// Whatever some justified reading distrusts, this one distrusts too. So a circle can't vouch for
// itself, since there's a justified reading that relies on no part of it.
pub spec fn are_cautious(verdicts: [Verdict]) -> Bool {
  every other: List<Verdict> {
    if have_same_comparisons(verdicts, other) and are_justified(other) {
      is_warier(verdicts, other)
    }
  }
}

pub spec fn is_failure_period(verdicts: [Verdict], failure: Verdict, period: Period) -> Bool {
  every point: Point {
    period.covers(point) == failure_reaches(verdicts, failure, point)
  }
}

pub spec fn is_inherited_period(verdicts: [Verdict], start: Comparison, period: Period) -> Bool {
  every point: Point { period.covers(point) == runs_forward(verdicts, start, point) }
}

pub spec fn is_uncleared_period(verdicts: [Verdict], pass: Comparison, period: Period) -> Bool {
  every point: Point {
    period.covers(point) == leaves_uncleared(verdicts, pass, point)
  }
}

// The earliest failure that reaches back past `pass` was on `date`.
pub spec fn is_first_reached_past(verdicts: [Verdict], pass: Comparison, date: Date) -> Bool {
  (any failure in verdicts {
    reaches_past(verdicts, failure.comparison, pass) and failure.comparison.date == date
  })
    and every failure in verdicts {
      if reaches_past(verdicts, failure.comparison, pass) { date <= failure.comparison.date }
    }
}

// Relying on less never takes a chain away.
pub proof fn wariness_keeps_chains(wary: [Verdict], trusting: [Verdict]) {
  require is_warier(wary, trusting)
  claim every point: Point {
    if is_reached(trusting, none, point) { is_reached(wary, none, point) }
  }

  prove every point: Point {
    every length: Int {
      if is_traced(trusting, none, point, length) { is_traced(wary, none, point, length) }
    }
  } by {
    wariness_keeps_chain(wary, trusting, point, length)
  }
}

proof fn wariness_keeps_chain(wary: [Verdict], trusting: [Verdict], point: Point, length: Int) {
  require is_warier(wary, trusting), is_traced(trusting, none, point, length)
  decreases length
  claim is_traced(wary, none, point, length)

  prove every at, verdict in trusting {
    if failure_reaches(trusting, verdict, point) { failure_reaches(wary, wary[at], point) }
  }

  prove every verdict in trusting {
    if is_traced(trusting, none, reference(verdict.comparison), length - 1) {
      is_traced(wary, none, reference(verdict.comparison), length - 1)
    }
  } by {
    wariness_keeps_chain(wary, trusting, reference(verdict.comparison), length - 1)
  }
}
