// Works out where a doubtful period starts and ends, given which comparisons can be relied on.
//
// Records on one date could have come in either order. So a period includes the dates at both of
// its ends, and a comparison on the date of a failure doesn't bound that failure's doubt.
import time { Date }
import ./records { Comparison }
import ./rules
import ./timeline { Period, Point, Timeline }

// A comparison is sound if its standard was free of doubt on its date. It may still have failed.
pub data Verdict { comparison: Comparison, is_sound: Bool }

// The dates at which doubt starts and stops. A sound recalibration is also a defensible check.
pub type Bounds {
  failures: Timeline,
  defensible_checks: Timeline,
  recalibrations: Timeline,
  pub readonly verdicts: ProofOnly<List<Verdict>>,
}
  claim has_dates_of(@failures.points, @verdicts, verdict => rules.is_failure(verdict.comparison))
  claim has_dates_of(@defensible_checks.points, @verdicts, rules.is_defensible_check)
  claim has_dates_of(@recalibrations.points, @verdicts, rules.is_sound_recalibration)

spec fn has_dates_of(points: [Point], verdicts: [Verdict], is_wanted: fn(Verdict) -> Bool) -> Bool {
  (every point in points {
    any verdict in verdicts {
      is_wanted(verdict) and rules.subject(verdict.comparison) == point
    }
  })
    and every verdict in verdicts {
      if is_wanted(verdict) { points.has(rules.subject(verdict.comparison)) }
    }
}

pub fn Bounds.of(verdicts: [Verdict]) -> Bounds {
  claim result.verdicts == verdicts

  var failures = List<Point>(), checks = List<Point>(), recalibrations = List<Point>()
  for at, Verdict { comparison, is_sound } in verdicts {
    invariant has_dates_of(
      failures,
      verdicts[..at],
      verdict => rules.is_failure(verdict.comparison),
    )
    invariant has_dates_of(checks, verdicts[..at], rules.is_defensible_check)
    invariant has_dates_of(recalibrations, verdicts[..at], rules.is_sound_recalibration)

    point = Point { instrument: comparison.instrument, date: comparison.date }
    if comparison.outcome.is_failure { failures.push(point) }
    if is_sound and comparison.outcome.leaves_in_tolerance {
      checks.push(point)
      if comparison.outcome.is_calibration { recalibrations.push(point) }
    }
  }

  Bounds {
    failures: Timeline.of(failures),
    defensible_checks: Timeline.of(checks),
    recalibrations: Timeline.of(recalibrations),
    verdicts: proof_only(verdicts),
  }
}

// Returns the period that a failure puts in doubt.
pub fn Bounds.failure_period(self, failure: Verdict) -> Period {
  claim if rules.is_failure(failure.comparison) {
    rules.is_failure_period(@verdicts, failure, result)
  }

  Comparison { instrument, date, outcome, .. } = failure.comparison
  is_put_right = outcome is :adjusted_calibration and failure.is_sound
  Period {
    instrument,
    first: @defensible_checks.last_before(instrument, date),
    last: if is_put_right { date } else { @recalibrations.first_after(instrument, date) },
  }
}

// Returns the period that a calibration against a doubtful standard puts in doubt.
pub fn Bounds.inherited_period(self, calibration: Comparison) -> Period {
  claim rules.is_inherited_period(@verdicts, calibration, result)

  Comparison { instrument, date, .. } = calibration
  Period { instrument, first: date, last: @recalibrations.first_after(instrument, date) }
}

// If a later failure of the same instrument reaches back past `pass`, returns that failure's date,
// and the period that `pass` would have cleared if it had been sound.
pub fn Bounds.uncleared_period(self, pass: Comparison) -> (Date, Period)? {
  proved require not rules.is_failure(pass)
  claim match result {
    some((failed_on, period)) => rules.is_first_reached_past(@verdicts, pass, failed_on)
      and rules.is_uncleared_period(@verdicts, pass, period)
    none => every failure in @verdicts {
      not rules.reaches_past(@verdicts, failure.comparison, pass)
    }
  }

  Comparison { instrument, date, .. } = pass
  failed_on = try @failures.first_after(instrument, date)
  first = @defensible_checks.last_before(instrument, failed_on)
  if first is some(checked_on) and checked_on >= date { return none }
  (failed_on, Period { instrument, first, last: date })
}
