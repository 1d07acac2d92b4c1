// Follows doubt from failures through chains of calibrations, given which comparisons are sound.
import time { Date }
import ./periods { Bounds, Verdict }
import ./records { Comparison }
import ./sweep { Sweep }
import ./timeline { Period, Point, Timeline }

// Why a comparison puts its instrument in doubt. `source` is the position of the link that had the
// comparison's standard in doubt.
pub type Cause =
  | failure
  | inherited(source: Size)
  // It passed, but can't be relied on, so the instrument's own failure reaches back past it.
  | undermined(source: Size, failed_on: Date)

// One step in a chain: a comparison, and the period that it puts in doubt.
pub data Link { comparison: Comparison, cause: Cause, period: Period }

// `is_reached` says of each comparison whether one of the links has its standard in doubt.
pub data Spread { links: List<Link>, is_reached: List<Bool> }

// When a comparison relied on its standard.
pub fn use_of_standard(comparison: Comparison) -> Point {
  Point { instrument: comparison.standard, date: comparison.date }
}

// Spreads doubt from `failures`. The verdicts have to be in the order of `use_of_standard`.
// The search is breadth first, so links with shorter chains come first.
pub fn spread(verdicts: [Verdict], failures: [Verdict]) -> Spread {
  bounds = Bounds.of(verdicts)
  uses = Timeline.of_sorted(verdicts.map(verdict => use_of_standard(verdict.comparison)))
  var links = failures.map(failure => Link {
    comparison: failure.comparison,
    cause: :failure,
    period: bounds.failure_period(failure),
  })

  var sweep = Sweep.new(verdicts.size), is_reached = List.filled(verdicts.size, false)
  var source: Size = 0
  while source < links.size {
    (start, end) = uses.span(links[source].period)
    for at in sweep.take_range(start, end) {
      is_reached[at] = true
      comparison = verdicts[at].comparison
      if comparison.outcome.is_calibration {
        period = bounds.inherited_period(comparison)
        links.push(Link { comparison, cause: :inherited(source), period })
      }

      if not comparison.outcome.is_failure
          and bounds.uncleared_period(comparison) is some((failed_on, period)) {
        links.push(Link { comparison, cause: :undermined(source, failed_on), period })
      }
    }

    source += 1
  }

  Spread { links, is_reached }
}
