// Follows doubt from failures through chains of calibrations, given which comparisons are sound.
import time { Date }
import ./periods { Bounds, Verdict }
import ./records { Comparison }
import ./rules
import ./sweep { Sweep }
import ./timeline { Period, Point, Timeline }

// Why a comparison puts its instrument in doubt. `source` is the position of the link that had the
// comparison's standard in doubt.
pub type Cause =
  | failure
  | inherited(source: Size)
  // It passed, but can't be relied on, so the instrument's own failure reaches back past it.
  | undermined(source: Size, failed_on: Date)

// One step in a chain: a comparison, and the period that it puts in doubt.
pub data Link { comparison: Comparison, cause: Cause, period: Period }

// `is_reached` says of each comparison whether one of the links has its standard in doubt.
pub data Spread { links: List<Link>, is_reached: List<Bool> }

// A link is one of the lab's comparisons, with the period that the rules give it.
pub spec fn is_true_link(verdicts: [Verdict], link: Link) -> Bool {
  any verdict in verdicts {
    verdict.comparison == link.comparison and match link.cause {
      :failure => rules.is_failure(link.comparison)
        and rules.is_failure_period(verdicts, verdict, link.period)
      :inherited(_) => rules.is_calibration(link.comparison)
        and rules.is_inherited_period(verdicts, link.comparison, link.period)
      :undermined(_, failed_on) => rules.is_first_reached_past(verdicts, link.comparison, failed_on)
        and rules.is_uncleared_period(verdicts, link.comparison, link.period)
    }
  }
}

pub spec fn are_true(links: [Link], verdicts: [Verdict]) -> Bool {
  every link in links { is_true_link(verdicts, link) }
}

pub spec fn source_of(link: Link) -> Size? {
  if link.cause is :inherited(source) | :undermined(source, _) { source } else { none }
}

// Every chain starts at one of these failures.
pub spec fn start_at(links: [Link], failures: [Verdict]) -> Bool {
  every link in links {
    if link.cause is :failure {
      any failure in failures { failure.comparison == link.comparison }
    }
  }
}

// Each link is a failure, or used its standard within the period of an earlier link.
pub spec fn are_connected(links: [Link]) -> Bool {
  every at, link in links {
    if source_of(link) is some(source) {
      source < at and links[source].period.covers(rules.reference(link.comparison))
    }
  }
}

pub spec fn any_covers(links: [Link], point: Point) -> Bool {
  any link in links { link.period.covers(point) }
}

pub spec fn has_failure(links: [Link], verdicts: [Verdict], failure: Verdict) -> Bool {
  any link in links { rules.is_failure_period(verdicts, failure, link.period) }
}

// If the comparison is a calibration, its instrument has inherited the doubt.
pub spec fn is_passed_on(links: [Link], verdicts: [Verdict], comparison: Comparison) -> Bool {
  if rules.is_calibration(comparison) {
    any link in links { rules.is_inherited_period(verdicts, comparison, link.period) }
  }
}

// When a comparison relied on its standard.
pub fn use_of_standard(comparison: Comparison) -> Point {
  Point { instrument: comparison.standard, date: comparison.date }
}

// Spreads doubt from `failures`. The verdicts have to be in the order of `use_of_standard`.
// The search is breadth first, so links with shorter chains come first.
pub fn spread(verdicts: [Verdict], failures: [Verdict]) -> Spread {
  proved require every failure in failures {
    verdicts.has(failure) and rules.is_failure(failure.comparison)
  }

  claim are_true(result.links, verdicts)
  claim are_connected(result.links) and start_at(result.links, failures)

  // Nothing is left out: no failure, and no calibration against a standard that's been reached.
  claim every failure in failures { has_failure(result.links, verdicts, failure) }
  claim result.is_reached.size == verdicts.size
  claim every at, verdict in verdicts {
    result.is_reached[at] == any_covers(result.links, rules.reference(verdict.comparison))
  }

  claim every at, verdict in verdicts {
    if result.is_reached[at] { is_passed_on(result.links, verdicts, verdict.comparison) }
  }

  bounds = Bounds.of(verdicts)
  uses = Timeline.of_sorted(verdicts.map(verdict => use_of_standard(verdict.comparison)))
  var links = failures.map(failure => Link {
    comparison: failure.comparison,
    cause: :failure,
    period: bounds.failure_period(failure),
  })

  var sweep = Sweep.new(verdicts.size), source: Size = 0
  while source < links.size {
    invariant source <= links.size and sweep.size() == verdicts.size
    invariant are_connected(links) and start_at(links, failures)
    invariant every at, verdict in verdicts {
      sweep.is_taken(at) == any_covers(links[..source], rules.reference(verdict.comparison))
    }

    invariant every at, verdict in verdicts {
      if sweep.is_taken(at) { is_passed_on(links, verdicts, verdict.comparison) }
    }

    (start, end) = uses.span(links[source].period)
    reached = sweep.take_range(start, end)
    links.append(links_below(source, reached, verdicts, bounds))
    source += 1
  }

  Spread { links, is_reached: List.filled_by(verdicts.size, at => sweep.is_taken(at)) }
}

// Returns the links that follow when link `source` has the standards of the `reached` comparisons
// in doubt.
fn links_below(source: Size, reached: [Size], verdicts: [Verdict], bounds: Bounds) -> List<Link> {
  proved require bounds.verdicts == verdicts
  claim every link in result {
    is_true_link(verdicts, link) and source_of(link) == source and any at in reached {
      verdicts.get(at) is some(verdict) and verdict.comparison == link.comparison
    }
  }

  claim every at in reached {
    verdicts.get(at) is some(verdict) and is_passed_on(result, verdicts, verdict.comparison)
  }

  var links = List<Link>()
  for at in reached {
    comparison = verdicts[at].comparison
    if comparison.outcome.is_calibration {
      period = bounds.inherited_period(comparison)
      links.push(Link { comparison, cause: :inherited(source), period })
    }

    if not comparison.outcome.is_failure
        and bounds.uncleared_period(comparison) is some((failed_on, period)) {
      links.push(Link { comparison, cause: :undermined(source, failed_on), period })
    }
  }

  links
}
