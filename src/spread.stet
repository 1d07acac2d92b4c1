// Follows doubt from failures through chains of calibrations, given which comparisons are sound.
import time { Date }
import ./periods { Bounds, Verdict }
import ./records { Comparison }
import ./rules
import ./sweep { Sweep }
import ./timeline { Period, Point, Timeline }

// Why a comparison puts its instrument in doubt. `source` is the position of the link that had the
// comparison's standard in doubt.
pub type Cause =
  | failure
  | inherited(source: Size)
  // It passed, but can't be relied on, so the instrument's own failure reaches back past it.
  | undermined(source: Size, failed_on: Date)

// One step in a chain: a comparison, and the period that it puts in doubt. `length` counts the
// links from this one to the failure, with both ends.
pub data Link { comparison: Comparison, cause: Cause, period: Period, length: Int }

// `is_reached` says of each comparison whether one of the links has its standard in doubt.
pub data Spread { links: List<Link>, is_reached: List<Bool> }

// A link is one of the lab's comparisons, with the period that the rules give it.
pub spec fn is_true_link(verdicts: [Verdict], link: Link) -> Bool {
  any verdict in verdicts {
    verdict.comparison == link.comparison and match link.cause {
      :failure => rules.is_failure(link.comparison)
        and rules.is_failure_period(verdicts, verdict, link.period)
      :inherited(_) => rules.is_calibration(link.comparison)
        and rules.is_inherited_period(verdicts, link.comparison, link.period)
      :undermined(_, failed_on) => rules.is_first_reached_past(verdicts, link.comparison, failed_on)
        and rules.is_uncleared_period(verdicts, link.comparison, link.period)
    }
  }
}

pub spec fn are_true(links: [Link], verdicts: [Verdict]) -> Bool {
  every link in links { is_true_link(verdicts, link) }
}

pub spec fn source_of(link: Link) -> Size? {
  if link.cause is :inherited(source) | :undermined(source, _) { source } else { none }
}

// Every chain starts at a failure that's followed.
pub spec fn start_at(links: [Link], named: Text?) -> Bool {
  every link in links {
    if link.cause is :failure { rules.is_followed(link.comparison, named) }
  }
}

// Each link is a failure, or used its standard within the period of an earlier link.
pub spec fn are_connected(links: [Link]) -> Bool {
  every at, link in links {
    match source_of(link) {
      none => link.length == 1
      some(source) => source < at
        and links[source].period.covers(rules.reference(link.comparison))
        and link.length == links[source].length + 1
    }
  }
}

pub spec fn are_shortest_first(links: [Link]) -> Bool {
  every at, link in links {
    every earlier in 0..at { links[earlier].length <= link.length }
  }
}

pub spec fn any_covers(links: [Link], point: Point) -> Bool {
  any link in links { link.period.covers(point) }
}

pub spec fn covers_within(links: [Link], point: Point, length: Int) -> Bool {
  any link in links { link.length <= length and link.period.covers(point) }
}

spec fn has_failures(links: [Link], verdicts: [Verdict], named: Text?) -> Bool {
  every failure in verdicts {
    if rules.is_followed(failure.comparison, named) {
      any link in links {
        link.length == 1 and rules.is_failure_period(verdicts, failure, link.period)
      }
    }
  }
}

// The links cover all that the comparison puts in doubt when its standard is, by chains of at most
// `length`.
spec fn is_passed_on(
  links: [Link],
  verdicts: [Verdict],
  comparison: Comparison,
  length: Int,
) -> Bool {
  every point: Point {
    if rules.passes_on(verdicts, comparison, point) { covers_within(links, point, length) }
  }
}

// Doubt has been passed on from each use of a standard within the period of `source`.
spec fn is_followed_up(links: [Link], verdicts: [Verdict], source: Link) -> Bool {
  every verdict in verdicts {
    if source.period.covers(rules.reference(verdict.comparison)) {
      is_passed_on(links, verdicts, verdict.comparison, source.length + 1)
    }
  }
}

// No link is made up, and none is left out.
pub spec fn are_all_links(links: [Link], verdicts: [Verdict], named: Text?) -> Bool {
  are_true(links, verdicts)
    and are_connected(links)
    and are_shortest_first(links)
    and start_at(links, named)
    and has_failures(links, verdicts, named)
    and every link in links { is_followed_up(links, verdicts, link) }
}

// When a comparison relied on its standard.
pub fn use_of_standard(comparison: Comparison) -> Point {
  Point { instrument: comparison.standard, date: comparison.date }
}

// Spreads doubt from the failure whose id is `named`, or from all of them if that's none. The
// verdicts have to be in the order of `use_of_standard`.
// The search is breadth first, so links with shorter chains come first.
pub fn spread(verdicts: [Verdict], named: Text?) -> Spread {
  claim terminates
  claim are_all_links(result.links, verdicts, named)
  claim result.is_reached.size == verdicts.size
  claim every at, verdict in verdicts {
    result.is_reached[at] == any_covers(result.links, rules.reference(verdict.comparison))
  }

  bounds = Bounds.of(verdicts)
  uses = Timeline.of_sorted(verdicts.map(verdict => use_of_standard(verdict.comparison)))
  var links = failures_in(verdicts, named).map(failure => Link {
    comparison: failure.comparison,
    cause: :failure,
    period: bounds.failure_period(failure),
    length: 1,
  })

  var sweep = Sweep.new(verdicts.size), source: Size = 0
  while source < links.size {
    decreases 2 * sweep.untaken() + links.size - source
    invariant source <= links.size and sweep.size() == verdicts.size
    invariant are_true(links, verdicts) and are_connected(links)
    invariant start_at(links, named) and has_failures(links, verdicts, named)
    invariant every at, verdict in verdicts {
      sweep.is_taken(at) == any_covers(links[..source], rules.reference(verdict.comparison))
    }

    invariant are_shortest_first(links)
    invariant if source < links.size {
      every link in links { link.length <= links[source].length + 1 }
    }

    invariant every at in 0..source { is_followed_up(links, verdicts, links[at]) }

    (start, end) = uses.span(links[source].period)
    reached = sweep.take_range(start, end)
    length = links[source].length + 1
    below = links_below(source, length, reached, verdicts, bounds)
    proof source_is_followed_up(links, below, verdicts, source)
    links.append(below)
    source += 1
  }

  Spread { links, is_reached: List.filled_by(verdicts.size, at => sweep.is_taken(at)) }
}

// A use that an earlier link reached was passed on then, by a chain that's no longer.
proof fn source_is_followed_up(links: [Link], below: [Link], verdicts: [Verdict], source: Int) {
  require 0 <= source < links.size, are_shortest_first(links)
  require every at in 0..source { is_followed_up(links, verdicts, links[at]) }
  require every verdict in verdicts {
    if links[source].period.covers(rules.reference(verdict.comparison)) {
      any_covers(links[..source], rules.reference(verdict.comparison))
        or is_passed_on(below, verdicts, verdict.comparison, links[source].length + 1)
    }
  }

  claim every at in 0..=source { is_followed_up(links + below, verdicts, links[at]) }
}

fn failures_in(verdicts: [Verdict], named: Text?) -> List<Verdict> {
  claim every verdict: Verdict {
    result.has(verdict) == (verdicts.has(verdict) and rules.is_followed(verdict.comparison, named))
  }

  verdicts
    .filter(verdict => verdict.comparison.outcome.is_failure)
    .filter(verdict => named is none or named == verdict.comparison.id)
    .sorted_by(verdict => verdict.comparison.date)
}

// Returns the links that follow when link `source` has the standards of the `reached` comparisons
// in doubt.
fn links_below(
  source: Size,
  length: Int,
  reached: [Size],
  verdicts: [Verdict],
  bounds: Bounds,
) -> List<Link> {
  proved require bounds.verdicts == verdicts
  claim result.size <= 2 * reached.size
  claim every link in result {
    is_true_link(verdicts, link)
      and source_of(link) == source
      and link.length == length
      and any at in reached {
        verdicts.get(at) is some(verdict) and verdict.comparison == link.comparison
      }
  }

  claim every at in reached {
    verdicts.get(at) is some(verdict) and is_passed_on(result, verdicts, verdict.comparison, length)
  }

  var links = List<Link>()
  for at in reached {
    comparison = verdicts[at].comparison
    if comparison.outcome.is_calibration {
      period = bounds.inherited_period(comparison)
      links.push(Link { comparison, cause: :inherited(source), period, length })
    }

    if not comparison.outcome.is_failure
        and bounds.uncleared_period(comparison) is some((failed_on, period)) {
      links.push(Link { comparison, cause: :undermined(source, failed_on), period, length })
    }
  }

  links
}

// The links cover a point if a chain leads from it to a failure that's followed, and only then.
pub proof fn links_cover_what_is_reached(links: [Link], verdicts: [Verdict], named: Text?) {
  require are_all_links(links, verdicts, named)
  claim every point: Point {
    any_covers(links, point) == rules.is_reached(verdicts, named, point)
  }

  prove every point: Point {
    every length: Int {
      if rules.is_traced(verdicts, named, point, length) { covers_within(links, point, length) }
    }
  } by {
    chain_is_covered(links, verdicts, named, point, length)
  }

  prove every at, link in links {
    every point: Point {
      if link.period.covers(point) { rules.is_traced(verdicts, named, point, link.length) }
    }
  } by {
    link_is_traced(links, verdicts, named, at, point)
  }
}

pub proof fn chain_is_covered(
  links: [Link],
  verdicts: [Verdict],
  named: Text?,
  point: Point,
  length: Int,
) {
  require are_all_links(links, verdicts, named), rules.is_traced(verdicts, named, point, length)
  decreases length
  claim covers_within(links, point, length)

  prove every verdict in verdicts {
    if rules.is_traced(verdicts, named, rules.reference(verdict.comparison), length - 1) {
      covers_within(links, rules.reference(verdict.comparison), length - 1)
    }
  } by {
    chain_is_covered(links, verdicts, named, rules.reference(verdict.comparison), length - 1)
  }
}

pub proof fn link_is_traced(
  links: [Link],
  verdicts: [Verdict],
  named: Text?,
  at: Int,
  point: Point,
) {
  require are_true(links, verdicts), are_connected(links), start_at(links, named)
  require 0 <= at < links.size, links[at].period.covers(point)
  decreases at
  claim rules.is_traced(verdicts, named, point, links[at].length)

  if source_of(links[at]) is some(source) {
    link_is_traced(links, verdicts, named, source, rules.reference(links[at].comparison))
  }
}
