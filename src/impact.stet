// The library's main call: which of a lab's measurements are in doubt, and why.
part recall

import ./periods { Verdict }
import ./records { Comparison, Lab, Measurement, Record }
import ./rules
import ./soundness
import ./spread { Link }
import ./sweep { Sweep }
import ./timeline { Point, Timeline }

// A measurement in doubt. `link` is the position of the first link in its chain.
pub data Finding { measurement: Measurement, link: Size }

pub type Impact {
  // The id of the failure that was followed, or none if all of them were.
  pub readonly named: Text?,
  // Whether each comparison's standard was free of doubt.
  pub readonly verdicts: List<Verdict>,
  // The failures come first, in the order of their dates.
  pub readonly links: List<Link>,
  // These are in the order of instrument, date and id.
  pub readonly findings: List<Finding>,
}
  // A comparison is only relied on if its standard was free of doubt, and then it always is.
  claim rules.are_consistent(@verdicts)

  // Where a circle allows more than one such answer, this picks out the cautious one.
  claim rules.are_justified(@verdicts) and rules.are_cautious(@verdicts)
  claim rules.is_all_doubt_reached(@verdicts)
  claim spread.are_all_links(@links, @verdicts, @named)
  claim every finding in @findings {
    is_first_to_cover(@links, finding.link, rules.taken(finding.measurement))
  }
  claim @findings.all_distinct(finding => finding.measurement.id)

spec fn is_first_to_cover(links: [Link], at: Int, point: Point) -> Bool {
  0 <= at < links.size
    and links[at].period.covers(point)
    and every earlier in 0..at { not links[earlier].period.covers(point) }
}

// The verdicts are about all of the lab's comparisons, and the findings only about its
// measurements.
pub spec fn Impact.is_about(self, lab: Lab) -> Bool {
  (every verdict in @verdicts { lab.has(:comparison(verdict.comparison)) })
    and (every finding in @findings { lab.has(:measurement(finding.measurement)) })
    and every _, record in lab.records {
      if record is :comparison(comparison) { soundness.has_verdict(@verdicts, comparison) }
    }
}

pub spec fn is_listed(findings: [Finding], measurement: Measurement) -> Bool {
  any finding in findings { finding.measurement == measurement }
}

// A measurement is listed if a chain leads from it to a failure that was followed, and only then.
pub spec fn Impact.is_exact_for(self, lab: Lab) -> Bool {
  @is_about(lab) and every _, record in lab.records {
    if record is :measurement(measurement) {
      is_listed(@findings, measurement)
        == rules.is_reached(@verdicts, @named, rules.taken(measurement))
    }
  }
}

// Finds every measurement that's in doubt because of any failure.
pub fn find(lab: Lab) -> Impact {
  claim terminates
  claim result.is_exact_for(lab) and result.named is none

  // A measurement is listed if it's in doubt, and only then.
  claim every _, record in lab.records {
    if record is :measurement(measurement) {
      is_listed(result.findings, measurement)
        == rules.is_in_doubt(result.verdicts, rules.taken(measurement))
    }
  }

  // For `order_of_entry_is_ignored`: the answer depends on nothing else about the lab.
  claim result == find_in(lab.in_id_order())

  find_in(lab.in_id_order())
}

// The order that the records were entered in changes nothing, not even which chain is shown.
pub proof fn order_of_entry_is_ignored(a: Lab, b: Lab) {
  require a.records == b.records
  claim find(a) == find(b)

  records.id_order_is_canonical(a, b)
}

fn find_in(entries: [Record]) -> Impact {
  proved require entries.all_distinct(record => record.id())

  (verdicts, links) = soundness.judge(comparisons_in(entries))
  proof spread.links_cover_what_is_reached(links, verdicts, none)
  findings = findings_for(measurements_in(entries), links)
  Impact { named: none, verdicts, links, findings }
}

// The failure for an id that isn't a failed check's or a failed or adjusted calibration's.
pub data NotAFailure {}

// Finds the measurements that one failure has a part in. The other failures still count in deciding
// which comparisons are sound.
pub fn find_for(lab: Lab, failure_id: Str) -> Impact {
  claim terminates
  claim succeeds
    == (lab.records.get(failure_id) is some(:comparison(failure)) and rules.is_failure(failure))
  claim if succeeds { result.is_exact_for(lab) and result.named == failure_id }

  // For `order_of_entry_is_ignored_for_one_failure`.
  claim if succeeds { result == follow_in(lab.in_id_order(), failure_id) }

  some(:comparison(named)) = lab.records.get(failure_id) else fail NotAFailure {}
  if not named.outcome.is_failure { fail NotAFailure {} }

  follow_in(lab.in_id_order(), failure_id)
}

pub proof fn order_of_entry_is_ignored_for_one_failure(a: Lab, b: Lab, failure_id: Str) {
  require a.records == b.records
  claim if find_for(a, failure_id) succeeds { find_for(a, failure_id) == find_for(b, failure_id) }

  records.id_order_is_canonical(a, b)
}

fn follow_in(entries: [Record], failure_id: Str) -> Impact {
  proved require entries.all_distinct(record => record.id())

  (verdicts, _) = soundness.judge(comparisons_in(entries))
  links = spread.spread(verdicts, failure_id).links
  proof spread.links_cover_what_is_reached(links, verdicts, failure_id)
  findings = findings_for(measurements_in(entries), links)
  Impact { named: failure_id, verdicts, links, findings }
}

// Whichever call made an Impact, all that it lists is in doubt.
pub proof fn findings_are_in_doubt(impact: Impact) {
  claim every finding in impact.findings {
    rules.is_in_doubt(impact.verdicts, rules.taken(finding.measurement))
  } by {
    link_is_in_doubt(impact, finding.link, rules.taken(finding.measurement))
  }
}

proof fn link_is_in_doubt(impact: Impact, at: Size, point: Point) {
  require at < impact.links.size and impact.links[at].period.covers(point)
  decreases at
  claim rules.is_in_doubt(impact.verdicts, point)

  link = impact.links[at]
  if link.cause is :inherited(source) {
    link_is_in_doubt(impact, source, rules.reference(link.comparison))
  }
}

// A lab that has had no failure has nothing to recall, whatever circles its records make.
pub proof fn no_doubt_without_a_failure(impact: Impact) {
  require every verdict in impact.verdicts { not rules.is_failure(verdict.comparison) }
  claim impact.findings.size == 0

  if impact.links.size > 0 { prove impact.links[0].cause is :failure }
}

// A standard calibrates a gauge, and later fails. If in between the two were only compared with
// each other, both are in doubt for all of that time, however often they agreed.
pub proof fn no_standard_is_cleared_by_its_own_gauge(
  impact: Impact,
  calibration: Comparison,
  failure: Comparison,
) {
  require soundness.has_verdict(impact.verdicts, calibration), rules.is_calibration(calibration)
  require soundness.has_verdict(impact.verdicts, failure), rules.is_failure(failure)
  require failure.instrument == calibration.standard
  require every verdict in impact.verdicts {
    if is_meanwhile(rules.subject(verdict.comparison), calibration, failure)
        and verdict.comparison.date != calibration.date
        and verdict.comparison.date != failure.date {
      is_meanwhile(rules.reference(verdict.comparison), calibration, failure)
    }
  }

  claim every point: Point {
    if is_meanwhile(point, calibration, failure) { rules.is_in_doubt(impact.verdicts, point) }
  }

  // Distrusting all that relied on either of them is justified, so the cautious reading does so.
  spec other = impact.verdicts.map(verdict => Verdict {
    comparison: verdict.comparison,
    is_sound: not is_meanwhile(rules.reference(verdict.comparison), calibration, failure),
  })

  prove rules.have_same_comparisons(impact.verdicts, other)
  prove every point: Point {
    if is_meanwhile(point, calibration, failure) and point.instrument == failure.instrument {
      rules.reaches_back(other, failure, point)
        and rules.is_traced(other, none, point, 1)
        and rules.is_reached(other, none, point)
    }
  }

  prove every point: Point {
    if is_meanwhile(point, calibration, failure) and point.instrument == calibration.instrument {
      is_meanwhile(rules.reference(calibration), calibration, failure)
        and rules.runs_forward(other, calibration, point)
        and rules.is_traced(other, none, point, 2)
        and rules.is_reached(other, none, point)
    }
  }

  prove rules.are_justified(other)
  prove rules.is_warier(impact.verdicts, other)
}

// The standard or the gauge, from the date of the calibration to that of the failure.
pub spec fn is_meanwhile(point: Point, calibration: Comparison, failure: Comparison) -> Bool {
  (point.instrument == calibration.standard or point.instrument == calibration.instrument)
    and calibration.date <= point.date <= failure.date
}

// Returns the links from a finding's instrument up to the failure, which comes last. If several
// chains lead to a failure, this is one of the shortest.
pub fn Impact.chain(self, finding: Finding) -> List<Link> {
  claim terminates
  claim every link in result { @links.has(link) }
  claim if @findings.has(finding) { @is_chain(result, rules.taken(finding.measurement)) }
  claim if @findings.has(finding) {
    rules.is_shortest(@verdicts, @named, rules.taken(finding.measurement), result.size)
  }

  proof if @findings.has(finding) { first_link_is_nearest(self, finding) }
  var chain = List<Link>(), at = finding.link
  loop {
    decreases at
    invariant every link in chain { @links.has(link) and link.cause is not :failure }
    invariant if @findings.has(finding) {
      at < @links.size
        and leads_up(chain + [@links[at]], rules.taken(finding.measurement))
        and chain.size + @links[at].length == @links[finding.link].length
    }

    chain.push(@links[at])
    match @links[at].cause {
      :failure => return chain
      :inherited(source) | :undermined(source, _) => at = source
    }
  }
}

// Each link is true, and the last alone is there as a failure, which is one that was followed.
pub spec fn Impact.is_chain(self, chain: [Link], start: Point) -> Bool {
  leads_up(chain, start)
    and spread.are_true(chain, @verdicts)
    and spread.start_at(chain, @named)
    and every at, link in chain { (link.cause is :failure) == (at == chain.size - 1) }
}

// The first link's period has `start` in it, and each other's has the use of a standard by the link
// before it.
spec fn leads_up(chain: [Link], start: Point) -> Bool {
  chain.size > 0 and chain[0].period.covers(start) and every at in 1..chain.size {
    chain[at].period.covers(rules.reference(chain[at - 1].comparison))
  }
}

proof fn first_link_is_nearest(impact: Impact, finding: Finding) {
  require impact.findings.has(finding)

  spec start = rules.taken(finding.measurement)
  claim rules.is_shortest(impact.verdicts, impact.named, start, impact.links[finding.link].length)

  spread.link_is_traced(impact.links, impact.verdicts, impact.named, finding.link, start)
  prove every length: Int {
    if rules.is_traced(impact.verdicts, impact.named, start, length) {
      spread.covers_within(impact.links, start, length)
    }
  } by {
    spread.chain_is_covered(impact.links, impact.verdicts, impact.named, start, length)
  }
}

// Pairs each measurement that's in a link's period with the first such link.
fn findings_for(measurements: [Measurement], links: [Link]) -> List<Finding> {
  proved require measurements.all_distinct(measurement => measurement.id)
  claim result.all_distinct(finding => finding.measurement.id)
  claim every finding in result {
    measurements.has(finding.measurement)
      and is_first_to_cover(links, finding.link, rules.taken(finding.measurement))
  }

  claim every measurement in measurements {
    if spread.any_covers(links, rules.taken(measurement)) { is_listed(result, measurement) }
  }

  sorted = measurements.sorted_by(use_of_instrument)
  first_link = first_links(Timeline.of_sorted(sorted.map(use_of_instrument)), links)
  var findings = List<Finding>()
  for at, measurement in sorted {
    invariant every i in 0..at {
      if first_link[i] is not none { is_listed(findings, sorted[i]) }
    }

    invariant findings.all_distinct(finding => finding.measurement.id)
    invariant every finding in findings { sorted[..at].has(finding.measurement) }

    if first_link[at] is some(link) { findings.push(Finding { measurement, link }) }
  }

  findings
}

// For each point, returns the position of the first link whose period has it.
fn first_links(uses: Timeline, links: [Link]) -> List<Size?> {
  claim result.size == uses.points.size
  claim every at, point in uses.points {
    match result[at] {
      some(first) => is_first_to_cover(links, first, point)
      none => not spread.any_covers(links, point)
    }
  }

  var sweep = Sweep.new(uses.points.size), first_link = List<Size?>.filled(uses.points.size, none)
  for position, link in links {
    invariant every at, point in uses.points {
      match first_link[at] {
        some(first) => is_first_to_cover(links, first, point)
        none => not sweep.is_taken(at) and not spread.any_covers(links[..position], point)
      }
    }

    invariant every at in 0..uses.points.size { sweep.is_taken(at) == (first_link[at] is not none) }

    (start, end) = uses.span(link.period)
    taken = sweep.take_range(start, end)
    spec before = first_link
    for done, at in taken {
      invariant every i in 0..before.size {
        first_link[i] == if taken[..done].has(i) { some(position) } else { before[i] }
      }

      first_link[at] = position
    }
  }

  first_link
}

fn use_of_instrument(measurement: Measurement) -> Point {
  Point { instrument: measurement.instrument, date: measurement.date }
}

fn comparisons_in(entries: [Record]) -> List<Comparison> {
  claim every comparison: Comparison {
    result.has(comparison) == entries.has(:comparison(comparison))
  }

  entries.filter_map(record => if record is :comparison(comparison) { comparison } else { none })
}

fn measurements_in(entries: [Record]) -> List<Measurement> {
  proved require entries.all_distinct(record => record.id())
  claim result.all_distinct(measurement => measurement.id)
  claim every measurement: Measurement {
    result.has(measurement) == entries.has(:measurement(measurement))
  }

  entries.filter_map(record => if record is :measurement(measurement) { measurement } else { none })
}
