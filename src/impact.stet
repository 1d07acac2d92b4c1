// The library's main call: which of a lab's measurements are in doubt, and why.
import ./periods { Verdict }
import ./records { Comparison, Lab, Measurement, Record }
import ./spread { Link, use_of_standard }
import ./sweep { Sweep }
import ./timeline { Point, Timeline }

// A measurement in doubt. `link` is the position of the first link in its chain.
pub data Finding { measurement: Measurement, link: Size }

pub type Impact {
  // Whether each comparison's standard was free of doubt.
  pub readonly verdicts: List<Verdict>,
  // The failures come first, in the order of their dates.
  pub readonly links: List<Link>,
  // These are in the order of instrument, date and id.
  pub readonly findings: List<Finding>,
}

// Finds every measurement that's in doubt because of any failure.
pub fn find(lab: Lab) -> Impact { follow(lab.in_id_order(), only: none) }

// The failure for an id that isn't a failed check's or a failed or adjusted calibration's.
pub data NotAFailure {}

// Finds the measurements that one failure has a part in. The other failures still count in deciding
// which comparisons are sound.
pub fn find_for(lab: Lab, failure_id: Str) -> Impact {
  some(:comparison(named)) = lab.records.get(failure_id) else fail NotAFailure {}
  if not named.outcome.is_failure { fail NotAFailure {} }
  follow(lab.in_id_order(), only: failure_id)
}

fn follow(entries: [Record], only: Str?) -> Impact {
  verdicts = judge(comparisons_in(entries))
  failures =
    failures_in(verdicts).filter(failure => only is none or only == failure.comparison.id[..])
  links = spread.spread(verdicts, failures).links
  findings = findings_for(measurements_in(entries), links)
  Impact { verdicts, links, findings }
}

// Returns the links from a finding's instrument up to the failure, which comes last. If several
// chains lead to a failure, this is one of the shortest.
pub fn Impact.chain(self, finding: Finding) -> List<Link> {
  var chain = List<Link>(), at = finding.link
  loop {
    chain.push(@links[at])
    match @links[at].cause {
      :failure => return chain
      :inherited(source) | :undermined(source, _) => at = source
    }
  }
}

// Decides which comparisons are sound. That depends on where doubt reaches, which depends in turn
// on which comparisons are sound. So this starts by relying on none, and in each round accepts
// those whose standards are clear even so. Starting from the other end would let a standard be
// cleared by a check against the very gauge that it had calibrated wrongly.
fn judge(comparisons: [Comparison]) -> List<Verdict> {
  var verdicts = comparisons.sorted_by(use_of_standard)
    .map(comparison => Verdict { comparison, is_sound: false })

  loop {
    is_reached = spread.spread(verdicts, failures_in(verdicts)).is_reached
    if every at, verdict in verdicts { verdict.is_sound == not is_reached[at] } { return verdicts }
    for at, edit verdict in verdicts { verdict.is_sound = not is_reached[at] }
  }
}

// Pairs each measurement that's in a link's period with the first such link.
fn findings_for(measurements: [Measurement], links: [Link]) -> List<Finding> {
  sorted = measurements.sorted_by(use_of_instrument)
  uses = Timeline.of_sorted(sorted.map(use_of_instrument))
  var sweep = Sweep.new(sorted.size), first_link = List<Size?>.filled(sorted.size, none)
  for position, link in links {
    (start, end) = uses.span(link.period)
    for at in sweep.take_range(start, end) { first_link[at] = position }
  }

  var findings = List<Finding>()
  for at, measurement in sorted {
    if first_link[at] is some(link) { findings.push(Finding { measurement, link }) }
  }

  findings
}

fn use_of_instrument(measurement: Measurement) -> Point {
  Point { instrument: measurement.instrument, date: measurement.date }
}

fn failures_in(verdicts: [Verdict]) -> List<Verdict> {
  verdicts
    .filter(verdict => verdict.comparison.outcome.is_failure)
    .sorted_by(verdict => verdict.comparison.date)
}

fn comparisons_in(entries: [Record]) -> List<Comparison> {
  entries.filter_map(record => if record is :comparison(comparison) { comparison } else { none })
}

fn measurements_in(entries: [Record]) -> List<Measurement> {
  entries.filter_map(record => if record is :measurement(measurement) { measurement } else { none })
}
