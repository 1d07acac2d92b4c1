// Words an impact for the quality manager.
import printf
import ./impact { Finding, Impact }
import ./records { Lab, Outcome }
import ./spread { Link }
import ./timeline { Period }

// Passes the report to `print` a line at a time, since it can be far larger than the records.
pub fn write<E>(lab: Lab, found: Impact, print: fn(Str) fails E) {
  // Each finding is printed once, in a group whose chain is its own.
  claim before write_finding(finding, _) { found.findings.get(write_finding.calls.size) == finding }
  claim if succeeds { write_finding.calls.size == found.findings.size }
  claim never uses write_finding except [write_group]
  claim never uses write_link except [write_group]
  claim before write_group(group, chain, _) {
    every finding in group { found.chain(finding) == chain }
  }

  write_summary(lab, found, print)
  groups = found.findings.chunks_by(finding => finding.link)
  spec var done = 0
  for at, group in groups {
    invariant write_finding.calls.size == done and 0 <= done <= found.findings.size
    invariant groups[at..].flat_map(rest => rest) == found.findings[done..]

    prove groups[at..].flat_map(rest => rest) == group + groups[at + 1..].flat_map(rest => rest)
    spec done += group.size
    write_group(group, found.chain(group[0]), print)
  }

  write_loose_ends(lab, print)
}

fn write_summary<E>(lab: Lab, found: Impact, print: fn(Str) fails E) {
  total = lab.records.count((_, record) => record is :measurement(_))
  print("In doubt: {found.findings.size.with_commas()} of {count_of_measurements(total)}")

  failures = found.links.filter(link => link.cause is :failure)
  print("")
  print(if failures.is_empty() { "No failure is on record." } else { "Failures:" })
  for failure in failures { print("  {describe_link(failure)}") }
}

fn write_group<E>(group: [Finding], chain: [Link], print: fn(Str) fails E) {
  // The findings come first, and then the whole chain, in order.
  claim before write_finding(finding, _) { group.get(write_finding.calls.size) == finding }
  claim before write_link(link, _) {
    write_finding.calls.size == group.size and chain.get(write_link.calls.size) == link
  }

  claim if succeeds {
    write_finding.calls.size == group.size and write_link.calls.size == chain.size
  }

  print("")
  print("{group[0].measurement.instrument}, {count_of_measurements(group.size)}:")
  for finding in group { write_finding(finding, print) }
  print("  Chain:")
  for link in chain { write_link(link, print) }
}

fn write_finding<E>(finding: Finding, print: fn(Str) fails E) {
  print("  {describe_finding(finding)}")
}

fn write_link<E>(link: Link, print: fn(Str) fails E) { print("    {describe_link(link)}") }

// A misspelled name shows up in these lists, and would otherwise break a chain unnoticed.
fn write_loose_ends<E>(lab: Lab, print: fn(Str) fails E) {
  write_names(
    "No calibration is on record for these, so nothing is traced above them:",
    lab.uncalibrated(),
    print,
  )
  write_names(
    "These were calibrated but never used, so nothing is traced below them:",
    lab.unused(),
    print,
  )
  write_names(
    "These differ only in case, and are traced as different instruments:",
    lab.differing_in_case(),
    print,
  )
}

fn write_names<E>(heading: Str, names: [Text], print: fn(Str) fails E) {
  if names.is_empty() { return }
  print("")
  print(heading)
  for name in names { print("  {name}") }
}

fn count_of_measurements(count: Int) -> Text { count.with_noun("measurement", "measurements") }

fn describe_finding(finding: Finding) -> Text {
  measurement = finding.measurement
  note = printf.replace_control_chars(measurement.note.words().list().join(" "))
  "{measurement.date}  {measurement.id}" + if note.is_empty() { "" } else { "  {note}" }
}

fn describe_link(link: Link) -> Text {
  made = link.comparison
  outcome = "{describe_outcome(made.outcome)} against {made.standard}"
  event = match link.cause {
    :failure => outcome
    :inherited(_) => "was calibrated against {made.standard}"
    :undermined(_, failed_on) => "{outcome}, which doesn't limit its failure on {failed_on}"
  }

  "{made.date}  {made.id}  {made.instrument} {event} (in doubt {describe_period(link.period)})"
}

table describe_outcome(outcome: Outcome) -> Str {
  :passed_calibration   => "passed a calibration"
  :adjusted_calibration => "failed and was adjusted"
  :failed_calibration   => "failed a calibration"
  :passed_check         => "passed a check"
  :failed_check         => "failed a check"
}

fn describe_period(period: Period) -> Text {
  first = if period.first is some(date) { "{date}" } else { "its first use" }
  if period.last is some(date) { "from {first} to {date}" } else { "ever since {first}" }
}
