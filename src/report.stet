// Words an impact for the quality manager.
import printf
import ./impact { Finding, Impact }
import ./records { Lab, Outcome }
import ./spread { Link }
import ./timeline { Period }

// Passes the report to `print` a line at a time, since it can be far larger than the records.
pub fn write<E>(lab: Lab, found: Impact, print: fn(Str) fails E) {
  total = lab.records.count((_, record) => record is :measurement(_))
  print("In doubt: {found.findings.size.with_commas()} of {count_of_measurements(total)}")

  failures = found.links.filter(link => link.cause is :failure)
  print("")
  print(if failures.is_empty() { "No failure is on record." } else { "Failures:" })
  for failure in failures { print("  {describe_link(failure)}") }

  for group in found.findings.chunks_by(finding => finding.link) {
    print("")
    print("{group[0].measurement.instrument}, {count_of_measurements(group.size)}:")
    for finding in group { print("  {describe_finding(finding)}") }
    print("  Chain:")
    for link in found.chain(group[0]) { print("    {describe_link(link)}") }
  }

  // A misspelled name shows up here, and would otherwise break a chain unnoticed.
  uncalibrated = lab.uncalibrated()
  if not uncalibrated.is_empty() {
    print("")
    print("No calibration is on record for these, so nothing is traced above them:")
    for name in uncalibrated { print("  {name}") }
  }
}

fn count_of_measurements(count: Int) -> Text { count.with_noun("measurement", "measurements") }

fn describe_finding(finding: Finding) -> Text {
  measurement = finding.measurement
  note = printf.replace_control_chars(measurement.note.words().list().join(" "))
  "{measurement.date}  {measurement.id}" + if note.is_empty() { "" } else { "  {note}" }
}

fn describe_link(link: Link) -> Text {
  made = link.comparison
  outcome = "{describe_outcome(made.outcome)} against {made.standard}"
  event = match link.cause {
    :failure => outcome
    :inherited(_) => "was calibrated against {made.standard}"
    :undermined(_, failed_on) => "{outcome}, which doesn't limit its failure on {failed_on}"
  }

  "{made.date}  {made.id}  {made.instrument} {event} (in doubt {describe_period(link.period)})"
}

table describe_outcome(outcome: Outcome) -> Str {
  :passed_calibration   => "passed a calibration"
  :adjusted_calibration => "failed and was adjusted"
  :failed_calibration   => "failed a calibration"
  :passed_check         => "passed a check"
  :failed_check         => "failed a check"
}

fn describe_period(period: Period) -> Text {
  first = if period.first is some(date) { "{date}" } else { "its first use" }
  if period.last is some(date) { "from {first} to {date}" } else { "ever since {first}" }
}
