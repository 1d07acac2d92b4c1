import random
import ./model
import ./records { Measurement, Name, Record }
import ./samples { compared, comparison, day, lab_of, measured }

fn report_on(entries: [Record]) -> Text {
  lab = lab_of(entries)
  var lines = List<Text>()
  write(lab, impact.find(lab), line => lines.push(line))
  lines.join("\n")
}

expect report_on([]) == "In doubt: 0 of 0 measurements\n\nNo failure is on record."

test "measurements that share a chain are listed together" {
  report = report_on([
    compared("C1", 1, "block", :passed_calibration, "national"),
    measured("M1", 2, "gauge"),
    compared("C2", 3, "gauge", :passed_calibration, "block"),
    measured("M2", 4, "gauge"),
    :measurement(Measurement { id: "M3", date: day(5), instrument: "gauge", note: "lot\n7\u{1b}" }),
    measured("M4", 5, "block"),
    compared("C3", 6, "block", :adjusted_calibration, "national"),
    compared("K1", 7, "scale", :failed_check, "national"),
  ])
  expect report == """
    In doubt: 3 of 4 measurements

    Failures:
      2026-01-06  C3  block failed and was adjusted against national (in doubt from 2026-01-01 to 2026-01-06)
      2026-01-07  K1  scale failed a check against national (in doubt ever since its first use)

    block, 1 measurement:
      2026-01-05  M4
      Chain:
        2026-01-06  C3  block failed and was adjusted against national (in doubt from 2026-01-01 to 2026-01-06)

    gauge, 2 measurements:
      2026-01-04  M2
      2026-01-05  M3  lot 7\u{fffd}
      Chain:
        2026-01-03  C2  gauge was calibrated against block (in doubt ever since 2026-01-03)
        2026-01-06  C3  block failed and was adjusted against national (in doubt from 2026-01-01 to 2026-01-06)

    No calibration is on record for these, so nothing is traced above them:
      national
      scale
    """
}

// The names that the report asks its reader to look over.
fn closing_names(report: Str) -> List<Text> {
  report.split_text("\n\n")[2..]
    .filter(paragraph => not paragraph.contains("\n  Chain:\n"))
    .flat_map(paragraph => paragraph.lines()[1..].map(line => copy line.trim()))
}

test "a misspelled name in a calibration is pointed out" {
  report = report_on([
    compared("C1", 1, "gauge", :passed_calibration, "national"),
    compared("C2", 3, "guage", :passed_calibration, "block"),
    measured("M1", 4, "gauge"),
    compared("C3", 6, "block", :adjusted_calibration, "national"),
  ])
  expect report.starts_with("In doubt: 0 of 1")
  expect closing_names(report) == ["national", "guage"]
}

test "a name that changes its case partway through the records is pointed out" {
  report = report_on([
    compared("C1", 1, "Block", :passed_calibration, "national"),
    compared("C2", 3, "gauge", :passed_calibration, "Block"),
    measured("M1", 4, "gauge"),
    compared("C3", 6, "BLOCK", :adjusted_calibration, "national"),
    measured("M2", 7, "BLOCK"),
  ])
  expect report.starts_with("In doubt: 0 of 2")
  expect closing_names(report) == ["national", "BLOCK", "Block"]
}

// Returns the record with `from` changed to `to`, wherever it names that instrument.
fn respelled(take record: Record, from: Str, to: Name) -> Record {
  match edit record {
    :measurement(measurement) => if measurement.instrument == from { measurement.instrument = to }
    :comparison(comparison) => {
      if comparison.instrument == from { comparison.instrument = to }
      if comparison.standard == from { comparison.standard = to }
    }
  }

  record
}

test "a name that's misspelled in any one record is pointed out" {
  var rng = random.new(each(0..30))
  entries = model.records_of(model.random_events(edit rng))
  for at, record in entries {
    for name in model.instruments {
      var slipped = copy entries
      slipped[at] = respelled(record, name, "slip")
      expect closing_names(report_on(slipped)).has("slip") == (slipped != entries)
    }
  }
}

test "a name that's in another case in any share of its records is pointed out" {
  var rng = random.new(each(0..200))
  entries = model.records_of(model.random_events(edit rng))
  mixed =
    entries.map(record => if rng.below(2) == 0 { record } else { respelled(record, "a", "A") })
  if mixed != entries and mixed != entries.map(record => respelled(record, "a", "A")) {
    expect Set.of(closing_names(report_on(mixed))).has_all(Set.of(["a", "A"]))
  }
}

// Reads a report as a person would: each measurement's id, and the ids in the chain below it.
fn read_back(report: Str) -> List<(Text, List<Text>)> {
  var listed = List<(Text, List<Text>)>()
  for paragraph in report.split_text("\n\n") {
    (above, some(below)) = paragraph.cut_text("\n  Chain:\n") else continue
    for line in above.lines()[1..] { listed.push((id_in(line), below.lines().map(id_in))) }
  }

  listed
}

fn id_in(line: Str) -> Text { line.words().list()[1] }

test "the text has each finding once, above its own chain" {
  var rng = random.new(each(0..200))
  entries = model.records_of(model.random_events(edit rng))
  found = impact.find(lab_of(entries))
  expect read_back(report_on(entries)) == found.findings.map(
    finding => (
      "{finding.measurement.id}",
      found.chain(finding).map(link => "{link.comparison.id}"),
    )
  )
}

test "a note can't add a line to the report" (note: Text) {
  measurement = Measurement {
    id: "M1",
    date: day(1),
    instrument: "gauge",
    note: "\n\n{note}\r\u{2028}",
  }

  report =
    report_on([:measurement(measurement), compared("K1", 2, "gauge", :failed_check, "block")])
  expect read_back(report) == [("M1", ["K1"])]
  expect not report.char_list().any(c => c != '\n' and c.is_unsafe_to_print())
}

test "each way to fail or pass is worded as what it was" {
  (outcome, wording) = each(
    (Outcome.passed_check, "passed a check"),
    (Outcome.failed_check, "failed a check"),
    (Outcome.passed_calibration, "passed a calibration"),
    (Outcome.failed_calibration, "failed a calibration"),
    (Outcome.adjusted_calibration, "failed and was adjusted"),
  )
  link = Link {
    comparison: comparison("C1", 3, "gauge", outcome, "block"),
    cause: if outcome.is_failure { :failure } else { :undermined(0, day(9)) },
    period: Period { instrument: "gauge", first: day(1), last: day(3) },
    length: 1,
  }

  limit = if outcome.is_failure { "" } else { ", which doesn't limit its failure on 2026-01-09" }
  expect describe_link(link)
    == "2026-01-03  C1  gauge {wording} against block{limit} (in doubt from 2026-01-01 to 2026-01-03)"
}
