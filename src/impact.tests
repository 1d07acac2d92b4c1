import random
import ./model
import ./records { Outcome }
import ./samples { compared, lab_of, measured }

// Measures with `instrument` on each of days 1 to 30, and returns the days that are in doubt.
fn doubtful_days(instrument: Str, comparisons: [Record]) -> List<Int> {
  measurements = List.filled_by(30, index => measured("m{index + 1}", index + 1, instrument))
  find(lab_of(comparisons + measurements)).findings
    .map(finding => finding.measurement.date.day_of_year())
}

fn days(first: Int, last: Int) -> List<Int> { List.filled_by(last - first + 1, at => first + at) }

fn chain_ids(impact: Impact) -> List<List<Text>> {
  impact.findings.map(finding => impact.chain(finding).map(link => copy link.comparison.id))
}

expect find(Lab.new()).findings.is_empty()

test "doubt runs from the last defensible check to the sound recalibration" {
  expect doubtful_days("gauge", [
    compared("a", 2, "gauge", :passed_calibration, "block"),
    compared("b", 5, "gauge", :passed_check, "block"),
    compared("c", 10, "gauge", :failed_check, "block"),
    compared("d", 12, "gauge", :passed_check, "block"),
    compared("e", 15, "gauge", :passed_calibration, "block"),
  ]) == days(5, 15)
}

test "a check or a recalibration against a doubtful standard doesn't count" {
  expect doubtful_days("gauge", [
    compared("a", 2, "gauge", :passed_check, "block"),
    compared("b", 4, "block", :passed_check, "national"),
    compared("c", 6, "gauge", :passed_check, "block"),
    compared("d", 10, "gauge", :failed_check, "block"),
    compared("e", 12, "gauge", :passed_calibration, "block"),
    compared("f", 20, "block", :adjusted_calibration, "national"),
    compared("g", 22, "gauge", :passed_calibration, "block"),
  ]) == days(2, 22)
}

test "inherited doubt outlasts the standard's, and a passed check doesn't end it" {
  expect doubtful_days("gauge", [
    compared("a", 5, "gauge", :passed_calibration, "block"),
    compared("b", 8, "block", :adjusted_calibration, "national"),
    compared("c", 12, "gauge", :passed_check, "block"),
    compared("d", 18, "gauge", :passed_calibration, "block"),
  ]) == days(5, 18)
}

test "a passed check against a doubtful standard brings no doubt" {
  expect doubtful_days("gauge", [
    compared("a", 5, "gauge", :passed_check, "block"),
    compared("b", 8, "block", :failed_check, "national"),
  ]).is_empty()
}

test "a standard isn't cleared by a gauge that it calibrated" {
  expect doubtful_days("block", [
    compared("a", 2, "block", :passed_calibration, "national"),
    compared("b", 5, "gauge", :passed_calibration, "block"),
    compared("c", 7, "block", :passed_check, "gauge"),
    compared("d", 10, "block", :adjusted_calibration, "national"),
  ]) == days(2, 10)
}

test "a circle that no failure reaches is free of doubt, and its checks count" {
  expect doubtful_days("gauge", [
    compared("a", 5, "left", :passed_calibration, "right"),
    compared("b", 5, "right", :passed_calibration, "left"),
    compared("c", 7, "gauge", :passed_check, "left"),
    compared("d", 10, "gauge", :adjusted_calibration, "right"),
  ]) == days(7, 10)
}

test "a recalibration on the date of a failure hides nothing, before it or after" {
  expect doubtful_days("gauge", [
    compared("a", 5, "gauge", :passed_check, "block"),
    compared("b", 10, "gauge", :failed_check, "block"),
    compared("c", 10, "gauge", each(:passed_calibration, :adjusted_calibration), "block"),
    compared("d", 11, "gauge", :passed_calibration, "block"),
  ]) == days(5, 11)
}

test "a chain runs from the measurement's instrument to the nearest failure" {
  impact = find(lab_of([
    compared("failure", 9, "master", :failed_check, "national"),
    compared("block", 2, "block", :passed_calibration, "master"),
    compared("gauge", 3, "gauge", :passed_calibration, "block"),
    measured("far", 4, "gauge"),
    compared("own-check", 5, "gauge", :passed_check, "national"),
    measured("near", 6, "gauge"),
    compared("own-failure", 7, "gauge", :failed_check, "national"),
  ]))
  expect chain_ids(impact) == [["gauge", "block", "failure"], ["own-failure"]]
}

test "one failure's findings leave out another's, unless it widens that one's doubt" {
  lab = lab_of([
    compared("cleared", 2, "gauge", :passed_check, "national"),
    measured("before-check", 3, "gauge"),
    compared("undermined", 5, "gauge", :passed_check, "block"),
    measured("after-check", 6, "gauge"),
    compared("gauge-fails", 8, "gauge", :failed_check, "national"),
    compared("block-fails", 9, "block", :failed_check, "national"),
  ])
  expect chain_ids(find_for(lab, "gauge-fails")) == [["gauge-fails"], ["gauge-fails"]]
  expect chain_ids(find_for(lab, "block-fails")) == [["undermined", "block-fails"]]
  expect find_for(lab, "block-fails").findings[0].measurement.id == "before-check"
  expect find_for(lab, each("cleared", "after-check", "unknown")) fails NotAFailure {}
}

fn days_in(impact: Impact) -> model.Days {
  Set.of(
    impact.findings.map(
      finding => (copy finding.measurement.instrument, finding.measurement.date.day_of_year())
    )
  )
}

fn chain_lengths(impact: Impact) -> Map<(Text, Int), Int> {
  Map.of(
    impact.findings,
    finding => (
      (copy finding.measurement.instrument, finding.measurement.date.day_of_year()),
      impact.chain(finding).size,
    ),
  )
}

test "the findings match the model's" {
  var rng = random.new(each(0..1000))
  events = model.random_events(edit rng)
  impact = find(lab_of(model.records_of(events)))
  expected = model.in_doubt(events)
  expect days_in(impact) == expected
  expect impact.findings.size == expected.size
  failures = events.filter(event => event.outcome.is_failure)
  expect chain_lengths(impact) == model.reached_by(failures, events)
}

test "one failure's findings have all that would be clear without it, and together they're all" {
  var rng = random.new(each(0..300))
  events = model.random_events(edit rng)
  lab = lab_of(model.records_of(events))
  all = model.in_doubt(events)
  var together = model.Days()
  for failure in events.filter(event => event.outcome.is_failure) {
    impact = find_for(lab, failure.id)
    expect chain_ids(impact).all(ids => ids.last() == failure.id)
    expect chain_lengths(impact) == model.reached_by([failure], events)

    had_it_passed = events.map(event => if event != failure {
      event
    } else {
      model.Event {
        ..event,
        outcome: if event.outcome.is_calibration { :passed_calibration } else { :passed_check },
      }
    })

    expect days_in(impact).has_all(all.difference(model.in_doubt(had_it_passed)))
    together.add_all(days_in(impact))
  }

  expect together == all
}

test "the order of entry changes nothing, not even which chain is shown" {
  var rng = random.new(each(0..300))
  var entries = model.records_of(model.random_events(edit rng))
  before = lab_of(entries)
  rng.shuffle(edit entries)
  after = lab_of(entries)
  found = find(before)
  expect find(after) == found
  if found.links.first() is some(failure) {
    expect find_for(after, failure.comparison.id) == find_for(before, failure.comparison.id)
  }
}

// This knows nothing of the rules of doubt. Instruments drift in secret, a comparison passes if the
// two are off by the same amount, and an adjustment copies the standard's error. The records keep
// only the dates. A final audit catches the instruments that drifted, but not those that copied
// an error, which have to be traced.
test "in a lab whose true errors are known, every wrong measurement is found" {
  var rng = random.new(each(0..1000))
  var errors = Map.of(model.instruments + ["national"], name => (name, 0))
  var entries = List<Record>(), wrong = List<Text>(), drifted = Set<Text>()
  for step in 1..=80 {
    (id, on, instrument) = ("r{step}", 1 + step / 4, model.pick(edit rng, model.instruments))
    standard = model.pick(edit rng, errors.keys().filter(name => name != instrument))
    agrees = errors[instrument] == errors[standard]
    match rng.below(20) {
      0 => {
        errors[instrument] = step
        drifted.add(instrument)
      }
      1..=6 => {
        outcome: Outcome = if agrees { :passed_check } else { :failed_check }
        entries.push(compared(id, on, instrument, outcome, standard))
      }
      7..=12 => {
        outcome: Outcome = if agrees { :passed_calibration } else { :adjusted_calibration }
        entries.push(compared(id, on, instrument, outcome, standard))
        errors[instrument] = errors[standard]
        if not agrees { _ = drifted.swap_remove(instrument) }
      }
      else => {
        entries.push(measured(id, on, instrument))
        if errors[instrument] != 0 { wrong.push(id) }
      }
    }
  }

  for name in drifted {
    entries.push(compared("audit-{name}", 30, name, :failed_check, "national"))
  }

  found = find(lab_of(entries)).findings.map(finding => copy finding.measurement.id)
  expect wrong.filter(id => not found.has(id)) == []
}
