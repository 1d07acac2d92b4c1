import ./samples { compared, lab_of, measured }

// Measures with `instrument` on each of days 1 to 30, and returns the days that are in doubt.
fn doubtful_days(instrument: Str, comparisons: [Record]) -> List<Int> {
  measurements = List.filled_by(30, index => measured("m{index + 1}", index + 1, instrument))
  find(lab_of(comparisons + measurements)).findings
    .map(finding => finding.measurement.date.day_of_year())
}

fn days(first: Int, last: Int) -> List<Int> { List.filled_by(last - first + 1, at => first + at) }

fn chain_ids(impact: Impact) -> List<List<Text>> {
  impact.findings.map(finding => impact.chain(finding).map(link => copy link.comparison.id))
}

expect find(Lab.new()).findings.is_empty()

test "doubt runs from the last defensible check to the sound recalibration" {
  expect doubtful_days("gauge", [
    compared("a", 2, "gauge", :passed_calibration, "block"),
    compared("b", 5, "gauge", :passed_check, "block"),
    compared("c", 10, "gauge", :failed_check, "block"),
    compared("d", 12, "gauge", :passed_check, "block"),
    compared("e", 15, "gauge", :passed_calibration, "block"),
  ]) == days(5, 15)
}

test "a check or a recalibration against a doubtful standard doesn't count" {
  expect doubtful_days("gauge", [
    compared("a", 2, "gauge", :passed_check, "block"),
    compared("b", 4, "block", :passed_check, "national"),
    compared("c", 6, "gauge", :passed_check, "block"),
    compared("d", 10, "gauge", :failed_check, "block"),
    compared("e", 12, "gauge", :passed_calibration, "block"),
    compared("f", 20, "block", :adjusted_calibration, "national"),
    compared("g", 22, "gauge", :passed_calibration, "block"),
  ]) == days(2, 22)
}

test "inherited doubt outlasts the standard's, and a passed check doesn't end it" {
  expect doubtful_days("gauge", [
    compared("a", 5, "gauge", :passed_calibration, "block"),
    compared("b", 8, "block", :adjusted_calibration, "national"),
    compared("c", 12, "gauge", :passed_check, "block"),
    compared("d", 18, "gauge", :passed_calibration, "block"),
  ]) == days(5, 18)
}

test "a passed check against a doubtful standard brings no doubt" {
  expect doubtful_days("gauge", [
    compared("a", 5, "gauge", :passed_check, "block"),
    compared("b", 8, "block", :failed_check, "national"),
  ]).is_empty()
}

test "a standard isn't cleared by a gauge that it calibrated" {
  expect doubtful_days("block", [
    compared("a", 2, "block", :passed_calibration, "national"),
    compared("b", 5, "gauge", :passed_calibration, "block"),
    compared("c", 7, "block", :passed_check, "gauge"),
    compared("d", 10, "block", :adjusted_calibration, "national"),
  ]) == days(2, 10)
}

test "a circle that no failure reaches is free of doubt, and its checks count" {
  expect doubtful_days("gauge", [
    compared("a", 5, "left", :passed_calibration, "right"),
    compared("b", 5, "right", :passed_calibration, "left"),
    compared("c", 7, "gauge", :passed_check, "left"),
    compared("d", 10, "gauge", :adjusted_calibration, "right"),
  ]) == days(7, 10)
}

test "a recalibration on the date of a failure hides nothing, before it or after" {
  expect doubtful_days("gauge", [
    compared("a", 5, "gauge", :passed_check, "block"),
    compared("b", 10, "gauge", :failed_check, "block"),
    compared("c", 10, "gauge", each(:passed_calibration, :adjusted_calibration), "block"),
    compared("d", 11, "gauge", :passed_calibration, "block"),
  ]) == days(5, 11)
}

test "a chain runs from the measurement's instrument to the nearest failure" {
  impact = find(lab_of([
    compared("failure", 9, "master", :failed_check, "national"),
    compared("block", 2, "block", :passed_calibration, "master"),
    compared("gauge", 3, "gauge", :passed_calibration, "block"),
    measured("far", 4, "gauge"),
    compared("own-check", 5, "gauge", :passed_check, "national"),
    measured("near", 6, "gauge"),
    compared("own-failure", 7, "gauge", :failed_check, "national"),
  ]))
  expect chain_ids(impact) == [["gauge", "block", "failure"], ["own-failure"]]
}
