import ./samples { comparison, day }

fn spread_failures(comparisons: [Comparison]) -> Spread {
  verdicts = comparisons.sorted_by(use_of_standard)
    .map(made => Verdict { comparison: made, is_sound: made.standard == "national" })
  spread(verdicts, none)
}

fn causes(found: Spread) -> List<(Text, Cause)> {
  found.links.map(link => (copy link.comparison.id, link.cause))
}

test "doubt passes down calibrations made in the doubtful period, and not down checks" {
  found = spread_failures([
    comparison("last-check", 3, "master", :passed_check, "national"),
    comparison("failure", 9, "master", :failed_check, "national"),
    comparison("too-early", 2, "ring", :passed_calibration, "master"),
    comparison("only-a-check", 4, "ring", :passed_check, "master"),
    comparison("first", 5, "block", :passed_calibration, "master"),
    comparison("second", 20, "gauge", :passed_calibration, "block"),
  ])
  expect causes(found)
    == [("failure", :failure), ("first", :inherited(0)), ("second", :inherited(1))]
  expect found.links[2].period == Period { instrument: "gauge", first: day(20), last: none }
  expect found.is_reached == [true, false, true, true, false, false]
}

test "a circle of calibrations is followed once" {
  found = spread_failures([
    comparison("failure", 1, "a", :failed_check, "national"),
    comparison("b-from-a", 5, "b", :passed_calibration, "a"),
    comparison("a-from-b", 5, "a", :passed_calibration, "b"),
  ])
  expect causes(found)
    == [("failure", :failure), ("b-from-a", :inherited(0)), ("a-from-b", :inherited(1))]
}
