import ./records { Measurement, Record }
import ./samples { compared, day, lab_of, measured }

fn report_on(entries: [Record]) -> Text {
  lab = lab_of(entries)
  var lines = List<Text>()
  write(lab, impact.find(lab), line => lines.push(line))
  lines.join("\n")
}

expect report_on([]) == "In doubt: 0 of 0 measurements\n\nNo failure is on record."

test "measurements that share a chain are listed together" {
  report = report_on([
    compared("C1", 1, "block", :passed_calibration, "national"),
    measured("M1", 2, "gauge"),
    compared("C2", 3, "gauge", :passed_calibration, "block"),
    measured("M2", 4, "gauge"),
    :measurement(Measurement { id: "M3", date: day(5), instrument: "gauge", note: "lot\n7\u{1b}" }),
    measured("M4", 5, "block"),
    compared("C3", 6, "block", :adjusted_calibration, "national"),
    compared("K1", 7, "scale", :failed_check, "national"),
  ])
  expect report == """
    In doubt: 3 of 4 measurements

    Failures:
      2026-01-06  C3  block failed and was adjusted against national (in doubt from 2026-01-01 to 2026-01-06)
      2026-01-07  K1  scale failed a check against national (in doubt ever since its first use)

    block, 1 measurement:
      2026-01-05  M4
      Chain:
        2026-01-06  C3  block failed and was adjusted against national (in doubt from 2026-01-01 to 2026-01-06)

    gauge, 2 measurements:
      2026-01-04  M2
      2026-01-05  M3  lot 7\u{fffd}
      Chain:
        2026-01-03  C2  gauge was calibrated against block (in doubt ever since 2026-01-03)
        2026-01-06  C3  block failed and was adjusted against national (in doubt from 2026-01-01 to 2026-01-06)

    No calibration is on record for these, so nothing is traced above them:
      national
      scale
    """
}
