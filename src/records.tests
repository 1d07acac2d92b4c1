import ./samples { compared, lab_of, measured }

test "records come back in the order of their ids" {
  (a, b) = (measured("a", 9, "gauge"), compared("b", 1, "gauge", :passed_check, "block"))
  expect lab_of([b, a]).in_id_order() == [a, b]
  expect lab_of([b, a]) == lab_of([a, b])
}

test "a record that's entered twice counts once" {
  record = measured("a", 1, "gauge")
  expect lab_of([record, record]).in_id_order() == [record]
}

test "a refused record changes nothing" {
  record = measured("a", 1, "gauge")
  var lab = lab_of([record])
  expect lab.add(measured("a", 2, "gauge")) fails :id_in_use
  expect lab.add(compared("a", 1, "gauge", :passed_check, "block")) fails :id_in_use
  expect lab.add(compared("b", 1, "gauge", :passed_check, "gauge")) fails :own_standard
  expect lab.in_id_order() == [record]
}

test "a misspelled name is listed as uncalibrated, wherever it's used" {
  lab = lab_of([
    compared("a", 1, "gauge", :passed_calibration, "national"),
    compared("b", 2, "guage", :failed_check, "national"),
    measured("c", 3, "Gauge"),
    measured("d", 3, "gauge"),
  ])
  expect lab.uncalibrated() == ["Gauge", "guage", "national"]
}

expect is_name(each("G", "Gauge block 7", "Meßuhr"))
expect not is_name(each("", " G", "G ", "G\u{a0}", "G\n7", "G\u{200b}7", "G\u{202e}7"))
