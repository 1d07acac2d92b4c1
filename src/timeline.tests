import ./samples { day }

type Instrument = a | b | c
type Day = Int where 1 <= it <= 6

fn timeline_of(points: [(Instrument, Day)]) -> Timeline {
  Timeline.of(points.map(((instrument, on)) => Point {
    instrument: instrument.name,
    date: day(on),
  }))
}

test "the nearest dates are the instrument's own, and never the date itself" (
  points: List<(Instrument, Day)>,
  instrument: Instrument,
  on: Day,
) {
  timeline = timeline_of(points)
  dates = points.filter(point => point.0 == instrument).map(point => day(point.1))
  expect timeline.last_before(instrument.name, day(on)) == dates.filter(d => d < day(on)).max()
  expect timeline.first_after(instrument.name, day(on)) == dates.filter(d => d > day(on)).min()
}

test "a span has just the points in its period" (
  points: List<(Instrument, Day)>,
  instrument: Instrument,
  first: Day?,
  last: Day?,
) {
  timeline = timeline_of(points)
  (start, end) = timeline.span(Period {
    instrument: instrument.name,
    first: first.map(day),
    last: last.map(day),
  })

  for index, point in timeline.points {
    is_inside =
      point.instrument == instrument.name and day(first else 1) <= point.date <= day(last else 6)
    expect (start <= index < end) == is_inside
  }
}
