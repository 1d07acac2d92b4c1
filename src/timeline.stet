// Dates in the lives of many instruments, kept in order so that they can be searched.
import time { Date }

// An instrument on a date. Points are ordered by instrument, and then by date.
pub data Point { instrument: Text, date: Date }

pub Point is Ordered

// A stretch of one instrument's life. Both ends are in it, and an end that's none is open.
pub data Period { instrument: Text, first: Date?, last: Date? }

pub spec fn Period.covers(self, point: Point) -> Bool {
  point.instrument == @instrument
    and (if @first is some(first) { first <= point.date })
    and (if @last is some(last) { point.date <= last })
}

pub type Timeline { pub readonly points: List<Point> } where points.is_sorted()

pub fn Timeline.of(points: [Point]) -> Timeline {
  claim every point: Point { result.points.has(point) == points.has(point) }

  Timeline { points: points.sorted() }
}

// Keeps each point's position, so that it can stand for the same position in another list.
pub fn Timeline.of_sorted(take points: List<Point>) -> Timeline {
  require points.is_sorted()
  claim result.points == old points

  Timeline { points }
}

// Returns the instrument's latest date that's earlier than `date`.
pub fn Timeline.last_before(self, instrument: Str, date: Date) -> Date? {
  claim if result is some(found) {
    found < date and any point in @points { point.instrument == instrument and point.date == found }
  }

  claim every point in @points {
    if point.instrument == instrument and point.date < date {
      result is some(found) and point.date <= found
    }
  }

  point = try @points.get(@count_before(instrument, date) - 1)
  if point.instrument == instrument { point.date } else { none }
}

// Returns the instrument's earliest date that's later than `date`.
pub fn Timeline.first_after(self, instrument: Str, date: Date) -> Date? {
  claim if result is some(found) {
    found > date and any point in @points { point.instrument == instrument and point.date == found }
  }

  claim every point in @points {
    if point.instrument == instrument and point.date > date {
      result is some(found) and point.date >= found
    }
  }

  point = try @points.get(@count_through(instrument, date))
  if point.instrument == instrument { point.date } else { none }
}

// Returns where the points in the period start and end.
pub fn Timeline.span(self, period: Period) -> (Size, Size) {
  claim result.1 <= @points.size
  claim every at, point in @points { (result.0 <= at < result.1) == period.covers(point) }

  start = @count_before(period.instrument, period.first)
  (start, @count_through(period.instrument, period.last))
}

// Counts the points that come before a period that starts on `first`.
fn Timeline.count_before(self, instrument: Str, first: Date?) -> Size {
  @points.partition_point(
    point => point.instrument < instrument
      or (point.instrument == instrument and first is some(date) and point.date < date)
  )
}

// Counts the points that don't come after a period that ends on `last`.
fn Timeline.count_through(self, instrument: Str, last: Date?) -> Size {
  @points.partition_point(
    point => not (point.instrument > instrument
      or (point.instrument == instrument and last is some(date) and point.date > date))
  )
}
