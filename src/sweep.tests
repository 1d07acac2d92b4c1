type Position = Int where 0 <= it <= 12

test "each position is handed out by the first range that has it" (
  ranges: List<(Position, Position)>,
) {
  var sweep = Sweep.new(12), seen = Set<Int>()
  for (start, end) in ranges {
    var expected = List<Size>()
    for at in start..end {
      if not seen.has(at) { expected.push(at) }
      seen.add(at)
    }

    expect sweep.take_range(start, end) == expected
  }
}
