// Hands out the positions in a series of ranges, each position just once. Doubtful periods often
// overlap, and going through each in full would take quadratic time.

// Position i has been taken if `skip_to[i] > i`, and then so has every position up to that one.
pub type Sweep { skip_to: List<Size> }

pub fn Sweep.new(size: Size) -> Sweep { Sweep { skip_to: List.filled(size, 0) } }

// Takes the positions in `start..end` that haven't been taken yet, and returns them in order.
pub fn Sweep.take_range(edit self, start: Size, end: Size) -> List<Size> {
  require end <= @skip_to.size

  var taken = List<Size>(), at: Size = start
  while at < end {
    next = @skip_to[at]
    @skip_to[at] = max(next, end)
    if next > at {
      at = next
    } else {
      taken.push(at)
      at += 1
    }
  }

  taken
}
