// Hands out the positions in a series of ranges, each position just once. Doubtful periods often
// overlap, and going through each in full would take quadratic time.

// Position i has been taken if `skip_to[i] > i`, and then so has every position up to that one.
pub type Sweep { skip_to: List<Size> }
  claim every at, next in @skip_to {
    next <= @skip_to.size and every between in at..next { @skip_to[between] > between }
  }

pub spec fn Sweep.size(self) -> Int { @skip_to.size }

pub fn Sweep.is_taken(self, at: Int) -> Bool { 0 <= at < @skip_to.size and @skip_to[at] > at }

pub spec fn Sweep.untaken(self) -> Int { count_untaken(@skip_to) }

spec fn count_untaken(skip_to: [Size]) -> Int {
  claim result >= 0

  range_list(0, skip_to.size).count(at => skip_to[at] <= at)
}

pub fn Sweep.new(size: Size) -> Sweep {
  claim result.size() == size and every at in 0..size { not result.is_taken(at) }

  Sweep { skip_to: List.filled(size, 0) }
}

// Takes the positions in `start..end` that haven't been taken yet, and returns them in order.
pub fn Sweep.take_range(edit self, start: Size, end: Size) -> List<Size> {
  require end <= @skip_to.size
  claim @size() == (old self).size()
  claim every at in 0..@size() {
    @is_taken(at) == ((old self).is_taken(at) or start <= at < end)
  }

  claim every at in result { start <= at < end and not (old self).is_taken(at) }
  claim every at in start..end { (old self).is_taken(at) or result.has(at) }
  claim @untaken() == (old self).untaken() - result.size

  var taken = List<Size>(), at: Size = start
  while at < end {
    invariant every i, next in @skip_to {
      next <= @skip_to.size and every j in i..next { @skip_to[j] > j or at <= j < end }
    }

    invariant count_untaken(@skip_to) == count_untaken(old @skip_to) - taken.size

    next = @skip_to[at]
    @skip_to[at] = max(next, end)
    if next > at {
      at = next
    } else {
      taken.push(at)
      at += 1
    }
  }

  taken
}
