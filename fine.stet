// Means that keep a shift which is far below their last digit.
//
// A steep rule can magnify such a shift until it matters, and so can a faint one that's turned
// around.

import ./wide { Wide }

// The number `head + tail`, where the tail is what was lost in rounding the head.
pub type Fine { pub readonly head: Wide, tail: Wide }

pub const zero = Fine.of(wide.zero)

pub fn Fine.of(head: Wide) -> Fine { Fine { head, tail: wide.zero } }

// Returns `self + slope * (to - from)`.
pub inline fn Fine.moved(self, slope: Wide, from: Fine, to: Fine) -> Fine {
  // Plain floats give the same digits in half the time.
  if (@scales() | slope.scale | from.scales() | to.scales()) == 0 {
    heads = to.head.rounded() - from.head.rounded()
    shift = slope.rounded() * (heads + (to.tail.rounded() - from.tail.rounded()))
    if shift == 0.0 { return self }
    rest = @tail.rounded() + shift
    sum = @head.rounded() + rest
    if Wide.unscaled(sum) is some(head)
        and Wide.unscaled(rest - (sum - @head.rounded())) is some(tail) {
      return Fine { head, tail }
    }
  }

  shift = slope.times(to.head.minus(from.head).plus(to.tail.minus(from.tail)))
  if shift.is_zero() { return self }
  rest = @tail.plus(shift)
  head = @head.plus(rest)
  Fine { head, tail: if head == @head { rest } else { rest.minus(head.minus(@head)) } }
}

fn Fine.scales(self) -> Int { @head.scale | @tail.scale }

pub fn Fine.times(self, factor: Wide) -> Fine {
  Fine { head: @head.times(factor), tail: @tail.times(factor) }
}
