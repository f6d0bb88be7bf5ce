// Learns how wide a series of codes tends to be, and so which Rice shift suits the next one.
//
// It averages the codes' widths and not their sizes, so one wild code barely moves it.
import ./bits { Shift }

// A level is a width in 256ths of a bit.
const one_bit = 256

type Level = Int where 0 <= it <= 64 * one_bit

// Each code moves the level by 1/2 of the way to its own width at first, and by 1/16 in the end.
type Slowness = Int where 1 <= it <= 4

pub type Spread { level: Level, slowness: Slowness }

// A spread that expects codes of about this width, until it learns better.
pub fn Spread.new(width: Int) -> Spread {
  require 0 <= width <= 64

  Spread { level: width * one_bit, slowness: 1 }
}

pub inline fn Spread.shift(self) -> Shift { min(@level / one_bit, bits.max_shift) }

pub inline fn Spread.learn(edit self, code: u64) {
  // A code that the Rice form escapes counts only as the widest that it doesn't.
  target = min(code.bit_width(), @shift() + 5) * one_bit
  @level += (target - @level) >> @slowness
  @slowness = min(@slowness + 1, 4)
}

pub spec fn Spread.after(self, code: u64) -> Spread {
  var next = self
  next.learn(code)
  next
}
