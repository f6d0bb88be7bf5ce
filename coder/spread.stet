// Learns how wide a series of codes tends to be, and so which Rice shift suits the next one.
//
// It averages the codes' widths and not their sizes, so one wild code barely moves it.
import ./bits { Reader, Shift, Writer }

// A level is a width in 256ths of a bit.
const one_bit = 256

type Level = Int where 0 <= it <= 64 * one_bit

// Each code moves the level by 1/2 of the way to its own width at first, and by 1/16 in the end.
type Slowness = Int where 1 <= it <= 4

const level_bits = 15
const slowness_bits = 2

pub type Spread { level: Level, slowness: Slowness }

// A spread that expects codes of about this width, until it learns better.
pub fn Spread.new(width: Int) -> Spread {
  require 0 <= width <= 64

  Spread { level: width * one_bit, slowness: 1 }
}

pub inline fn Spread.shift(self) -> Shift { min(@level / one_bit, bits.max_shift) }

pub inline fn Spread.learn(edit self, code: u64) {
  // A code that the Rice form escapes counts only as the widest that it doesn't.
  target = min(code.bit_width(), @shift() + 5) * one_bit
  @level += (target - @level) >> @slowness
  @slowness = min(@slowness + 1, 4)
}

pub fn Spread.save(self, edit writer: Writer) {
  claim writer.written() == (old writer).written() + @saved_bits()

  writer.put(u64(@level), level_bits)
  writer.put(u64(@slowness - 1), slowness_bits)
}

// Returns none if the level is impossible.
pub fn Spread.restore(edit reader: Reader) -> Spread? {
  claim every sent: Spread {
    reader.has_read(old reader, sent.saved_bits(), result == sent)
  }

  level = try Level.of(Int(reader.get(level_bits)))
  Spread { level, slowness: Int(reader.get(slowness_bits)) + 1 }
}

pub spec fn Spread.saved_bits(self) -> [Bool] {
  opaque

  claim result.size == 17

  bits.fixed(u64(@level), 15) + bits.fixed(u64(@slowness - 1), 2)
}

pub spec fn Spread.after(self, code: u64) -> Spread {
  var next = self
  next.learn(code)
  next
}
