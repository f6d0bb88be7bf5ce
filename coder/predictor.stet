// Follows one smooth series of integers by its differences, and codes what it failed to predict.
//
// The encoder and the decoder each keep a predictor, and show it the same values, so they always
// agree. All of the arithmetic is meant to wrap: a prediction can be any Int, and a wrapped
// difference from it still gives the value back.
part saved_predictor, spec/predictor, proofs/predictor

import ./bits { Reader, Shift, Writer }
import ./spread { Spread }

// The most epochs in a row that a series can miss and still keep its history.
pub const max_gap = 4

type Gap = Int where 0 <= it <= max_gap

// A predictor that settles without a code of its own expects codes this wide, to be on the safe
// side.
const unknown_width = 8

// How many past values a prediction is made from. Two give a straight line, and three a parabola.
pub type Order = Int where 2 <= it <= 3

// The error that every satellite shares in an epoch, as measured by one of them.
pub data Wander { error: Int = 0, reference_shift: Shift = 0 }

pub type Predictor {
  pub readonly order: Order,

  // How many past values it has. Once that's `order`, it's settled.
  pub readonly known: Int = 0,

  // Whether the next value is known to be on another curve. It's coded from this one, and restarts
  // the predictor.
  pub readonly is_broken: Bool = false,

  // The latest value, and its first and second differences. Each is 0 until it's known.
  value: Int = 0,
  slope: Int = 0,
  curve: Int = 0,

  // The length of the latest gap, and how many values have come since. Both return to 0 once the
  // history holds nothing but measured values again.
  gap: Gap = 0,
  since_gap: Int = 0,

  spread: Spread = Spread(0),
} where 0 <= known <= order, 0 <= since_gap < order

pub fn Predictor.new(order: Order) -> Predictor { Predictor { order } }

pub inline fn Predictor.is_empty(self) -> Bool { @known == 0 }

pub inline fn Predictor.is_settled(self) -> Bool { @known == @order and not @is_broken }

pub inline fn Predictor.predicted(self) -> Int { @value +% @slope +% @curve }

// Nearly every value comes when this is true, so `write` and `read` have a short path for it.
inline fn Predictor.is_steady(self) -> Bool { @is_settled() and @gap == 0 }

// Each missed epoch about doubles the error to expect.
pub inline fn Predictor.shift(self) -> Shift { min(@spread.shift() + @gap, bits.max_shift) }

inline fn Predictor.code_for(self, value: Int, wander: Wander) -> u64 {
  bits.zigzag(value -% @predicted() -% wander.error)
}

// Writes the next value of the series.
pub inline fn Predictor.write(edit self, edit writer: Writer, value: Int, wander: Wander) {
  claim writer.written() == (old writer).written() + (old self).bits_for(value, wander)
  claim self == (old self).after_value(value, wander)

  code = @code_for(value, wander)
  if @is_steady() and not bits.is_escaped(code, @spread.shift()) {
    writer.put_rice(code, @spread.shift())
    @spread.learn(code)
    @remember(value)
  } else {
    @write_unusual(edit writer, value, code, wander)
  }
}

fn Predictor.write_unusual(edit self, edit writer: Writer, value: Int, code: u64, wander: Wander) {
  if @is_settled() { writer.put_rice(code, @shift()) } else { writer.put_wide(code) }
  @follow(value, code, wander)
}

// Reads the next value of the series.
pub inline fn Predictor.read(edit self, edit reader: Reader, wander: Wander) -> Int {
  claim every sent: Int {
    is_right = result == sent and self == (old self).after_value(sent, wander)
    reader.has_read(old reader, (old self).bits_for(sent, wander), is_right)
  }

  if @is_steady() and reader.get_short_rice(@spread.shift()) is some(code) {
    value = @predicted() +% wander.error +% bits.from_zigzag(code)
    @spread.learn(code)
    @remember(value)
    return value
  }

  @read_unusual(edit reader, wander)
}

fn Predictor.read_unusual(edit self, edit reader: Reader, wander: Wander) -> Int {
  code = if @is_settled() { reader.get_rice(@shift()) } else { reader.get_wide() }
  value = @predicted() +% wander.error +% bits.from_zigzag(code)
  @follow(value, code, wander)
  value
}

// Returns the next value of the series that the wander was measured by. Its own error is zero by
// definition, which says nothing about its noise, so the spread doesn't learn from it.
pub inline fn Predictor.follow_wander(edit self, wander: Wander) -> Int {
  value = @predicted() +% wander.error
  if @known < @order {
    @warm_up(value, unknown_width)
  } else if @gap > 0 {
    @recover(value, wander)
  } else {
    @remember(value)
  }

  value
}

// Moves the whole history, as if the clock had always read that much more.
pub fn Predictor.jump(edit self, size: Int) {
  if not @is_empty() { @value +%= size }
}

// Undoes this much of the last epoch's jump. Nothing was settled and measured then, so only an
// unsettled predictor can have a value from after the jump, and that value stays.
pub fn Predictor.take_back(edit self, motion: Int) {
  if @known == 2 { @slope +%= motion }
  if @known == 3 { @value -%= motion }
}

// Says that the next value won't be on this curve.
pub fn Predictor.break_off(edit self) {
  if not @is_empty() { @is_broken = true }
}

// Passes an epoch that has no value. Through a short gap, the predictor coasts along its curve.
pub inline fn Predictor.miss(edit self, wander: Wander) {
  // Coasting from a history that's partly guessed would let the error grow without limit.
  if @is_settled() and @since_gap == 0 and @gap < max_gap {
    @gap += 1
    @remember(@predicted() +% wander.error)
  } else {
    self = Predictor(@order)
  }
}

inline fn Predictor.follow(edit self, value: Int, code: u64, wander: Wander) {
  if @is_broken {
    @restart(value)
  } else if not @is_settled() {
    @warm_up(value, code.bit_width())
  } else if @is_slip(code, wander) {
    @restart(value)
  } else if @gap > 0 {
    @recover(value, wander)
  } else {
    @spread.learn(code)
    @remember(value)
  }
}

// A slip is an error far beyond the usual ones. The code itself shows it, so it needs no flag. The
// error includes the reference's noise, which a quiet satellite mustn't take for a slip of its own.
inline fn Predictor.is_slip(self, code: u64, wander: Wander) -> Bool {
  bits.is_escaped(code, @shift()) and bits.is_escaped(code, wander.reference_shift)
}

fn Predictor.restart(edit self, value: Int) { self = Predictor { order: @order, known: 1, value } }

fn Predictor.warm_up(edit self, value: Int, width: Size) {
  require @known < @order

  if @known > 0 {
    slope = value -% @value
    if @known > 1 { @curve = slope -% @slope }
    @slope = slope
  }

  @value = value
  @known += 1

  // One error may be small by luck, and too narrow a spread would take the next for a slip.
  @spread = Spread(min(width + 2, 64))
}

fn Predictor.recover(edit self, value: Int, wander: Wander) {
  // The first error after a gap has built up over several epochs, so it mustn't bend the curve.
  if @since_gap == 0 { @value +%= value -% @predicted() -% wander.error }
  @remember(value)
  if @since_gap + 1 < @order { @since_gap += 1 } else { (@gap, @since_gap) = (0, 0) }
}

inline fn Predictor.remember(edit self, value: Int) {
  slope = value -% @value
  if @order == 3 { @curve = slope -% @slope }
  @slope = slope
  @value = value
}
