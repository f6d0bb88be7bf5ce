// Writes and reads a number whose every byte checks itself, so that a flipped bit shows before the
// reader has relied on the number, or on its length.
//
// Each byte has six bits of the number, lowest first. Bit 6 is set if another byte follows, and
// bit 7 makes the count of ones even.
part spec/parity

// The most bytes that an Int can take.
const max_size = 11

// The size is how many bytes it took.
pub type Reading = number(value: Int, size: Size) | incomplete | damaged

pub inline fn is_even(byte: u8) -> Bool { byte.count_ones() % 2 == 0 }

inline fn has_more(byte: u8) -> Bool { (byte & 0x40) != 0 }

inline fn byte_for(digit: Int, is_last: Bool) -> u8 {
  require 0 <= digit < 64
  claim is_even(result) and result % 64 == digit and has_more(result) != is_last

  byte = u8(digit) | if is_last { 0 } else { 0x40 }
  if is_even(byte) { byte } else { byte | 0x80 }
}

pub inline fn put(edit output: List<u8>, number: Int) {
  require number >= 0
  claim output == old output + encoding(number)

  var left = number
  while left >= 64 {
    decreases left

    // What's been written, and then what's left, make up the number.
    invariant output + encoding(left) == old output + encoding(number)

    output.push(byte_for(left % 64, is_last: false))
    left /= 64
  }

  output.push(byte_for(left, is_last: true))
}

// Reads the number at the start of the input.
pub inline fn read(input: [u8]) -> Reading {
  claim every sent: Int {
    if sent >= 0 {
      bytes = encoding(sent)
      if input.starts_with(bytes) {
        result is :number(value, size) and value == sent and size == bytes.size
      } else if bytes.starts_with(input) {
        result is :incomplete
      } else if turns_odd(input, bytes) {
        result is :damaged
      }
    }
  }

  last = input.first_items(max_size).find_where(byte => not is_even(byte) or not has_more(byte))
    else return if input.size < max_size { :incomplete } else { :damaged }
  if not is_even(input[last]) { return :damaged }

  var value = 0
  for at in reverse 0..last + 1 {
    invariant value == value_of(input[at..last + 1])

    prove every sent: Int {
      if sent >= 0 and input[..last + 1] == encoding(sent) { 64 * value <= sent }
    } by {
      prove value_of(encoding(sent)[at..]) <= sent
    }

    if value > Int.max_value() / 64 { return :damaged }
    value = 64 * value + Int(input[at] % 64)
  }

  :number(value, last + 1)
}
