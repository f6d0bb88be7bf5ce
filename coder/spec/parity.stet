// The bytes of a number, as the top of parity.stet describes them.
part of parity

pub spec fn encoding(number: Int) -> [u8] {
  require number >= 0
  claim result.size >= 1 and (result[0] == 0) == (number == 0)
  claim every at, byte in result { is_even(byte) and has_more(byte) == (at < result.size - 1) }
  claim every size in 1..=11 { number >= 1 << (6 * size) or result.size <= size }
  claim value_of(result) == number
  claim every at in 0..result.size { value_of(result[at..]) <= number }

  if number < 64 { return [byte_for(number, is_last: true)] }
  [byte_for(number % 64, is_last: false)] + encoding(number / 64)
}

spec fn value_of(bytes: [u8]) -> Int {
  claim result >= 0

  if bytes.size == 0 { 0 } else { bytes[0] % 64 + 64 * value_of(bytes[1..]) }
}

// Whether the input has these bytes up to one that has an odd count of ones.
pub spec fn turns_odd(input: [u8], bytes: [u8]) -> Bool {
  any at in 0..min(input.size, bytes.size) { input[..at] == bytes[..at] and not is_even(input[at]) }
}
