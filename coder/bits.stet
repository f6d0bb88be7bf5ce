// Writes and reads numbers as runs of bits, lowest bit first. There are three forms:
//
//   fixed   a number in an agreed count of bits
//   wide    7 bits for the number's width, and then that many bits
//   Rice    for an agreed shift, `number >> shift` zeros, a one, and the `shift` low bits. If that
//           would take 24 zeros or more, it's 24 zeros and then the wide form
//
// A signed number is the wide form of its zigzag code.
part spec/bits, proofs/bits

import cursor/low_bits as stream

// The most bits that one 64-bit load or store can move, when it starts partway through a byte.
const max_run = 56

const escape_zeros = 24
const width_bits = 7

pub const max_shift = max_run - escape_zeros

pub type Run = Int where 0 <= it <= max_run
pub type Shift = Int where 0 <= it <= max_shift

// Whether a number is too large for the short form of the Rice code.
pub inline fn is_escaped(number: u64, shift: Shift) -> Bool { number >> shift >= escape_zeros }

// Gives the differences 0, -1, 1, -2, 2… the codes 0, 1, 2, 3, 4…
pub inline fn zigzag(difference: Int) -> u64 {
  claim from_zigzag(result) == difference by bits

  (u64.wrap(difference) <<% 1) ^ u64.wrap(difference >> 63)
}

pub inline fn from_zigzag(code: u64) -> Int { Int.wrap((code >> 1) ^ (u64(0) -% (code & 1))) }

inline fn low_bits(number: u64, count: Run) -> u64 { number & ((u64(1) << count) - 1) }

type BitInByte = Int where 0 <= it < 8

// The buffer is longer than what's been written, so that each write can store a whole word.
pub type Writer {
  buffer: List<u8> = [],
  whole_bytes: Size = 0,
  last_byte: u64 = 0,
  last_bits: BitInByte = 0,
}
  claim @last_byte >> @last_bits == 0
  claim @whole_bytes <= @buffer.size
  claim if @last_bits > 0 {
    @whole_bytes < @buffer.size and @buffer[@whole_bytes] == @last_byte
  }

pub fn Writer.new() -> Writer {
  claim result.written() == []

  Writer {}
}

pub inline fn Writer.put(edit self, number: u64, count: Run) {
  proved require number >> count == 0
  claim @written() == (old self).written() + fixed(number, count)

  spec before = self
  at = @whole_bytes
  if at + 8 > @buffer.size { @buffer.grow_to(at + 256, 0) }
  word = @last_byte | (number <<% @last_bits)
  filled = @last_bits + count
  @buffer.store_le64(at, word)
  @whole_bytes = at + (filled >> 3)
  @last_byte = word >> (filled & 56)
  @last_bits = filled & 7
  proof store_appends(before, number, count, @buffer)
}

pub fn Writer.put_wide(edit self, number: u64) {
  claim @written() == (old self).written() + wide(number)

  proof wide_in_halves(number)
  width = number.bit_width()
  @put(u64(width), width_bits)
  @put(low_bits(number, 32), min(width, 32))
  if width > 32 { @put(number >> 32, width - 32) }
}

pub fn Writer.put_signed(edit self, number: Int) {
  claim @written() == (old self).written() + signed(number)

  @put_wide(zigzag(number))
}

pub inline fn Writer.put_rice(edit self, number: u64, shift: Shift) {
  claim @written() == (old self).written() + rice(number, shift)

  proof rice_in_one_word(number, shift)
  if is_escaped(number, shift) {
    @put(0, escape_zeros)
    @put_wide(number)
  } else {
    zeros = Int(number >> shift)
    @put(((low_bits(number, shift) <<% 1) | 1) <<% zeros, zeros + 1 + shift)
  }
}

// What's been written, padded with zeros to a whole byte.
pub fn Writer.bytes(self) -> [u8] {
  claim result == packed(@written()) by { same_spelling(result, packed(@written()), @written()) }

  @buffer.first_items(@whole_bytes + Int(@last_bits > 0))
}

// Starts again, and keeps the buffer.
pub fn Writer.clear(edit self) {
  claim @written() == []

  (@whole_bytes, @last_byte, @last_bits) = (0, 0, 0)
}

// A read can't fail, which keeps tests out of the inner loop. Past the end it finds zeros, so ask
// `ended_cleanly` before you trust what was read.
pub type Reader { bytes: [u8], position: Int = 0, saw_bad_width: Bool = false }
  where 0 <= position <= 8 * bytes.size + 1
  claim every method {
    if (old self).has_overrun() { identical(self, old self) }
  }

pub fn Reader.new(bytes: [u8]) -> Reader { Reader { bytes } }

// The next 56 bits or more.
inline fn Reader.peek(self) -> u64 {
  claim stream.word_matches(result, @bytes, @position, 0, max_run)
  claim every i in 0..64 {
    if has_bit(result, i) { is_set(@bytes, @position + i) }
  }

  at = @position >> 3
  word = if at + 8 <= @bytes.size { @bytes.load_le64(at) } else { last_bytes(@bytes, at) }
  proof if at + 8 <= @bytes.size { stream.load_matches(@bytes, at) }
  proof stream.right_shift_matches(word, @bytes, 8 * at, 64, @position & 7)
  word >> (@position & 7)
}

// The fewer than 8 bytes from `at` to the end.
inline fn last_bytes(bytes: [u8], at: Int) -> u64 {
  require 0 <= at, at + 8 > bytes.size
  claim stream.word_matches(result, bytes, 8 * at, 0, 64) by {
    stream.same_bytes_match(result, bytes, at)
  }

  if at >= bytes.size { return 0 }
  if bytes.size < 8 { return bytes[at..].load_le64_padded() }
  bytes.load_le64(bytes.size - 8) >> (8 * (at + 8 - bytes.size))
}

// The position stops one bit past the end, which is enough to show that the reads overran.
inline fn Reader.advance(edit self, count: Run) {
  @position = min(@position + count, 8 * @bytes.size + 1)
}

pub inline fn Reader.get(edit self, count: Run) -> u64 {
  claim every n: u64 {
    if n >> count == 0 { @has_read(old self, fixed(n, count), result == n) }
  } by {
    if (old self).has_next(fixed(n, count)) and not @has_overrun() {
      word_has_fixed((old self).peek(), @bytes, old @position, n, count)
    }
  }

  claim if count > 0 and @has_overrun() { not has_bit(result, count - 1) }

  number = low_bits(@peek(), count)
  @advance(count)
  number
}

pub fn Reader.get_wide(edit self) -> u64 {
  claim every n: u64 { @has_read(old self, wide(n), result == n) }

  prove every n: u64 {
    if @has_next(wide(n)) { has_wide_in_halves(@bytes, @position, n) }
  } by {
    wide_in_halves(n)
  }

  width = Int(@get(width_bits))
  if width > 64 {
    @saw_bad_width = true
    return 0
  }

  low = @get(min(width, 32))
  if width > 32 { low | (@get(width - 32) <<% 32) } else { low }
}

pub fn Reader.get_signed(edit self) -> Int {
  claim every n: Int { @has_read(old self, signed(n), result == Int.wrap(n)) }

  from_zigzag(@get_wide())
}

pub inline fn Reader.get_rice(edit self, shift: Shift) -> u64 {
  claim every n: u64 { @has_read(old self, rice(n, shift), result == n) }

  if @get_short_rice(shift) is some(number) { return number }
  @advance(escape_zeros)
  @get_wide()
}

// The same, but this returns none if the number isn't in just the form that a Writer gives it.
pub fn Reader.get_exact_rice(edit self, shift: Shift) -> u64? {
  claim every n: u64 { @has_read(old self, rice(n, shift), result == n) }

  if @get_short_rice(shift) is some(number) { return number }
  start = @position
  number = @get_rice(shift)
  is_shortest = @position - start == escape_zeros + width_bits + number.bit_width()
  if is_escaped(number, shift) and is_shortest { number } else { none }
}

// If the next number is escaped, this reads nothing and returns none.
pub inline fn Reader.get_short_rice(edit self, shift: Shift) -> u64? {
  claim if result is none { identical(self, old self) }
  claim every n: u64 {
    if result is some(number) {
      @has_read(old self, rice(n, shift), number == n and not is_escaped(n, shift))
    } else if @has_next(rice(n, shift)) {
      is_escaped(n, shift) or @position + Int(n >> shift) >= 8 * @bytes.size
    }
  } by {
    if (old self).has_next(rice(n, shift)) {
      word_has_rice((old self).peek(), @bytes, old @position, n, shift)
    }
  }

  word = @peek()
  zeros = word.trailing_zeros()
  if zeros >= escape_zeros { return none }
  @advance(zeros + 1 + shift)
  (u64(zeros) <<% shift) | low_bits(word >> (zeros + 1), shift)
}

// Whether the reads went past the end before they met an impossible width.
pub inline fn Reader.has_run_out(self) -> Bool {
  @position > 8 * @bytes.size and not @saw_bad_width
}

// Whether the reads were all possible, and took everything but the zeros that pad the last byte.
pub fn Reader.ended_cleanly(self) -> Bool {
  claim if @is_at_padding() { result }

  not @saw_bad_width and @position.ceil_div(8) == @bytes.size and @peek() == 0
}
