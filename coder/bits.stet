// Writes and reads numbers as runs of bits, lowest bit first. There are three forms:
//
//   fixed   a number in an agreed count of bits
//   wide    7 bits for the number's width, and then that many bits
//   Rice    for an agreed shift, `number >> shift` zeros, a one, and the `shift` low bits. If that
//           would take 24 zeros or more, it's 24 zeros and then the wide form

// The most bits that one 64-bit load or store can move, when it starts partway through a byte.
const max_run = 56

const escape_zeros = 24
const width_bits = 7

pub const max_shift = max_run - escape_zeros

pub type Run = Int where 0 <= it <= max_run
pub type Shift = Int where 0 <= it <= max_shift

// Whether a number is too large for the short form of the Rice code.
pub inline fn is_escaped(number: u64, shift: Shift) -> Bool { number >> shift >= escape_zeros }

// Gives the differences 0, -1, 1, -2, 2… the codes 0, 1, 2, 3, 4…
pub inline fn zigzag(difference: Int) -> u64 {
  claim from_zigzag(result) == difference by bits

  (u64.wrap(difference) <<% 1) ^ u64.wrap(difference >> 63)
}

pub inline fn from_zigzag(code: u64) -> Int { Int.wrap((code >> 1) ^ (u64(0) -% (code & 1))) }

inline fn low_bits(number: u64, count: Run) -> u64 { number & ((u64(1) << count) - 1) }

type BitInByte = Int where 0 <= it < 8

// The buffer is longer than what's been written, so that each write can store a whole word.
pub type Writer {
  buffer: List<u8> = [],
  whole_bytes: Size = 0,
  last_byte: u64 = 0,
  last_bits: BitInByte = 0,
}

pub fn Writer.new() -> Writer { Writer {} }

// The number has to fit in `count` bits.
pub inline fn Writer.put(edit self, number: u64, count: Run) {
  at = @whole_bytes
  if at + 8 > @buffer.size { @buffer.grow_to(at + 256, 0) }
  word = @last_byte | (number <<% @last_bits)
  filled = @last_bits + count
  @buffer.store_le64(at, word)
  @whole_bytes = at + (filled >> 3)
  @last_byte = word >> (filled & 56)
  @last_bits = filled & 7
}

pub fn Writer.put_wide(edit self, number: u64) {
  width = number.bit_width()
  @put(u64(width), width_bits)
  @put(low_bits(number, 32), min(width, 32))
  if width > 32 { @put(number >> 32, width - 32) }
}

pub inline fn Writer.put_rice(edit self, number: u64, shift: Shift) {
  if is_escaped(number, shift) {
    @put(0, escape_zeros)
    @put_wide(number)
  } else {
    zeros = Int(number >> shift)
    @put(((low_bits(number, shift) <<% 1) | 1) <<% zeros, zeros + 1 + shift)
  }
}

// What's been written, padded with zeros to a whole byte.
pub fn Writer.bytes(self) -> [u8] { @buffer.first_items(@whole_bytes + Int(@last_bits > 0)) }

// Starts again, and keeps the buffer.
pub fn Writer.clear(edit self) { (@whole_bytes, @last_byte, @last_bits) = (0, 0, 0) }

// A read can't fail, which keeps tests out of the inner loop. Past the end it finds zeros, so ask
// `ended_cleanly` before you trust what was read.
pub type Reader { bytes: [u8], position: Int = 0, saw_bad_width: Bool = false }
  where 0 <= position <= 8 * bytes.size + 1

pub fn Reader.new(bytes: [u8]) -> Reader { Reader { bytes } }

// The next 56 bits or more.
inline fn Reader.peek(self) -> u64 {
  at = @position >> 3
  word = if at + 8 <= @bytes.size { @bytes.load_le64(at) } else { last_bytes(@bytes, at) }
  word >> (@position & 7)
}

// The fewer than 8 bytes from `at` to the end.
inline fn last_bytes(bytes: [u8], at: Int) -> u64 {
  require 0 <= at, at + 8 > bytes.size

  if at >= bytes.size { return 0 }
  if bytes.size < 8 { return bytes[at..].load_le64_padded() }
  bytes.load_le64(bytes.size - 8) >> (8 * (at + 8 - bytes.size))
}

// The position stops one bit past the end, which is enough to show that the reads overran.
inline fn Reader.advance(edit self, count: Run) {
  @position = min(@position + count, 8 * @bytes.size + 1)
}

pub inline fn Reader.get(edit self, count: Run) -> u64 {
  number = low_bits(@peek(), count)
  @advance(count)
  number
}

pub fn Reader.get_wide(edit self) -> u64 {
  width = Int(@get(width_bits))
  if width > 64 {
    @saw_bad_width = true
    return 0
  }

  low = @get(min(width, 32))
  if width > 32 { low | (@get(width - 32) <<% 32) } else { low }
}

pub inline fn Reader.get_rice(edit self, shift: Shift) -> u64 {
  if @get_short_rice(shift) is some(number) { return number }
  @advance(escape_zeros)
  @get_wide()
}

// If the next number is escaped, this reads nothing and returns none.
pub inline fn Reader.get_short_rice(edit self, shift: Shift) -> u64? {
  word = @peek()
  zeros = word.trailing_zeros()
  if zeros >= escape_zeros { return none }
  @advance(zeros + 1 + shift)
  (u64(zeros) <<% shift) | low_bits(word >> (zeros + 1), shift)
}

// Whether the reads were all possible, and took everything but the zeros that pad the last byte.
pub fn Reader.ended_cleanly(self) -> Bool {
  not @saw_bad_width and @position.ceil_div(8) == @bytes.size and @peek() == 0
}
