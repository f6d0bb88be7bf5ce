// The terms that the writer's and the reader's claims use.
part of bits

// The three forms, as lists of bits. The writer claims to append these, and the reader claims that
// if one comes next, it returns that number and moves past it.
pub spec fn fixed(number: u64, count: Int) -> [Bool] {
  opaque

  claim result.size == max(count, 0)

  range_list(0, count).map(i => has_bit(number, i))
}

pub spec fn wide(number: u64) -> [Bool] {
  opaque

  claim result.size == 7 + number.bit_width()

  fixed(u64(number.bit_width()), 7) + fixed(number, number.bit_width())
}

pub spec fn signed(number: Int) -> [Bool] {
  opaque

  claim result.size <= 71

  wide(zigzag(Int.wrap(number)))
}

pub spec fn rice(number: u64, shift: Shift) -> [Bool] {
  opaque

  claim 1 <= result.size <= max(24 + shift, 31 + number.bit_width())

  zeros = Int(number >> shift)
  if zeros >= 24 { return fixed(0, 24) + wide(number) }
  fixed(0, zeros) + [true] + fixed(number, shift)
}

// The first `count` parts, one after another.
pub spec fn joined(parts: [List<Bool>], count: Int) -> [Bool] {
  require count <= parts.size

  if count <= 0 { [] } else { joined(parts, count - 1) + parts[count - 1] }
}

// Bit `at` of the bytes, which is clear if it's past their end.
spec fn is_set(bytes: [u8], at: Int) -> Bool { stream.bit_at(bytes, at) == 1 }

// Whether the bytes have these bits, from bit `at` on.
pub spec fn has_at(bytes: [u8], at: Int, bits: [Bool]) -> Bool {
  opaque

  claim if result { 0 <= at and at + bits.size <= 8 * bytes.size }

  0 <= at
    and at + bits.size <= 8 * bytes.size
    and every i in at..at + bits.size { is_set(bytes, i) == bits[i - at] }
}

// Whether the bytes end before these bits do, and have as many of them as fit from bit `at` on.
pub spec fn ends_in(bytes: [u8], at: Int, bits: [Bool]) -> Bool {
  opaque

  claim if result { 0 <= at <= 8 * bytes.size < at + bits.size }

  0 <= at <= 8 * bytes.size < at + bits.size
    and every i in at..8 * bytes.size { is_set(bytes, i) == bits[i - at] }
}

// Whether the bytes are just these bits, padded with zeros to a whole byte.
pub spec fn spells(bytes: [u8], bits: [Bool]) -> Bool {
  has_at(bytes, 0, bits) and ends_at(bytes, bits.size)
}

spec fn ends_at(bytes: [u8], end: Int) -> Bool {
  bytes.size == (end + 7) / 8 and every i in end..8 * bytes.size { not is_set(bytes, i) }
}

// The bytes that spell these bits.
pub spec fn packed(bits: [Bool]) -> [u8] {
  opaque

  claim spells(result, bits)

  range_list(0, (bits.size + 7) / 8).map(at => byte_from(bits, 8 * at))
}

spec fn byte_from(bits: [Bool], start: Int) -> u8 {
  opaque

  claim every i in 0..8 { has_bit(result, i) == (bits.get(start + i) else false) }

  var byte = u8(0)
  for i in 0..8 {
    if bits.get(start + i) == true { byte |= u8(1) <<% i }
  }

  byte
}

pub spec fn Writer.written(self) -> [Bool] {
  opaque

  range_list(0, 8 * @whole_bytes + @last_bits).map(i => is_set(@buffer, i))
}

pub spec fn Reader.has_next(self, bits: [Bool]) -> Bool { has_at(@bytes, @position, bits) }

// Whether these bits would come next, but are cut short. Whatever reads them claims to run out.
pub spec fn Reader.is_cut_in(self, bits: [Bool]) -> Bool {
  not @saw_bad_width and ends_in(@bytes, @position, bits)
}

// Whether this is the earlier reader, once it has moved past these bits.
pub spec fn Reader.is_past(self, earlier: Reader, bits: [Bool]) -> Bool {
  @bytes == earlier.bytes
    and @position == earlier.position + bits.size
    and @saw_bad_width == earlier.saw_bad_width
}

// Whether all that's left is these bits, and the zeros that pad them.
pub spec fn Reader.has_only(self, bits: [Bool]) -> Bool {
  not @saw_bad_width and @has_next(bits) and ends_at(@bytes, @position + bits.size)
}

pub spec fn Reader.is_at_padding(self) -> Bool { not @saw_bad_width and ends_at(@bytes, @position) }
