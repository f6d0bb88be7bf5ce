// The terms that the writer's and the reader's claims use.
part of bits

// The three forms, as lists of bits. The writer claims to append these, and the reader to read them
// as `has_read` says.
pub spec fn fixed(number: u64, count: Int) -> [Bool] {
  opaque

  claim result.size == max(count, 0)

  range_list(0, count).map(i => has_bit(number, i))
}

pub spec fn wide(number: u64) -> [Bool] {
  opaque

  claim result.size == 7 + number.bit_width()

  fixed(u64(number.bit_width()), 7) + fixed(number, number.bit_width())
}

pub spec fn signed(number: Int) -> [Bool] {
  opaque

  claim result.size <= 71

  wide(zigzag(Int.wrap(number)))
}

pub spec fn rice(number: u64, shift: Shift) -> [Bool] {
  opaque

  claim 1 <= result.size <= max(24 + shift, 31 + number.bit_width())

  zeros = Int(number >> shift)
  if zeros >= 24 { return fixed(0, 24) + wide(number) }
  fixed(0, zeros) + [true] + fixed(number, shift)
}

// The first `count` parts, one after another.
pub spec fn joined(parts: [List<Bool>], count: Int) -> [Bool] {
  require count <= parts.size

  if count <= 0 { [] } else { joined(parts, count - 1) + parts[count - 1] }
}

// Bit `at` of the bytes, which is clear if it's past their end.
spec fn is_set(bytes: [u8], at: Int) -> Bool { stream.bit_at(bytes, at) == 1 }

// Whether the bytes have these bits from bit `at` on, or as many of them as come before their end.
pub spec fn agrees_at(bytes: [u8], at: Int, bits: [Bool]) -> Bool {
  opaque

  claim if at >= 8 * bytes.size { result }

  every i in at..min(at + bits.size, 8 * bytes.size) { is_set(bytes, i) == bits[i - at] }
}

// Whether the bytes are just these bits, padded with zeros to a whole byte.
pub spec fn spells(bytes: [u8], bits: [Bool]) -> Bool {
  agrees_at(bytes, 0, bits) and ends_at(bytes, bits.size)
}

spec fn ends_at(bytes: [u8], end: Int) -> Bool {
  bytes.size == (end + 7) / 8 and every i in end..8 * bytes.size { not is_set(bytes, i) }
}

// The bytes that spell these bits.
pub spec fn packed(bits: [Bool]) -> [u8] {
  opaque

  claim spells(result, bits)

  range_list(0, (bits.size + 7) / 8).map(at => byte_from(bits, 8 * at))
}

spec fn byte_from(bits: [Bool], start: Int) -> u8 {
  opaque

  claim every i in 0..8 { has_bit(result, i) == (bits.get(start + i) else false) }

  var byte = u8(0)
  for i in 0..8 {
    if bits.get(start + i) == true { byte |= u8(1) <<% i }
  }

  byte
}

pub spec fn Writer.written(self) -> [Bool] {
  opaque

  range_list(0, 8 * @whole_bytes + @last_bits).map(i => is_set(@buffer, i))
}

// What every function that reads bits claims, here and in the layers above. Say that these bits
// came next for the `earlier` reader, whether whole or cut short. Then it has moved past them, and
// what it made of them `is_right` unless that took it past the end.
//
// A reader that was past the end already has any bits next, so this also says that it stays there.
pub spec fn Reader.has_read(self, earlier: Reader, bits: [Bool], is_right: Bool) -> Bool {
  not earlier.has_next(bits) or (@is_past(earlier, bits) and (@has_overrun() or is_right))
}

// The same, for a loop that has read the first `done` of these parts.
pub spec fn Reader.has_read_parts(
  self,
  earlier: Reader,
  parts: [List<Bool>],
  done: Int,
  is_right: Bool,
) -> Bool {
  spec all = joined(parts, parts.size)

  claim if result and earlier.has_next(all) and done < parts.size {
    @has_next(parts[done]) and joined(parts, done + 1).size <= all.size
  } by {
    has_fewer_parts(earlier.bytes, earlier.position, parts, parts.size, done + 1)
  }

  not earlier.has_next(joined(parts, parts.size))
    or (0 <= done <= parts.size
      and @is_past(earlier, joined(parts, done))
      and (@has_overrun() or is_right))
}

// Whether these bits come next, as far as the bytes go.
pub spec fn Reader.has_next(self, bits: [Bool]) -> Bool { agrees_at(@bytes, @position, bits) }

// Whether this is the earlier reader, once it has moved past these bits or else overrun in them.
pub spec fn Reader.is_past(self, earlier: Reader, bits: [Bool]) -> Bool {
  @bytes == earlier.bytes
    and @position == min(earlier.position + bits.size, 8 * @bytes.size + 1)
    and @saw_bad_width == earlier.saw_bad_width
}

pub spec fn Reader.has_overrun(self) -> Bool { @position > 8 * @bytes.size }

// Whether these bits would come next, but are cut short.
pub spec fn Reader.is_cut_in(self, bits: [Bool]) -> Bool {
  not @saw_bad_width and @has_next(bits) and @position + bits.size > 8 * @bytes.size
}

// Whether all that's left is these bits, and the zeros that pad them.
pub spec fn Reader.has_only(self, bits: [Bool]) -> Bool {
  not @saw_bad_width and @has_next(bits) and ends_at(@bytes, @position + bits.size)
}

pub spec fn Reader.is_at_padding(self) -> Bool { not @saw_bad_width and ends_at(@bytes, @position) }
