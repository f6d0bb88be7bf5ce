// Lemmas that tie the words that are stored and loaded to lists of bits.
part of bits

proof fn store_appends(writer: Writer, number: u64, count: Run, buffer: [u8]) {
  spec at = writer.whole_bytes
  spec start = 8 * at + writer.last_bits
  spec filled = writer.last_bits + count
  spec word = writer.last_byte | (number <<% writer.last_bits)

  require number >> count == 0
  require has_le64(buffer, at, word), buffer[..at] == writer.buffer[..at]

  claim every i in 0..start { is_set(buffer, i) == is_set(writer.buffer, i) }
  claim every i in start..start + count { is_set(buffer, i) == has_bit(number, i - start) }
  claim (word >> (filled & 56)) >> (filled & 7) == 0
  claim buffer[at + (filled >> 3)] == word >> (filled & 56)

  stream.stored_word_matches(word, buffer, at)
}

proof fn wide_in_halves(number: u64) {
  spec width = number.bit_width()
  spec low = low_bits(number, 32)

  claim wide(number)
    == fixed(u64(width), 7) + fixed(low, min(width, 32)) + fixed(number >> 32, width - 32)
  claim low >> min(width, 32) == 0
  claim if width > 32 { (number >> 32) >> (width - 32) == 0 } else { low == number }
}

spec fn rice_word(number: u64, shift: Shift) -> u64 {
  require not is_escaped(number, shift)

  ((low_bits(number, shift) <<% 1) | 1) <<% Int(number >> shift)
}

proof fn rice_in_one_word(number: u64, shift: Shift) {
  spec size = Int(number >> shift) + 1 + shift

  claim if is_escaped(number, shift) {
    rice(number, shift) == fixed(0, escape_zeros) + wide(number)
  } else {
    rice(number, shift) == fixed(rice_word(number, shift), size)
      and rice_word(number, shift) >> size == 0
  }
}

pub proof fn agrees_with_both(bytes: [u8], at: Int, first: [Bool], second: [Bool]) {
  about agrees_at(bytes, at, first + second)
  claim agrees_at(bytes, at, first + second)
    == (agrees_at(bytes, at, first) and agrees_at(bytes, at + first.size, second))
}

// Padding is less than a byte, so a record that lacks a byte lacks some of its bits.
pub proof fn prefix_is_cut(prefix: [u8], bytes: [u8], bits: [Bool]) {
  require spells(bytes, bits), bytes.starts_with(prefix), prefix.size < bytes.size
  claim agrees_at(prefix, 0, bits) and bits.size > 8 * prefix.size
}

proof fn has_fewer_parts(bytes: [u8], at: Int, parts: [List<Bool>], count: Int, fewer: Int) {
  require 0 <= fewer <= count <= parts.size
  claim joined(parts, fewer).size <= joined(parts, count).size
  claim if agrees_at(bytes, at, joined(parts, count)) { agrees_at(bytes, at, joined(parts, fewer)) }

  if fewer < count { has_fewer_parts(bytes, at, parts, count - 1, fewer) }
}

pub proof fn joined_size(parts: [List<Bool>], count: Int, most: Int) {
  require 0 <= count <= parts.size, every part in parts { part.size <= most }
  claim joined(parts, count).size <= count * most
}

proof fn same_spelling(a: [u8], b: [u8], bits: [Bool]) {
  require spells(a, bits), spells(b, bits)
  claim a == b

  prove every at in 0..a.size { a[at] == b[at] } by {
    stream.same_bits_give_same_number(a, 8 * at, b, 8 * at, 8)
  }
}

proof fn word_has_fixed(word: u64, bytes: [u8], at: Int, number: u64, count: Run) {
  require stream.word_matches(word, bytes, at, 0, max_run)
  require number >> count == 0, agrees_at(bytes, at, fixed(number, count))
  require 0 <= at, at + count <= 8 * bytes.size
  claim low_bits(word, count) == number

  prove every i in 0..count { has_bit(word, i) == has_bit(number, i) }
}

spec fn has_wide_in_halves(bytes: [u8], at: Int, number: u64) -> Bool {
  width = number.bit_width()
  low = low_bits(number, 32)
  agrees_at(bytes, at, fixed(u64(width), 7))
    and agrees_at(bytes, at + 7, fixed(low, min(width, 32)))
    and low >> min(width, 32) == 0
    and if width > 32 {
      agrees_at(bytes, at + 39, fixed(number >> 32, width - 32))
        and (number >> 32) >> (width - 32) == 0
        and low | ((number >> 32) <<% 32) == number
    } else {
      low == number
    }
}

proof fn rice_word_splits(word: u64, number: u64, shift: Shift) {
  spec zeros = Int(number >> shift)

  require zeros < escape_zeros
  require every i in 0..shift { has_bit(word, zeros + 1 + i) == has_bit(number, i) }

  claim (u64(zeros) <<% shift) | low_bits(word >> (zeros + 1), shift) == number

  prove low_bits(word >> (zeros + 1), shift) == low_bits(number, shift)
  prove ((number >> shift) <<% shift) | low_bits(number, shift) == number by bits
}

proof fn word_has_rice(word: u64, bytes: [u8], at: Int, number: u64, shift: Shift) {
  spec zeros = word.trailing_zeros()
  spec lead = min(Int(number >> shift), escape_zeros)

  require stream.word_matches(word, bytes, at, 0, max_run), 0 <= at
  require agrees_at(bytes, at, rice(number, shift))

  claim (zeros >= escape_zeros) == (is_escaped(number, shift) or at + lead >= 8 * bytes.size)
  claim if zeros < escape_zeros { rice(number, shift).size == zeros + 1 + shift }
  claim if zeros < escape_zeros and at + zeros + 1 + shift <= 8 * bytes.size {
    (u64(zeros) <<% shift) | low_bits(word >> (zeros + 1), shift) == number
  }

  prove every i in 0..lead { not has_bit(word, i) } by { unfold rice(number, shift) }
  if lead < escape_zeros {
    if at + lead < 8 * bytes.size {
      prove has_bit(word, lead) by { unfold rice(number, shift) }
    } else {
      prove every i in 0..escape_zeros { not has_bit(word, i) }
    }

    if at + lead + 1 + shift <= 8 * bytes.size {
      prove every i in 0..shift { has_bit(word, lead + 1 + i) == has_bit(number, i) } by {
        unfold rice(number, shift)
      }

      rice_word_splits(word, number, shift)
    }
  }
}

pub proof fn escapes_when_far(difference: Int, shift: Shift) {
  claim is_escaped(zigzag(difference), shift) == not (-(12 << shift) <= difference < 12 << shift)
}

// A Rice code has a one in its first 24 bits, or else a width of at most 64 after them.
pub proof fn rice_starts_plausibly(bytes: [u8], number: u64, shift: Shift) {
  require agrees_at(bytes, 0, rice(number, shift)), rice(number, shift).size <= 8 * bytes.size
  claim (any at in 0..min(bytes.size, 3) { bytes[at] != 0 }) or bytes.size > 3 and bytes[3] != 'R'

  unfold rice(number, shift)
  if is_escaped(number, shift) {
    width = u64(number.bit_width())

    // 'R' has both of these bits, and no width does.
    prove is_set(bytes, 30) == has_bit(width, 6) and is_set(bytes, 28) == has_bit(width, 4)
  }
}
