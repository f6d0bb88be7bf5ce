// Why the parts of a frame are found where they were written, even if it's cut short.
part of frame

// Whether the input has as much of these bytes as it has room for.
spec fn agrees(input: [u8], bytes: [u8]) -> Bool {
  every i in 0..min(input.size, bytes.size) { input[i] == bytes[i] }
}

// Whether it's what to read from an input that has some or all of this number.
spec fn finds(reading: Reading, input: [u8], version: Version, number: Int) -> Bool {
  require number >= 0

  if input.size < number_bytes(version, number).size { return reading is :incomplete }
  reading is :number(value, size) and value == number and size == number_bytes(version, number).size
}

proof fn only_last_byte_is_low(number: Int) {
  spec bytes = leb128.encoding(number)

  require number >= 0

  claim every i, byte in bytes { (byte < 0x80) == (i == bytes.size - 1) }

  if number >= 128 { only_last_byte_is_low(number / 128) }
}

proof fn has_parts(input: [u8], sent: Sent) {
  spec start = signature_of(sent.version)
  spec size_at = header_for(sent.version, sent.interval).size
  spec record_at = size_at + number_bytes(sent.version, sent.record.size).size
  spec end = record_at + sent.record.size

  require can_hold(sent.version, sent.interval, sent.record), agrees(input, sent.bytes())
  require sent.interval is not none or not mimics_header(sent.record)

  claim if input.size > 0 { (input[0] == 0) == (sent.interval is not none) }
  claim if sent.interval is none and sent.version is :v1 and input.size > 0 {
    not input[1..].starts_with(stem[1..])
  }

  claim if sent.interval is some(interval) {
    agrees(input, start)
      and (input.size < start.size
        or agrees(input[start.size..], number_bytes(sent.version, interval)))
  }

  claim if input.size >= size_at {
    agrees(input[size_at..], number_bytes(sent.version, sent.record.size))
  }

  claim if input.size >= record_at { agrees(input[record_at..], sent.record) }
  claim if input.size >= end + check_size(sent.version, sent.interval) {
    input[record_at..end] == sent.record
  }

  if sent.interval is none and sent.version is :v1 and input.size >= stem.size {
    if input[1..].starts_with(stem[1..]) {
      // The size would then be one byte, and the record would mimic a header.
      prove input[1] == 0 and input[2] == 0 and input[3] == 0 and input[4] == 'R'
    }
  }
}

// Whether the input has this number, or else a byte of it that fails its check.
spec fn has_or_spoils(input: [u8], number: Int) -> Bool {
  require number >= 0

  input.starts_with(parity.encoding(number)) or parity.turns_odd(input, parity.encoding(number))
}

proof fn flip_is_found(input: [u8], sent: Sent) {
  spec size_at = header_for(sent.version, sent.interval).size

  require sent.version is not :v1, can_hold(sent.version, sent.interval, sent.record)
  require starts_with_one_flip(input, sent.bytes())

  claim if sent.interval is some(interval) {
    input[1] != 'R'
      and (input[stem.size] is not 2 | '3' or input[stem.size] == sent.bytes()[stem.size])
      and has_or_spoils(input[stem.size + 1..], interval)
      and (input[0] == 0 or not parity.is_even(input[0]) and input[1..].starts_with(stem[1..]))
  } else {
    input[0] != 0
  }

  claim has_or_spoils(input[size_at..], sent.record.size)

  if sent.interval is some(interval) { flip_spoils(input, sent.bytes(), stem.size + 1, interval) }
  flip_spoils(input, sent.bytes(), size_at, sent.record.size)
}

proof fn flip_spoils(input: [u8], bytes: [u8], start: Int, number: Int) {
  spec coded = parity.encoding(number)

  require number >= 0, 0 <= start <= bytes.size, bytes[start..].starts_with(coded)
  require starts_with_one_flip(input, bytes)

  claim has_or_spoils(input[start..], number)

  if range_list(0, coded.size).find_where(i => input[start + i] != bytes[start + i]) is some(at) {
    flip_makes_odd(input[start + at], bytes[start + at])
  }
}

proof fn flip_makes_odd(flipped: u8, byte: u8) {
  require parity.is_even(byte), (flipped ^ byte).count_ones() == 1
  claim not parity.is_even(flipped)
}
