// Why the parts of a frame are found where they were written, even if it's cut short.
part of frame

// Whether the input has as much of these bytes as it has room for.
spec fn agrees(input: [u8], bytes: [u8]) -> Bool {
  every i in 0..min(input.size, bytes.size) { input[i] == bytes[i] }
}

spec fn has_number(input: [u8], number: u64) -> Bool {
  size = leb128.encoding(Int(number)).size
  if input.size < size {
    input.size < leb128.max_size and input.all(byte => byte >= 0x80)
  } else {
    input[size - 1] < 0x80 and leb128.end(input, 0) == size and leb128.first(input) == number
  }
}

proof fn only_last_byte_is_low(number: Int) {
  spec bytes = leb128.encoding(number)

  require number >= 0

  claim every i, byte in bytes { (byte < 0x80) == (i == bytes.size - 1) }

  if number >= 128 { only_last_byte_is_low(number / 128) }
}

proof fn number_is_found(input: [u8], number: u64) {
  require agrees(input, leb128.encoding(Int(number)))
  claim has_number(input, number)

  only_last_byte_is_low(Int(number))
}

proof fn has_parts(input: [u8], sent: Sent) {
  spec size_at = header_for(sent.interval).size
  spec record_at = size_at + leb128.encoding(sent.record.size).size
  spec end = record_at + sent.record.size

  require can_hold(sent.record), agrees(input, sent.bytes())

  claim if input.size > 0 { (input[0] == 0) == (sent.interval is not none) }
  claim if sent.interval is some(interval) {
    agrees(input, signature) and (input.size < 4 or has_number(input[4..], u64(interval)))
  }

  claim if input.size >= size_at { has_number(input[size_at..], u64(sent.record.size)) }
  claim if input.size >= end + check_size {
    input[record_at..end] == sent.record
      and input[..end] == checked_bytes(sent.interval, sent.record)
      and input.le16(end) == u16.wrap(crc_for(sent.interval, sent.record, sent.crc_before))
  }

  if sent.interval is some(interval) and input.size >= 4 {
    number_is_found(input[4..], u64(interval))
  }
}
