// The bytes of a frame, as the top of frame.stet describes them.
part of frame

// Whether a reader accepts a record of this size.
pub spec fn can_hold(record: [u8]) -> Bool { 1 <= record.size <= max_record_size }

spec fn header_for(interval: Interval?) -> [u8] {
  if interval is some(known) { signature + leb128.encoding(known) } else { [] }
}

spec fn checked_bytes(interval: Interval?, record: [u8]) -> [u8] {
  header_for(interval) + leb128.encoding(record.size) + record
}

pub spec fn crc_for(interval: Interval?, record: [u8], crc_before: u32) -> u32 {
  crc.crc32c_of(crc_before, checked_bytes(interval, record))
}

pub spec fn bytes_for(interval: Interval?, record: [u8], crc_before: u32) -> [u8] {
  check = crc_for(interval, record, crc_before)
  checked_bytes(interval, record) + [u8.wrap(check), u8.wrap(check >> 8)]
}

// What `write` was given.
pub spec data Sent { interval: Interval?, record: List<u8>, crc_before: u32 }

// Whether it either begins a log, or follows the frame that left this CRC.
pub spec fn Sent.can_follow(self, crc_before: u32?) -> Bool {
  can_hold(@record) and if @interval is none { crc_before == @crc_before } else { @crc_before == 0 }
}

pub spec fn Sent.bytes(self) -> [u8] { bytes_for(@interval, @record, @crc_before) }

// Whether the input begins with all of these bytes, except that one bit is flipped.
pub spec fn starts_with_one_flip(input: [u8], bytes: [u8]) -> Bool {
  input.size >= bytes.size and any at in 0..bytes.size {
    (input[at] ^ bytes[at]).count_ones() == 1
      and every i in 0..bytes.size { i == at or input[i] == bytes[i] }
  }
}
