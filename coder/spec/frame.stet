// The bytes of a frame, as the top of frame.stet describes them.
part of frame

// Whether a reader accepts a record of this size.
pub spec fn can_hold(version: Version, interval: Interval?, record: [u8]) -> Bool {
  1 <= record.size <= max_record_size(version, interval)
}

// Whether it begins as no record does, like a new header that has lost its first byte.
pub spec fn mimics_header(record: [u8]) -> Bool { agrees(record, [0, 0, 0, 'R']) }

spec fn number_bytes(version: Version, number: Int) -> [u8] {
  require number >= 0

  match version {
    :v1 => leb128.encoding(number)
    :v2 | :v3 => parity.encoding(number)
  }
}

spec fn header_for(version: Version, interval: Interval?) -> [u8] {
  if interval is some(known) { signature_of(version) + number_bytes(version, known) } else { [] }
}

spec fn checked_bytes(version: Version, interval: Interval?, record: [u8]) -> [u8] {
  header_for(version, interval) + number_bytes(version, record.size) + record
}

pub spec fn crc_for(version: Version, interval: Interval?, record: [u8], crc_before: u32) -> u32 {
  crc.crc32c_of(crc_before, checked_bytes(version, interval, record))
}

pub spec fn bytes_for(
  version: Version,
  interval: Interval?,
  record: [u8],
  crc_before: u32,
) -> [u8] {
  check = crc_for(version, interval, record, crc_before)
  checked_bytes(version, interval, record)
    + [u8.wrap(check), u8.wrap(check >> 8)]
    + if has_preface(version, interval) { [u8.wrap(check >> 16), u8.wrap(check >> 24)] } else { [] }
}

// What `write` was given, in this release or an earlier one.
pub spec data Sent { version: Version, interval: Interval?, record: List<u8>, crc_before: u32 }

// Whether it either begins a section, or follows the frame that left this link.
pub spec fn Sent.can_follow(self, before: Link?) -> Bool {
  can_hold(@version, @interval, @record)
    and if @interval is none {
      before == Link { version: @version, crc: @crc_before } and not mimics_header(@record)
    } else {
      @crc_before == 0
    }
}

pub spec fn Sent.bytes(self) -> [u8] { bytes_for(@version, @interval, @record, @crc_before) }

pub spec fn Sent.link(self) -> Link {
  Link { version: @version, crc: crc_for(@version, @interval, @record, @crc_before) }
}

pub spec fn Frame.is_copy_of(self, sent: Sent) -> Bool {
  @interval == sent.interval
    and @record == sent.record
    and @bytes == sent.bytes()
    and @before == Link { version: sent.version, crc: sent.crc_before }
}

pub spec fn Stub.is_start_of(self, sent: Sent) -> Bool {
  @contents.version == sent.version
    and @contents.interval == sent.interval
    and @contents.record.size < sent.record.size
    and sent.record.starts_with(@contents.record)
}

// Whether the input begins with all of these bytes, except that one bit is flipped.
pub spec fn starts_with_one_flip(input: [u8], bytes: [u8]) -> Bool {
  input.size >= bytes.size and any at in 0..bytes.size {
    (input[at] ^ bytes[at]).count_ones() == 1
      and every i in 0..bytes.size { i == at or input[i] == bytes[i] }
  }
}
