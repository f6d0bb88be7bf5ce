// Wraps each record so that a reader can find its end and notice damage. A frame has:
//
//   a header    only in a section's first frame: the bytes 0 0 0 0 'R' 'L' '3', and the interval
//   a size      the record's, in bytes. It's never 0, so it can't be taken for a header
//   the record  after a header, it begins with the section's preface (preface.stet)
//   a check     the low 16 bits of the CRC-32C of all the section so far, less its checks
//               (little-endian). A frame that has a header has all 32 bits
//
// The interval and the size say where the check is, so they check themselves, as parity.stet says.
//
// Since the CRC runs on from frame to frame, it also shows a frame that was lost or repeated. A
// header starts it again, and leaves it to the preface to show that of the frames just before.
//
// A log of version 1 or 2 is one section, with no preface, and its checks all have 16 bits. In
// version 2 the header began with 0 0 0 0 'R' 'L' 2. In version 1 it began with 0 'R' 'L' 1, and
// the interval and the size were LEB128.
part spec/frame, proofs/frame

import crc
import leb128
import ./epoch { Interval }
import ./parity { Reading }
import ./version { Version }

// After a log of version 1, a flipped bit would turn the first byte here into a size. The next four
// give that away, since as a record they'd begin with a time that's 82 bits wide.
const stem: [u8] = [0, 0, 0, 0, 'R', 'L']

const v1_signature: [u8] = [0, 'R', 'L', 1]
const v2_signature: [u8] = [0, 0, 0, 0, 'R', 'L', 2]

// This ends with a digit, since one flipped bit would turn the number 3 into 2.
const v3_signature: [u8] = [0, 0, 0, 0, 'R', 'L', '3']

inline fn has_preface(version: Version, interval: Interval?) -> Bool {
  version is :v3 and interval is not none
}

// A preface can make a record so long that 16 bits would miss one flipped bit in it.
inline fn check_size(version: Version, interval: Interval?) -> Size {
  if has_preface(version, interval) { 4 } else { 2 }
}

// At worst a satellite takes under 31 bytes of a record, and 67 of a preface. There are 65,536
// satellite numbers.
inline fn max_record_size(version: Version, interval: Interval?) -> Size {
  if has_preface(version, interval) { 1 << 23 } else { 1 << 21 }
}

// Only a section's first frame is given the interval. Returns the CRC that the next starts from.
pub inline fn write(
  edit output: List<u8>,
  interval: Interval?,
  record: [u8],
  crc_before: u32,
) -> u32 {
  proved require can_hold(:v3, interval, record)
  claim output == old output + bytes_for(:v3, interval, record, crc_before)
  claim result == crc_for(:v3, interval, record, crc_before)

  start = output.size
  if interval is some(known) {
    output.extend(v3_signature)
    parity.put(edit output, known)
  }

  parity.put(edit output, record.size)
  output.extend(record)
  crc_after = crc.crc32c(crc_before, output[start..])
  output.put_le16(u16.wrap(crc_after))
  if interval is not none { output.put_le16(u16.wrap(crc_after >> 16)) }
  crc_after
}

// What a frame leaves for the next one.
pub data Link { version: Version, crc: u32 }

// A record, and what its frame says about how to read it. Only a section's first has an interval.
pub data Contents { version: Version, interval: Interval?, record: [u8] }

// `before` has the frame's version, and the CRC that its check starts from.
pub data Frame { interval: Interval?, record: [u8], bytes: [u8], before: Link }

pub inline fn Frame.contents(self) -> Contents {
  Contents { version: @before.version, interval: @interval, record: @record }
}

// Returns what the frame leaves for the next one, or none if its check is wrong.
pub inline fn Frame.check(self) -> Link? {
  claim every sent: Sent {
    if @is_copy_of(sent) { result == sent.link() }
  }

  end = try Size.of(@bytes.size - check_size(@before.version, @interval))
  crc_after = crc.crc32c(@before.crc, @bytes[..end])
  if @bytes.le16(end) != u16.wrap(crc_after) { return none }
  if @bytes.le16(end + 2) is some(high) and high != u16.wrap(crc_after >> 16) { return none }
  Link { ..@before, crc: crc_after }
}

// The start of a frame that hasn't all arrived. It never has the record's last byte, so a good
// record's measurements can't end within it.
pub data Stub { stated_size: Int, contents: Contents }

// An incomplete frame has a stub once its size has arrived.
pub type Parsed = whole(Frame) | incomplete(Stub?) | bad_header | corrupt

// Finds the frame at the start of the input, which still has to be checked. `before` is none if no
// section has begun.
pub inline fn parse(input: [u8], before: Link?) -> Parsed {
  claim every sent: Sent {
    if sent.can_follow(before) and input.starts_with(sent.bytes()) {
      result is :whole(found) and found.is_copy_of(sent)
    }
  } by {
    has_parts(input, sent)
  }

  // A frame that's cut anywhere is never taken for a whole one, or for damage.
  claim every sent: Sent {
    if sent.can_follow(before)
        and input.size < sent.bytes().size
        and sent.bytes().starts_with(input) {
      result is :incomplete(stub) and (stub?.is_start_of(sent) else true)
    }
  } by {
    has_parts(input, sent)
  }

  // From version 2 on, a frame that has one bit flipped, wherever that is, is never taken for one
  // that's cut short.
  claim every sent: Sent {
    if sent.version is not :v1
        and sent.can_follow(before)
        and starts_with_one_flip(input, sent.bytes()) {
      result is not :incomplete(_)
    }
  } by {
    flip_is_found(input, sent)
  }

  first = input.first() else return :incomplete(none)
  link = before else return parse_first(input)
  if first == 0 { return parse_first(input) }
  if link.version is :v1 and input[1..].starts_with(stem[1..]) { return :corrupt }
  parse_from_size(input, 0, none, link)
}

// How many bytes come before the first place where a section may begin.
pub inline fn first_possible_section(input: [u8]) -> Size {
  claim result <= input.size
  claim every at in 0..result { not may_begin_section(input[at..]) }

  var at: Size = 0
  while not may_begin_section(input[at..]) {
    decreases input.size - at

    at += 1
  }

  at
}

// A quick test, which rules out nearly every place that doesn't have a header or the start of one.
pub inline fn may_begin_section(input: [u8]) -> Bool {
  claim every sent: Sent {
    if sent.interval is not none and agrees(input, sent.bytes()) { result }
  }

  input.size < stem.size or (input[0] == 0 and (input[1] == 'R' or input[4] == 'R'))
}

inline fn parse_first(input: [u8]) -> Parsed {
  version = version_in(input)
  expected = signature_of(version)
  if not input.starts_with(expected) {
    return if expected.starts_with(input) { :incomplete(none) } else { :bad_header }
  }

  match read_number(input[expected.size..], version) {
    :number(value, size) => {
      interval = Interval.of(value) else return :bad_header
      parse_from_size(input, expected.size + size, interval, Link { version, crc: 0 })
    }
    :incomplete => :incomplete(none)
    :damaged => :bad_header
  }
}

inline fn parse_from_size(input: [u8], size_at: Size, interval: Interval?, before: Link) -> Parsed {
  require size_at <= input.size

  (record_size, at) = match read_number(input[size_at..], before.version) {
    :number(value, size) => (value, size_at + size)
    :incomplete => return :incomplete(none)
    :damaged => return :corrupt
  }

  // Waiting for a record that's too long to be real would fill the reader's memory.
  if record_size > max_record_size(before.version, interval) { return :corrupt }
  end = at + record_size
  size = end + check_size(before.version, interval)
  if input.size < size {
    record = input[at..].first_items(max(record_size - 1, 0))
    contents = Contents { version: before.version, interval, record }
    return :incomplete(Stub { stated_size: record_size, contents })
  }

  :whole(Frame { interval, record: input[at..end], bytes: input[..size], before })
}

// The only version whose header the input could begin with, if enough of it has arrived to tell.
inline fn version_in(input: [u8]) -> Version {
  if input.get(1) == v1_signature[1] { return :v1 }
  if input.get(stem.size) == v2_signature[stem.size] { :v2 } else { :v3 }
}

inline fn signature_of(version: Version) -> [u8] {
  match version {
    :v1 => v1_signature
    :v2 => v2_signature
    :v3 => v3_signature
  }
}

inline fn read_number(input: [u8], version: Version) -> Reading {
  claim if result is :number(value, size) { value >= 0 and size <= input.size }
  claim every sent: Int {
    if sent >= 0 and agrees(input, number_bytes(version, sent)) {
      finds(result, input, version, sent)
    }
  } by {
    only_last_byte_is_low(sent)
  }

  if version is not :v1 { return parity.read(input) }
  if input.size < leb128.max_size and input.all(byte => byte >= 0x80) { return :incomplete }
  var size = 0
  number = leb128.read(input, edit size) else return :damaged
  :number(Int.of(number) else return :damaged, size)
}
