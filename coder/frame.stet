// Wraps each record so that a reader can find its end and notice damage. A frame has:
//
//   a header    only in a log's first frame: the bytes 0 'R' 'L' 1, and the interval (LEB128)
//   a size      the record's, in bytes (LEB128). It's never 0, so it can't be taken for a header
//   the record
//   a check     the low 16 bits of the CRC-32C of all the log so far, less its checks (little-endian)
//
// Since the CRC runs on from frame to frame, it also shows a frame that was lost or repeated. But a
// header starts it again, so it can't show that of the frames just before one.
part spec/frame, proofs/frame

import crc
import leb128
import ./epoch { Interval }

const signature: [u8] = [0, 'R', 'L', 1]
const check_size = 2

// A satellite takes under 31 bytes of a record at worst, and there are 65,536 satellite numbers.
const max_record_size = 1 << 21

// Only a log's first frame is given the interval. Returns the CRC that the next frame starts from.
pub inline fn write(
  edit output: List<u8>,
  interval: Interval?,
  record: [u8],
  crc_before: u32,
) -> u32 {
  proved require can_hold(record)
  claim output == old output + bytes_for(interval, record, crc_before)
  claim result == crc_for(interval, record, crc_before)

  start = output.size
  if interval is some(known) {
    output.extend(signature)
    leb128.put(edit output, u64(known))
  }

  leb128.put(edit output, u64(record.size))
  output.extend(record)
  crc_after = crc.crc32c(crc_before, output[start..])
  output.put_le16(u16.wrap(crc_after))
  crc_after
}

pub data Frame { interval: Interval?, record: [u8], size: Size, crc_after: u32 }

pub type Parsed = whole(Frame) | incomplete | bad_header | corrupt

// Reads the frame at the start of the input. `crc_before` is none if no log has begun.
pub inline fn parse(input: [u8], crc_before: u32?) -> Parsed {
  claim every sent: Sent {
    if sent.can_follow(crc_before) and input.starts_with(sent.bytes()) {
      result is :whole(found)
        and found.interval == sent.interval
        and found.record == sent.record
        and found.size == sent.bytes().size
        and found.crc_after == crc_for(sent.interval, sent.record, sent.crc_before)
    }
  } by {
    has_parts(input, sent)
  }

  // A frame that's cut anywhere is never taken for a whole one, or for damage.
  claim every sent: Sent {
    if sent.can_follow(crc_before)
        and input.size < sent.bytes().size
        and sent.bytes().starts_with(input) {
      result is :incomplete
    }
  } by {
    has_parts(input, sent)
  }

  // A frame that has one bit flipped, wherever that is, is never taken for one that's cut short.
  claim every sent: Sent {
    if sent.can_follow(crc_before) and starts_with_one_flip(input, sent.bytes()) {
      result is not :incomplete
    }
  }

  var at = 0, interval: Interval? = none, crc_start = crc_before else 0
  first = input.first() else return :incomplete
  if first == signature[0] or crc_before is none {
    if not input.starts_with(signature) {
      return if signature.starts_with(input) { :incomplete } else { :bad_header }
    }

    at = signature.size
    if is_cut_short(input[at..]) { return :incomplete }
    number = leb128.read(input, edit at) else return :bad_header
    signed = Int.of(number) else return :bad_header
    interval = some(Interval.of(signed) else return :bad_header)
    crc_start = 0
  }

  if is_cut_short(input[at..]) { return :incomplete }
  record_size = leb128.read(input, edit at) else return :corrupt

  // Waiting for a record that's too long to be real would fill the reader's memory.
  if record_size > max_record_size { return :corrupt }
  end = at + Int(record_size)
  check = input.le16(end) else return :incomplete
  crc_after = crc.crc32c(crc_start, input[..end])
  if check != u16.wrap(crc_after) { return :corrupt }
  :whole(Frame { interval, record: input[at..end], size: end + check_size, crc_after })
}

// Whether more bytes could complete the LEB128 number that these begin.
inline fn is_cut_short(bytes: [u8]) -> Bool {
  bytes.size < leb128.max_size and bytes.all(byte => byte >= 0x80)
}
