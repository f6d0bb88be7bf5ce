// Writes logs for the tests, and knows where each of their records begins.
import rangelog { Encoder, Epoch }
import ../plain
import ./skies

// The offsets are those of each record, and then of the log's end.
pub data Written { epochs: List<Epoch>, bytes: List<u8>, offsets: List<Int>, version: Int = 3 }

// A section is asked for before each epoch whose position is in `asked`. Versions 1 and 2 have no
// sections, and come from the plain encoder.
pub fn write(
  epochs: [Epoch],
  interval: Int,
  section_length: Int = rangelog.default_section_length,
  asked: [Int] = [],
  version: Int = 3,
) -> Written {
  var encoder = Encoder(interval, section_length)
  var log = Written { epochs, bytes: [], offsets: [0], version }
  for at, epoch in epochs {
    if asked.has(at) { encoder.begin_section() }
    if version == 3 {
      encoder.write(epoch, edit log.bytes)
    } else {
      log.bytes = plain.encode(epochs[..at + 1], interval, version)
    }

    log.offsets.push(log.bytes.size)
  }

  log
}

// A minute of the sky of 8, in sections of 20 that begin at bytes 0, 305 and 630. It has 950 bytes.
pub fn short_log() -> Written { write(skies.of(8), skies.interval, 20) }

// An hour of the sky of 8, in sections of 300.
pub fn long_log() -> Written { write(skies.of(8, length: 3600), skies.interval, 300) }

pub fn Written.records(self, from: Int, to: Int) -> [u8] { @bytes[@offsets[from]..@offsets[to]] }

// How many whole records there are before this offset.
pub fn Written.count_before(self, offset: Int) -> Int { @offsets[1..].count(end => end <= offset) }

// The log up to the end of this record's measurements, with `extra` added to its stated size.
pub fn Written.with_false_size(self, at: Int, extra: Int) -> List<u8> {
  frame = @records(at, at + 1)
  signature_size = if @version == 1 { 4 } else { 7 }
  size_at = if frame[0] == 0 { end_of_number(frame, signature_size, @version) } else { 0 }
  check_size = if @version == 3 and size_at > 0 { 4 } else { 2 }
  record = frame[end_of_number(frame, size_at, @version)..frame.size - check_size]

  var bytes = copy @bytes[..@offsets[at] + size_at]
  plain.put_number(edit bytes, record.size + extra, @version)
  bytes + record
}

fn end_of_number(frame: [u8], start: Int, version: Int) -> Int {
  more_bit: u8 = if version == 1 { 0x80 } else { 0x40 }
  last = frame[start..].find_where(byte => (byte & more_bit) == 0) else panic("a number ends")
  start + last + 1
}
