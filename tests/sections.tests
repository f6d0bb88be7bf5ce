// Where sections begin, and how the ordinary reader takes them.
import rangelog { Encoder, Epoch, Observation }
import ./agreement
import ./plain
import ./saved
import ./skies

// The offsets are those of each record, and then of the log's end.
pub data Written { epochs: List<Epoch>, bytes: List<u8>, offsets: List<Int> }

pub fn write(epochs: [Epoch], interval: Int, section_length: Int, asked: [Int] = []) -> Written {
  var encoder = Encoder(interval, section_length), log = Written { epochs, bytes: [], offsets: [0] }
  for at, epoch in epochs {
    if asked.has(at) { encoder.begin_section() }
    encoder.write(epoch, edit log.bytes)
    log.offsets.push(log.bytes.size)
  }

  log
}

// The same in any version. Only version 3 has sections.
pub fn write_in(version: Int, epochs: [Epoch], interval: Int, section_length: Int) -> Written {
  if version == 3 { return write(epochs, interval, section_length) }
  offsets =
    List.filled_by(epochs.size + 1, count => plain.encode(epochs[..count], interval, version).size)
  Written { epochs, bytes: plain.encode(epochs, interval, version), offsets }
}

// The sky of 8, in sections of 20.
pub fn sample() -> Written { write(skies.of(8), skies.interval, 20) }

pub fn Written.records(self, from: Int, to: Int) -> [u8] { @bytes[@offsets[from]..@offsets[to]] }

// The epochs that a reader can begin at.
pub fn Written.starts(self) -> List<Int> {
  List.filled_by(@epochs.size, at => at).filter(at => {
    (rangelog.decode(@records(at, at + 1)) catch _ { return false }) == [@epochs[at]]
  })
}

test "a section has 300 epochs unless its length is chosen" {
  var encoder = Encoder(1), log = Written { epochs: [], bytes: [], offsets: [0] }
  for time in 0..601 {
    log.epochs.push(Epoch { time, observations: [] })
    encoder.write(log.epochs[time], edit log.bytes)
    log.offsets.push(log.bytes.size)
  }

  expect log.starts() == [0, 300, 600] and log.bytes == rangelog.encode(log.epochs, 1)
  expect write(log.epochs[..3], 1, 1).starts() == [0, 1, 2]
  expect write(log.epochs, 1, Int.max_value()).starts() == [0]
}

test "asking for a section starts the count again, and a refused epoch doesn't count" {
  var encoder = Encoder(1000, section_length: 20)
  var log = Written { epochs: skies.of(8), bytes: [], offsets: [0] }
  refused_before = each(0, 20, 25, 30)
  twins = Epoch { time: 0, observations: List.filled(2, Observation { satellite: 1 }) }
  for at, epoch in log.epochs {
    if at == 25 {
      for _ in 0..2 { encoder.begin_section() }
    }

    if at == refused_before { expect encoder.write(twins, edit log.bytes) fails _ }
    encoder.write(epoch, edit log.bytes)
    log.offsets.push(log.bytes.size)
  }

  expect log.starts() == [0, 20, 25, 45] and rangelog.decode(log.bytes) == log.epochs
  expect write(log.epochs, 1000, 20, asked: [0, 20]).bytes == sample().bytes
}

test "a reader can begin at a section's first byte, and nowhere else" {
  log = sample()
  expect rangelog.decode(log.bytes) == log.epochs
  expect rangelog.decode(log.records(20, 60)) == log.epochs[20..]
  expect rangelog.decode(log.records(25, 60)[each(0, 1)..]) fails :bad_header(0)
}

type Position = Int where 0 <= it < 60
type SatelliteCount = Int where 0 <= it <= 7

test "each section of a rough passage reads back alone" (
  seed: Int,
  count: SatelliteCount,
  length: Position,
  asked: List<Position>,
) {
  log = write(agreement.rough_passage(seed, count, 10), 10, length + 1, asked.map(at => Int(at)))
  expect rangelog.decode(log.bytes) == log.epochs
  var from = 0
  for to in 1..=60 {
    if to - from <= length and to < 60 and not asked.has(to) { continue }
    expect rangelog.decode(log.records(from, to)) == log.epochs[from..to]
    from = to
  }
}

test "sections that are alike still can't be left out or repeated" {
  log = write(List.filled(200, Epoch { time: 0, observations: [] }), 1, 1)
  expect rangelog.decode(log.records(0, 190) + log.records(each(189, 191), 200)) fails :corrupt(at)
    and at == log.offsets[190]
}

test "a later section can't follow another log" {
  earlier =
    each(saved.sky_of_8(), saved.sky_of_8_in_version_2(), rangelog.encode(skies.of(2), 1000))
  expect rangelog.decode(earlier + sample().records(20, 60)) fails :corrupt(at)
    and at == earlier.size
}
