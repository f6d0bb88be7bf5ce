// Where sections begin, and how the ordinary reader takes them.
import rangelog { Encoder, Epoch, Observation }
import ./helpers/logs { Written, short_log, write }
import ./helpers/rough
import ./helpers/saved_logs
import ./helpers/skies

// The epochs that a reader can begin at.
fn Written.starts(self) -> List<Int> {
  List.filled_by(@epochs.size, at => at).filter(at => {
    (rangelog.decode(@records(at, at + 1)) catch _ { return false }) == [@epochs[at]]
  })
}

test "a section has 300 epochs unless its length is chosen" {
  var encoder = Encoder(1), log = Written { epochs: [], bytes: [], offsets: [0] }
  for time in 0..601 {
    log.epochs.push(Epoch { time, observations: [] })
    encoder.write(log.epochs[time], edit log.bytes)
    log.offsets.push(log.bytes.size)
  }

  expect log.starts() == [0, 300, 600] and log.bytes == rangelog.encode(log.epochs, 1)
  expect write(log.epochs[..3], 1, 1).starts() == [0, 1, 2]
  expect write(log.epochs, 1, Int.max_value()).starts() == [0]
}

test "asking for a section starts the count again, and a refused epoch doesn't count" {
  var encoder = Encoder(1000, section_length: 20)
  var log = Written { epochs: skies.of(8), bytes: [], offsets: [0] }
  refused_before = each(0, 20, 25, 30)
  twins = Epoch { time: 0, observations: List.filled(2, Observation { satellite: 1 }) }
  for at, epoch in log.epochs {
    if at == 25 {
      for _ in 0..2 { encoder.begin_section() }
    }

    if at == refused_before { expect encoder.write(twins, edit log.bytes) fails _ }
    encoder.write(epoch, edit log.bytes)
    log.offsets.push(log.bytes.size)
  }

  expect log.starts() == [0, 20, 25, 45] and rangelog.decode(log.bytes) == log.epochs
  expect write(log.epochs, 1000, 20, asked: [0, 20]).bytes == short_log().bytes
}

test "a reader can begin at a section's first byte, and nowhere else" {
  log = short_log()
  expect rangelog.decode(log.bytes) == log.epochs
  expect rangelog.decode(log.records(20, 60)) == log.epochs[20..]
  expect rangelog.decode(log.records(25, 60)[each(0, 1)..]) fails :bad_header(0)
}

type Position = Int where 0 <= it < 60
type SatelliteCount = Int where 0 <= it <= 7

test "each section of a rough passage reads back alone" (
  seed: Int,
  count: SatelliteCount,
  length: Position,
  asked: List<Position>,
) {
  log = write(rough.passage(seed, count, 10), 10, length + 1, asked.map(at => Int(at)))
  expect rangelog.decode(log.bytes) == log.epochs
  var from = 0
  for to in 1..=60 {
    if to - from <= length and to < 60 and not asked.has(to) { continue }
    expect rangelog.decode(log.records(from, to)) == log.epochs[from..to]
    from = to
  }
}

test "sections that are alike still can't be left out or repeated" {
  log = write(List.filled(200, Epoch { time: 0, observations: [] }), 1, 1)
  expect rangelog.decode(log.records(0, 190) + log.records(each(189, 191), 200)) fails :corrupt(at)
    and at == log.offsets[190]
}

test "a later section can't follow another log" {
  earlier = each(saved_logs.version_1(), saved_logs.version_2(), rangelog.encode(skies.of(2), 1000))
  expect rangelog.decode(earlier + short_log().records(20, 60)) fails :corrupt(at)
    and at == earlier.size
}
