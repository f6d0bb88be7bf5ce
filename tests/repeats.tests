// What salvage makes of sections that are sent more than once.
import rangelog { Epoch, Finding, Salvager }
import sim
import ./helpers/logs { Written, short_log }
import ./helpers/readers { given, incomplete, lost, repeated, salvaged }
import ./helpers/skies

// The short log's sections are A, B and C, of 305, 325 and 320 bytes.
fn sent(letters: Str) -> List<u8> {
  log = short_log()
  letters.bytes.flat_map(letter => {
    from = 20 * Int(letter - 'A')
    log.records(from, from + 20).list()
  })
}

fn epochs(from: Int, to: Int) -> List<Finding> { given(skies.of(8)[from..to]) }

test "a section that's sent twice is given once, though the ordinary reader stops at it" {
  expect salvaged(sent("ABBC")) == epochs(0, 40) + repeated(630, 955) + epochs(40, 60)
  expect salvaged(sent("BBC")) == epochs(20, 40) + repeated(325, 650) + epochs(40, 60)

  var decoder = rangelog.Decoder()
  decoder.push(sent("ABBC"))
  for epoch in skies.of(8)[..40] { expect decoder.next() == epoch }
  expect decoder.next() fails :corrupt(630)
}

test "each extra copy is reported once" {
  expect salvaged(sent("ABBBCC"))
    == epochs(0, 40)
      + repeated(630, 955)
      + repeated(955, 1280)
      + epochs(40, 60)
      + repeated(1600, 1920)
}

test "damage ends a repeat, and leaves none if it's in the first record" {
  var file = sent("ABBC")
  file[864] ^= 0x80
  expect salvaged(file) == epochs(0, 40) + repeated(630, 864) + lost(864, 955) + epochs(40, 60)
  file[864] ^= 0x80
  file[630] ^= 0x80
  expect salvaged(file) == epochs(0, 40) + lost(630, 955) + epochs(40, 60)
}

test "a copy that stops early is a shorter repeat" {
  before = epochs(0, 40) + repeated(630, 864)
  expect salvaged(sent("ABBC")[..865]) == before + incomplete(864)
  expect salvaged(sent("ABBC")[..864] + sent("C")) == before + epochs(40, 60)
}

test "bad bytes may lie between the copies, and a repeat keeps two losses apart" {
  bad = List.filled(100, u8(255))
  before = epochs(0, 40) + lost(630, 730) + repeated(730, 1055)
  expect salvaged(sent("AB") + bad + sent("BC")) == before + epochs(40, 60)
  expect salvaged(sent("AB") + bad + sent("B") + bad + sent("C"))
    == before + lost(1055, 1155) + epochs(40, 60)
}

test "a log's first section is given again, and so is an older one than the last" {
  expect salvaged(sent("AABC")) == epochs(0, 20) + epochs(0, 60)
  expect salvaged(sent("ABCB")) == epochs(0, 60) + lost(950, 950) + epochs(20, 40)
  expect salvaged(sent("ABAB")) == epochs(0, 40) + epochs(0, 40)
}

test "sections of one epoch can each be sent twice" {
  log = logs.write(skies.of(8), skies.interval, 1)
  var file = log.records(0, 1).list(), expected = epochs(0, 1)
  for at in 1..60 {
    section = log.records(at, at + 1)
    file += section + section
    expected += epochs(at, at + 1) + repeated(file.size - section.size, file.size)
  }

  expect salvaged(file) == expected
}

test "a good copy gives the epochs that a damaged or short one didn't" {
  var file = sent("ABBC")
  file[539] ^= 0x80
  expect salvaged(file) == epochs(0, 25) + lost(539, 630) + repeated(630, 864) + epochs(25, 60)
  expect salvaged(file[..539] + sent("BC")) == epochs(0, 25) + repeated(539, 773) + epochs(25, 60)
}

test "a repeat doesn't hide records that no copy had" {
  short = sent("B")[..234].list()
  expect salvaged(sent("A") + short + short + sent("C"))
    == epochs(0, 25) + repeated(539, 773) + lost(773, 773) + epochs(40, 60)
}

test "finishing gives every finding that wasn't taken, and gives it once" {
  var file = sent("ABBC"), salvager = Salvager()
  file[539] ^= 0x80
  salvager.push(file[..file.size - 1])
  expect salvager.finish()
    == epochs(0, 25) + lost(539, 630) + repeated(630, 864) + epochs(25, 59) + incomplete(1269)
  expect salvager.finish().is_empty()
}

test "a record that's sent twice by itself isn't a repeat, and costs the rest of its section" {
  log = short_log()
  expect salvaged(log.records(0, 30) + log.records(29, 60))
    == epochs(0, 30) + lost(570, 636) + epochs(40, 60)
}

test "after a copy that stops early, the rest of its section is lost" {
  log = short_log()
  expect salvaged(log.records(0, 30) + log.records(20, 25) + log.records(30, 60))
    == epochs(0, 30) + repeated(570, 804) + lost(804, 864) + epochs(40, 60)
}

test "a section that only begins like the last is given from where they differ" {
  (log, fork) = (short_log(), each(20..40))
  other = logs.write(skies.with_jump(skies.of(8), fork, skies.millisecond), skies.interval, 20)
  between = if fork == 20 {
    lost(630, 630)
  } else {
    repeated(630, 630 + log.records(20, fork).size)
  }

  expect salvaged(sent("AB") + other.records(20, 60))
    == epochs(0, 40) + between + given(other.epochs[fork..])
}

test "wherever a bit is flipped in either copy, each epoch comes once" {
  set_time_limit(120s)
  log = short_log()
  var file = log.records(0, 40) + log.records(20, 60)
  for bit in 8 * log.offsets[20]..8 * (log.offsets[40] + log.records(20, 40).size) {
    file[bit / 8] ^= u8(1) << (bit % 8)
    expect rangelog.salvage(file).filter(finding => finding is :epoch(_)) == given(log.epochs)
    file[bit / 8] ^= u8(1) << (bit % 8)
  }
}

test "wherever one of three copies is cut, each epoch comes once" {
  log = short_log()
  (section, cut_copy) = (log.records(20, 40), each(0..3))
  for cut in 0..section.size {
    var file = log.records(0, 20).list()
    for at in 0..3 {
      file.extend(if at == cut_copy { section[..cut] } else { section })
    }

    findings = salvaged(file + log.records(40, 60))
    expect findings.filter(finding => finding is :epoch(_)) == given(log.epochs)
  }
}

test "sections that have the same epochs aren't taken for repeats" {
  log = logs.write(List.filled(200, Epoch { time: 0, observations: [] }), 1, 1)
  stop = log.offsets[190]
  expect salvaged(log.records(0, 190) + log.records(191, 200))
    == given(log.epochs[..190]) + lost(stop, stop) + given(log.epochs[191..])
}

// A log of empty epochs, with a first section of one and a second of all the rest.
fn long_section(length: Int) -> Written {
  empty = List.filled_by(1 + length, time => Epoch { time, observations: [] })
  logs.write(empty, 1, Int.max_value(), asked: [1])
}

test "a very long section is given once, wherever its first copy stopped" {
  set_time_limit(120s)
  (log, stop) = (long_section(66_000), 1 + each(65_535, 65_536, 65_537, 66_000))
  (start, size) = (log.offsets[stop], log.records(1, stop).size)
  section = log.records(1, log.epochs.size)
  end = start + section.size
  expect rangelog.salvage(log.records(0, stop) + section + section)
    == given(log.epochs[..stop])
      + repeated(start, start + size)
      + given(log.epochs[stop..])
      + repeated(end, end + section.size)
}

test "memory doesn't grow with the length of a section, or of its repeat" {
  set_time_limit(120s)
  log = long_section(140_000)
  var salvager = Salvager()
  for _ in 0..2 {
    for from in [1, 70_001] {
      allocated = sim.bytes_allocated(() => {
        for at in from..from + 70_000 {
          salvager.push(log.records(at, at + 1))
          while salvager.next() is not none {}
        }
      })

      // The first half grows the buffers.
      if from > 1 { expect allocated == 0 }
    }
  }

  size = log.records(1, 140_001).size
  expect salvager.finish() == repeated(size, 2 * size)
}
