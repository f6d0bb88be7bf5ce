// What salvage makes of sections that are sent more than once.
import rangelog { Finding }
import ./helpers/logs { short_log }
import ./helpers/readers { given, incomplete, lost, repeated, salvaged }
import ./helpers/skies

// The short log's sections are A, B and C, of 305, 325 and 320 bytes.
fn sent(letters: Str) -> List<u8> {
  log = short_log()
  letters.bytes.flat_map(letter => {
    from = 20 * Int(letter - 'A')
    log.records(from, from + 20).list()
  })
}

fn epochs(from: Int, to: Int) -> List<Finding> { given(skies.of(8)[from..to]) }

test "a section that's sent twice is given once, though the ordinary reader stops at it" {
  expect salvaged(sent("ABBC")) == epochs(0, 40) + repeated(630, 955) + epochs(40, 60)
  expect salvaged(sent("BBC")) == epochs(20, 40) + repeated(325, 650) + epochs(40, 60)

  var decoder = rangelog.Decoder()
  decoder.push(sent("ABBC"))
  for epoch in skies.of(8)[..40] { expect decoder.next() == epoch }
  expect decoder.next() fails :corrupt(630)
}

test "each extra copy is reported once" {
  expect salvaged(sent("ABBBCC"))
    == epochs(0, 40)
      + repeated(630, 955)
      + repeated(955, 1280)
      + epochs(40, 60)
      + repeated(1600, 1920)
}

test "damage ends a repeat, and leaves none if it's in the first record" {
  var file = sent("ABBC")
  file[864] ^= 0x80
  expect salvaged(file) == epochs(0, 40) + repeated(630, 864) + lost(864, 955) + epochs(40, 60)
  file[864] ^= 0x80
  file[630] ^= 0x80
  expect salvaged(file) == epochs(0, 40) + lost(630, 955) + epochs(40, 60)
}

test "a copy that stops early is a shorter repeat" {
  before = epochs(0, 40) + repeated(630, 864)
  expect salvaged(sent("ABBC")[..865]) == before + incomplete(864)
  expect salvaged(sent("ABBC")[..864] + sent("C")) == before + epochs(40, 60)
}

test "bad bytes may lie between the copies, and a repeat keeps two losses apart" {
  bad = List.filled(100, u8(255))
  before = epochs(0, 40) + lost(630, 730) + repeated(730, 1055)
  expect salvaged(sent("AB") + bad + sent("BC")) == before + epochs(40, 60)
  expect salvaged(sent("AB") + bad + sent("B") + bad + sent("C"))
    == before + lost(1055, 1155) + epochs(40, 60)
}

test "a log's first section is given again, and so is an older one than the last" {
  expect salvaged(sent("AABC")) == epochs(0, 20) + epochs(0, 60)
  expect salvaged(sent("ABCB")) == epochs(0, 60) + lost(950, 950) + epochs(20, 40)
  expect salvaged(sent("ABAB")) == epochs(0, 40) + epochs(0, 40)
}

test "sections of one epoch can each be sent twice" {
  log = logs.write(skies.of(8), skies.interval, 1)
  var file = log.records(0, 1).list(), expected = epochs(0, 1)
  for at in 1..60 {
    section = log.records(at, at + 1)
    file += section + section
    expected += epochs(at, at + 1) + repeated(file.size - section.size, file.size)
  }

  expect salvaged(file) == expected
}

test "a good copy gives the epochs that a damaged or short one didn't" {
  var file = sent("ABBC")
  file[539] ^= 0x80
  expect salvaged(file) == epochs(0, 25) + lost(539, 630) + repeated(630, 864) + epochs(25, 60)
  expect salvaged(file[..539] + sent("BC")) == epochs(0, 25) + repeated(539, 773) + epochs(25, 60)
}

test "a repeat doesn't hide records that no copy had" {
  short = sent("B")[..234].list()
  expect salvaged(sent("A") + short + short + sent("C"))
    == epochs(0, 25) + repeated(539, 773) + lost(773, 773) + epochs(40, 60)
}

test "a section that only begins like the last is given from where they differ" {
  (log, fork) = (short_log(), each(20..40))
  other = logs.write(skies.with_jump(skies.of(8), fork, skies.millisecond), skies.interval, 20)
  between = if fork == 20 {
    lost(630, 630)
  } else {
    repeated(630, 630 + log.records(20, fork).size)
  }

  expect salvaged(sent("AB") + other.records(20, 60))
    == epochs(0, 40) + between + given(other.epochs[fork..])
}
