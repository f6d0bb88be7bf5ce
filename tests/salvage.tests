// What salvage makes of logs that are damaged, cut and joined.
import rangelog { Epoch, Finding, Loss, Salvager }
import ./helpers/logs { short_log }
import ./helpers/readers { given, incomplete, lost, salvaged }
import ./helpers/saved_logs
import ./helpers/skies
import ./plain

test "an undamaged log comes back with no loss, from the start of any section" {
  (log, start) = (short_log(), each(0, 20, 40, 60))
  expect salvaged(log.records(start, 60)) == given(log.epochs[start..])
}

test "a stream that begins partway through a section is read from the next" {
  log = short_log()
  expect salvaged(log.records(25, 60)[1..])
    == lost(0, log.offsets[40] - log.offsets[25] - 1) + given(log.epochs[40..])
}

test "any flipped bit costs just the rest of its section" {
  set_time_limit(120s)
  var log = short_log()
  for at in 0..60 {
    next = (at + 1).round_up(20)
    expected =
      given(log.epochs[..at]) + lost(log.offsets[at], log.offsets[next]) + given(log.epochs[next..])
    for bit in 8 * log.offsets[at]..8 * log.offsets[at + 1] {
      log.bytes[bit / 8] ^= u8(1) << (bit % 8)
      expect salvaged(log.bytes) == expected
      log.bytes[bit / 8] ^= u8(1) << (bit % 8)
    }
  }
}

test "bad stretches with no epoch between them make one loss" {
  var log = short_log()
  log.bytes[log.offsets[5] + 1] ^= 1
  log.bytes[each(log.offsets[20]..log.offsets[21])] ^= 1
  expect salvaged(log.bytes)
    == given(log.epochs[..5]) + lost(log.offsets[5], log.offsets[40]) + given(log.epochs[40..])
}

test "missing records, or a section that's missing or older than the last, make a loss of no bytes" {
  log = short_log()
  (stop, resume) = each((18, 20), (20, 40), (60, 20))
  expect salvaged(log.records(0, stop) + log.records(resume, 60))
    == given(log.epochs[..stop])
      + lost(log.offsets[stop], log.offsets[stop])
      + given(log.epochs[resume..])
}

test "wherever the power fails, a log that's begun again in the same file all comes back" {
  log = short_log()
  for cut in 0..=log.bytes.size {
    count = log.count_before(cut)
    file = log.bytes[..cut] + log.bytes
    before = if cut == log.offsets[count] {
      given(log.epochs[..count])
    } else if file.starts_with(log.records(0, count + 1)) {
      given(log.epochs[..count + 1]) + lost(cut, cut)
    } else {
      given(log.epochs[..count]) + lost(log.offsets[count], cut)
    }

    expect salvaged(file) == before + given(log.epochs)
  }
}

test "a section is found even if its first byte made a cut record whole" {
  version = each(1, 2, 3)
  times = List.filled_by(2000, time => Epoch { time, observations: [] })
  epoch = try times.first_where(it => plain.encode([it], 1, version).last() == 0)
  (first, log) = (plain.encode([epoch], 1, version), short_log())
  cut = first.size - 1
  second = each(saved_logs.version_1(), saved_logs.version_2(), log.bytes)
  expect salvaged(first[..cut] + second) == given([epoch]) + lost(cut, cut) + given(log.epochs)
}

test "a section that a cut record still claims is given when the stream ends" {
  large = rangelog.encode(skies.of(400)[..1], 1000)
  (cut, small) = (large.size / 2, skies.of(2)[..1].list())
  expect salvaged(large[..cut] + rangelog.encode(small, 1000)) == lost(0, cut) + given(small)
}

test "a log that's cut anywhere gives its whole records, and calls the last incomplete" {
  log = short_log()
  for cut in 0..=log.bytes.size {
    count = log.count_before(cut)
    var expected = given(log.epochs[..count])
    if cut > log.offsets[count] { expected.push(:incomplete(log.offsets[count])) }
    expect salvaged(log.bytes[..cut]) == expected
  }
}

test "a cut record is part of the loss if reading never resumed" {
  log = short_log()
  size = log.records(10, 20).size
  expect salvaged(log.records(10, 21)[..size + 30]) == lost(0, size + 30)

  whole = log.records(10, 21).size
  expect salvaged(log.records(10, 22)[..whole + 1])
    == lost(0, size) + given([log.epochs[20]]) + incomplete(whole)
}

test "a live stream resumes as soon as a section's first record has arrived" {
  log = short_log()
  var salvager = Salvager()
  salvager.push(log.records(10, 20))
  expect salvager.next() is none
  salvager.push(log.records(20, 21))
  expect salvager.next() == Finding.loss(Loss { from: 0, to: log.records(10, 20).size })
  expect salvager.next() == Finding.epoch(log.epochs[20])
  expect salvager.next() is none and salvager.finish().is_empty()
}

test "a log of an old version is one section" {
  log = short_log()
  sky = given(log.epochs)
  var file = saved_logs.version_1() + saved_logs.version_2() + log.bytes
  expect salvaged(file[1..]) == lost(0, 544) + sky + sky
  file[914] ^= 0x80
  expect salvaged(file) == sky + sky[..30] + lost(914, 1094) + sky
}

test "both readers take logs of all versions, in any order" {
  log = short_log()
  versions = [saved_logs.version_1(), saved_logs.version_2(), log.bytes]
  file = versions[each(0..3)] + versions[each(0..3)] + versions[each(0..3)]
  thrice = log.epochs + log.epochs + log.epochs
  expect rangelog.decode(file) == thrice and salvaged(file) == given(thrice)
}
