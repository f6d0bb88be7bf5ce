// Tells a record whose size is false from one that's cut short, once the stream has ended.
import random
import rangelog
import ./helpers/logs { Written, short_log }
import ./helpers/readers {
  Heard, cut_short, damaged, given, heard, heard_in_pieces, incomplete, lost, salvaged,
}
import ./helpers/rough
import ./helpers/skies

test "a false size in the last section isn't taken for a cut" {
  var log = short_log()
  (log.bytes[860], log.bytes[861]) = (255, 3)
  expect salvaged(log.bytes) == given(log.epochs[..45]) + lost(860, 950)
  expect heard(log.bytes) == damaged(log.epochs[..45], 860)
}

test "a false size isn't taken for a cut when a good section follows" {
  var log = short_log()
  (log.bytes[539], log.bytes[540]) = (255, 63)
  expect salvaged(log.bytes) == given(log.epochs[..25]) + lost(539, 630) + given(log.epochs[40..])
  expect heard(log.bytes) == damaged(log.epochs[..25], 539)
}

test "large records read back, and are incomplete when they're cut" {
  log = logs.write(skies.of(1100, length: 2), skies.interval, 300)
  expect log.offsets == [0, 10_478, 10_478 + 5609]
  expect heard(log.bytes) == Heard { epochs: log.epochs }
  expect salvaged(log.bytes) == given(log.epochs)

  (cut, count) = each((9000, 0), (16_000, 1))
  (epochs, offset) = (log.epochs[..count], log.offsets[count])
  expect heard(log.bytes[..cut]) == cut_short(epochs, offset)
  expect salvaged(log.bytes[..cut]) == given(epochs) + incomplete(offset)
}

type SatelliteCount = Int where 0 <= it <= 7

fn drawn_log(version: Int, seed: Int, count: SatelliteCount) -> Written {
  logs.write(rough.passage(seed, count, 5)[..8], 10, 3, version: version)
}

test "any record whose measurements end before its size is damaged, however much follows them" (
  seed: Int,
  count: SatelliteCount,
) {
  version = each(1, 2, 3)
  log = drawn_log(version, seed, count)
  var rng = random.new(seed)
  for at, offset in log.offsets[..log.epochs.size] {
    for extra in [1, 2 + rng.below(1 << rng.below(21))] {
      for following in [0, 1, 2, rng.below(100)] {
        file = log.with_false_size(at, extra) + List.filled(following, u8(255))
        expect heard(file) == damaged(log.epochs[..at], offset)
        expect salvaged(file) == given(log.epochs[..at]) + lost(offset, file.size)
      }
    }
  }
}

test "any record that's merely cut is incomplete" (seed: Int, count: SatelliteCount) {
  set_time_limit(120s)
  log = drawn_log(each(1, 2, 3), seed, count)
  for at, offset in log.offsets[..log.epochs.size] {
    epochs = log.epochs[..at]
    for cut in offset + 1..log.offsets[at + 1] {
      expect heard_in_pieces(log.bytes[..cut], cut) == cut_short(epochs, offset)
      expect rangelog.salvage(log.bytes[..cut]) == given(epochs) + incomplete(offset)
    }
  }
}

test "a copy's first record is incomplete when it's cut, though it isn't tied to the record before" {
  log = short_log()
  for cut in 1..log.records(20, 21).size {
    expect salvaged(log.records(0, 40) + log.records(20, 21)[..cut])
      == given(log.epochs[..40]) + incomplete(630)
  }
}
