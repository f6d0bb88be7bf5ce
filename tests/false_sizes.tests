// Tells a record whose size is false from one that's cut short, once the stream has ended.
import random
import rangelog { Damaged, Decoder, Epoch, Finding }
import ./helpers/logs { Written, short_log }
import ./helpers/rough
import ./helpers/skies
import ./salvage { given, lost, salvaged }

// What the ordinary reader gives, and what stopped it.
pub data Heard { epochs: List<Epoch>, damage: Damaged? }

pub fn listen(bytes: [u8], piece_size: Int, has_ended: Bool) -> Heard {
  var decoder = Decoder(), epochs = List<Epoch>()
  {
    for piece in bytes.chunks(piece_size) {
      decoder.push(piece)
      while decoder.next() is some(epoch) { epochs.push(epoch) }
    }

    if has_ended { decoder.finish() }
  } catch damage {
    return Heard { epochs, damage }
  }

  Heard { epochs, damage: none }
}

// The answer has to be the same whether the bytes come all at once or one at a time.
pub fn heard(bytes: [u8], has_ended: Bool = true) -> Heard {
  answer = listen(bytes, Int.max_value(), has_ended)
  expect listen(bytes, 1, has_ended) == answer
  answer
}

pub fn damaged(epochs: [Epoch], offset: Int) -> Heard { Heard { epochs, damage: :corrupt(offset) } }

test "a false size in the last section isn't taken for a cut" {
  var log = short_log()
  (log.bytes[860], log.bytes[861]) = (255, 3)
  expect salvaged(log.bytes) == given(log.epochs[..45]) + lost(860, 950)
  expect heard(log.bytes) == damaged(log.epochs[..45], 860)
}

test "a false size isn't taken for a cut when a good section follows" {
  var log = short_log()
  (log.bytes[539], log.bytes[540]) = (255, 63)
  expect salvaged(log.bytes) == given(log.epochs[..25]) + lost(539, 630) + given(log.epochs[40..])
  expect heard(log.bytes) == damaged(log.epochs[..25], 539)
}

test "large records read back, and are incomplete when they're cut" {
  log = logs.write(skies.of(1100, length: 2), skies.interval, 300)
  expect log.offsets == [0, 10_478, 10_478 + 5609]
  expect heard(log.bytes) == Heard { epochs: log.epochs, damage: none }
  expect salvaged(log.bytes) == given(log.epochs)

  (cut, count) = each((9000, 0), (16_000, 1))
  (epochs, offset) = (log.epochs[..count], log.offsets[count])
  expect heard(log.bytes[..cut]) == Heard { epochs, damage: :truncated(offset) }
  expect salvaged(log.bytes[..cut]) == given(epochs) + [Finding.incomplete(offset)]
}

type SatelliteCount = Int where 0 <= it <= 7

fn drawn_log(version: Int, seed: Int, count: SatelliteCount) -> Written {
  logs.write(rough.passage(seed, count, 5)[..8], 10, 3, version: version)
}

test "any record whose measurements end before its size is damaged, however much follows them" (
  seed: Int,
  count: SatelliteCount,
) {
  version = each(1, 2, 3)
  log = drawn_log(version, seed, count)
  var rng = random.new(seed)
  for at, offset in log.offsets[..log.epochs.size] {
    for extra in [1, 2 + rng.below(1 << rng.below(21))] {
      for following in [0, 1, 2, rng.below(100)] {
        file = log.with_false_size(at, extra) + List.filled(following, u8(255))
        expect heard(file) == damaged(log.epochs[..at], offset)
        expect salvaged(file) == given(log.epochs[..at]) + lost(offset, file.size)
      }
    }
  }
}

test "any record that's merely cut is incomplete" (seed: Int, count: SatelliteCount) {
  set_time_limit(120s)
  log = drawn_log(each(1, 2, 3), seed, count)
  for at, offset in log.offsets[..log.epochs.size] {
    epochs = log.epochs[..at]
    for cut in offset + 1..log.offsets[at + 1] {
      expect listen(log.bytes[..cut], cut, true) == Heard { epochs, damage: :truncated(offset) }
      expect rangelog.salvage(log.bytes[..cut]) == given(epochs) + [Finding.incomplete(offset)]
    }
  }
}

test "so is the first record of a copy, though it isn't tied to the record before" {
  log = short_log()
  for cut in 1..log.records(20, 21).size {
    expect salvaged(log.records(0, 40) + log.records(20, 21)[..cut])
      == given(log.epochs[..40]) + [Finding.incomplete(630)]
  }
}
