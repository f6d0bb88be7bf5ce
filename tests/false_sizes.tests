// Tells a record whose size is false from one that's cut short, once the stream has ended.
import rangelog { Damaged, Decoder, Epoch, Finding }
import ./salvage { given, lost, salvaged }
import ./sections { sample }
import ./skies

// What the ordinary reader gives, and what stopped it.
pub data Heard { epochs: List<Epoch>, damage: Damaged? }

pub fn listen(bytes: [u8], piece_size: Int, has_ended: Bool) -> Heard {
  var decoder = Decoder(), epochs = List<Epoch>()
  {
    for piece in bytes.chunks(piece_size) {
      decoder.push(piece)
      while decoder.next() is some(epoch) { epochs.push(epoch) }
    }

    if has_ended { decoder.finish() }
  } catch damage {
    return Heard { epochs, damage }
  }

  Heard { epochs, damage: none }
}

// The answer has to be the same whether the bytes come all at once or one at a time.
pub fn heard(bytes: [u8], has_ended: Bool = true) -> Heard {
  answer = listen(bytes, Int.max_value(), has_ended)
  expect listen(bytes, 1, has_ended) == answer
  answer
}

pub fn damaged(epochs: [Epoch], offset: Int) -> Heard { Heard { epochs, damage: :corrupt(offset) } }

test "a false size in the last section isn't taken for a cut" {
  var log = sample()
  (log.bytes[860], log.bytes[861]) = (255, 3)
  expect salvaged(log.bytes) == given(log.epochs[..45]) + lost(860, 950)
  expect heard(log.bytes) == damaged(log.epochs[..45], 860)
}

test "a false size isn't taken for a cut when a good section follows" {
  var log = sample()
  (log.bytes[539], log.bytes[540]) = (255, 63)
  expect salvaged(log.bytes) == given(log.epochs[..25]) + lost(539, 630) + given(log.epochs[40..])
  expect heard(log.bytes) == damaged(log.epochs[..25], 539)
}

test "large records read back, and are incomplete when they're cut" {
  log = sections.write(skies.of(1100, length: 2), skies.interval, 300)
  expect log.offsets == [0, 10_478, 10_478 + 5609]
  expect heard(log.bytes) == Heard { epochs: log.epochs, damage: none }
  expect salvaged(log.bytes) == given(log.epochs)

  (cut, count) = each((9000, 0), (16_000, 1))
  (epochs, offset) = (log.epochs[..count], log.offsets[count])
  expect heard(log.bytes[..cut]) == Heard { epochs, damage: :truncated(offset) }
  expect salvaged(log.bytes[..cut]) == given(epochs) + [Finding.incomplete(offset)]
}
