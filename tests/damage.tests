// Tells a log that's damaged from one that's cut short, as a live reader sees them.
import rangelog { Damaged, Decoder, Epoch }
import ./plain
import ./saved
import ./sea
import ./sections
import ./skies

// The offset of each frame, and then of the log's end.
fn offsets_of(epochs: [Epoch], interval: rangelog.Interval, version: Int) -> List<Int> {
  List.filled_by(epochs.size + 1, count => encoded(epochs[..count], interval, version).size)
}

fn encoded(epochs: [Epoch], interval: rangelog.Interval, version: Int) -> List<u8> {
  if version < 3 { return plain.encode(epochs, interval, version) }
  rangelog.encode(epochs, interval, section_length: 4)
}

// Returns the epochs that can be read, and any damage, without saying that the stream has ended.
fn Decoder.listen(edit self, bytes: [u8]) -> (List<Epoch>, Damaged?) {
  var epochs = List<Epoch>()
  @push(bytes)
  while (@next() catch damage { return (epochs, damage) }) is some(epoch) { epochs.push(epoch) }
  (epochs, none)
}

fn check_is_damaged(take decoder: Decoder, bytes: [u8], good: [Epoch], offset: Int) {
  (epochs, damage) = decoder.listen(bytes)
  expect epochs == good
  expect damage is some(:bad_header(at) | :corrupt(at)) and at == offset
}

test "in the sky of 8, any flipped bit is reported as soon as its record has arrived" {
  sky = skies.of(8)
  sections.Written { bytes: log, offsets, .. } = sections.write(sky, 1000, each(20, 300))
  var bytes = log + log
  for count in 0..sky.size {
    for bit in 8 * offsets[count]..8 * offsets[count + 1] {
      bytes[bit / 8] ^= u8(1) << (bit % 8)
      check_is_damaged(Decoder(), bytes[..offsets[count + 1]], sky[..count], offsets[count])
      check_is_damaged(Decoder(), bytes, sky[..count], offsets[count])
      bytes[bit / 8] ^= u8(1) << (bit % 8)
    }
  }
}

test "the sky of 8, cut anywhere, has no error until it ends, and then is incomplete" {
  sky = skies.of(8)
  sections.Written { bytes: log, offsets, .. } = sections.write(sky, 1000, each(20, 300))
  for size in 0..=log.size {
    count = offsets.count(offset => offset <= size) - 1
    var decoder = Decoder()
    expect decoder.listen(log[..size]) == (sky[..count].list(), none)
    if size == offsets[count] {
      expect decoder.finish() succeeds
    } else {
      expect decoder.finish() fails :truncated(offset) and offset == offsets[count]
    }
  }
}

test "records that are missing before a section are noticed, and so is a missing or repeated section" {
  log = sections.sample()
  (stop, resume) = each((18, 20), (20, 40), (40, 20))
  check_is_damaged(
    Decoder(),
    log.records(0, stop) + log.records(resume, 60),
    log.epochs[..stop],
    log.offsets[stop],
  )
}

type SatelliteCount = Int where 0 <= it <= 40

test "a flipped bit never passes for a cut, whatever the records and whichever log came before" (
  seed: Int,
  count: SatelliteCount,
  interval: rangelog.Interval,
) {
  epochs = sea.passage(seed, count).first_items(5)
  version = each(2, 3)
  offsets = offsets_of(epochs, interval, version)
  var bytes = encoded(epochs, interval, version)
  for earlier in [[], saved.sky_of_8(), saved.sky_of_8_in_version_2(), rangelog.encode(epochs, 1)] {
    var decoder = Decoder()
    _ = decoder.listen(earlier)
    for at in 0..epochs.size {
      edit frame = bytes[offsets[at]..offsets[at + 1]]

      // The header and the size are in the first 24 bytes, and they say where the frame ends.
      for bit in 0..8 * min(frame.size, 24) {
        frame[bit / 8] ^= u8(1) << (bit % 8)
        check_is_damaged(decoder, frame, [], earlier.size + offsets[at])
        frame[bit / 8] ^= u8(1) << (bit % 8)
      }

      expect decoder.listen(frame) == ([epochs[at]], none)
    }
  }
}
