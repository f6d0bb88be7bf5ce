// Tells a log that's damaged from one that's cut short, as a live reader sees them.
import rangelog { Damaged, Decoder, Epoch }
import ./saved
import ./sea
import ./skies

// The offset of each frame, and then of the log's end.
fn offsets_of(epochs: [Epoch], interval: rangelog.Interval) -> List<Int> {
  List.filled_by(epochs.size + 1, count => rangelog.encode(epochs[..count], interval).size)
}

// Returns the epochs that can be read, and any damage, without saying that the stream has ended.
fn Decoder.listen(edit self, bytes: [u8]) -> (List<Epoch>, Damaged?) {
  var epochs = List<Epoch>()
  @push(bytes)
  while (@next() catch damage { return (epochs, damage) }) is some(epoch) { epochs.push(epoch) }
  (epochs, none)
}

fn check_is_damaged(take decoder: Decoder, bytes: [u8], good: [Epoch], offset: Int) {
  (epochs, damage) = decoder.listen(bytes)
  expect epochs == good
  expect damage is some(:bad_header(at) | :corrupt(at)) and at == offset
}

test "in the sky of 8, any flipped bit is reported as soon as its record has arrived" {
  sky = skies.of(8)
  offsets = offsets_of(sky, 1000)
  log = rangelog.encode(sky, 1000)
  var bytes = log + log
  for count in 0..sky.size {
    for bit in 8 * offsets[count]..8 * offsets[count + 1] {
      bytes[bit / 8] ^= u8(1) << (bit % 8)
      check_is_damaged(Decoder(), bytes[..offsets[count + 1]], sky[..count], offsets[count])
      check_is_damaged(Decoder(), bytes, sky[..count], offsets[count])
      bytes[bit / 8] ^= u8(1) << (bit % 8)
    }
  }
}

test "the sky of 8, cut anywhere, has no error until it ends, and then is incomplete" {
  sky = skies.of(8)
  offsets = offsets_of(sky, 1000)
  log = rangelog.encode(sky, 1000)
  for size in 0..=log.size {
    count = offsets.count(offset => offset <= size) - 1
    var decoder = Decoder()
    expect decoder.listen(log[..size]) == (sky[..count].list(), none)
    if size == offsets[count] {
      expect decoder.finish() succeeds
    } else {
      expect decoder.finish() fails :truncated(offset) and offset == offsets[count]
    }
  }
}

type SatelliteCount = Int where 0 <= it <= 40

test "a flipped bit never passes for a cut, whatever the records and whichever log came before" (
  seed: Int,
  count: SatelliteCount,
  interval: rangelog.Interval,
) {
  epochs = sea.passage(seed, count).first_items(4)
  offsets = offsets_of(epochs, interval)
  var bytes = rangelog.encode(epochs, interval)
  for earlier in [[], saved.sky_of_8(), rangelog.encode(epochs, 1)] {
    var decoder = Decoder()
    _ = decoder.listen(earlier)
    for at in 0..epochs.size {
      edit frame = bytes[offsets[at]..offsets[at + 1]]

      // The header and the size are in the first 24 bytes, and they say where the frame ends.
      for bit in 0..8 * min(frame.size, 24) {
        frame[bit / 8] ^= u8(1) << (bit % 8)
        check_is_damaged(decoder, frame, [], earlier.size + offsets[at])
        frame[bit / 8] ^= u8(1) << (bit % 8)
      }

      expect decoder.listen(frame) == ([epochs[at]], none)
    }
  }
}
