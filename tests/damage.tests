// Tells a log that's damaged from one that's cut short, as a live reader sees them.
import rangelog { Decoder, Epoch }
import ./helpers/logs { short_log }
import ./helpers/readers { Heard, feed }
import ./helpers/saved_logs
import ./helpers/sea
import ./helpers/skies

fn check_is_damaged(take decoder: Decoder, bytes: [u8], good: [Epoch], offset: Int) {
  Heard { epochs, damage } = feed(edit decoder, bytes)
  expect epochs == good
  expect damage is some(:bad_header(at) | :corrupt(at)) and at == offset
}

test "in the sky of 8, any flipped bit is reported as soon as its record has arrived" {
  log = logs.write(skies.of(8), 1000, each(20, 300))
  var bytes = log.bytes + log.bytes
  for count in 0..log.epochs.size {
    (start, end) = (log.offsets[count], log.offsets[count + 1])
    for bit in 8 * start..8 * end {
      bytes[bit / 8] ^= u8(1) << (bit % 8)
      check_is_damaged(Decoder(), bytes[..end], log.epochs[..count], start)
      check_is_damaged(Decoder(), bytes, log.epochs[..count], start)
      bytes[bit / 8] ^= u8(1) << (bit % 8)
    }
  }
}

test "the sky of 8, cut anywhere, has no error until it ends, and then is incomplete" {
  log = logs.write(skies.of(8), 1000, each(20, 300))
  for size in 0..=log.bytes.size {
    count = log.count_before(size)
    var decoder = Decoder()
    expect feed(edit decoder, log.bytes[..size]) == Heard { epochs: log.epochs[..count] }
    if size == log.offsets[count] {
      expect decoder.finish() succeeds
    } else {
      expect decoder.finish() fails :truncated(offset) and offset == log.offsets[count]
    }
  }
}

test "records that are missing before a section are noticed, and so is a missing or repeated section" {
  log = short_log()
  (stop, resume) = each((18, 20), (20, 40), (40, 20))
  check_is_damaged(
    Decoder(),
    log.records(0, stop) + log.records(resume, 60),
    log.epochs[..stop],
    log.offsets[stop],
  )
}

// What `finish` says of these bytes, if `next` is never called.
fn complaint_about(bytes: [u8]) -> Text? {
  var decoder = Decoder()
  decoder.push(bytes)
  decoder.finish() catch damage { return "{damage}" }
  none
}

test "finishing finds damage in epochs that weren't taken, and says what it is and where" {
  var bytes = short_log().bytes
  expect complaint_about(bytes[..949]) == "the record at byte 944 is incomplete"
  expect complaint_about(bytes[1..]) == "byte 0 doesn't begin a range log of a known version"
  bytes[539] ^= 0x80
  expect complaint_about(bytes) == "the record at byte 539 is damaged, or one before it is missing"
}

type SatelliteCount = Int where 0 <= it <= 40

test "a flipped bit never passes for a cut, whatever the records and whichever log came before" (
  seed: Int,
  count: SatelliteCount,
  interval: rangelog.Interval,
) {
  epochs = sea.passage(seed, count).first_items(5)
  log = logs.write(epochs, interval, 4, version: each(2, 3))
  var bytes = copy log.bytes
  for earlier in [[], saved_logs.version_1(), saved_logs.version_2(), rangelog.encode(epochs, 1)] {
    var decoder = Decoder()
    _ = feed(edit decoder, earlier)
    for at in 0..epochs.size {
      edit frame = bytes[log.offsets[at]..log.offsets[at + 1]]

      // The header and the size are in the first 24 bytes, and they say where the frame ends.
      for bit in 0..8 * min(frame.size, 24) {
        frame[bit / 8] ^= u8(1) << (bit % 8)
        check_is_damaged(decoder, frame, [], earlier.size + log.offsets[at])
        frame[bit / 8] ^= u8(1) << (bit % 8)
      }

      expect feed(edit decoder, frame) == Heard { epochs: [epochs[at]] }
    }
  }
}
