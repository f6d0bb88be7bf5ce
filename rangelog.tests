import codec
import crc
import sim
import ./tests/helpers/logs { Written }
import ./tests/helpers/readers { Heard, cut_short, damaged, heard_in_pieces }

fn in_order(take epochs: List<Epoch>) -> List<Epoch> {
  for edit epoch in epochs {
    epoch.observations.sort_by(observation => observation.satellite)
    epoch.observations.dedup_by(observation => observation.satellite)
  }

  epochs
}

// Sixteen epochs with a dropout, a missing second frequency, a slip and a clock jump.
fn troubled_epochs() -> List<Epoch> {
  List.filled_by(16, t => {
    var observations = List<Observation>()
    for n in 1..=4 {
      if n == 2 and t == 6 { continue }
      slip = if n == 3 and t >= 9 { 5_000_000 } else { 0 }
      clock = if t >= 12 { 299_792_458 } else { 0 }
      first = 20_000_000_000 + n * 1_234_567 * (t + 100) + n * t * t + t * t * t % 5 + slip + clock
      second: Int? = if n == 4 and t % 5 == 4 { none } else { first + 900 + t }
      observations.push(Observation { satellite: u16(n * n), first, second })
    }

    Epoch { time: 1_800_000_000_000 + 1000 * t, observations }
  })
}

fn troubled_log() -> Written { logs.write(troubled_epochs(), 1000) }

test "decoding undoes encoding" (drawn: List<Epoch>, interval: Interval) {
  epochs = in_order(drawn)
  expect decode(encode(epochs, interval)) == epochs
}

test "an empty log has no bytes" { expect encode([], 1000) == [] and decode([]) == [] }

test "a stream can arrive in pieces of any size" {
  epochs = troubled_epochs()
  expect heard_in_pieces(encode(epochs, 1000), each(1, 2, 7, 64, 10_000)) == Heard { epochs }
}

test "an epoch can be read as soon as it's written" {
  var encoder = Encoder(1000), decoder = Decoder()
  for epoch in troubled_epochs() {
    var bytes = List<u8>()
    encoder.write(epoch, edit bytes)
    decoder.push(bytes)
    expect decoder.next() == epoch
    expect decoder.next() is none and decoder.input.bytes.size == bytes.size
  }
}

test "one log can follow another" {
  epochs = troubled_epochs()
  expect decode(encode(epochs, 1000) + encode(epochs, 500)) == epochs + epochs
}

test "satellites out of order are refused, and the log carries on as if they never came" {
  var encoder = Encoder(1000), bytes = List<u8>()
  satellite = each(u16(4), u16(5))
  bad = Epoch { time: 0, observations: [Observation { satellite: 5 }, Observation { satellite }] }
  for epoch in troubled_epochs() {
    expect encoder.write(bad, edit bytes) fails OutOfOrder { satellite: 4 | 5 }
    encoder.write(epoch, edit bytes)
  }

  expect bytes == encode(troubled_epochs(), 1000)
}

test "an epoch that's out of order is refused with the satellite's number" {
  var encoder = Encoder(1000), bytes = List<u8>(), complaint = ""
  observations: List<Observation> = [Observation { satellite: 5 }, Observation { satellite: 4 }]
  encoder.write(Epoch { time: 0, observations }, edit bytes) catch error { complaint = "{error}" }
  expect complaint == "satellite 4 is repeated, or isn't in rising order"
}

test "a log that's cut anywhere gives its whole records, and says where the rest began" {
  written = troubled_log()
  for size in 0..=written.bytes.size {
    count = written.count_before(size)
    offset = written.offsets[count]
    epochs = written.epochs[..count]
    expect heard_in_pieces(written.bytes[..size], 50)
      == if offset == size { Heard { epochs } } else { cut_short(epochs, offset) }
  }
}

test "a flipped bit anywhere is reported at its own frame" {
  written = troubled_log()
  var bytes = copy written.bytes
  for at in 0..bytes.size {
    count = written.count_before(at)
    for bit in 0..8 {
      bytes[at] ^= u8(1) << bit
      Heard { epochs, damage } = heard_in_pieces(bytes, 1000)
      bytes[at] ^= u8(1) << bit
      expect epochs == written.epochs[..count]
      expect damage is some(:bad_header(offset) | :corrupt(offset))
        and offset == written.offsets[count]
    }
  }
}

test "a lost or repeated frame is reported" {
  Written { epochs, bytes, offsets, .. } = troubled_log()
  spliced = concat([bytes[..offsets[5]], bytes[offsets[each(4, 6)]..]])
  expect heard_in_pieces(spliced, 1000) == damaged(epochs[..5], offsets[5])
}

test "nothing ties one log to the next, so a repeated first frame or a lost last one isn't noticed" {
  Written { epochs, bytes, offsets, .. } = troubled_log()
  expect decode(bytes[..offsets[1]] + bytes) == epochs[..1] + epochs
  expect decode(bytes[..offsets[15]] + bytes) == epochs[..15] + epochs
}

test "a damaged size isn't taken for a cut, which would cost the good log that follows" {
  Written { epochs, bytes, offsets, .. } = troubled_log()
  var file = bytes + bytes
  file[offsets[5]] ^= 0x80
  expect heard_in_pieces(file, 1000) == damaged(epochs[..5], offsets[5])
}

test "bytes that aren't a log are refused" { expect decode("RINEX 3.04") fails :bad_header(0) }

test "an impossible record with a good check is refused, however often it's asked for" {
  var bytes = List<u8>(), decoder = Decoder()
  _ = frame.write(edit bytes, 1000, [each(u8(0b010), u8(0b001)), 0], 0)
  decoder.push(bytes)
  for _ in 0..2 { expect decoder.next() fails :corrupt(0) }
  expect decoder.finish() fails :corrupt(0)
}

test "after damage, a decoder keeps failing in the same place, even if a good log follows" {
  Written { epochs, bytes, offsets, .. } = troubled_log()
  var spoiled = copy bytes[..offsets[6]], decoder = Decoder()
  spoiled[offsets[6] - 1] ^= 1
  decoder.push(spoiled)
  for epoch in epochs[..5] { expect decoder.next() == epoch }
  for _ in 0..3 {
    expect decoder.next() fails :corrupt(offset) and offset == offsets[5]
    decoder.push(bytes)
  }
}

test "finishing checks the epochs that weren't taken" {
  var decoder = Decoder()
  decoder.push(encode(troubled_epochs(), 1000))
  expect decoder.finish() succeeds
}

test "while the same satellites are in view, neither end asks for more memory" {
  var encoder = Encoder(1000)
  var decoder = Decoder()
  var bytes = List<u8>()
  var epoch = copy troubled_epochs()[0]
  bytes.reserve(1000)
  for round in 0..2 {
    allocated = sim.bytes_allocated(() => {
      for t in 0..500 {
        epoch.time += 1000
        for edit seen in epoch.observations { seen.first = 20_000_000_000 + t * t % 1009 }
        bytes.clear()
        encoder.write(epoch, edit bytes)
        decoder.push(bytes)
        if decoder.next() is none { panic("the frame is whole") }
      }
    })

    // The first round grows the buffers.
    if round == 1 { expect allocated == 0 }
  }
}

test "the format, worked by hand" {
  epoch = Epoch { time: 10, observations: [Observation { satellite: 2, first: 3, second: 2 }] }

  // In the order that they're written: a log's first section (0), on time (1), a change (1) to
  // satellite 2 (1 0100) that has both frequencies (001), no more changes (0), no reference (0), a
  // range with the code 6 (1100000 011), and an offset with the code 1 (1000000 1). The size, 4,
  // needs its parity bit.
  frame_bytes: List<u8> = [
    0, 0, 0, 0, 'R', 'L', '3', 10, 0x84, 0b0010_1110, 0b0110_0100, 0b1110_0000, 0b0100_0000,
  ]
  expect encode([epoch], 10) == frame_bytes + crc.crc32c(0, frame_bytes).le_bytes()

  // Version 2 had no bit for the section.
  old_bytes: List<u8> = [
    0, 0, 0, 0, 'R', 'L', 2, 10, 0x84, 0b0001_0111, 0b0011_0010, 0b0111_0000, 0b0010_0000,
  ]
  expect decode(old_bytes + u16.wrap(crc.crc32c(0, old_bytes)).le_bytes()) == [epoch]
}

// The two ends share their predictors, so a change to those keeps the round trip and its proof, and
// yet makes every saved log read back wrong. Such a change needs a new version in the header.
test "a log that was saved by the first release still reads back" {
  saved = concat([
    "00524c01e8072d0000002a184c5c18a30f2e9cb811487829e75eb94038095ed8b32d170827a17159f1e5",
    "02e124f0fa86c55c201c193a15018b446b29f022a2b514789139880bc408d15a0a04db5909c1c081a081",
    "e0a1200301d40889070009249080001a2606152432288a02a7ac061528469452026624054d102d550275",
    "f7064d140f25950025d9048987924a71360c1524324a00000018404bcc0229d309152846eb627a105f00",
    "8b3004456b0116cef507a587119e775c591a0b03c56b5b0258040b12a93d65fe050b14a3bd0001ee",
  ])

  expect decode(try codec.from_hex(saved)) == troubled_epochs()
}
