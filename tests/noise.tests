// How long noise can hold up a live reader, whose stream hasn't ended.
import random { Rng }
import rangelog { Epoch, Observation }
import ./helpers/logs { Written, long_log, short_log }
import ./helpers/readers {
  Heard, damaged, given, heard, heard_in_pieces, lost, repeated, salvaged, salvaged_in_pieces,
}
import ./helpers/sea
import ./helpers/skies
import ./plain

// As a size, this claims almost 2 MB.
const noise: [u8] = [0xc0, 0xc0, 0xc0, 0x87]

test "noise between two records doesn't silence either reader" {
  log = long_log()
  file = concat([log.bytes[..791], noise, log.bytes[791..]])
  before = given(log.epochs[..100]) + lost(791, 1995)
  expect salvaged(file[..5000], has_ended: false) == before + given(log.epochs[300..732])
  expect heard(file[..5000], has_ended: false) == damaged(log.epochs[..100], 791)
  expect salvaged(file) == before + given(log.epochs[300..])
}

test "both readers report noise with the very byte that brings the first inspection" {
  log = long_log()
  (file, before) = (concat([log.bytes[..791], noise, log.bytes[791..]]), log.epochs[..100])
  expect heard(file[..2838], has_ended: false) == Heard { epochs: before }
  expect salvaged(file[..2838], has_ended: false) == given(before)
  expect heard(file[..2839], has_ended: false) == damaged(before, 791)
  expect salvaged(file[..2839], has_ended: false)
    == given(before) + lost(791, 1995) + given(log.epochs[300..406])
}

test "noise in a section's first record doesn't silence either reader" {
  log = long_log()
  file = concat([log.bytes[..2000], noise, log.bytes[2000..]])
  expect salvaged(file[..6200], has_ended: false)
    == given(log.epochs[..300]) + lost(1991, 3999) + given(log.epochs[600..900])
  expect heard(file[..6200], has_ended: false) == damaged(log.epochs[..300], 1991)
}

test "noise in a repeat doesn't silence salvage" {
  log = long_log()
  file = concat([log.bytes[..3995], log.bytes[1991..2795], noise, log.bytes[2795..]])
  expect salvaged(file[..9000], has_ended: false)
    == given(log.epochs[..600])
      + repeated(3995, 4799)
      + lost(4799, 6003)
      + given(log.epochs[600..1031])
}

const longest_wait = 4096

// Follows the spoiled bytes with just enough good ones, and checks that neither reader is behind.
fn check_has_caught_up(spoiled: [u8], rest: [u8], log: Written, piece_size: Int) {
  var file = spoiled + rest
  while file.size < spoiled.size + longest_wait { file.extend(log.bytes) }
  file.truncate(spoiled.size + longest_wait)

  // Only the report of the stream's last bytes has to wait for its end.
  var expected = rangelog.salvage(file)
  if expected.last() is some(:loss(_) | :incomplete(_)) { _ = expected.pop() }
  damage = heard_in_pieces(file, piece_size, has_ended: false).damage
  expect damage is some(:bad_header(_) | :corrupt(_))
  for size in [piece_size, file.size] {
    expect salvaged_in_pieces(file, size, has_ended: false) == expected
  }
}

// Random bytes, which may begin with a large size, and may end in runs as a stuck line's would.
fn drawn_noise(version: Int, edit rng: Rng) -> List<u8> {
  var bytes = List<u8>()
  if rng.chance(0.8) {
    plain.put_number(edit bytes, rng.between(longest_wait, 1 << 21), version)
  }

  bytes += List.filled_by(if rng.chance(0.5) { 4 } else { 16 }, _ => u8.wrap(rng.next()))
  for _ in 0..rng.below(3) { bytes.grow_by(rng.below(3000), u8.wrap(rng.next())) }
  bytes
}

// The seeds are fixed, since the checks are allowed to miss one damaged record in 65,536.
test "with up to 40 satellites, noise holds nothing up for over 4,096 bytes, wherever it falls" {
  set_time_limit(120s)
  (version, count) = (each(1, 2, 3), each(0, 1, 11, 40))
  var rng = random.new(count)
  log = logs.write(sea.passage(version, count)[..9], sea.interval, 3, version: version)
  for offset in log.offsets[..log.epochs.size] {
    // A header and a size are within the first 12 bytes.
    for step in 0..16 {
      at = min(offset + if step < 12 { step } else { rng.below(1000) }, log.bytes.size - 1)
      for _ in 0..4 {
        burst = drawn_noise(version, edit rng)
        resume = if rng.chance(0.5) { at } else { min(at + burst.size, log.bytes.size) }
        check_has_caught_up(log.bytes[..at] + burst, log.bytes[resume..], log, 1 + rng.below(50))
      }
    }
  }
}

test "a large size and then a line that's stuck at any byte hold nothing up for over 4,096 bytes" {
  set_time_limit(120s)
  log = short_log()
  for byte in 0..256 {
    for (length, zeros) in [(1, 0), (500, 0), (2900, 0), (2900, 1300), (2900, 4000)] {
      burst = concat([noise, List.filled(length, u8(byte)), List.filled(zeros, u8(0))])
      check_has_caught_up(log.records(0, 25) + burst, log.records(25, 60), log, 100)
    }
  }
}

// Forty satellites whose ranges turn wild, or else forty new ones in every second epoch.
fn costly_sky(has_turnover: Bool) -> List<Epoch> {
  var rng = random.new(1)
  List.filled_by(12, t => {
    observations = List.filled_by(40, i => {
      satellite = u16(1600 * i + if has_turnover { t / 2 } else { 0 })
      if t < 8 or has_turnover { return Observation { satellite, first: 0, second: 0 } }
      Observation { satellite, first: Int.wrap(rng.next()), second: Int.wrap(rng.next()) }
    })

    Epoch { time: 10 * t, observations }
  })
}

test "a false size on the longest records that 40 satellites make is reported within 4,096 bytes" {
  version = each(1, 2, 3)
  log = logs.write(costly_sky(each(false, true)), 10, each(1, 300), version: version)
  for at, offset in log.offsets[..log.epochs.size] {
    file = log.with_false_size(at, 1_000_000) + List.filled(longest_wait, u8(255))
    expect heard(file[..offset + longest_wait], has_ended: false)
      == damaged(log.epochs[..at], offset)
  }
}

test "a larger record with a false size is reported at the next inspection, whatever the pieces" {
  log = logs.write(skies.of(1100, length: 2), skies.interval, 300)
  (at, wait) = each((0, 16_384), (1, 6144))
  (end, piece_size) = (log.offsets[at] + wait, each(1, 1000, 100_000))
  file = log.with_false_size(at, 1_000_000) + List.filled(wait, u8(255))
  expect heard_in_pieces(file[..end - 1], piece_size, has_ended: false).damage is none
  expect heard_in_pieces(file[..end], piece_size, has_ended: false)
    == damaged(log.epochs[..at], log.offsets[at])
}
