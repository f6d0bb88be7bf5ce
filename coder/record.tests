import rangelog
import ../tests/helpers/sea
import ../tests/helpers/skies { millisecond }
import ./frame

const interval = 1000

// A smooth range, with a ripple of a few units for noise.
fn range_at(satellite: u16, t: Int) -> Int {
  n = Int(satellite)
  21_000_000_000
    + n * 98_765_432
    + (n - 4) * 150_000 * t
    + (n - 3) * 11 * t * t
    + (t * t * n + t) % 7
}

fn epoch_at(t: Int, satellites: [u16]) -> Epoch {
  observations = satellites.map(satellite => {
    first = range_at(satellite, t)
    Observation { satellite, first, second: first + 4000 + 3 * t + t * t % 3 }
  })

  Epoch { time: t * interval, observations }
}

// Returns the epoch's record, having checked that it reads back and leaves a decoder in step.
fn Sky.code(edit self, epoch: Epoch) -> List<u8> {
  var decoder = copy self, writer = Writer(), decoded = Epoch { time: 0, observations: [] }
  @write(edit writer, epoch)
  expect decoder.read(Reader(writer.bytes()), edit decoded) is :whole and decoded == epoch
  expect decoder.tracks == @tracks
  copy writer.bytes()
}

const eight: [u16] = [1, 2, 3, 4, 5, 6, 7, 8]

// A sky that has seen epochs 0 to 59.
fn settled_sky(satellites: [u16]) -> Sky {
  var sky = Sky(interval)
  for t in 0..60 { _ = sky.code(epoch_at(t, satellites)) }
  sky
}

// The satellites whose range predictors are starting afresh.
fn Sky.restarted(self) -> List<u16> {
  @tracks.filter(track => not track.range.is_settled()).map(track => track.satellite)
}

test "any epochs read back" (interval_drawn: Interval, epochs: List<Epoch>) {
  var sky = Sky(interval_drawn)
  for drawn in epochs {
    var epoch = copy drawn
    epoch.observations.sort_by(observation => observation.satellite)
    epoch.observations.dedup_by(observation => observation.satellite)
    _ = sky.code(epoch)
  }
}

test "a steady range takes under a byte" {
  var sky = settled_sky(eight)
  for t in 60..90 { expect sky.code(epoch_at(t, eight)).size <= 12 }
}

test "a slip on the second frequency restarts only that offset" {
  var sky = settled_sky(eight), epoch = epoch_at(60, eight)
  epoch.observations[2].second = (try epoch.observations[2].second) + 244
  _ = sky.code(epoch)
  expect sky.restarted().is_empty()
  expect sky.tracks.all(track => track.offset.is_settled() == (track.satellite != 3))
}

test "a satellite that's back after a short gap carries on, and after a long one it's new" {
  gap = each(1, 4, 5, 50)
  var sky = settled_sky(eight), stranger = Sky(interval)
  for t in 60..60 + gap { _ = sky.code(epoch_at(t, eight[1..])) }
  expect sky.tracks.size == if gap <= 4 { 8 } else { 7 }
  _ = sky.code(epoch_at(60 + gap, eight))
  _ = stranger.code(epoch_at(60 + gap, eight))
  if gap <= 4 {
    expect sky.restarted().is_empty()
  } else {
    expect sky.tracks[0] == stranger.tracks[0]
  }
}

test "time with no epochs counts as a gap, and so does time that stands still or goes back" {
  t = each(61, 64, 65, 100_000, 59, 3)
  var sky = settled_sky(eight), stranger = Sky(interval)
  _ = sky.code(epoch_at(t, eight))
  _ = stranger.code(epoch_at(t, eight))
  if 60 <= t <= 64 {
    expect sky.restarted().is_empty()
  } else {
    expect sky.tracks == stranger.tracks
  }
}

test "a second frequency that's back after a long gap is new, though the first never left" {
  var sky = settled_sky(eight), stranger = Sky(interval)
  for t in 60..65 {
    var epoch = epoch_at(t, eight)
    epoch.observations[0].second = none
    _ = sky.code(epoch)
  }

  _ = sky.code(epoch_at(65, eight))
  _ = stranger.code(epoch_at(65, eight))
  expect sky.restarted().is_empty() and sky.tracks[0].offset == stranger.tracks[0].offset
}

test epochs_missed {
  0, 1000, 1000                                     => 0
  0, 500, 1000                                      => 0
  0, 1499, 1000                                     => 0
  0, 1500, 1000                                     => 1
  0, 5499, 1000                                     => 4
  0, 5500, 1000                                     => 5
  0, 499, 1000                                      => 5
  0, -1000, 1000                                    => 5
  Int.max_value(), Int.min_value(), 1               => 5
  Int.min_value(), Int.max_value(), Int.max_value() => 1
}

// Adds an amount to both ranges of each satellite.
fn moved(take epoch: Epoch, amount: fn(u16) -> Int) -> Epoch {
  for edit observation in epoch.observations {
    distance = amount(observation.satellite)
    observation.first = observation.first.map(range => range + distance)
    observation.second = observation.second.map(range => range + distance)
  }

  epoch
}

test "a slip restarts only that satellite, however few there are" {
  satellites = eight[..each(1, 2, 3, 8)]
  slip = each(5000, -5000, 1 << 50)
  for slipped in satellites {
    var sky = settled_sky(satellites)
    for t in 60..70 {
      _ = sky.code(moved(epoch_at(t, satellites), satellite => if satellite == slipped {
        slip
      } else {
        0
      }))

      expect sky.restarted() == if t < 62 { [slipped] } else { [] }
    }
  }
}

test "a slip that makes a noisy satellite the reference doesn't restart a quiet one" {
  slip_size = each(millisecond, -millisecond)
  var sky = Sky(interval)
  for t in 0..70 {
    noise = t * t * t % 5003
    slip = if t >= 60 { slip_size } else { 0 }
    _ = sky.code(moved(epoch_at(t, [1, 2, 3]), satellite => [slip, 0, noise][satellite - 1]))
    if t >= 60 {
      expect sky.restarted() == if t < 62 { [1] } else { [] }
    }
  }
}

test "while one of two satellites restarts, the other doesn't take the clock's wander for a slip" {
  var sky = Sky(interval)
  for t in 0..70 {
    wander = t * t * t * 7919 % 1009
    slip = if t >= 60 { millisecond } else { 0 }
    _ = sky.code(moved(epoch_at(t, [1, 2]), satellite => wander + [slip, 0][satellite - 1]))
    if t >= 2 {
      expect sky.restarted() == if 60 <= t < 62 { [1] } else { [] }
    }
  }
}

test "a slip that comes with a dropout doesn't restart the other of two satellites" {
  dropout = each(1, 4, 20)
  var sky = Sky(interval)
  for t in 0..90 {
    wander = t * t * t * 7919 % 1009
    slip = if t >= 60 { millisecond } else { 0 }
    seen: [u16] = if 60 <= t < 60 + dropout { [2] } else { [1, 2] }
    _ = sky.code(moved(epoch_at(t, seen), satellite => wander + [slip, 0][satellite - 1]))
    if t >= 2 { expect not sky.restarted().has(2) }
    if t == 60 + dropout { expect sky.restarted() == [1] }
  }
}

// A drawn passage, split at the epoch where a test puts its slip or its jump.
data Trial { sky: Sky, later: List<Epoch>, chosen: u16 }

fn trial(seed: Int, satellite_count: Int) -> Trial {
  epochs = sea.passage(seed, satellite_count)
  start = 3 + seed.floor_mod(45)
  var sky = Sky(sea.interval)
  for epoch in epochs[..start] { _ = sky.code(epoch) }
  chosen = sky.tracks[(seed / 45).floor_mod(satellite_count)].satellite
  Trial { sky, later: epochs[start..start + 12], chosen }
}

fn with_slip(epoch: Epoch, slipped: u16, size: Int) -> Epoch {
  moved(epoch, satellite => if satellite == slipped { size } else { 0 })
}

type SatelliteCount = Int where 2 <= it <= 12

test "at sea, a slip restarts its satellite, and its size leaves no trace in any other" (
  seed: Int,
  count: SatelliteCount,
  is_upward: Bool,
) {
  Trial { sky, later, chosen } = trial(seed, count)

  // A predictor that's starting afresh has no curve to slip from.
  if sky.restarted().has(chosen) { return }
  size = if is_upward { millisecond } else { -millisecond }
  var small = copy sky, large = copy sky
  for t, epoch in later {
    _ = small.code(with_slip(epoch, chosen, size))
    _ = large.code(with_slip(epoch, chosen, size * 1_000_000))
    if t < 2 { expect small.restarted().has(chosen) }
    expect small.tracks.filter(track => track.satellite != chosen)
      == large.tracks.filter(track => track.satellite != chosen)
  }
}

test "in 2,500 passages, a slip restarts another satellite only once" {
  set_time_limit(120s)
  var strays = List<(Int, Int)>()
  for count in [2, 3, 4, 5, 8] {
    for seed in 0..500 {
      Trial { sky, later, chosen } = trial(seed, count)
      var calm = copy sky, slipped = copy sky
      for epoch in later {
        _ = calm.code(epoch)
        _ = slipped.code(with_slip(epoch, chosen, millisecond))
        if slipped.restarted().any(other => other != chosen and not calm.restarted().has(other)) {
          strays.push_unique((count, seed))
        }
      }
    }
  }

  // This is the rare false slip that README.md allows. The slip comes in the fourth epoch,
  // and a satellite that hasn't yet learned the swell takes that for a slip of its own.
  expect strays == [(8, 405)]
}

test "in 2,500 passages, a slip with a dropout doesn't restart the other of two satellites" {
  set_time_limit(120s)
  for dropout in [1, 2, 4, 5, 8] {
    for seed in 0..500 {
      Trial { sky, later, chosen } = trial(seed, 2)
      var slipped = copy sky
      for t, whole in later {
        var epoch = with_slip(whole, chosen, millisecond)
        if t < dropout { epoch.observations.retain(seen => seen.satellite != chosen) }
        _ = slipped.code(epoch)
        expect slipped.restarted().all(satellite => satellite == chosen)
      }
    }
  }
}

test "a slip is told from a clock jump in the same epoch" {
  var sky = settled_sky(eight)
  _ = sky.code(moved(epoch_at(60, eight), satellite => if satellite == 5 {
    0
  } else {
    millisecond
  }))

  expect sky.restarted() == [5]
}

test "a clock jump costs a few bytes in one record, and doesn't come back in later ones" {
  satellites = List.filled_by(each(3, 8, 40), i => u16(i))
  jump = each(millisecond, -millisecond, 30_000)
  var steady = settled_sky(satellites), jumped = copy steady
  for t in 60..70 {
    // One satellite is away when the clock jumps, and another has only just risen.
    seen = if t == 60 { satellites[1..] + [99] } else { satellites + [99] }
    steady_size = steady.code(epoch_at(t, seen)).size
    jumped_size = jumped.code(moved(epoch_at(t, seen), _ => jump)).size
    expect jumped_size <= steady_size + if t == 60 { 5 } else { 1 }
    expect jumped.restarted() == steady.restarted()
  }
}

type Dropout = Int where 0 <= it <= 4

test "at sea, a clock jump's size shows in one record, and only once there" (
  seed: Int,
  count: SatelliteCount,
  is_forward: Bool,
  dropout: Dropout,
) {
  Trial { sky, later, chosen } = trial(seed, count)
  size = if is_forward { millisecond } else { -millisecond }

  // A jump needs two satellites to show it, so one drops out only if it can be spared.
  away = if count - sky.restarted().size > 2 and not sky.restarted().has(chosen) {
    dropout
  } else {
    0
  }

  var small = copy sky, large = copy sky
  for t, whole in later {
    var epoch = copy whole
    if t < away { epoch.observations.retain(seen => seen.satellite != chosen) }
    small_record = small.code(moved(epoch, _ => size))
    large_record = large.code(moved(epoch, _ => size * (1 << 24)))
    if t == 0 {
      expect large_record.size == small_record.size + 3
    } else {
      expect large_record == small_record
    }
  }
}

// The clock jumps at the first of the epochs, and no later record shows how far.
fn check_jump_is_stored_once(sky: Sky, epochs: [Epoch]) {
  var small = copy sky, large = copy sky
  for t, epoch in epochs {
    small_record = small.code(moved(epoch, _ => millisecond))
    large_record = large.code(moved(epoch, _ => millisecond * (1 << 24)))
    if t > 0 { expect large_record == small_record }
  }
}

test "a clock jump is stored once, even just after noise has passed for two jumps" {
  // In this passage, the median error is large in each of the three epochs before the jump.
  Trial { sky, later, .. } = trial(720_894, 10)
  check_jump_is_stored_once(sky, later)
}

test "a clock jump is stored once, even while one of two satellites is starting afresh" {
  // In these passages, the swell passes for a slip one or two epochs before the jump.
  Trial { sky, later, .. } = trial(each(68_499, 52_384), 2)
  expect sky.restarted().size == 1
  check_jump_is_stored_once(sky, later)
}

type Age = Int where 1 <= it <= 2

test "at sea, a clock jump is stored once when all but one satellite have just risen" (
  seed: Int,
  count: SatelliteCount,
  age: Age,
) {
  epochs = sea.passage(seed, count)
  first = epochs[0].observations[seed.floor_mod(count)].satellite
  var sky = Sky(sea.interval)
  for t, whole in epochs[..3 + age] {
    var epoch = copy whole
    if t < 3 { epoch.observations.retain(seen => seen.satellite == first) }
    _ = sky.code(epoch)
  }

  check_jump_is_stored_once(sky, epochs[3 + age..15])
}

test "in 2,500 passages, a clock jump restarts no satellite, and costs five bytes on average" {
  set_time_limit(120s)
  for count in [2, 3, 4, 5, 8] {
    var cost = 0
    for seed in 0..500 {
      Trial { sky, later, .. } = trial(seed, count)
      var calm = copy sky, jumped = copy sky
      for epoch in later {
        cost += jumped.code(moved(epoch, _ => millisecond)).size - calm.code(epoch).size
        expect jumped.restarted().all(satellite => calm.restarted().has(satellite))
      }
    }

    expect cost <= 5 * 500
  }
}

test "a clock that jumps and comes straight back is two jumps" {
  var sky = settled_sky(eight)
  for t in 60..70 {
    size = sky.code(moved(epoch_at(t, eight), _ => if t == 60 { millisecond } else { 0 })).size
    expect size <= if t <= 61 { 17 } else { 12 }
  }
}

test "a clock jump is stored once while a change in the clock's rate is being absorbed" {
  start = each(60..68)
  var small = settled_sky(eight), large = copy small
  for t in 60..80 {
    epoch = moved(epoch_at(t, eight), _ => 500 * (t - 59))
    jump = if t >= start { millisecond } else { 0 }
    small_record = small.code(moved(epoch, _ => jump))
    large_record = large.code(moved(epoch, _ => jump * 1000))
    expect (large_record == small_record) == (t != start)
  }
}

test "the predictors absorb a change in the clock's rate, and a jump before they've settled" {
  is_early_jump = each(false, true)
  var sky = Sky(interval)
  for t in 0..100 {
    clock = if is_early_jump { Int(t >= 2) * millisecond } else { max(t - 60, 0) * 1_000_000 }
    size = sky.code(moved(epoch_at(t, eight), _ => clock)).size
    if t >= 2 { expect sky.restarted().is_empty() }
    if t >= 90 { expect size <= 12 }
  }
}

test "a noisy clock costs its noise once in each record" {
  var sky = Sky(interval)
  for t in 0..100 {
    size = sky.code(moved(epoch_at(t, eight), _ => t * t * t * 7919 % 100_003)).size
    if t >= 60 { expect size <= 14 }
  }
}

test "a record whose reference can't be one is refused" {
  // Satellite 1 has just gone, satellite 9 has just risen, and there's no tenth track.
  reference = each(0, 8, 9)
  var sky = settled_sky(eight), writer = Writer(), epoch = Epoch { time: 0, observations: [] }
  writer.put_rice(0, sky.time_spread.shift())
  changes = [Change { satellite: 1, signals: :absent }, Change { satellite: 9, signals: :first }]
  roster.write_changes(edit writer, changes)
  writer.put(u64(reference + 1), 4)
  for _ in 0..2 { writer.put(0xff_ffff_ffff, 40) }
  expect sky.read(Reader(writer.bytes()), edit epoch) is :wrong
  expect epoch.observations.is_empty()
}

test "a satellite that has set leaves nothing behind, however many come and go" {
  var sky = Sky(interval)
  for t in 0..500 {
    // Each satellite is up for six epochs, and then coasts for four.
    _ = sky.code(epoch_at(t, List.filled_by(6, i => u16(t + i))))
    expect sky.tracks.size <= 10
  }
}

// For each epoch, the satellites that are starting afresh once it's been coded.
fn restarts_in(epochs: [Epoch]) -> List<List<u16>> {
  var sky = Sky(interval)
  epochs.map(epoch => {
    _ = sky.code(epoch)
    sky.restarted()
  })
}

fn check_jump_is_cheap(epochs: [Epoch], second: Int, size: Int) {
  jumped = skies.with_jump(epochs, second, size)
  log = rangelog.encode(jumped, interval)
  expect rangelog.decode(log) == jumped
  expect log.size <= rangelog.encode(epochs, interval).size + 20
  expect restarts_in(jumped) == restarts_in(epochs)
}

test "a jump in a log's second or third epoch adds at most 20 bytes, and restarts nothing" {
  check_jump_is_cheap(skies.of(each(2, 8, 40)), each(1, 2), each(millisecond, -millisecond))
}

test "a jump just after a long gap adds at most 20 bytes, and restarts nothing" {
  var epochs = skies.of(each(2, 8, 40))
  epochs.remove_range(20, 30)
  check_jump_is_cheap(epochs, each(31, 32), each(millisecond, -millisecond))
}

// A drawn passage whose sky is new at epoch 20, because the log begins there or after a long gap.
// Some of the satellites may be found an epoch late, but never the first two.
fn fresh_start(
  seed: Int,
  count: Int,
  is_after_gap: Bool,
  is_staggered: Bool,
) -> (Sky, List<Epoch>) {
  epochs = sea.passage(seed, count)
  var sky = Sky(sea.interval), later = copy epochs[20..]
  if is_after_gap {
    for epoch in epochs[..15] { _ = sky.code(epoch) }
  }

  if is_staggered {
    later[0].observations.truncate(2 + seed.floor_mod(count - 1))
  }

  (sky, later)
}

test "at sea, a clock jump is stored once in the second or third epoch after any start" (
  seed: Int,
  count: SatelliteCount,
  age: Age,
  is_after_gap: Bool,
  is_staggered: Bool,
) {
  (start, epochs) = fresh_start(seed, count, is_after_gap, is_staggered)
  var sky = copy start
  for epoch in epochs[..age] { _ = sky.code(epoch) }
  check_jump_is_stored_once(sky, epochs[age..12])
}

test "an early jump is stored once, even if one satellite slips with it" {
  age = each(1, 2)
  var sky = Sky(interval)
  for t in 0..age { _ = sky.code(epoch_at(t, eight)) }
  slipped = eight[each(0..8)]
  later = List.filled_by(10, t => with_slip(epoch_at(age + t, eight), slipped, -millisecond / 3))
  check_jump_is_stored_once(sky, later)
}

test "a fast drift that passed for a jump is taken back, so it doesn't hide a real one" {
  drifting = List.filled_by(12, t => moved(epoch_at(t, eight), _ => 20_000_000 * t))
  var sky = Sky(interval)
  for epoch in drifting[..2] { _ = sky.code(epoch) }
  check_jump_is_stored_once(sky, drifting[2..])
  for epoch in drifting[2..4] { _ = sky.code(moved(epoch, _ => millisecond)) }
  expect sky.code(moved(drifting[4], _ => millisecond)).size <= 16
}

test "a satellite that's hidden during an early jump carries on" {
  var sky = settled_sky([1])
  for t in 60..70 {
    seen = if t < 63 { eight[1..] } else { eight }
    _ = sky.code(moved(epoch_at(t, seen), _ => if t >= 61 { millisecond } else { 0 }))
    expect not sky.restarted().has(1)
  }
}

test "in 2,000 passages, an early jump costs under four bytes on average, and seldom restarts any" {
  set_time_limit(120s)
  var cost = 0, strays = 0
  for count in [2, 3, 4, 8] {
    for seed in 0..500 {
      (sky, epochs) = fresh_start(seed, count, is_after_gap: seed % 4 < 2, is_staggered: false)
      var calm = copy sky, jumped = copy sky, has_stray = false
      for t, epoch in epochs[..24] {
        jump = if t > seed % 2 { millisecond } else { 0 }
        cost += jumped.code(moved(epoch, _ => jump)).size - calm.code(epoch).size
        if jumped.restarted().any(other => not calm.restarted().has(other)) { has_stray = true }
      }

      strays += Int(has_stray)
    }
  }

  // Those are false slips, in satellites whose first codes were too small to show them the swell.
  expect strays == 5
  expect cost <= 4 * 2000
}

test "jamming never restarts the satellites that it didn't touch" {
  count = each(1..=7)
  epochs = skies.jammed(skies.of(8), count)
  for restarted in restarts_in(epochs)[2..] {
    expect restarted.all(satellite => Int(satellite) <= count)
  }
}

test "a jump as jamming begins or ends adds at most 20 bytes, and restarts nothing" {
  check_jump_is_cheap(
    skies.jammed(skies.of(8), each(1..=8)),
    each(30, 40),
    each(millisecond, -millisecond),
  )
}

// The chosen satellites have no first range in epochs 20 to 29, and all second ranges are ahead by
// `bias`. The chosen ones are also hidden for `dropout` epochs before each change.
fn jammed_passage(seed: Int, count: Int, chosen: u16, bias: Int, dropout: Int) -> List<Epoch> {
  var epochs = sea.passage(seed, count)
  for t, edit epoch in epochs {
    for edit seen in epoch.observations {
      seen.second = seen.second.map(range => range + bias)
      if is_jammed(seen.satellite, chosen) and 20 <= t < 30 { seen.first = none }
    }

    if 10 <= t < 30 and t % 10 >= 10 - dropout {
      epoch.observations.retain(seen => not is_jammed(seen.satellite, chosen))
    }
  }

  epochs
}

// There's a bit for each of a passage's satellites, which are numbered in threes.
fn is_jammed(satellite: u16, chosen: u16) -> Bool { (chosen >> Int(satellite / 3)) % 2 == 1 }

test "at sea, the step between a jammed satellite's frequencies leaves no trace in any other" (
  seed: Int,
  count: SatelliteCount,
  chosen: u16,
  bias: i32,
  dropout: Dropout,
) {
  var near = Sky(sea.interval), far = Sky(sea.interval)
  biased = jammed_passage(seed, count, chosen, Int(bias), dropout)
  for t, epoch in jammed_passage(seed, count, chosen, 0, dropout)[..40] {
    _ = near.code(epoch)
    _ = far.code(biased[t])
    for at, track in near.tracks {
      if not is_jammed(track.satellite, chosen) { expect far.tracks[at].range == track.range }
    }
  }
}

test "at sea, a clock jump is stored once as jamming begins or ends, whichever satellites it hits" (
  seed: Int,
  count: SatelliteCount,
  chosen: u16,
  bias: i32,
) {
  start = each(20, 30)
  var epochs = jammed_passage(seed, count, chosen, Int(bias), 0), sky = Sky(sea.interval)

  // A satellite that has no second frequency is lost while it's jammed, and then is stored whole.
  dual = epochs[0].observations.filter(seen => seen.second is not none).map(seen => seen.satellite)
  if dual.size < 2 { return }
  for edit epoch in epochs { epoch.observations.retain(seen => dual.has(seen.satellite)) }
  for epoch in epochs[..start] { _ = sky.code(epoch) }
  var small = copy sky, large = copy sky
  expect large.code(moved(epochs[start], _ => millisecond * (1 << 24))).size
    == small.code(moved(epochs[start], _ => millisecond)).size + 3
  check_jump_is_stored_once(sky, epochs[start..start + 15])
}

test "a small jump as jamming begins or ends restarts no other, however far apart the frequencies" {
  var epochs = skies.jammed(skies.of(8), 7)
  for edit epoch in epochs {
    for edit seen in epoch.observations {
      seen.second = seen.second.map(range => range + millisecond)
    }
  }

  check_jump_is_cheap(epochs, each(30, 40), 1000)
}

test "a satellite that's hidden as all the others are jammed carries on, even through a jump" {
  start = each(30, 40)
  var epochs = skies.with_jump(skies.jammed(skies.of(8), 7), start, each(0, millisecond))
  for edit epoch in epochs[start..start + each(1..=4)] { _ = epoch.observations.pop() }
  for restarted in restarts_in(epochs)[2..] { expect not restarted.has(8) }
}

test "a jump in the second or third epoch is stored once, though jamming begins with it" {
  age = each(1, 2)
  epochs = skies.jammed(skies.of(8), each(1..=8))
  var sky = Sky(interval)
  for epoch in epochs[30 - age..30] { _ = sky.code(epoch) }
  check_jump_is_stored_once(sky, epochs[30..])
}

// The same as `restarts_in`, for a log in sections that are each read by a new sky.
fn restarts_in_sections(epochs: [Epoch], length: Int) -> List<List<u16>> {
  var encoder = rangelog.Encoder(interval, length), sky = Sky(1), link: frame.Link? = none
  epochs.map(epoch => {
    var bytes = List<u8>(), decoded = Epoch { time: 0, observations: [] }
    encoder.write(epoch, edit bytes)
    :whole(found) = frame.parse(bytes, link) else panic("the frame is whole")
    link = found.check()

    var reader = Reader(found.record)
    if found.interval is not none {
      sky = Sky(1)
      expect sky.read_preface(edit reader, :v3, interval) is not :impossible
    }

    expect sky.read(reader, edit decoded) is :whole and decoded == epoch
    sky.restarted()
  })
}

test "a small jump near a section's start adds at most 20 bytes, and restarts nothing" {
  (steady, length) = (skies.of(40), each(1, 20))
  jumped = skies.with_jump(steady, each(19..=22), 100_000)
  expect rangelog.encode(jumped, interval, length).size
    <= rangelog.encode(steady, interval, length).size + 20
  expect restarts_in_sections(jumped, length)[2..].all(restarted => restarted.is_empty())
}

test "a jump that makes every range wider adds nothing to the sections after it" {
  second = each(1, 2, 21)
  sizes = [millisecond, millisecond << 24].map(size => {
    rangelog.encode(skies.with_jump(skies.of(40), second, size), interval, section_length: 1).size
  })

  expect sizes[1] == sizes[0] + 3
}

test "a slip near a section's start restarts that satellite alone, in that epoch" {
  start = each(19..=22)
  var epochs = skies.of(8)
  for edit epoch in epochs[start..] { epoch = with_slip(epoch, 5, 1_000_000) }
  restarts = restarts_in_sections(epochs, 20)
  for t in 2..60 {
    expect restarts[t] == if start <= t < start + 2 { [5] } else { [] }
  }
}

test "a gap across a section's start keeps a history if it's short, and not if it's long" {
  left = each(17, 18)
  var epochs = skies.of(8)
  for edit epoch in epochs[left..22] { epoch.observations.retain(seen => seen.satellite != 3) }
  expect restarts_in_sections(epochs, 20)[22] == if left == 17 { [3] } else { [] }
}

type ShortSection = Int where 1 <= it <= 30

test "at sea, sections change no restarts, through jamming and a jump at any time" (
  seed: Int,
  count: SatelliteCount,
  chosen: u16,
  dropout: Dropout,
  length: ShortSection,
) {
  jammed = jammed_passage(seed, count, chosen, 0, dropout)
  epochs = skies.with_jump(jammed, seed.floor_mod(32), millisecond)
  expect restarts_in_sections(epochs, length) == restarts_in(epochs)
}
