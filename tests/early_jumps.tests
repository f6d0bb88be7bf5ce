// A clock jump is stored once, even if it comes when too few satellites have settled to measure it.
import rangelog { Epoch }
import ../coder/record { Sky }
import ./helpers/coding {
  Trial, check_jump_is_cheap, check_jump_is_stored_once, code, restarting, settled_sky, trial,
}
import ./helpers/sea { SatelliteCount }
import ./helpers/skies { eight, epoch_at, interval, millisecond, moved, with_slip }

// How many epochs a satellite has been tracked for, if that's too few to settle it.
type Age = Int where 1 <= it <= 2

// A drawn passage whose sky is new at epoch 20, because the log begins there or after a long gap.
// Some of the satellites may be found an epoch late, but never the first two.
fn fresh_start(
  seed: Int,
  count: Int,
  is_after_gap: Bool,
  is_staggered: Bool,
) -> (Sky, List<Epoch>) {
  epochs = sea.passage(seed, count)
  var sky = Sky(sea.interval), later = copy epochs[20..]
  if is_after_gap {
    for epoch in epochs[..15] { _ = code(edit sky, epoch) }
  }

  if is_staggered {
    later[0].observations.truncate(2 + seed.floor_mod(count - 1))
  }

  (sky, later)
}

test "a jump in a log's second or third epoch adds at most 20 bytes, and restarts nothing" {
  check_jump_is_cheap(skies.of(each(2, 8, 40)), each(1, 2), each(millisecond, -millisecond))
}

test "a jump just after a long gap adds at most 20 bytes, and restarts nothing" {
  var epochs = skies.of(each(2, 8, 40))
  epochs.remove_range(20, 30)
  check_jump_is_cheap(epochs, each(31, 32), each(millisecond, -millisecond))
}

test "an early jump is stored once, even if one satellite slips with it" {
  age = each(1, 2)
  var sky = Sky(interval)
  for t in 0..age { _ = code(edit sky, epoch_at(t, eight)) }
  slipped = eight[each(0..8)]
  later = List.filled_by(10, t => with_slip(epoch_at(age + t, eight), slipped, -millisecond / 3))
  check_jump_is_stored_once(sky, later)
}

test "a fast drift that passed for a jump is taken back, so it doesn't hide a real one" {
  drifting = List.filled_by(12, t => moved(epoch_at(t, eight), _ => 20_000_000 * t))
  var sky = Sky(interval)
  for epoch in drifting[..2] { _ = code(edit sky, epoch) }
  check_jump_is_stored_once(sky, drifting[2..])
  for epoch in drifting[2..4] { _ = code(edit sky, moved(epoch, _ => millisecond)) }
  expect code(edit sky, moved(drifting[4], _ => millisecond)).size <= 16
}

test "a satellite that's hidden during an early jump carries on" {
  var sky = settled_sky([1])
  for t in 60..70 {
    seen = if t < 63 { eight[1..] } else { eight }
    _ = code(edit sky, moved(epoch_at(t, seen), _ => if t >= 61 { millisecond } else { 0 }))
    expect not restarting(sky).has(1)
  }
}

test "a clock jump is stored once, even while one of two satellites is starting afresh" {
  // In these passages, the swell passes for a slip one or two epochs before the jump.
  Trial { sky, later, .. } = trial(each(68_499, 52_384), 2)
  expect restarting(sky).size == 1
  check_jump_is_stored_once(sky, later)
}

test "at sea, a clock jump is stored once when all but one satellite have just risen" (
  seed: Int,
  count: SatelliteCount,
  age: Age,
) {
  epochs = sea.passage(seed, count)
  first = epochs[0].observations[seed.floor_mod(count)].satellite
  var sky = Sky(sea.interval)
  for t, whole in epochs[..3 + age] {
    var epoch = copy whole
    if t < 3 { epoch.observations.retain(seen => seen.satellite == first) }
    _ = code(edit sky, epoch)
  }

  check_jump_is_stored_once(sky, epochs[3 + age..15])
}

test "at sea, a clock jump is stored once in the second or third epoch after any start" (
  seed: Int,
  count: SatelliteCount,
  age: Age,
  is_after_gap: Bool,
  is_staggered: Bool,
) {
  (start, epochs) = fresh_start(seed, count, is_after_gap, is_staggered)
  var sky = copy start
  for epoch in epochs[..age] { _ = code(edit sky, epoch) }
  check_jump_is_stored_once(sky, epochs[age..12])
}

test "in 2,000 passages, an early jump costs under four bytes on average, and seldom restarts any" {
  set_time_limit(120s)
  var cost = 0, strays = 0
  for count in [2, 3, 4, 8] {
    for seed in 0..500 {
      (sky, epochs) = fresh_start(seed, count, is_after_gap: seed % 4 < 2, is_staggered: false)
      var calm = copy sky, jumped = copy sky, has_stray = false
      for t, epoch in epochs[..24] {
        jump = if t > seed % 2 { millisecond } else { 0 }
        cost += code(edit jumped, moved(epoch, _ => jump)).size - code(edit calm, epoch).size
        if restarting(jumped).any(other => not restarting(calm).has(other)) { has_stray = true }
      }

      strays += Int(has_stray)
    }
  }

  // Those are false slips, in satellites whose first codes were too small to show them the swell.
  expect strays == 5
  expect cost <= 4 * 2000
}
