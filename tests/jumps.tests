// A clock jump that all the satellites share is stored once, and the clock's other errors cost
// little. Jumps that come while satellites are starting afresh are in early_jumps.tests.
import ../coder/record { Sky }
import ./helpers/coding { Trial, check_jump_is_stored_once, code, restarting, settled_sky, trial }
import ./helpers/sea { Dropout, SatelliteCount }
import ./helpers/skies { eight, epoch_at, interval, millisecond, moved }

// The clock is off by this much in each epoch, and the records soon shrink to their usual size.
fn check_clock_is_followed(clock_at: fn(Int) -> Int) {
  var sky = Sky(interval)
  for t in 0..100 {
    size = code(edit sky, moved(epoch_at(t, eight), _ => clock_at(t))).size
    if t >= 2 { expect restarting(sky).is_empty() }
    if t >= 90 { expect size <= 12 }
  }
}

test "a clock jump costs a few bytes in one record, and doesn't come back in later ones" {
  satellites = List.filled_by(each(3, 8, 40), i => u16(i))
  jump = each(millisecond, -millisecond, 30_000)
  var steady = settled_sky(satellites), jumped = copy steady
  for t in 60..70 {
    // One satellite is away when the clock jumps, and another has only just risen.
    seen = if t == 60 { satellites[1..] + [99] } else { satellites + [99] }
    steady_size = code(edit steady, epoch_at(t, seen)).size
    jumped_size = code(edit jumped, moved(epoch_at(t, seen), _ => jump)).size
    expect jumped_size <= steady_size + if t == 60 { 5 } else { 1 }
    expect restarting(jumped) == restarting(steady)
  }
}

test "a clock that jumps and comes straight back is two jumps" {
  var sky = settled_sky(eight)
  for t in 60..70 {
    size =
      code(edit sky, moved(epoch_at(t, eight), _ => if t == 60 { millisecond } else { 0 })).size
    expect size <= if t <= 61 { 17 } else { 12 }
  }
}

test "a clock jump is stored once while a change in the clock's rate is being absorbed" {
  start = each(60..68)
  var small = settled_sky(eight), large = copy small
  for t in 60..80 {
    epoch = moved(epoch_at(t, eight), _ => 500 * (t - 59))
    jump = if t >= start { millisecond } else { 0 }
    small_record = code(edit small, moved(epoch, _ => jump))
    large_record = code(edit large, moved(epoch, _ => jump * 1000))
    expect (large_record == small_record) == (t != start)
  }
}

test "the predictors absorb a change in the clock's rate" {
  check_clock_is_followed(t => max(t - 60, 0) * 1_000_000)
}

test "a jump before the predictors have settled restarts nothing, and leaves later records small" {
  check_clock_is_followed(t => Int(t >= 2) * millisecond)
}

test "a noisy clock costs its noise once in each record" {
  var sky = Sky(interval)
  for t in 0..100 {
    size = code(edit sky, moved(epoch_at(t, eight), _ => t * t * t * 7919 % 100_003)).size
    if t >= 60 { expect size <= 14 }
  }
}

test "at sea, a clock jump's size shows in one record, and only once there" (
  seed: Int,
  count: SatelliteCount,
  is_forward: Bool,
  dropout: Dropout,
) {
  Trial { sky, later, chosen } = trial(seed, count)
  size = if is_forward { millisecond } else { -millisecond }

  // A jump needs two satellites to show it, so one drops out only if it can be spared.
  away = if count - restarting(sky).size > 2 and not restarting(sky).has(chosen) {
    dropout
  } else {
    0
  }

  var small = copy sky, large = copy sky
  for t, whole in later {
    var epoch = copy whole
    if t < away { epoch.observations.retain(seen => seen.satellite != chosen) }
    small_record = code(edit small, moved(epoch, _ => size))
    large_record = code(edit large, moved(epoch, _ => size * (1 << 24)))
    if t == 0 {
      expect large_record.size == small_record.size + 3
    } else {
      expect large_record == small_record
    }
  }
}

test "a clock jump is stored once, even just after noise has passed for two jumps" {
  // In this passage, the median error is large in each of the three epochs before the jump.
  Trial { sky, later, .. } = trial(720_894, 10)
  check_jump_is_stored_once(sky, later)
}

test "in 2,500 passages, a clock jump restarts no satellite, and costs five bytes on average" {
  set_time_limit(120s)
  for count in [2, 3, 4, 5, 8] {
    var cost = 0
    for seed in 0..500 {
      Trial { sky, later, .. } = trial(seed, count)
      var calm = copy sky, jumped = copy sky
      for epoch in later {
        cost += code(edit jumped, moved(epoch, _ => millisecond)).size - code(edit calm, epoch).size
        expect restarting(jumped).all(satellite => restarting(calm).has(satellite))
      }
    }

    expect cost <= 5 * 500
  }
}
