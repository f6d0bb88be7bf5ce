// A slip on one satellite restarts only that satellite's predictor.
import ../coder/record { Sky }
import ./helpers/coding { Trial, code, restarting, settled_sky, trial }
import ./helpers/sea { SatelliteCount }
import ./helpers/skies { eight, epoch_at, interval, millisecond, moved, with_slip }

test "a slip restarts only that satellite, however few there are" {
  satellites = eight[..each(1, 2, 3, 8)]
  slip = each(5000, -5000, 1 << 50)
  for slipped in satellites {
    var sky = settled_sky(satellites)
    for t in 60..70 {
      _ = code(edit sky, with_slip(epoch_at(t, satellites), slipped, slip))
      expect restarting(sky) == if t < 62 { [slipped] } else { [] }
    }
  }
}

test "a slip on the second frequency restarts only that offset" {
  var sky = settled_sky(eight), epoch = epoch_at(60, eight)
  epoch.observations[2].second = (try epoch.observations[2].second) + 244
  _ = code(edit sky, epoch)
  expect restarting(sky).is_empty()
  expect sky.tracks.all(track => track.offset.is_settled() == (track.satellite != 3))
}

test "a slip that makes a noisy satellite the reference doesn't restart a quiet one" {
  slip_size = each(millisecond, -millisecond)
  var sky = Sky(interval)
  for t in 0..70 {
    noise = t * t * t % 5003
    slip = if t >= 60 { slip_size } else { 0 }
    _ = code(edit sky, moved(epoch_at(t, [1, 2, 3]), satellite => [slip, 0, noise][satellite - 1]))
    if t >= 60 {
      expect restarting(sky) == if t < 62 { [1] } else { [] }
    }
  }
}

test "while one of two satellites restarts, the other doesn't take the clock's wander for a slip" {
  var sky = Sky(interval)
  for t in 0..70 {
    wander = t * t * t * 7919 % 1009
    slip = if t >= 60 { millisecond } else { 0 }
    _ = code(edit sky, moved(epoch_at(t, [1, 2]), satellite => wander + [slip, 0][satellite - 1]))
    if t >= 2 {
      expect restarting(sky) == if 60 <= t < 62 { [1] } else { [] }
    }
  }
}

test "a slip that comes with a dropout doesn't restart the other of two satellites" {
  dropout = each(1, 4, 20)
  var sky = Sky(interval)
  for t in 0..90 {
    wander = t * t * t * 7919 % 1009
    slip = if t >= 60 { millisecond } else { 0 }
    seen: [u16] = if 60 <= t < 60 + dropout { [2] } else { [1, 2] }
    _ = code(edit sky, moved(epoch_at(t, seen), satellite => wander + [slip, 0][satellite - 1]))
    if t >= 2 { expect not restarting(sky).has(2) }
    if t == 60 + dropout { expect restarting(sky) == [1] }
  }
}

test "a slip is told from a clock jump in the same epoch" {
  var sky = settled_sky(eight)
  _ = code(edit sky, moved(epoch_at(60, eight), satellite => if satellite == 5 {
    0
  } else {
    millisecond
  }))

  expect restarting(sky) == [5]
}

test "at sea, a slip restarts its satellite, and its size leaves no trace in any other" (
  seed: Int,
  count: SatelliteCount,
  is_upward: Bool,
) {
  Trial { sky, later, chosen } = trial(seed, count)

  // A predictor that's starting afresh has no curve to slip from.
  if restarting(sky).has(chosen) { return }
  size = if is_upward { millisecond } else { -millisecond }
  var small = copy sky, large = copy sky
  for t, epoch in later {
    _ = code(edit small, with_slip(epoch, chosen, size))
    _ = code(edit large, with_slip(epoch, chosen, size * 1_000_000))
    if t < 2 { expect restarting(small).has(chosen) }
    expect small.tracks.filter(track => track.satellite != chosen)
      == large.tracks.filter(track => track.satellite != chosen)
  }
}

test "in 2,500 passages, a slip restarts another satellite only once" {
  set_time_limit(120s)
  var strays = List<(Int, Int)>()
  for count in [2, 3, 4, 5, 8] {
    for seed in 0..500 {
      Trial { sky, later, chosen } = trial(seed, count)
      var calm = copy sky, slipped = copy sky
      for epoch in later {
        _ = code(edit calm, epoch)
        _ = code(edit slipped, with_slip(epoch, chosen, millisecond))
        if restarting(slipped).any(other => other != chosen and not restarting(calm).has(other)) {
          strays.push_unique((count, seed))
        }
      }
    }
  }

  // This is the rare false slip that README.md allows. The slip comes in the fourth epoch,
  // and a satellite that hasn't yet learned the swell takes that for a slip of its own.
  expect strays == [(8, 405)]
}

test "in 2,500 passages, a slip with a dropout doesn't restart the other of two satellites" {
  set_time_limit(120s)
  for dropout in [1, 2, 4, 5, 8] {
    for seed in 0..500 {
      Trial { sky, later, chosen } = trial(seed, 2)
      var slipped = copy sky
      for t, whole in later {
        var epoch = with_slip(whole, chosen, millisecond)
        if t < dropout { epoch.observations.retain(seen => seen.satellite != chosen) }
        _ = code(edit slipped, epoch)
        expect restarting(slipped).all(satellite => satellite == chosen)
      }
    }
  }
}
