// Satellites that lose or regain their first frequency restart no other, and hide no clock jump.
import ../coder/record { Sky }
import ./helpers/coding { check_jump_is_cheap, check_jump_is_stored_once, code, restarts_in }
import ./helpers/sea { Dropout, SatelliteCount, is_jammed, jammed_passage }
import ./helpers/skies { interval, millisecond, moved }

test "jamming never restarts the satellites that it didn't touch" {
  count = each(1..=7)
  epochs = skies.jammed(skies.of(8), count)
  for restarted in restarts_in(epochs)[2..] {
    expect restarted.all(satellite => Int(satellite) <= count)
  }
}

test "a jump as jamming begins or ends adds at most 20 bytes, and restarts nothing" {
  check_jump_is_cheap(
    skies.jammed(skies.of(8), each(1..=8)),
    each(30, 40),
    each(millisecond, -millisecond),
  )
}

test "a small jump as jamming begins or ends restarts no other, however far apart the frequencies" {
  var epochs = skies.jammed(skies.of(8), 7)
  for edit epoch in epochs {
    for edit seen in epoch.observations {
      seen.second = seen.second.map(range => range + millisecond)
    }
  }

  check_jump_is_cheap(epochs, each(30, 40), 1000)
}

test "a satellite that's hidden as all the others are jammed carries on, even through a jump" {
  start = each(30, 40)
  var epochs = skies.with_jump(skies.jammed(skies.of(8), 7), start, each(0, millisecond))
  for edit epoch in epochs[start..start + each(1..=4)] { _ = epoch.observations.pop() }
  for restarted in restarts_in(epochs)[2..] { expect not restarted.has(8) }
}

test "a jump in the second or third epoch is stored once, though jamming begins with it" {
  age = each(1, 2)
  epochs = skies.jammed(skies.of(8), each(1..=8))
  var sky = Sky(interval)
  for epoch in epochs[30 - age..30] { _ = code(edit sky, epoch) }
  check_jump_is_stored_once(sky, epochs[30..])
}

test "at sea, the step between a jammed satellite's frequencies leaves no trace in any other" (
  seed: Int,
  count: SatelliteCount,
  chosen: u16,
  bias: i32,
  dropout: Dropout,
) {
  var near = Sky(sea.interval), far = Sky(sea.interval)
  biased = jammed_passage(seed, count, chosen, Int(bias), dropout)
  for t, epoch in jammed_passage(seed, count, chosen, 0, dropout)[..40] {
    _ = code(edit near, epoch)
    _ = code(edit far, biased[t])
    for at, track in near.tracks {
      if not is_jammed(track.satellite, chosen) { expect far.tracks[at].range == track.range }
    }
  }
}

test "at sea, a clock jump is stored once as jamming begins or ends, whichever satellites it hits" (
  seed: Int,
  count: SatelliteCount,
  chosen: u16,
  bias: i32,
) {
  start = each(20, 30)
  var epochs = jammed_passage(seed, count, chosen, Int(bias), 0), sky = Sky(sea.interval)

  // A satellite that has no second frequency is lost while it's jammed, and then is stored whole.
  dual = epochs[0].observations.filter(seen => seen.second is not none).map(seen => seen.satellite)
  if dual.size < 2 { return }
  for edit epoch in epochs { epoch.observations.retain(seen => dual.has(seen.satellite)) }
  for epoch in epochs[..start] { _ = code(edit sky, epoch) }
  var small = copy sky, large = copy sky
  expect code(edit large, moved(epochs[start], _ => millisecond * (1 << 24))).size
    == code(edit small, moved(epochs[start], _ => millisecond)).size + 3
  check_jump_is_stored_once(sky, epochs[start..start + 15])
}
