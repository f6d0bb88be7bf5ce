// A satellite keeps its history through a short gap, and never through a long one.
import ../coder/record { Sky }
import ./helpers/coding { code, restarting, settled_sky }
import ./helpers/skies { eight, epoch_at, interval }

test "a satellite that's back after a short gap carries on, and after a long one it's new" {
  gap = each(1, 4, 5, 50)
  var sky = settled_sky(eight), stranger = Sky(interval)
  for t in 60..60 + gap { _ = code(edit sky, epoch_at(t, eight[1..])) }
  expect sky.tracks.size == if gap <= 4 { 8 } else { 7 }
  _ = code(edit sky, epoch_at(60 + gap, eight))
  _ = code(edit stranger, epoch_at(60 + gap, eight))
  if gap <= 4 {
    expect restarting(sky).is_empty()
  } else {
    expect sky.tracks[0] == stranger.tracks[0]
  }
}

test "time with no epochs counts as a gap, and so does time that stands still or goes back" {
  t = each(61, 64, 65, 100_000, 59, 3)
  var sky = settled_sky(eight), stranger = Sky(interval)
  _ = code(edit sky, epoch_at(t, eight))
  _ = code(edit stranger, epoch_at(t, eight))
  if 60 <= t <= 64 {
    expect restarting(sky).is_empty()
  } else {
    expect sky.tracks == stranger.tracks
  }
}

test "a second frequency that's back after a long gap is new, though the first never left" {
  var sky = settled_sky(eight), stranger = Sky(interval)
  for t in 60..65 {
    var epoch = epoch_at(t, eight)
    epoch.observations[0].second = none
    _ = code(edit sky, epoch)
  }

  _ = code(edit sky, epoch_at(65, eight))
  _ = code(edit stranger, epoch_at(65, eight))
  expect restarting(sky).is_empty() and sky.tracks[0].offset == stranger.tracks[0].offset
}

test "a satellite that has set leaves nothing behind, however many come and go" {
  var sky = Sky(interval)
  for t in 0..500 {
    // Each satellite is up for six epochs, and then coasts for four.
    _ = code(edit sky, epoch_at(t, List.filled_by(6, i => u16(t + i))))
    expect sky.tracks.size <= 10
  }
}
