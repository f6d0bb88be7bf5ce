const interval = 1000

// A smooth range, with a ripple of a few units for noise.
fn range_at(satellite: u16, t: Int) -> Int {
  n = Int(satellite)
  21_000_000_000
    + n * 98_765_432
    + (n - 4) * 150_000 * t
    + (n - 3) * 11 * t * t
    + (t * t * n + t) % 7
}

fn epoch_at(t: Int, satellites: [u16]) -> Epoch {
  observations = satellites.map(satellite => {
    first = range_at(satellite, t)
    Observation { satellite, first, second: first + 4000 + 3 * t + t * t % 3 }
  })

  Epoch { time: t * interval, observations }
}

// Returns the epoch's record, having checked that it reads back and leaves a decoder in step.
fn Sky.code(edit self, epoch: Epoch) -> List<u8> {
  var decoder = copy self, writer = Writer(), decoded = Epoch { time: 0, observations: [] }
  @write(edit writer, epoch)
  expect decoder.read(writer.bytes(), edit decoded) and decoded == epoch
  expect decoder.tracks == @tracks
  copy writer.bytes()
}

const eight: [u16] = [1, 2, 3, 4, 5, 6, 7, 8]

// A sky that has seen epochs 0 to 59.
fn settled_sky(satellites: [u16]) -> Sky {
  var sky = Sky(interval)
  for t in 0..60 { _ = sky.code(epoch_at(t, satellites)) }
  sky
}

// The satellites whose range predictors are starting afresh.
fn Sky.restarted(self) -> List<u16> {
  @tracks.filter(track => not track.range.is_settled()).map(track => track.satellite)
}

test "any epochs read back" (interval_drawn: Interval, epochs: List<Epoch>) {
  var sky = Sky(interval_drawn)
  for drawn in epochs {
    var epoch = copy drawn
    epoch.observations.sort_by(observation => observation.satellite)
    epoch.observations.dedup_by(observation => observation.satellite)
    _ = sky.code(epoch)
  }
}

test "a steady range takes under a byte" {
  var sky = settled_sky(eight)
  for t in 60..90 { expect sky.code(epoch_at(t, eight)).size <= 12 }
}

test "a slip on the second frequency restarts only that offset" {
  var sky = settled_sky(eight), epoch = epoch_at(60, eight)
  epoch.observations[2].second = (try epoch.observations[2].second) + 244
  _ = sky.code(epoch)
  expect sky.restarted().is_empty()
  expect sky.tracks.all(track => track.offset.is_settled() == (track.satellite != 3))
}

test "a satellite that's back after a short gap carries on, and after a long one it's new" {
  gap = each(1, 4, 5, 50)
  var sky = settled_sky(eight), stranger = Sky(interval)
  for t in 60..60 + gap { _ = sky.code(epoch_at(t, eight[1..])) }
  expect sky.tracks.size == if gap <= 4 { 8 } else { 7 }
  _ = sky.code(epoch_at(60 + gap, eight))
  _ = stranger.code(epoch_at(60 + gap, eight))
  if gap <= 4 {
    expect sky.restarted().is_empty()
  } else {
    expect sky.tracks[0] == stranger.tracks[0]
  }
}

test "time with no epochs counts as a gap, and so does time that stands still or goes back" {
  t = each(61, 64, 65, 100_000, 59, 3)
  var sky = settled_sky(eight), stranger = Sky(interval)
  _ = sky.code(epoch_at(t, eight))
  _ = stranger.code(epoch_at(t, eight))
  if 60 <= t <= 64 {
    expect sky.restarted().is_empty()
  } else {
    expect sky.tracks == stranger.tracks
  }
}

test "a second frequency that's back after a long gap is new, though the first never left" {
  var sky = settled_sky(eight), stranger = Sky(interval)
  for t in 60..65 {
    var epoch = epoch_at(t, eight)
    epoch.observations[0].second = none
    _ = sky.code(epoch)
  }

  _ = sky.code(epoch_at(65, eight))
  _ = stranger.code(epoch_at(65, eight))
  expect sky.restarted().is_empty() and sky.tracks[0].offset == stranger.tracks[0].offset
}

test epochs_missed {
  0, 1000, 1000                                     => 0
  0, 500, 1000                                      => 0
  0, 1499, 1000                                     => 0
  0, 1500, 1000                                     => 1
  0, 5499, 1000                                     => 4
  0, 5500, 1000                                     => 5
  0, 499, 1000                                      => 5
  0, -1000, 1000                                    => 5
  Int.max_value(), Int.min_value(), 1               => 5
  Int.min_value(), Int.max_value(), Int.max_value() => 1
}
