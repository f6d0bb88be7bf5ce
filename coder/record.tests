// What one record holds. What the records do about slips, jumps, gaps and jamming is tested in
// tests/, in a file for each.
import ../tests/helpers/coding { code, settled_sky }
import ../tests/helpers/skies { eight, epoch_at }

test "any epochs read back" (interval_drawn: Interval, epochs: List<Epoch>) {
  var sky = Sky(interval_drawn)
  for drawn in epochs {
    var epoch = copy drawn
    epoch.observations.sort_by(observation => observation.satellite)
    epoch.observations.dedup_by(observation => observation.satellite)
    _ = code(edit sky, epoch)
  }
}

test "a steady range takes under a byte" {
  var sky = settled_sky(eight)
  for t in 60..90 { expect code(edit sky, epoch_at(t, eight)).size <= 12 }
}

test epochs_missed {
  0, 1000, 1000                                     => 0
  0, 500, 1000                                      => 0
  0, 1499, 1000                                     => 0
  0, 1500, 1000                                     => 1
  0, 5499, 1000                                     => 4
  0, 5500, 1000                                     => 5
  0, 499, 1000                                      => 5
  0, -1000, 1000                                    => 5
  Int.max_value(), Int.min_value(), 1               => 5
  Int.min_value(), Int.max_value(), Int.max_value() => 1
}

test "a record whose reference can't be one is refused" {
  // Satellite 1 has just gone, satellite 9 has just risen, and there's no tenth track.
  reference = each(0, 8, 9)
  var sky = settled_sky(eight), writer = Writer(), epoch = Epoch { time: 0, observations: [] }
  writer.put_rice(0, sky.time_spread.shift())
  changes = [Change { satellite: 1, signals: :absent }, Change { satellite: 9, signals: :first }]
  roster.write_changes(edit writer, changes)
  writer.put(u64(reference + 1), 4)
  for _ in 0..2 { writer.put(0xff_ffff_ffff, 40) }
  expect sky.read(Reader(writer.bytes()), edit epoch) is :wrong
  expect epoch.observations.is_empty()
}
