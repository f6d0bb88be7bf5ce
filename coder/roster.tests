// With few satellites, one epoch's often overlap the last's.
type FewSatellites = u16 where it < 6

fn in_order(seen: [(FewSatellites, Int?, Int?)]) -> List<Observation> {
  var observations =
    seen.map(((satellite, first, second)) => Observation { satellite, first, second })
  observations.sort_by(observation => observation.satellite)
  observations.dedup_by(observation => observation.satellite)
  observations
}

test "the changes make the tracks match each epoch" (
  epochs: List<List<(FewSatellites, Int?, Int?)>>,
) {
  var tracks = List<Track>()
  for seen in epochs {
    observations = in_order(seen)
    apply(edit tracks, find_changes(tracks, observations))
    listed = tracks.filter(track => track.signals is not :absent)
    expect listed.map(track => (track.satellite, track.signals))
      == observations.map(observation => (observation.satellite, signals_of(observation)))
    expect find_changes(tracks, observations).is_empty()
  }
}

test "changes read back" (drawn: List<Change>) {
  var changes = drawn.sorted_by(change => change.satellite), writer = Writer()
  changes.dedup_by(change => change.satellite)
  write_changes(edit writer, changes)
  var reader = Reader(writer.bytes()), found = List<Change>()
  expect read_changes(edit reader, edit found) and found == changes and reader.ended_cleanly()
}

test "a satellite or signals out of range are refused" {
  (skipped, signals) = each((u64(65_536), u64(4)), (u64.max_value(), u64(4)), (u64(0), u64(5)))
  var writer = Writer()
  writer.put(1, 1)
  writer.put_rice(skipped, skip_shift)
  writer.put(signals, signals_bits)
  var reader = Reader(writer.bytes()), found = List<Change>()
  expect not read_changes(edit reader, edit found)
}
