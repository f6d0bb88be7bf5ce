fn written(tracks: [Track]) -> List<u8> {
  var writer = Writer(), listing = List<Change>()
  write(edit writer, tracks, edit listing)
  copy writer.bytes()
}

fn read_back(bytes: [u8]) -> List<Track>? {
  var reader = Reader(bytes), listing = List<Change>()
  var tracks: List<Track> = [Track { satellite: 9, signals: :both }]
  if read(edit reader, edit tracks, edit listing) and reader.ended_cleanly() {
    tracks
  } else {
    none
  }
}

fn in_order(take tracks: List<Track>) -> List<Track> {
  tracks.sort_by(track => track.satellite)
  tracks.dedup_by(track => track.satellite)
  tracks
}

test "any tracks read back" (drawn: List<Track>) {
  tracks = in_order(drawn)
  expect read_back(written(tracks)) == some(tracks)
}

test "a clock jump changes nothing but the base" (drawn: List<Track>, size: Int) {
  var tracks = in_order(drawn)
  steady = written(tracks)
  for edit track in tracks { track.range.jump(size) }
  jumped = written(tracks)
  expect jumped.size == steady.size

  // The base needn't begin at the start of a byte.
  expect List.filled_by(steady.size, at => at).count(at => jumped[at] != steady[at]) <= 9
}

test "a predictor that can't be one is refused" {
  var bytes = written([Track { satellite: 0, signals: :first }])

  // These are the bits of the offset's count of values, its gap, its count since, and its level.
  offset_at = 10 + 64 + 1 + 47
  (start, count) = each((1, 2), (4, 3), (7, 2), (30, 15))
  for bit in offset_at + start..offset_at + start + count { bytes[bit / 8] |= u8(1) << (bit % 8) }
  expect read_back(bytes) is none
}
