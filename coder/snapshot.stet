// Saves all the tracks, so that a reader can begin partway through a log. A snapshot has:
//
//   the roster   every track's satellite and signals, coded as roster.stet codes changes
//   the base     the prediction of the first range that has a history, or else 0 (64 bits)
//   the tracks   for each, one bit that's set if it's on its second frequency, and then its range's
//                predictor and its offset's, as saved_predictor.stet says
//
// The base is taken off each range's history. So a clock jump only shows there, and doesn't change
// a snapshot's size.
part spec/snapshot

import ./bits { Reader, Writer }
import ./predictor { Predictor }
import ./roster { Change, Track }

// The listing is scratch space, here and in `read`.
pub fn write(edit writer: Writer, tracks: [Track], edit listing: List<Change>) {
  proved require roster.tracks_rise(tracks)
  claim never panics
  claim writer.written() == (old writer).written() + bits_for(tracks)

  listing.clear()
  for at, track in tracks {
    invariant listing == listing_of(tracks[..at])

    listing.push(Change { satellite: track.satellite, signals: track.signals })
  }

  roster.write_changes(edit writer, listing)
  base = base_of(tracks)
  write_base(edit writer, base)

  spec start = writer
  for at, track in tracks {
    invariant writer.written() == start.written() + bits.joined(track_parts(tracks, base), at)

    write_track(edit writer, track, base)
  }
}

// Replaces the tracks. If the snapshot is cut short or impossible this returns false, and they're
// of no use.
pub fn read(edit reader: Reader, edit tracks: List<Track>, edit listing: List<Change>) -> Bool {
  claim roster.tracks_rise(tracks)
  claim every sent: List<Track> {
    if roster.tracks_rise(sent) {
      reader.has_read(old reader, bits_for(sent), result and tracks == sent)
    }
  }

  tracks.clear()
  if not roster.read_changes(edit reader, edit listing) { return false }
  base = read_base(edit reader)
  read_tracks(edit reader, edit tracks, listing, base)
}

fn base_of(tracks: [Track]) -> Int {
  tracks.first_where(track => not track.range.is_empty())?.range.predicted() else 0
}

fn write_base(edit writer: Writer, base: Int) {
  claim writer.written() == (old writer).written() + base_bits(base)

  writer.put(u32.wrap(base), 32)
  writer.put(u32.wrap(base >> 32), 32)
}

fn read_base(edit reader: Reader) -> Int {
  claim every sent: Int {
    reader.has_read(old reader, base_bits(sent), result == Int.wrap(sent))
  }

  low = reader.get(32)
  Int.wrap(low | (reader.get(32) <<% 32))
}

fn write_track(edit writer: Writer, track: Track, base: Int) {
  claim writer.written() == (old writer).written() + track_bits(track, base)

  writer.put(u64(track.is_on_second), 1)
  var range = track.range
  range.jump(0 -% base)
  range.save(edit writer)
  track.offset.save(edit writer)
}

fn read_tracks(
  edit reader: Reader,
  edit tracks: List<Track>,
  listing: [Change],
  base: Int,
) -> Bool {
  proved require tracks.is_empty(), roster.changes_rise(listing)
  claim roster.tracks_rise(tracks)
  claim if (old reader).has_overrun() { identical(reader, old reader) }
  claim every sent: List<Track> {
    if listing == listing_of(sent) {
      coded = bits.joined(track_parts(sent, base), sent.size)
      reader.has_read(old reader, coded, result and tracks == sent)
    }
  }

  for at, listed in listing {
    invariant listing_of(tracks) == listing[..at]
    invariant every sent: List<Track> {
      if listing == listing_of(sent) {
        reader.has_read_parts(old reader, track_parts(sent, base), at, tracks.is_prefix_of(sent))
      }
    }

    tracks.push(read_track(edit reader, listed, base) else return false)
  }

  true
}

fn read_track(edit reader: Reader, listed: Change, base: Int) -> Track? {
  claim if result is some(track) {
    track.satellite == listed.satellite and track.signals == listed.signals
  }

  claim if reader.has_run_out() { result is none }
  claim every sent: Track {
    expected = Track { ..sent, satellite: listed.satellite, signals: listed.signals }
    reader.has_read(old reader, track_bits(sent, base), result == expected)
  }

  is_on_second = reader.get(1) == 1
  var range = try Predictor.restore(edit reader)
  range.jump(base)
  offset = try Predictor.restore(edit reader)
  if reader.has_run_out() { return none }
  Track { satellite: listed.satellite, signals: listed.signals, range, is_on_second, offset }
}
