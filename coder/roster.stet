// Keeps a track for each satellite in view, and codes how the roster differs from the last epoch's.
//
// Each change is a one bit, the count of satellite numbers skipped since the change before (Rice,
// shift 4), and the new `Signals` (3 bits). A zero bit ends the list.
part proofs/roster

import ./bits { Reader, Writer }
import ./epoch { Observation }
import ./predictor { Predictor, Wander }

const skip_shift = 4
const signals_bits = 3

// What an epoch has for a satellite. The order of the cases is part of the format.
pub type Signals = absent | neither | first | second | both

// All that's kept for one satellite.
pub data Track {
  satellite: u16,
  signals: Signals,

  // Follows the first frequency, or the second if that's the only one.
  range: Predictor = Predictor(3),

  // Follows the second frequency less the first. Motion and the clock cancel out of that, which
  // leaves the slow drift of the ionosphere.
  offset: Predictor = Predictor(2),
}

pub data Change { satellite: u16, signals: Signals }

inline fn signals_of(observation: Observation) -> Signals {
  if observation.first is not none {
    if observation.second is not none { :both } else { :first }
  } else {
    if observation.second is not none { :second } else { :neither }
  }
}

pub spec fn observations_rise(observations: [Observation]) -> Bool {
  claim if result { observations.size <= 65_536 } by {
    pigeonhole_in_range(observations, it => it.satellite, 0, 65_536)
  }

  every j in 0..observations.size {
    every i in 0..j { observations[i].satellite < observations[j].satellite }
  }
}

pub spec fn tracks_rise(tracks: [Track]) -> Bool {
  claim if result { tracks.size <= 65_536 } by {
    pigeonhole_in_range(tracks, it => it.satellite, 0, 65_536)
  }

  every j in 0..tracks.size {
    every i in 0..j { tracks[i].satellite < tracks[j].satellite }
  }
}

pub spec fn changes_rise(changes: [Change]) -> Bool {
  claim if result { changes.size <= 65_536 } by {
    pigeonhole_in_range(changes, it => it.satellite, 0, 65_536)
  }

  every j in 0..changes.size {
    every i in 0..j { changes[i].satellite < changes[j].satellite }
  }
}

pub spec fn observation_of(observations: [Observation], satellite: u16) -> Observation? {
  observations.first_where(observation => observation.satellite == satellite)
}

spec fn has_track(tracks: [Track], satellite: u16) -> Bool {
  tracks.any(track => track.satellite == satellite)
}

// A satellite that has no track is as good as one that's absent and has no history.
pub spec fn track_of(tracks: [Track], satellite: u16) -> Track {
  tracks.first_where(track => track.satellite == satellite)
    else Track { satellite, signals: :absent }
}

pub spec fn signals_in(observations: [Observation], satellite: u16) -> Signals {
  if observation_of(observations, satellite) is some(seen) { signals_of(seen) } else { :absent }
}

pub spec fn signals_after(tracks: [Track], changes: [Change], satellite: u16) -> Signals {
  changes.first_where(change => change.satellite == satellite)?.signals
    else track_of(tracks, satellite).signals
}

// Whether the satellite's track has its new signals, and is otherwise as it was.
pub spec fn is_changed(satellite: u16, before: [Track], changes: [Change], after: [Track]) -> Bool {
  track_of(after, satellite)
      == Track { ..track_of(before, satellite), signals: signals_after(before, changes, satellite) }
    and has_track(after, satellite)
      == (has_track(before, satellite) or changes.any(change => change.satellite == satellite))
}

// Whether the tracks that aren't absent are just the observations' satellites, with their signals.
pub spec fn matches(tracks: [Track], observations: [Observation]) -> Bool {
  tracks_rise(tracks) and observations_rise(observations) and every satellite: u16 {
    track_of(tracks, satellite).signals == signals_in(observations, satellite)
  }
}

// How many of the tracks before this one aren't absent.
pub spec fn listed_before(tracks: [Track], at: Int) -> Int {
  require at <= tracks.size
  claim 0 <= result <= max(at, 0)
  claim if result == at {
    every i in 0..at { tracks[i].signals is not :absent }
  }

  if at <= 0 {
    0
  } else {
    listed_before(tracks, at - 1) + Int(tracks[at - 1].signals is not :absent)
  }
}

// The same as `matches`, in the form that a loop needs when it takes the observations in turn.
pub spec fn lines_up(tracks: [Track], observations: [Observation]) -> Bool {
  listed_before(tracks, tracks.size) == observations.size and every at, track in tracks {
    seen = observation_of(observations, track.satellite)
    track.fits(seen) and (seen is none or seen == observations.get(listed_before(tracks, at)))
  }
}

pub spec fn Track.fits(self, seen: Observation?) -> Bool {
  observation = seen else return @signals is :absent
  @satellite == observation.satellite and @signals == signals_of(observation)
}

// Whether the tracks differ only in their predictors.
pub spec fn is_same_roster(tracks: [Track], others: [Track]) -> Bool {
  tracks.size == others.size and every at, track in tracks {
    track.satellite == others[at].satellite and track.signals == others[at].signals
  }
}

pub spec fn changes_for(tracks: [Track], observations: [Observation]) -> [Change] {
  changes_below(tracks, observations, 65_536)
}

// The satellites below `end` whose signals aren't what they were.
pub spec fn changes_below(tracks: [Track], observations: [Observation], end: Int) -> [Change] {
  opaque

  require 0 <= end <= 65_536
  claim are_changes_below(end, tracks, observations, result)

  if end == 0 { return [] }
  earlier = changes_below(tracks, observations, end - 1)
  satellite = u16(end - 1)
  signals = signals_in(observations, satellite)
  if signals == track_of(tracks, satellite).signals { return earlier }
  earlier + [Change { satellite, signals }]
}

pub spec fn applied(tracks: [Track], changes: [Change]) -> [Track] {
  require tracks_rise(tracks), changes_rise(changes)
  claim tracks_rise(result)
  claim every satellite: u16 { is_changed(satellite, tracks, changes, result) }

  last = changes.last() else return tracks
  with_change(applied(tracks, changes[..changes.size - 1]), last)
}

pub spec fn with_change(tracks: [Track], change: Change) -> [Track] {
  opaque

  require tracks_rise(tracks)
  claim tracks_rise(result)
  claim every satellite: u16 { is_changed(satellite, tracks, [change], result) }

  at = tracks.find_where(track => track.satellite >= change.satellite) else tracks.size
  changed = Track { ..track_of(tracks, change.satellite), signals: change.signals }
  tracks[..at] + [changed] + tracks[at + Int(has_track(tracks, change.satellite))..]
}

// Lists the changes that make the tracks match the observations, which are in rising order.
pub fn find_changes(tracks: [Track], observations: [Observation]) -> List<Change> {
  proved require tracks_rise(tracks), observations_rise(observations)
  claim result == changes_for(tracks, observations) by {
    same_changes(tracks, observations, result, changes_for(tracks, observations))
  }

  var changes = List<Change>(), next: Size = 0
  spec var lowest = 0
  for at, track in tracks {
    invariant is_merged_below(lowest, tracks, at, observations, next, changes)

    while observations.get(next) is some(risen) and risen.satellite < track.satellite {
      invariant is_merged_below(lowest, tracks, at, observations, next, changes)

      changes.push(Change { satellite: risen.satellite, signals: signals_of(risen) })
      next += 1
      spec lowest = risen.satellite + 1
    }

    var signals = Signals.absent
    if observations.get(next) is some(seen) and seen.satellite == track.satellite {
      signals = signals_of(seen)
      next += 1
    }

    if signals != track.signals { changes.push(Change { satellite: track.satellite, signals }) }
    spec lowest = track.satellite + 1
  }

  for at, risen in observations[next..] {
    invariant is_merged_below(lowest, tracks, tracks.size, observations, next + at, changes)

    changes.push(Change { satellite: risen.satellite, signals: signals_of(risen) })
    spec lowest = risen.satellite + 1
  }

  changes
}

pub fn apply(edit tracks: List<Track>, changes: [Change]) {
  proved require tracks_rise(tracks), changes_rise(changes)
  claim tracks == applied(old tracks, changes) by {
    same_tracks(tracks, applied(old tracks, changes))
  }

  claim tracks_rise(tracks)
  claim every satellite: u16 { is_changed(satellite, old tracks, changes, tracks) }

  old_count = tracks.size
  for done, change in changes {
    invariant is_partly_applied(old tracks, changes, done, tracks)

    at = tracks[..old_count].partition_point(track => track.satellite < change.satellite)
    if at < old_count and tracks[at].satellite == change.satellite {
      tracks[at].signals = change.signals
    } else {
      tracks.push(Track { satellite: change.satellite, signals: change.signals })
    }
  }

  spec unsorted = tracks
  if tracks.size > old_count {
    tracks.sort_by(track => track.satellite)
    proof sorting_keeps_tracks(unsorted, tracks)
  }
}

pub inline fn Track.miss(edit self, wander: Wander) {
  @range.miss(wander)
  @offset.miss(Wander {})
}

// Whether the satellite has set, and left nothing that's worth keeping.
pub inline fn Track.has_expired(self) -> Bool {
  @signals is :absent and @range.is_empty() and @offset.is_empty()
}

spec fn lowest_after(changes: [Change], done: Int) -> Int {
  if 0 < done <= changes.size { changes[done - 1].satellite + 1 } else { 0 }
}

spec fn change_bits(change: Change, lowest: Int) -> List<Bool> {
  claim result.size <= 51

  skipped = u16.wrap(change.satellite - lowest)
  bits.fixed(1, 1) + bits.rice(skipped, 4) + bits.fixed(u64(Int(change.signals)), 3)
}

spec fn change_parts(changes: [Change]) -> [List<Bool>] {
  range_list(0, changes.size).map(at => change_bits(changes[at], lowest_after(changes, at)))
}

pub spec fn bits_for(changes: [Change]) -> [Bool] {
  claim result.size <= 51 * changes.size + 1 by {
    bits.joined_size(change_parts(changes), changes.size, 51)
  }

  bits.joined(change_parts(changes), changes.size) + bits.fixed(0, 1)
}

pub inline fn write_changes(edit writer: Writer, changes: [Change]) {
  proved require changes_rise(changes)
  claim writer.written() == (old writer).written() + bits_for(changes)

  var lowest = 0
  for done, change in changes {
    invariant lowest == lowest_after(changes, done)
    invariant writer.written() == (old writer).written() + bits.joined(change_parts(changes), done)

    skipped = u64.of(Int(change.satellite) - lowest) else panic("the changes are in rising order")
    writer.put(1, 1)
    writer.put_rice(skipped, skip_shift)
    writer.put(u64(Int(change.signals)), signals_bits)
    lowest = Int(change.satellite) + 1
  }

  writer.put(0, 1)
}

// Returns none if a satellite or its signals are impossible.
pub inline fn read_changes(edit reader: Reader) -> List<Change>? {
  claim if result is some(found) { changes_rise(found) }
  claim every sent: List<Change> {
    if changes_rise(sent) and (old reader).has_next(bits_for(sent)) {
      result == some(sent) and reader.is_past(old reader, bits_for(sent))
    }
  }

  var changes = List<Change>(), lowest = 0
  loop {
    decreases 65_536 - lowest
    invariant lowest == lowest_after(changes, changes.size) and changes_rise(changes)
    invariant every sent: List<Change> {
      if changes_rise(sent) and (old reader).has_next(bits_for(sent)) {
        changes.is_prefix_of(sent)
          and reader.is_past(old reader, bits.joined(change_parts(sent), changes.size))
      }
    }

    prove every sent: List<Change> {
      if changes_rise(sent) and (old reader).has_next(bits_for(sent)) {
        reader.has_next(
          if changes.size < sent.size {
            change_bits(sent[changes.size], lowest)
          } else {
            bits.fixed(0, 1)
          }
        )
      }
    } by {
      if changes.size < sent.size {
        bits.has_next_part(reader, old reader, change_parts(sent), changes.size)
      }
    }

    if reader.get(1) == 0 { return changes }
    skipped = try u16.of(reader.get_rice(skip_shift))
    satellite = try u16.of(lowest + Int(skipped))
    signals = try Signals.all.get(Int(reader.get(signals_bits)))
    changes.push(Change { satellite, signals })
    lowest = Int(satellite) + 1
  }
}
