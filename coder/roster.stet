// Keeps a track for each satellite in view, and codes how the roster differs from the last epoch's.
//
// Each change is a one bit, the count of satellite numbers skipped since the change before (Rice,
// shift 4), and the new `Signals` (3 bits). A zero bit ends the list.
part spec/roster, proofs/roster

import ./bits { Reader, Writer }
import ./epoch { Observation }
import ./predictor { Predictor, Wander }

const skip_shift = 4
const signals_bits = 3

// What an epoch has for a satellite. The order of the cases is part of the format.
pub type Signals = absent | neither | first | second | both

// All that's kept for one satellite.
pub data Track {
  satellite: u16,
  signals: Signals,

  // Follows the first frequency, or the second if that's the only one.
  range: Predictor = Predictor(3),

  // Whether its latest range was on the second frequency. Version 1 doesn't keep this.
  is_on_second: Bool = false,

  // Follows the second frequency less the first. Motion and the clock cancel out of that, which
  // leaves the slow drift of the ionosphere.
  offset: Predictor = Predictor(2),
}

pub data Change { satellite: u16, signals: Signals }

inline fn signals_of(observation: Observation) -> Signals {
  if observation.first is not none {
    if observation.second is not none { :both } else { :first }
  } else {
    if observation.second is not none { :second } else { :neither }
  }
}

// Lists the changes that make the tracks match the observations, which are in rising order.
pub fn find_changes(tracks: [Track], observations: [Observation]) -> List<Change> {
  proved require tracks_rise(tracks), observations_rise(observations)
  claim result == changes_for(tracks, observations) by {
    same_changes(tracks, observations, result, changes_for(tracks, observations))
  }

  var changes = List<Change>(), next: Size = 0
  spec var lowest = 0
  for at, track in tracks {
    invariant is_merged_below(lowest, tracks, at, observations, next, changes)

    while observations.get(next) is some(risen) and risen.satellite < track.satellite {
      invariant is_merged_below(lowest, tracks, at, observations, next, changes)

      changes.push(Change { satellite: risen.satellite, signals: signals_of(risen) })
      next += 1
      spec lowest = risen.satellite + 1
    }

    var signals = Signals.absent
    if observations.get(next) is some(seen) and seen.satellite == track.satellite {
      signals = signals_of(seen)
      next += 1
    }

    if signals != track.signals { changes.push(Change { satellite: track.satellite, signals }) }
    spec lowest = track.satellite + 1
  }

  for at, risen in observations[next..] {
    invariant is_merged_below(lowest, tracks, tracks.size, observations, next + at, changes)

    changes.push(Change { satellite: risen.satellite, signals: signals_of(risen) })
    spec lowest = risen.satellite + 1
  }

  changes
}

pub fn apply(edit tracks: List<Track>, changes: [Change]) {
  proved require tracks_rise(tracks), changes_rise(changes)
  claim tracks == applied(old tracks, changes) by {
    same_tracks(tracks, applied(old tracks, changes))
  }

  claim tracks_rise(tracks)
  claim every satellite: u16 { is_changed(satellite, old tracks, changes, tracks) }

  old_count = tracks.size
  for done, change in changes {
    invariant is_partly_applied(old tracks, changes, done, tracks)

    at = tracks[..old_count].partition_point(track => track.satellite < change.satellite)
    if at < old_count and tracks[at].satellite == change.satellite {
      tracks[at].signals = change.signals
    } else {
      tracks.push(Track { satellite: change.satellite, signals: change.signals })
    }
  }

  spec unsorted = tracks
  if tracks.size > old_count {
    tracks.sort_by(track => track.satellite)
    proof sorting_keeps_tracks(unsorted, tracks)
  }
}

// A range that moves to the other frequency steps by the offset. That's no measure of the clock,
// however many satellites do it at once.
pub inline fn Track.tune(edit self) {
  if @signals is :absent | :neither or @is_on_second == (@signals is :second) { return }
  @is_on_second = not @is_on_second
  @range.break_off()
}

// The observation's range on the frequency that the history is from, as nearly as that's known.
pub fn Track.comparable_range(self, observation: Observation) -> Int? {
  range = try observation.range()
  if not @range.is_broken { return range }
  if @is_on_second { range -% @offset.predicted() } else { observation.second else range }
}

pub inline fn Track.miss(edit self, wander: Wander) {
  @range.miss(wander)
  @offset.miss(Wander {})
}

// Whether the satellite has set, and left nothing that's worth keeping.
pub inline fn Track.has_expired(self) -> Bool {
  @signals is :absent and @range.is_empty() and @offset.is_empty()
}

pub inline fn write_changes(edit writer: Writer, changes: [Change]) {
  proved require changes_rise(changes)
  claim writer.written() == (old writer).written() + bits_for(changes)

  var lowest = 0
  for done, change in changes {
    invariant lowest == lowest_after(changes, done)
    invariant writer.written() == (old writer).written() + bits.joined(change_parts(changes), done)

    skipped = u64.of(Int(change.satellite) - lowest) else panic("the changes are in rising order")
    writer.put(1, 1)
    writer.put_rice(skipped, skip_shift)
    writer.put(u64(Int(change.signals)), signals_bits)
    lowest = Int(change.satellite) + 1
  }

  writer.put(0, 1)
}

// Replaces the changes, or returns false if they're cut short or impossible.
pub inline fn read_changes(edit reader: Reader, edit changes: List<Change>) -> Bool {
  claim changes_rise(changes)
  claim if reader.has_run_out() { not result }
  claim every sent: List<Change> {
    if changes_rise(sent) {
      reader.has_read(old reader, bits_for(sent), result and changes == sent)
    }
  }

  changes.clear()
  var lowest = 0
  loop {
    decreases 65_536 - lowest
    invariant lowest == lowest_after(changes, changes.size) and changes_rise(changes)
    invariant every sent: List<Change> {
      if changes_rise(sent) and (old reader).has_next(bits_for(sent)) {
        reader.has_read_parts(
          old reader,
          change_parts(sent),
          changes.size,
          changes.is_prefix_of(sent),
        )
      }
    }

    if reader.get(1) == 0 { return not reader.has_run_out() }

    // In its exact form, a list can't run on through a frame's header. Otherwise salvage could be
    // made to read one long list again for each of thousands of false starts in it.
    code = reader.get_exact_rice(skip_shift) else return false
    skipped = u16.of(code) else return false
    satellite = u16.of(lowest + Int(skipped)) else return false
    signals = Signals.all.get(Int(reader.get(signals_bits))) else return false
    changes.push(Change { satellite, signals })
    lowest = Int(satellite) + 1
  }
}
