// Keeps a track for each satellite in view, and codes how the roster differs from the last epoch's.
//
// Each change is a one bit, the count of satellite numbers skipped since the change before (Rice,
// shift 4), and the new `Signals` (3 bits). A zero bit ends the list.
import ./bits { Reader, Writer }
import ./epoch { Observation }
import ./predictor { Predictor, Wander }

const skip_shift = 4
const signals_bits = 3

// What an epoch has for a satellite. The order of the cases is part of the format.
pub type Signals = absent | neither | first | second | both

// All that's kept for one satellite.
pub data Track {
  satellite: u16,
  signals: Signals,

  // Follows the first frequency, or the second if that's the only one.
  range: Predictor = Predictor(3),

  // Follows the second frequency less the first. Motion and the clock cancel out of that, which
  // leaves the slow drift of the ionosphere.
  offset: Predictor = Predictor(2),
}

pub data Change { satellite: u16, signals: Signals }

inline fn signals_of(observation: Observation) -> Signals {
  if observation.first is not none {
    if observation.second is not none { :both } else { :first }
  } else {
    if observation.second is not none { :second } else { :neither }
  }
}

// Lists the changes that make the tracks match the observations, which are in rising order.
pub fn find_changes(tracks: [Track], observations: [Observation]) -> List<Change> {
  var changes = List<Change>(), next: Size = 0
  for track in tracks {
    while observations.get(next) is some(risen) and risen.satellite < track.satellite {
      changes.push(Change { satellite: risen.satellite, signals: signals_of(risen) })
      next += 1
    }

    var signals = Signals.absent
    if observations.get(next) is some(seen) and seen.satellite == track.satellite {
      signals = signals_of(seen)
      next += 1
    }

    if signals != track.signals { changes.push(Change { satellite: track.satellite, signals }) }
  }

  for risen in observations[next..] {
    changes.push(Change { satellite: risen.satellite, signals: signals_of(risen) })
  }

  changes
}

// The tracks and the changes are both in rising order of satellite, and the tracks stay so.
pub fn apply(edit tracks: List<Track>, changes: [Change]) {
  old_count = tracks.size
  for change in changes {
    at = tracks[..old_count].partition_point(track => track.satellite < change.satellite)
    if at < old_count and tracks[at].satellite == change.satellite {
      tracks[at].signals = change.signals
    } else {
      tracks.push(Track { satellite: change.satellite, signals: change.signals })
    }
  }

  if tracks.size > old_count { tracks.sort_by(track => track.satellite) }
}

pub inline fn Track.miss(edit self, wander: Wander) {
  @range.miss(wander)
  @offset.miss(Wander {})
}

// Whether the satellite has set, and left nothing that's worth keeping.
pub inline fn Track.has_expired(self) -> Bool {
  @signals is :absent and @range.is_empty() and @offset.is_empty()
}

pub inline fn write_changes(edit writer: Writer, changes: [Change]) {
  var lowest = 0
  for change in changes {
    skipped = u64.of(Int(change.satellite) - lowest) else panic("the changes are in rising order")
    writer.put(1, 1)
    writer.put_rice(skipped, skip_shift)
    writer.put(u64(Int(change.signals)), signals_bits)
    lowest = Int(change.satellite) + 1
  }

  writer.put(0, 1)
}

// Returns none if a satellite or its signals are impossible.
pub inline fn read_changes(edit reader: Reader) -> List<Change>? {
  var changes = List<Change>(), lowest = 0
  while reader.get(1) == 1 {
    skipped = try u16.of(reader.get_rice(skip_shift))
    satellite = try u16.of(lowest + Int(skipped))
    signals = try Signals.all.get(Int(reader.get(signals_bits)))
    changes.push(Change { satellite, signals })
    lowest = Int(satellite) + 1
  }

  changes
}
