// Turns an epoch into the bits of one record, and back. A record has, in this order:
//
//   the time     how far it is from one interval after the last (Rice, with a learned shift)
//   the roster   its changes, as roster.stet says
//   the clock    the error that the ranges share, as clock.stet says
//   the ranges   for each listed satellite in rising order, the code for its range, and then the
//                code for its offset if it has both frequencies. One with neither has a zero bit
part preface, spec/record, spec/preface, proofs/record

import ./bits { Reader, Writer }
import ./clock { ClockMemory, ClockModel, SharedError }
import ./epoch { Epoch, Interval, Observation }
import ./predictor { Wander }
import ./roster { Change, Track, observation_of }
import ./snapshot
import ./spread { Spread }
import ./version { Version }

// What's been learned from the records so far. The encoder and the decoder each keep one.
pub type Sky {
  pub readonly version: Version,
  pub readonly interval: Interval,
  time: Int = 0,
  time_spread: Spread = Spread(0),
  clock: ClockModel = ClockModel(),
  pub readonly tracks: List<Track> = [],
  listing: List<Change> = [],  // Scratch space for snapshots.
}
  // No satellite has more than one track, whatever has been written or read.
  claim roster.tracks_rise(@tracks)

pub fn Sky.new(interval: Interval, version: Version = :v3) -> Sky { Sky { version, interval } }

pub simd fn Sky.write(edit self, edit writer: Writer, epoch: Epoch) {
  spec memory = (old self).memory()

  proved require @version is :v3, roster.observations_rise(epoch.observations)
  claim never panics
  claim writer.written() == (old writer).written() + memory.bits_for(epoch)
  claim @memory() == memory.after(epoch)

  time_code = bits.zigzag(epoch.time -% @time -% @interval)
  writer.put_rice(time_code, @time_spread.shift())
  changes = roster.find_changes(@tracks, epoch.observations)
  roster.write_changes(edit writer, changes)
  @begin_epoch(time_code, changes)
  prove @time == epoch.time and @tracks == memory.tracks_at(epoch)

  shared = @clock.measure(@tracks, epoch.observations)
  prove shared == memory.shared_error(epoch)
  @clock.write(edit writer, @tracks, shared)
  wander = @clock.apply(edit @tracks, shared)

  proof ready_for_ranges(memory, epoch)
  write_tracks(edit writer, edit @tracks, epoch.observations, wander, shared?.reference)
  if epoch.observations.size < @tracks.size { @drop_expired_tracks() }
}

// A record is `cut` if its bytes run out before they show any fault. It's `wrong` if they hold
// something impossible, or go on after its measurements.
pub type Outcome = whole | cut | wrong

pub inline fn fault_in(reader: Reader) -> Outcome {
  if reader.has_run_out() { :cut } else { :wrong }
}

// Replaces the epoch with the one that the reader has left. Unless that's whole, neither the epoch
// nor the sky is of any use.
pub simd fn Sky.read(edit self, start: Reader, edit epoch: Epoch) -> Outcome {
  claim every memory: Memory {
    every sent: Epoch {
      if (old self).is_in_step(memory) and memory.is_left_in(start, sent) {
        result is :whole and epoch == sent and @is_in_step(memory.after(sent))
      }
    }
  }

  // A good record that's cut anywhere is never taken for a wrong one.
  claim if start.has_run_out() { result is :cut }
  claim every memory: Memory {
    every sent: Epoch {
      if (old self).is_in_step(memory) and memory.is_cut_in(start, sent) { result is :cut }
    }
  }

  var reader = copy start
  if not @read_opening(edit reader) { return fault_in(reader) }
  shared = @clock.read(edit reader, @tracks)
  prove every memory: Memory {
    every sent: Epoch {
      if (old self).is_in_step(memory) and memory.accepts(sent) {
        @has_reached_ranges(reader, start, shared, memory, sent)
      }
    }
  } by {
    ready_for_ranges(memory, sent)
    unfold memory.bits_for(sent)
  }

  if shared is some(claimed) and not claimed.is_possible(@tracks, @version) {
    return fault_in(reader)
  }

  wander = @clock.apply(edit @tracks, shared)

  epoch.time = @time
  read_tracks(edit reader, edit @tracks, edit epoch.observations, wander, shared?.reference)
  if epoch.observations.size < @tracks.size { @drop_expired_tracks() }
  if reader.ended_cleanly() { :whole } else { fault_in(reader) }
}

// Reads the time and the roster's changes, and returns false if they're impossible.
inline fn Sky.read_opening(edit self, edit reader: Reader) -> Bool {
  claim if reader.has_run_out() { not result }
  claim every memory: Memory {
    every sent: Epoch {
      if (old self).is_in_step(memory) and memory.accepts(sent) {
        reader.has_read(old reader, memory.opening_bits(sent), result and @has_begun(memory, sent))
      }
    }
  }

  time_code = reader.get_rice(@time_spread.shift())
  var changes = List<Change>()
  if not roster.read_changes(edit reader, edit changes) { return false }
  @begin_epoch(time_code, changes)
  true
}

fn Sky.begin_epoch(edit self, time_code: u64, changes: [Change]) {
  proved require roster.changes_rise(changes)
  claim @time == old @time +% @interval +% bits.from_zigzag(time_code)
  claim @time_spread == (old @time_spread).after(time_code)
  claim @tracks == tuned(
    roster.applied(coasted(old @tracks, epochs_missed(old @time, @time, @interval)), changes),
    changes,
    @version,
  )

  time = @time +% @interval +% bits.from_zigzag(time_code)
  for missed in 0..epochs_missed(@time, time, @interval) {
    invariant @tracks == coasted(old @tracks, missed)

    miss_epoch(edit @tracks)
  }

  @time = time
  @time_spread.learn(time_code)
  roster.apply(edit @tracks, changes)

  // A satellite can't change frequency without a change to the roster.
  if @version is not :v1 and not changes.is_empty() {
    for edit track in @tracks { track.tune() }
  }
}

fn miss_epoch(edit tracks: [Track]) {
  claim tracks == (old tracks).map(track => after_miss(track, Wander {}))

  for edit track in tracks { track.miss(Wander {}) }
}

fn Sky.drop_expired_tracks(edit self) {
  claim @tracks == unexpired(old @tracks)

  @tracks.retain(track => not track.has_expired())
}

const long_gap = predictor.max_gap + 1

// How many epochs fell between two times, to the nearest one. Every long gap counts alike, and so
// does a time that hasn't moved on, since no history can predict that either.
pub fn epochs_missed(before: Int, after: Int, interval: Interval) -> Int {
  elapsed = i128(after) - i128(before)
  if elapsed == i128(interval) { return 0 }
  steps = (elapsed + i128(interval / 2)) / i128(interval)
  if 1 <= steps <= long_gap { Int(steps - 1) } else { long_gap }
}

inline fn write_tracks(
  edit writer: Writer,
  edit tracks: [Track],
  observations: [Observation],
  wander: Wander,
  reference: Size?,
) {
  spec parts = range_parts(old tracks, observations, wander, reference)
  spec after = followed(old tracks, observations, wander, reference)

  proved require roster.lines_up(tracks, observations)
  claim never panics
  claim writer.written() == (old writer).written() + bits.joined(parts, tracks.size)
  claim tracks == after

  var next: Size = 0
  for at, edit track in tracks {
    invariant next == roster.listed_before(old tracks, at)
    invariant writer.written() == (old writer).written() + bits.joined(parts, at)
    invariant every i in 0..tracks.size {
      tracks[i] == if i < at { after[i] } else { (old tracks)[i] }
    }

    if track.signals is :absent {
      track.miss(wander)
    } else {
      observation = observations.get(next) else panic("each listed track has an observation")
      write_ranges(edit writer, edit track, observation, wander, reference == at)
      next += 1
    }
  }
}

// The shared error gives the reference's range, but only on the frequency of its history.
inline fn is_uncoded(track: Track, is_reference: Bool) -> Bool {
  is_reference and not track.range.is_broken
}

inline fn write_ranges(
  edit writer: Writer,
  edit track: Track,
  observation: Observation,
  wander: Wander,
  is_reference: Bool,
) {
  proved require track.fits(observation)
  claim writer.written()
    == (old writer).written() + track_bits(old track, observation, wander, is_reference)
  claim track == track_after(old track, observation, wander, is_reference)

  range = observation.range() else {
    // Without this bit, a few hostile bytes could stand for thousands of observations.
    writer.put(0, 1)
    track.miss(wander)
    return
  }

  if is_uncoded(track, is_reference) {
    _ = track.range.follow_wander(wander)
  } else {
    track.range.write(edit writer, range, wander)
  }

  if track.signals is :both and observation.second is some(second) {
    track.offset.write(edit writer, second -% range, Wander {})
  } else {
    track.offset.miss(Wander {})
  }
}

inline fn read_tracks(
  edit reader: Reader,
  edit tracks: [Track],
  edit observations: List<Observation>,
  wander: Wander,
  reference: Size?,
) {
  claim roster.is_same_roster(tracks, old tracks)
  claim if (old reader).has_overrun() { identical(reader, old reader) }
  claim every sent: List<Observation> {
    if can_code(old tracks, sent, wander, reference) {
      is_right = observations == sent and tracks == followed(old tracks, sent, wander, reference)
      reader.has_read(old reader, ranges_bits(old tracks, sent, wander, reference), is_right)
    }
  }

  observations.clear()
  for at, edit track in tracks {
    invariant every i in at..tracks.size { tracks[i] == (old tracks)[i] }
    invariant every sent: List<Observation> {
      if can_code(old tracks, sent, wander, reference) {
        parts = range_parts(old tracks, sent, wander, reference)
        after = followed(old tracks, sent, wander, reference)
        is_right = observations.size == roster.listed_before(old tracks, at)
          and observations.is_prefix_of(sent)
          and every i in 0..at { tracks[i] == after[i] }
        reader.has_read_parts(old reader, parts, at, is_right)
      }
    }

    if track.signals is :absent {
      track.miss(wander)
    } else {
      observations.push(read_ranges(edit reader, edit track, wander, reference == at))
    }
  }
}

inline fn read_ranges(
  edit reader: Reader,
  edit track: Track,
  wander: Wander,
  is_reference: Bool,
) -> Observation {
  claim track.satellite == old track.satellite and track.signals == old track.signals
  claim every sent: Observation? {
    if track.signals is not :absent and (old track).fits(sent) {
      is_right = result == sent and track == track_after(old track, sent, wander, is_reference)
      is_known = is_explained(old track, sent, wander, is_reference)
      coded = track_bits(old track, sent, wander, is_reference)
      reader.has_read(old reader, coded, is_right or not is_known)
    }
  }

  satellite = track.satellite
  if track.signals is :neither {
    _ = reader.get(1)
    track.miss(wander)
    return Observation { satellite }
  }

  range = if is_uncoded(track, is_reference) {
    track.range.follow_wander(wander)
  } else {
    track.range.read(edit reader, wander)
  }

  if track.signals is :both {
    offset = track.offset.read(edit reader, Wander {})
    return Observation { satellite, first: range, second: range +% offset }
  }

  track.offset.miss(Wander {})
  if track.signals is :first {
    Observation { satellite, first: range }
  } else {
    Observation { satellite, second: range }
  }
}
