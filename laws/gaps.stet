// A satellite that returns after a long gap never uses its stale history.
import ../coder/clock
import ../coder/epoch { Epoch, Interval }
import ../coder/log { Logbook }
import ../coder/predictor { Predictor, Wander }
import ../coder/record { Memory }
import ../coder/roster { Track, track_of }

// One of a satellite's two predictors.
pub spec data Series { satellite: u16, is_offset: Bool }

spec fn Series.predictor_in(self, tracks: [Track]) -> Predictor {
  track = track_of(tracks, @satellite)
  if @is_offset { track.offset } else { track.range }
}

// Whether the satellite is left out, or is listed without the ranges that this series needs.
spec fn Series.is_missing(self, epoch: Epoch) -> Bool {
  every seen in epoch.observations {
    seen.satellite != @satellite
      or if @is_offset {
        seen.first is none or seen.second is none
      } else {
        seen.first is none and seen.second is none
      }
  }
}

// Say that a series is missing between epochs `left` and `back`. If that gap is long, the predictor
// that codes its return is just like a new one.
pub proof fn long_gap_forgets(book: Logbook, series: Series, left: Int, back: Int) {
  spec is_new = series.predictor_in(book.sender(back).memory.tracks_at(book.epochs[back])).is_new()
  spec elapsed = book.epochs[back].time - book.epochs[left].time

  require book.is_valid(), 0 <= left < back < book.epochs.size
  require every at in left + 1..back { series.is_missing(book.epochs[at]) }

  // It was missing from five epochs.
  claim if back - left > 5 { is_new }

  // There were no epochs for five and a half intervals.
  claim if back == left + 1 and 2 * elapsed >= 11 * book.interval { is_new }

  // Five epochs were due, and each either left it out or never came.
  claim if is_punctual(book, left, back) and elapsed > 5 * book.interval { is_new }

  // However uneven the times are, no history is seven and a half intervals old, or from the future.
  claim if 2 * elapsed >= 15 * book.interval or elapsed <= 0 { is_new }

  every_miss_counts(book, series, left, back)
  time_bounds_misses(book, left, back)
}

spec fn is_punctual(book: Logbook, from: Int, to: Int) -> Bool {
  require 0 <= from <= to < book.epochs.size

  every at in from..to {
    (book.epochs[at + 1].time - book.epochs[at].time) % book.interval == 0
  }
}

// The rest of this file is the proof.

// The epochs between these two, along with those that the times say were skipped.
spec fn misses_between(book: Logbook, left: Int, back: Int) -> Int {
  require 0 <= left < back < book.epochs.size
  claim result >= back - left - 1

  skipped = record.epochs_missed(book.epochs[back - 1].time, book.epochs[back].time, book.interval)
  if back == left + 1 { skipped } else { misses_between(book, left, back - 1) + 1 + skipped }
}

proof fn every_miss_counts(book: Logbook, series: Series, left: Int, back: Int) {
  require book.is_valid(), 0 <= left < back < book.epochs.size
  require every at in left + 1..back { series.is_missing(book.epochs[at]) }
  claim series.predictor_in(book.sender(back).memory.tracks_at(book.epochs[back]))
    .has_missed(misses_between(book, left, back))

  memory = book.sender(back).memory
  if back == left + 1 {
    skipped_epochs_count(memory, book.epochs[back], series, 0)
  } else {
    earlier = misses_between(book, left, back - 1)
    every_miss_counts(book, series, left, back - 1)
    missing_counts(book.sender(back - 1).memory, book.epochs[back - 1], series, earlier)
    skipped_epochs_count(memory, book.epochs[back], series, earlier + 1)
  }
}

proof fn skipped_epochs_count(memory: Memory, epoch: Epoch, series: Series, count: Int) {
  spec skipped = record.epochs_missed(memory.time, epoch.time, memory.interval)

  require memory.accepts(epoch), count >= 0, series.predictor_in(memory.tracks).has_missed(count)

  claim series.predictor_in(memory.tracks_at(epoch)).has_missed(count + skipped)

  coasting_counts(memory.tracks, series, count, skipped)
  changes = roster.changes_for(memory.tracks, epoch.observations)
  changed = roster.applied(record.coasted(memory.tracks, skipped), changes)
  record.tuning_is_by_track(changed, changes, memory.version, series.satellite)
  unfold memory.tracks_at(epoch)
}

proof fn coasting_counts(tracks: [Track], series: Series, count: Int, skipped: Int) {
  require roster.tracks_rise(tracks),
    count >= 0,
    skipped >= 0,
    series.predictor_in(tracks).has_missed(count)
  claim series.predictor_in(record.coasted(tracks, skipped)).has_missed(count + skipped)

  if skipped > 0 {
    coasting_counts(tracks, series, count, skipped - 1)
    predictor.miss_counts(
      series.predictor_in(record.coasted(tracks, skipped - 1)),
      Wander {},
      count + skipped - 1,
    )
  }
}

proof fn missing_counts(memory: Memory, epoch: Epoch, series: Series, count: Int) {
  require memory.accepts(epoch), series.is_missing(epoch)
  require count >= 0, series.predictor_in(memory.tracks_at(epoch)).has_missed(count)
  claim series.predictor_in(memory.after(epoch).tracks).has_missed(count + 1)

  if memory.tracks_at(epoch).find_where(track => track.satellite == series.satellite) is some(at) {
    track = memory.jumped_tracks(epoch)[at]
    predictor.miss_counts(
      if series.is_offset { track.offset } else { track.range },
      if series.is_offset { Wander {} } else { memory.wander(epoch) },
      count,
    )
  }

  prove series.predictor_in(memory.followed_tracks(epoch)).has_missed(count + 1)
  unfold memory.after(epoch)
}

proof fn time_bounds_misses(book: Logbook, left: Int, back: Int) {
  spec elapsed = book.epochs[back].time - book.epochs[left].time
  spec steps = misses_between(book, left, back) + 1

  require 0 <= left < back < book.epochs.size

  claim if steps <= 5 { 0 < 2 * elapsed < (2 * steps + back - left) * book.interval }
  claim if steps <= 5 and is_punctual(book, left, back) { elapsed == steps * book.interval }

  if back > left + 1 { time_bounds_misses(book, left, back - 1) }
}
