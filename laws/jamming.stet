// However many satellites lose or regain their first frequency, that restarts only those.
//
// They have no vote on the shared error, so the laws in slips.stet and jumps.stet hold of the rest.
import ../coder/clock { vote }
import ../coder/epoch { Epoch, Observation }
import ../coder/log { Logbook }
import ../coder/record { Memory }
import ../coder/roster { Track, track_of }
import ./slips

// A satellite whose range is on one frequency in an epoch, and on the other in the next, has no
// vote in that one, whatever its ranges are.
pub proof fn change_of_frequency_has_no_vote(
  book: Logbook,
  at: Int,
  before: Observation,
  now: Observation,
) {
  spec epoch = book.epochs[at]

  require book.version is not :v1, book.earlier is none
  require book.is_valid(), 0 < at < book.epochs.size
  require book.epochs[at - 1].observations.has(before), epoch.observations.has(now)
  require before.satellite == now.satellite, before.range() is not none
  require (before.first is none) != (now.first is none)

  claim vote(track_of(book.sender(at).memory.tracks_at(epoch), now.satellite), epoch.observations)
    is none

  always_tuned(book, at)
  remembers_signals(book.sender(at - 1).memory, book.epochs[at - 1], before)
  breaks_off(book.sender(at).memory, epoch, now)
}

// The rest of this file is the proof.

spec fn is_tuned(track: Track) -> Bool {
  track.signals is :absent | :neither or track.is_on_second == (track.signals is :second)
}

spec fn are_tuned(tracks: [Track]) -> Bool {
  every track in tracks { is_tuned(track) }
}

proof fn always_tuned(book: Logbook, count: Int) {
  require book.version is not :v1, book.earlier is none
  require book.is_valid(), 0 <= count <= book.epochs.size
  claim are_tuned(book.sender(count).memory.tracks)

  if count > 0 {
    always_tuned(book, count - 1)
    stays_tuned(book.sender(count - 1).memory, book.epochs[count - 1])
  }
}

proof fn stays_tuned(memory: Memory, epoch: Epoch) {
  require memory.version is not :v1, memory.accepts(epoch), are_tuned(memory.tracks)
  claim are_tuned(memory.after(epoch).tracks)

  coasting_keeps_frequency(
    memory.tracks,
    record.epochs_missed(memory.time, epoch.time, memory.interval),
  )
  prove are_tuned(memory.jumped_tracks(epoch))
  prove are_tuned(memory.followed_tracks(epoch))
  unfold memory.after(epoch)
}

proof fn coasting_keeps_frequency(tracks: [Track], missed: Int) {
  claim every at, track in record.coasted(tracks, missed) {
    track.is_on_second == tracks[at].is_on_second
  }

  if missed > 0 { coasting_keeps_frequency(tracks, missed - 1) }
}

proof fn remembers_signals(memory: Memory, epoch: Epoch, seen: Observation) {
  require memory.accepts(epoch), epoch.observations.has(seen)
  claim track_of(memory.after(epoch).tracks, seen.satellite).fits(seen)

  prove roster.observation_of(epoch.observations, seen.satellite) == seen
  prove track_of(memory.tracks_at(epoch), seen.satellite).fits(seen)

  if memory.tracks_at(epoch).find_where(track => track.satellite == seen.satellite) is some(at) {
    slips.listed_track_is_kept(memory, epoch, at)
  }
}

proof fn breaks_off(memory: Memory, epoch: Epoch, seen: Observation) {
  spec track = track_of(memory.tracks, seen.satellite)

  require memory.version is not :v1, memory.accepts(epoch), epoch.observations.has(seen)
  require are_tuned(memory.tracks), track.signals is :first | :second | :both
  require (track.signals is :second) != (seen.first is none)

  claim seen.range() is none
    or not track_of(memory.tracks_at(epoch), seen.satellite).range.is_settled()
  claim roster.observation_of(epoch.observations, seen.satellite) == seen

  missed = record.epochs_missed(memory.time, epoch.time, memory.interval)
  changes = roster.changes_for(memory.tracks, epoch.observations)
  coasted = record.coasted(memory.tracks, missed)
  roster.same_roster_has_same_signals(coasted, memory.tracks)
  changed = roster.applied(coasted, changes)
  coasting_keeps_frequency(memory.tracks, missed)
  prove roster.observation_of(epoch.observations, seen.satellite) == seen
  prove changes.size > 0
  prove track_of(coasted, seen.satellite).is_on_second == track.is_on_second
  prove track_of(changed, seen.satellite).fits(seen)
  prove track_of(memory.tracks_at(epoch), seen.satellite)
      == record.after_tuning(track_of(changed, seen.satellite)) by {
    unfold memory.tracks_at(epoch)
    record.tuning_is_by_track(changed, changes, memory.version, seen.satellite)
  }
}
