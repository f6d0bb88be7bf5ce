// A clock jump that all the satellites share is stored once.
part proofs/jumps

import ../coder/bits
import ../coder/clock
import ../coder/early
import ../coder/epoch { Epoch, Observation }
import ../coder/predictor { Predictor, Wander }
import ../coder/record { Memory }
import ../coder/roster { Change, Track, observation_of, track_of }
import ../coder/spread { Spread }
import ../coder/version { Version }

// The epoch as it would be if the clock were ahead by `size`.
spec fn moved(epoch: Epoch, size: Int) -> Epoch {
  Epoch { time: epoch.time, observations: epoch.observations.map(seen => moved_ranges(seen, size)) }
}

spec fn moved_ranges(seen: Observation, size: Int) -> Observation {
  Observation {
    ..seen,
    first: seen.first.map(range => range +% size),
    second: seen.second.map(range => range +% size),
  }
}

// Whether two encoders remember the same, except that one's ranges are all ahead by `size`.
spec fn is_ahead(jumped: Memory, steady: Memory, size: Int) -> Bool {
  jumped == Memory { ..steady, tracks: jumped.tracks }
    and are_ahead(jumped.tracks, steady.tracks, size)
}

spec fn are_ahead(jumped: [Track], steady: [Track], size: Int) -> Bool {
  jumped.size == steady.size
    and every at, track in jumped { is_track_ahead(track, steady[at], size) }
}

spec fn is_track_ahead(jumped: Track, steady: Track, size: Int) -> Bool {
  jumped == Track { ..steady, range: jumped.range } and jumped.range.is_ahead(steady.range, size)
}

// A range that has no history is stored whole, so its bits depend on the clock.
spec fn starts_no_range(tracks: [Track]) -> Bool {
  every track in tracks {
    track.signals is :absent | :neither or not track.range.is_empty()
  }
}

// If two or more satellites are settled, and each has an error far beyond the clock's usual wander,
// that's taken for a jump, unless the last two shared errors were as large.
pub proof fn jump_is_found(memory: Memory, epoch: Epoch) {
  spec votes = clock.votes_of(memory.tracks_at(epoch), epoch.observations)

  require memory.accepts(epoch), clock.count_cast(votes) >= 2
  require every vote in votes {
    if vote is some(error) { max(error, -error) > 12 << memory.clock.spread.shift() }
  }

  require memory.clock.large_errors_in_a_row < 2

  claim memory.shared_error(epoch) is some(shared) and shared.is_jump

  clock.two_votes_give_an_error(memory.clock, memory.tracks_at(epoch), epoch.observations)
  if memory.shared_error(epoch) is some(shared) {
    bits.escapes_when_far(shared.error, memory.clock.spread.shift())
  }
}

// If no satellite is settled, it's enough that two or more have a history, and that their errors
// are beyond the clock's usual wander and within a sixteenth of each other.
pub proof fn early_jump_is_found(memory: Memory, epoch: Epoch) {
  spec tracks = memory.tracks_at(epoch)
  spec hints = clock.given(clock.hints_of(tracks, epoch.observations), tracks.size)

  require memory.version is not :v1, memory.accepts(epoch)
  require clock.count_cast(clock.votes_of(tracks, epoch.observations)) == 0
  require early.is_unanimous(hints, memory.clock.spread.shift())

  claim memory.shared_error(epoch) is some(shared) and shared.is_jump
}

spec fn far_out(memory: Memory) -> Int { 64 * (12 << memory.clock.spread.shift()) }

// Nothing smaller can hide a jump that's 64 times the clock's tolerance, however long it has gone
// on. `last` is the latest epoch whose settled satellites shared an error, and `earlier` is the
// encoder before it.
pub proof fn noise_hides_no_jump(earlier: Memory, last: Epoch, memory: Memory, epoch: Epoch) {
  spec votes = clock.votes_of(memory.tracks_at(epoch), epoch.observations)

  require earlier.accepts(last)
  require memory.clock.large_errors_in_a_row == earlier.after(last).clock.large_errors_in_a_row
  require earlier.shared_error(last) is some(noise)
    and noise.motion is none
    and max(noise.error, -noise.error) < far_out(earlier)
  require memory.accepts(epoch), clock.count_cast(votes) >= 2
  require every vote in votes {
    if vote is some(error) { max(error, -error) > far_out(memory) }
  }

  claim memory.shared_error(epoch) is some(shared) and shared.is_jump

  unfold earlier.after(last)
  clock.two_votes_give_an_error(memory.clock, memory.tracks_at(epoch), epoch.observations)
  if earlier.shared_error(last) is some(noise) and memory.shared_error(epoch) is some(shared) {
    clock.third_jump_is_far_out(earlier.clock, noise.error)
    clock.third_jump_is_far_out(memory.clock, shared.error)
  }
}

// In a jump's own record, only the clock's bits depend on how far it went. Had it gone further by
// `size`, and been measured by the same satellite, the encoder would just be ahead by that much.
pub proof fn jump_is_stored_once(memory: Memory, epoch: Epoch, size: Int) {
  spec further = moved(epoch, size)

  require memory.accepts(epoch)
  require memory.shared_error(epoch) is some(near)
    and memory.shared_error(further) is some(far)
    and near.is_jump
    and far.is_jump
    and near.reference == far.reference
    and near.motion == far.motion

  claim memory.opening_bits(further) == memory.opening_bits(epoch)
  claim if starts_no_range(memory.tracks_at(epoch)) {
    memory.ranges_bits(further) == memory.ranges_bits(epoch)
  }

  claim are_ahead(memory.after(further).tracks, memory.after(epoch).tracks, size)

  // A jump that's only a guess is also remembered for an epoch, since some of it is taken back.
  claim if memory.shared_error(epoch) is some(near)
      and memory.tracks_at(epoch)[near.reference].range.known > 1 {
    is_ahead(memory.after(further), memory.after(epoch), size)
  }

  same_changes(memory.tracks, memory.tracks, epoch, size, 65_536)
  prove memory.tracks_at(further) == memory.tracks_at(epoch)

  if memory.shared_error(epoch) is some(near) and memory.shared_error(further) is some(far) {
    errors_move(memory.tracks_at(epoch)[near.reference], near.reference, epoch, size)
    prove far.error == near.error +% size
    further_is_ahead(memory.tracks_at(epoch), near.error, size, near.motion else 0)
  }

  ranges_stay_ahead(memory, memory, epoch, size)
}

// An encoder that's ahead writes the same record as one that isn't, and is still ahead afterward.
// So this holds for every later epoch too, whatever slips, gaps and other jumps they have.
pub proof fn later_records_are_the_same(jumped: Memory, steady: Memory, epoch: Epoch, size: Int) {
  spec later = moved(epoch, size)

  require steady.accepts(epoch), is_ahead(jumped, steady, size)

  claim if starts_no_range(steady.tracks_at(epoch)) {
    jumped.bits_for(later) == steady.bits_for(epoch)
  }

  claim is_ahead(jumped.after(later), steady.after(epoch), size)

  tracks_stay_ahead(jumped, steady, epoch, size)
  same_shared_error(jumped, steady, epoch, size)
  same_clock(jumped, steady, epoch, size)
  jumping_stays_ahead(
    jumped.tracks_at(later),
    steady.tracks_at(epoch),
    size,
    clock.jump_of(steady.shared_error(epoch)),
    clock.motion_of(steady.shared_error(epoch)),
  )
  ranges_stay_ahead(jumped, steady, epoch, size)
}
