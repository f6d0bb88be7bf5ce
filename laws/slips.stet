// A slip on one satellite restarts only that satellite's predictor.
//
// Slips are found from the numbers, so these laws have to say what counts as not slipping. They do
// that by each predictor's tolerance, which is about ten times its usual error.
import ../coder/bits
import ../coder/clock { vote }
import ../coder/epoch { Epoch, Observation }
import ../coder/predictor { Predictor, Wander }
import ../coder/record { Memory }
import ../coder/roster { Track, observation_of, track_of }

spec fn tolerance(track: Track) -> Int { 12 << track.range.shift() }

// Whether each settled satellite but one has an error that's less than `reach` from `middle`.
spec fn are_others_near(
  tracks: [Track],
  epoch: Epoch,
  slipped: Int,
  middle: Int,
  reach: Int,
) -> Bool {
  clock.are_within(
    clock.votes_of(tracks, epoch.observations),
    slipped,
    middle - reach + 1,
    middle + reach - 1,
  )
}

// Whatever the range of the track at `slipped` does, the settled track at `other` carries on.
pub proof fn slip_spares_the_others(
  memory: Memory,
  epoch: Epoch,
  slipped: Size,
  other: Size,
  error: Int,
) {
  spec tracks = memory.tracks_at(epoch)
  spec voters = clock.count_cast(clock.votes_of(tracks, epoch.observations))
  spec carries_on = track_of(memory.after(epoch).tracks, tracks[other].satellite).range.is_settled()

  require memory.accepts(epoch), other < tracks.size, other != slipped
  require vote(tracks[other], epoch.observations) == error

  // With three satellites or more, the clock can do anything, as long as the rest agree on it.
  claim if voters >= 3
      and are_others_near(tracks, epoch, slipped, error, tolerance(tracks[other])) {
    carries_on
  }

  // With any number, it's enough that the rest have small errors.
  claim if are_others_near(tracks, epoch, slipped, 0, tolerance(tracks[other]) / 2) { carries_on }

  // If none of those that vote has slipped, two are enough for the clock to do anything.
  claim if voters >= 2 and are_others_near(tracks, epoch, -1, error, tolerance(tracks[other])) {
    carries_on
  }

  reach = tolerance(tracks[other])
  if voters >= 2 {
    clock.two_votes_give_an_error(memory.clock, tracks, epoch.observations)
  }

  clock.one_vote_is_outweighed(
    memory.clock,
    tracks,
    epoch.observations,
    slipped,
    error - reach + 1,
    error + reach - 1,
  )
  clock.one_vote_is_outweighed(
    memory.clock,
    tracks,
    epoch.observations,
    slipped,
    1 - reach / 2,
    reach / 2 - 1,
  )
  restarts_by_its_error(memory, epoch, other, error)
}

// Of three satellites or more, one does restart if its error is outside the range of the others' by
// more than every tolerance.
pub proof fn slip_restarts_its_own(
  memory: Memory,
  epoch: Epoch,
  slipped: Size,
  error: Int,
  middle: Int,
  reach: Int,
) {
  spec tracks = memory.tracks_at(epoch)
  spec size = max(error - middle, middle - error)

  require memory.accepts(epoch), slipped < tracks.size
  require vote(tracks[slipped], epoch.observations) == error
  require clock.count_cast(clock.votes_of(tracks, epoch.observations)) >= 3
  require are_others_near(tracks, epoch, slipped, middle, reach)
  require size + reach < 1 << 63, every track in tracks { size >= reach + tolerance(track) }

  claim not track_of(memory.after(epoch).tracks, tracks[slipped].satellite).range.is_settled()

  clock.one_vote_is_outweighed(
    memory.clock,
    tracks,
    epoch.observations,
    slipped,
    middle - reach + 1,
    middle + reach - 1,
  )
  restarts_by_its_error(memory, epoch, slipped, error)
}

// Whatever has become of the others, the only settled satellite that's measured carries on through
// the clock's wander. It restarts at an error that neither it nor the clock is known to make,
// unless the satellites that are starting afresh all have about the same error.
pub proof fn lone_satellite_restarts_only_at_a_slip(
  memory: Memory,
  epoch: Epoch,
  lone: Size,
  error: Int,
) {
  spec tracks = memory.tracks_at(epoch)
  spec size = max(error, -error)
  spec reach = max(tolerance(tracks[lone]), 12 << memory.clock.spread.shift())
  spec carries_on = track_of(memory.after(epoch).tracks, tracks[lone].satellite).range.is_settled()

  require memory.accepts(epoch), lone < tracks.size
  require vote(tracks[lone], epoch.observations) == error
  require clock.count_cast(clock.votes_of(tracks, epoch.observations)) == 1

  claim if size < reach { carries_on }
  claim if size > reach and not clock.has_seconders(error, tracks, epoch.observations) {
    not carries_on
  }

  clock.lone_vote_is_listed(tracks, epoch.observations, lone)
  bits.escapes_when_far(error, memory.clock.spread.shift())
  restarts_by_its_error(memory, epoch, lone, error)
}

// The predictor of a second frequency depends on no other satellite, and not on the clock.
pub proof fn offset_is_its_own(
  memory: Memory,
  epoch: Epoch,
  satellite: u16,
  first: Int,
  second: Int,
) {
  spec before = track_of(memory.tracks_at(epoch), satellite).offset

  require memory.accepts(epoch), epoch.observations.has(Observation { satellite, first, second })

  claim track_of(memory.after(epoch).tracks, satellite).offset
    == before.after_value(second -% first, Wander {})

  if memory.tracks_at(epoch).find_where(track => track.satellite == satellite) is some(at) {
    listed_track_is_kept(memory, epoch, at)
  }
}

// The rest of this file is the proof.

pub proof fn listed_track_is_kept(memory: Memory, epoch: Epoch, at: Size) {
  spec track = memory.tracks_at(epoch)[at]

  require memory.accepts(epoch), at < memory.tracks_at(epoch).size, track.signals is not :absent

  claim track_of(memory.after(epoch).tracks, track.satellite) == memory.followed_tracks(epoch)[at]
}

proof fn restarts_by_its_error(memory: Memory, epoch: Epoch, at: Size, error: Int) {
  spec tracks = memory.tracks_at(epoch)
  spec own = error - (memory.shared_error(epoch)?.error else 0)
  spec size = max(own, -own)
  spec carries_on = track_of(memory.after(epoch).tracks, tracks[at].satellite).range.is_settled()

  require memory.accepts(epoch), at < tracks.size, vote(tracks[at], epoch.observations) == error

  claim if size < tolerance(tracks[at]) { carries_on }
  claim if size < 1 << 63 and every track in tracks { size > tolerance(track) } { not carries_on }
  claim if memory.shared_error(epoch) is none and size > tolerance(tracks[at]) { not carries_on }

  listed_track_is_kept(memory, epoch, at)
  range = observation_of(epoch.observations, tracks[at].satellite)?.range() else 0
  series = memory.jumped_tracks(epoch)[at].range
  if size < 1 << 63 or memory.shared_error(epoch) is none {
    jump = clock.jump_of(memory.shared_error(epoch))
    prove clock.motion_of(memory.shared_error(epoch)) == 0
    predictor.jump_moves_prediction(tracks[at].range, jump, 0, range)
    prove range -% series.predicted() -% memory.wander(epoch).error == own
    predictor.restarts_beyond_tolerance(series, range, memory.wander(epoch))
  }
}
