// What the laws need to know of how the shared error is chosen.
part of clock

// Whether every vote, except perhaps the one at `odd`, is from `low` to `high`.
pub spec fn are_within(votes: [Int?], odd: Int, low: Int, high: Int) -> Bool {
  every at, cast in votes {
    if at != odd and cast is some(error) { low <= error <= high }
  }
}

// Of two votes, the one nearer zero wins, so it takes three to outweigh one wherever the rest are.
pub proof fn one_vote_is_outweighed(
  memory: ClockMemory,
  tracks: [Track],
  observations: [Observation],
  odd: Int,
  low: Int,
  high: Int,
) {
  spec votes = votes_of(tracks, observations)
  spec found = memory.shared_error(tracks, observations)

  require roster.tracks_rise(tracks), roster.observations_rise(observations)

  claim if are_within(votes, odd, low, high) and count_cast(votes) >= 3 {
    found is some(shared) and low <= shared.error <= high
  }

  claim if are_within(votes, odd, low, high)
      and low == -high
      and (any at, cast in votes { at != odd and cast is not none })
      and found is some(shared) {
    low <= shared.error <= high
  }

  (errors, voters) = (errors_in(votes, votes.size), voters_in(votes, votes.size))
  each_vote_is_listed_once(votes, votes.size)
  if are_within(votes, odd, low, high) and errors.size > 0 {
    median.ignores_one_error(errors, voters.find(odd) else -1, low, high)
  }
}

pub spec fn count_cast(votes: [Int?]) -> Int { votes.count(cast => cast is not none) }

pub proof fn two_votes_give_an_error(
  memory: ClockMemory,
  tracks: [Track],
  observations: [Observation],
) {
  require roster.tracks_rise(tracks), roster.observations_rise(observations)
  require count_cast(votes_of(tracks, observations)) >= 2
  claim memory.shared_error(tracks, observations) is some(shared)
    and shared.motion is none
    and shared.is_jump == (memory.large_errors_in_a_row < memory.jumps_allowed(shared.error))

  each_vote_is_listed_once(votes_of(tracks, observations), tracks.size)
}

pub proof fn same_evidence(
  memory: ClockMemory,
  a: [Track],
  a_seen: [Observation],
  b: [Track],
  b_seen: [Observation],
) {
  require roster.tracks_rise(a), roster.observations_rise(a_seen)
  require roster.tracks_rise(b), roster.observations_rise(b_seen), a.size == b.size
  require votes_of(a, a_seen) == votes_of(b, b_seen), hints_of(a, a_seen) == hints_of(b, b_seen)
  require every at, track in b {
    if track.range.is_settled() {
      needs_no_wander(a, at, memory.spread) == needs_no_wander(b, at, memory.spread)
    }
  }

  claim memory.shared_error(a, a_seen) == memory.shared_error(b, b_seen)

  unfold memory.shared_error(a, a_seen)
  unfold memory.shared_error(b, b_seen)
  prove given(hints_of(a, a_seen), a.size) == given(hints_of(b, b_seen), b.size)
}

pub proof fn third_jump_is_far_out(memory: ClockMemory, error: Int) {
  spec far_out = 64 * (12 << memory.spread.shift())

  claim (memory.jumps_allowed(error) == 3) == not (-far_out <= error < far_out)
}

pub proof fn lone_vote_is_listed(tracks: [Track], observations: [Observation], lone: Size) {
  spec votes = votes_of(tracks, observations)

  require lone < tracks.size, votes[lone] is not none, count_cast(votes) == 1

  claim voters_in(votes, votes.size) == [lone]

  each_vote_is_listed_once(votes, votes.size)
}

proof fn each_vote_is_listed_once(votes: [Int?], done: Int) {
  spec voters = voters_in(votes, done)

  require 0 <= done <= votes.size

  claim voters.size == count_cast(votes[..done])
  claim every j in 0..voters.size {
    every i in 0..j { voters[i] < voters[j] }
  }

  claim every at in 0..done { votes[at] is none or voters.has(at) }

  if done > 0 { each_vote_is_listed_once(votes, done - 1) }
}
