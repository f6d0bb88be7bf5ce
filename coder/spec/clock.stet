// Which shared error an epoch has, what its bits are, and what it does to the tracks.
part of clock

// A track's error in this epoch, if it has a range and a settled predictor.
pub spec fn vote(track: Track, observations: [Observation]) -> Int? {
  range = try (try roster.observation_of(observations, track.satellite)).range()
  if track.range.is_settled() { range -% track.range.predicted() } else { none }
}

pub spec fn votes_of(tracks: [Track], observations: [Observation]) -> [Int?] {
  tracks.map(track => vote(track, observations))
}

// A track's error in this epoch, if it has a range, and a history that isn't settled.
pub spec fn hint(track: Track, position: Size, observations: [Observation]) -> Hint? {
  range = try track.comparable_range(try roster.observation_of(observations, track.satellite))
  if track.range.is_settled() or track.range.is_empty() { return none }
  Hint { error: range -% track.range.predicted(), position, known: track.range.known }
}

pub spec fn hints_of(tracks: [Track], observations: [Observation]) -> [Hint?] {
  require roster.tracks_rise(tracks)

  range_list(0, tracks.size).map(at => hint(tracks[at], at, observations))
}

pub spec fn given(hints: [Hint?], done: Int) -> [Hint] {
  require done <= hints.size
  claim result.size <= max(done, 0)
  claim every found in result { hints[..done].has(found) }

  if done <= 0 { return [] }
  if hints[done - 1] is some(last) {
    given(hints, done - 1) + [last]
  } else {
    given(hints, done - 1)
  }
}

pub spec fn has_seconders(error: Int, tracks: [Track], observations: [Observation]) -> Bool {
  require roster.tracks_rise(tracks)

  hints = given(hints_of(tracks, observations), tracks.size)
  hints.size > 0 and every near in hints {
    16 * max(near.error - error, error - near.error) < max(error, -error)
  }
}

spec fn errors_in(votes: [Int?], done: Int) -> [Int] {
  require done <= votes.size
  claim result.size <= max(done, 0)

  if done <= 0 { return [] }
  if votes[done - 1] is some(error) {
    errors_in(votes, done - 1) + [error]
  } else {
    errors_in(votes, done - 1)
  }
}

spec fn voters_in(votes: [Int?], done: Int) -> [Int] {
  require done <= votes.size
  claim result.size == errors_in(votes, done).size
  claim every i, voter in result {
    0 <= voter < done and votes[voter] == errors_in(votes, done)[i]
  }

  if done <= 0 { return [] }
  if votes[done - 1] is not none {
    voters_in(votes, done - 1) + [done - 1]
  } else {
    voters_in(votes, done - 1)
  }
}

pub spec fn ClockModel.memory(self) -> ClockMemory {
  ClockMemory { spread: @spread, large_errors_in_a_row: @large_errors_in_a_row, guess: @guess }
}

pub spec fn ClockMemory.is_large(self, error: Int) -> Bool {
  bits.is_escaped(bits.zigzag(error), @spread.shift())
}

// The most jumps in a row that can end with this error.
pub spec fn ClockMemory.jumps_allowed(self, error: Int) -> Int {
  if not @is_large(error) { return 0 }
  if bits.is_escaped(bits.zigzag(error) >> 6, @spread.shift()) { 3 } else { 2 }
}

pub spec fn ClockMemory.shared_error(
  self,
  tracks: [Track],
  observations: [Observation],
) -> SharedError? {
  opaque

  require roster.tracks_rise(tracks), roster.observations_rise(observations)
  claim is_among(result, tracks)
  claim if result is some(shared) {
    track = tracks[shared.reference]
    if shared.motion is some(motion) {
      hint(track, shared.reference, observations)?.error == shared.error +% motion
        and shared.is_jump
        and (motion == 0 or track.range.known == 2)
        and every cast in votes_of(tracks, observations) { cast is none }
    } else {
      vote(track, observations) == shared.error
    }
  }

  votes = votes_of(tracks, observations)
  errors = errors_in(votes, votes.size)
  if errors.is_empty() {
    hints = given(hints_of(tracks, observations), tracks.size)
    return early_error(try early.find_jump(hints, @guess, @spread.shift()))
  }

  middle = median.position(errors)
  (reference, error) = (voters_in(votes, votes.size)[middle], errors[middle])
  if errors.size == 1 {
    if @is_large(error) and not has_seconders(error, tracks, observations) { return none }
    if not @is_large(error) and needs_no_wander(tracks, reference, @spread) { return none }
  }

  is_jump = @large_errors_in_a_row < @jumps_allowed(error)
  SharedError { reference, error, is_jump }
}

pub spec fn ClockMemory.after(self, tracks: [Track], found: SharedError?) -> ClockMemory {
  shared = found else return ClockMemory { ..self, guess: 0 }
  if shared.is_jump and shared.motion is not none {
    is_guess = tracks.get(shared.reference)?.range.known == 1
    return ClockMemory { ..self, guess: if is_guess { shared.error } else { 0 } }
  }

  spread = if shared.is_jump { @spread } else { @spread.after(bits.zigzag(shared.error)) }
  large_errors_in_a_row = min(@large_errors_in_a_row + 1, @jumps_allowed(shared.error))
  ClockMemory { spread, large_errors_in_a_row, guess: 0 }
}

pub spec fn wander_of(tracks: [Track], found: SharedError?) -> Wander {
  require if found is some(shared) { shared.reference < tracks.size }

  shared = found else return Wander {}
  Wander {
    error: if shared.is_jump { 0 } else { shared.error },
    reference_shift: if shared.motion is none { tracks[shared.reference].range.shift() } else { 0 },
  }
}

pub spec fn jump_of(found: SharedError?) -> Int {
  if found is some(shared) and shared.is_jump { shared.error } else { 0 }
}

pub spec fn motion_of(found: SharedError?) -> Int {
  if found is some(shared) and shared.is_jump { shared.motion else 0 } else { 0 }
}

pub spec fn after_jump(tracks: [Track], size: Int, motion: Int) -> [Track] {
  tracks.map(track => Track {
    ..track,
    range: track.range.after_jump(size).after_taking_back(motion),
  })
}

// Whether the reference is one of the tracks, and there's a motion just if it isn't settled.
pub spec fn is_among(found: SharedError?, tracks: [Track]) -> Bool {
  shared = found else return true
  shared.reference < tracks.size
    and (shared.motion is none) == tracks[shared.reference].range.is_settled()
}

pub spec fn bits_for(spread: Spread, track_count: Size, found: SharedError?) -> [Bool] {
  claim result.size <= 231

  reference_bits = track_count.bit_width()
  shared = found else return bits.fixed(0, reference_bits)
  code = bits.zigzag(shared.error)
  bits.fixed(u64(shared.reference + 1), reference_bits)
    + bits.fixed(u64(shared.is_jump), 1)
    + (if shared.is_jump { bits.wide(code) } else { bits.rice(code, spread.shift()) })
    + if shared.motion is some(motion) { bits.wide(bits.zigzag(motion)) } else { [] }
}
