// Which shared error an epoch has, what its bits are, and what it does to the tracks.
part of clock

// A track's error in this epoch, if it has a range and a settled predictor.
pub spec fn vote(track: Track, observations: [Observation]) -> Int? {
  range = try (try roster.observation_of(observations, track.satellite)).range()
  if track.range.is_settled() { range -% track.range.predicted() } else { none }
}

pub spec fn votes_of(tracks: [Track], observations: [Observation]) -> [Int?] {
  tracks.map(track => vote(track, observations))
}

// A track's error in this epoch, if it has a range and only the start of a history.
spec fn hint(track: Track, observations: [Observation]) -> Int? {
  range = try (try roster.observation_of(observations, track.satellite)).range()
  if track.range.is_settled() or track.range.is_empty() { return none }
  range -% track.range.predicted()
}

pub spec fn hints_of(tracks: [Track], observations: [Observation]) -> [Int?] {
  tracks.map(track => hint(track, observations))
}

pub spec fn has_seconders(error: Int, tracks: [Track], observations: [Observation]) -> Bool {
  hints = errors_in(hints_of(tracks, observations), tracks.size)
  hints.size > 0
    and every near in hints { 16 * max(near - error, error - near) < max(error, -error) }
}

spec fn errors_in(votes: [Int?], done: Int) -> [Int] {
  require done <= votes.size
  claim result.size <= max(done, 0)

  if done <= 0 { return [] }
  if votes[done - 1] is some(error) {
    errors_in(votes, done - 1) + [error]
  } else {
    errors_in(votes, done - 1)
  }
}

spec fn voters_in(votes: [Int?], done: Int) -> [Int] {
  require done <= votes.size
  claim result.size == errors_in(votes, done).size
  claim every i, voter in result {
    0 <= voter < done and votes[voter] == errors_in(votes, done)[i]
  }

  if done <= 0 { return [] }
  if votes[done - 1] is not none {
    voters_in(votes, done - 1) + [done - 1]
  } else {
    voters_in(votes, done - 1)
  }
}

pub spec fn ClockModel.memory(self) -> ClockMemory {
  ClockMemory { spread: @spread, large_errors_in_a_row: @large_errors_in_a_row }
}

pub spec fn ClockMemory.is_large(self, error: Int) -> Bool {
  bits.is_escaped(bits.zigzag(error), @spread.shift())
}

// The most jumps in a row that can end with this error.
pub spec fn ClockMemory.jumps_allowed(self, error: Int) -> Int {
  if not @is_large(error) { return 0 }
  if bits.is_escaped(bits.zigzag(error) >> 6, @spread.shift()) { 3 } else { 2 }
}

pub spec fn ClockMemory.shared_error(
  self,
  tracks: [Track],
  observations: [Observation],
) -> SharedError? {
  opaque

  require roster.tracks_rise(tracks), roster.observations_rise(observations)
  claim if result is some(shared) {
    shared.reference < tracks.size and vote(tracks[shared.reference], observations) == shared.error
  }

  votes = votes_of(tracks, observations)
  errors = errors_in(votes, votes.size)
  if errors.is_empty() { return none }
  middle = median.position(errors)
  (reference, error) = (voters_in(votes, votes.size)[middle], errors[middle])
  if errors.size == 1 {
    if @is_large(error) and not has_seconders(error, tracks, observations) { return none }
    if not @is_large(error) and needs_no_wander(tracks, reference, @spread) { return none }
  }

  is_jump = @large_errors_in_a_row < @jumps_allowed(error)
  SharedError { reference, error, is_jump }
}

pub spec fn ClockMemory.after(self, found: SharedError?) -> ClockMemory {
  shared = found else return self
  spread = if shared.is_jump { @spread } else { @spread.after(bits.zigzag(shared.error)) }
  large_errors_in_a_row = min(@large_errors_in_a_row + 1, @jumps_allowed(shared.error))
  ClockMemory { spread, large_errors_in_a_row }
}

pub spec fn wander_of(tracks: [Track], found: SharedError?) -> Wander {
  require is_among(found, tracks)

  shared = found else return Wander {}
  Wander {
    error: if shared.is_jump { 0 } else { shared.error },
    reference_shift: tracks[shared.reference].range.shift(),
  }
}

pub spec fn jump_of(found: SharedError?) -> Int {
  if found is some(shared) and shared.is_jump { shared.error } else { 0 }
}

pub spec fn after_jump(tracks: [Track], size: Int) -> [Track] {
  tracks.map(track => Track { ..track, range: track.range.after_jump(size) })
}

pub spec fn is_among(found: SharedError?, tracks: [Track]) -> Bool {
  if found is some(shared) { shared.reference < tracks.size } else { true }
}

pub spec fn bits_for(spread: Spread, track_count: Size, found: SharedError?) -> [Bool] {
  claim result.size <= 160

  reference_bits = track_count.bit_width()
  shared = found else return bits.fixed(0, reference_bits)
  code = bits.zigzag(shared.error)
  bits.fixed(u64(shared.reference + 1), reference_bits)
    + bits.fixed(u64(shared.is_jump), 1)
    + if shared.is_jump { bits.wide(code) } else { bits.rice(code, spread.shift()) }
}
