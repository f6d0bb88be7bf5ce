// Finds and codes the error that all of an epoch's ranges share, which comes from the clock.
//
// It's the median of the settled predictors' errors, and the satellite that has it is the
// reference. That satellite needs no code of its own, unless it has changed frequency. The record
// has:
//
//   the reference   its position among the tracks, from 1, in as many bits as their count needs. If
//                   there's no shared error, this is 0 and nothing follows
//   one bit         set for a jump
//   the error       wide for a jump, and otherwise Rice, with a learned shift
//   the motion      wide, and only if the reference isn't settled. That's possible from version 2
//                   on, for a jump that early.stet finds
//
// A jump moves every history with it, so that no later record has a trace of it. Ordinary wander is
// left in the histories. If it moved them too, nothing would hold them to the real curves.
part spec/clock, proofs/clock

import ./bits { Reader, Writer }
import ./early { Hint }
import ./epoch { Observation }
import ./median
import ./predictor { Wander }
import ./roster { Track }
import ./spread { Spread }
import ./version { Version }

// An error that keeps coming back isn't a jump, but a change in the clock's rate or a fault in the
// histories. Treating it as wander lets the predictors absorb it.
const max_jumps_in_a_row = 3

// Noise can pass for a few small jumps, so the last of those is kept for an error that's this many
// bits wider than the least that's large.
const huge_bits = 6

// The motion is how much to take back from the last epoch's jump.
pub data SharedError { reference: Size, error: Int, is_jump: Bool, motion: Int? = none }

// An early jump is one that early.stet found. It has a motion, and its reference isn't settled.
inline fn SharedError.is_early(self) -> Bool { @motion is not none }

pub type ClockModel {
  pub readonly spread: Spread,

  // Only the encoder uses the rest.
  large_errors_in_a_row: Size = 0,
  guess: Int = 0,        // The last epoch's jump, if early.stet had to guess it.
  poll: Poll = Poll {},  // Scratch space.
}

// What an epoch's ranges say about the clock. Each settled predictor votes with its error, and
// `voters` has their positions among the tracks. One that's starting afresh only gives a hint.
type Poll { errors: List<Int> = [], voters: List<Size> = [], hints: List<Hint> = [] }

pub fn ClockModel.new(spread: Spread = Spread(16)) -> ClockModel { ClockModel { spread } }

// What a ClockModel carries from one epoch to the next.
pub data ClockMemory { spread: Spread, large_errors_in_a_row: Size, guess: Int }

pub fn ClockModel.measure(edit self, tracks: [Track], observations: [Observation]) -> SharedError? {
  proved require roster.matches(tracks, observations)
  claim never panics
  claim is_among(result, tracks)
  claim result == (old self).memory().shared_error(tracks, observations)
  claim @large_errors_in_a_row == (old self).memory().after(tracks, result).large_errors_in_a_row
  claim @guess == (old self).memory().after(tracks, result).guess

  @poll.gather(tracks, observations)
  last_guess = replace(edit @guess, 0)
  if @poll.errors.is_empty() { return @find_early_jump(last_guess) }

  middle = median.position(@poll.errors)
  (reference, error) = (@poll.voters[middle], @poll.errors[middle])
  if @poll.errors.size == 1 and not @heeds_lone_vote(tracks, reference, error) { return none }
  SharedError { reference, error, is_jump: @count_jump(error) }
}

inline fn Poll.gather(edit self, tracks: [Track], observations: [Observation]) {
  spec votes = votes_of(tracks, observations)
  spec hints = hints_of(tracks, observations)

  proved require roster.matches(tracks, observations)
  claim never panics
  claim @errors == errors_in(votes, tracks.size) and @voters == voters_in(votes, tracks.size)
  claim @hints == given(hints, tracks.size)

  proof roster.matching_lines_up(tracks, observations)
  @errors.clear()
  @voters.clear()
  @hints.clear()
  var next: Size = 0
  for at, track in tracks {
    invariant next == roster.listed_before(tracks, at)
    invariant @errors == errors_in(votes, at) and @voters == voters_in(votes, at)
    invariant @hints == given(hints, at)

    if track.signals is :absent { continue }
    observation = observations.get(next) else panic("each listed track has an observation")
    if track.comparable_range(observation) is some(range) {
      error = range -% track.range.predicted()
      if track.range.is_settled() {
        @errors.push(error)
        @voters.push(at)
      } else if not track.range.is_empty() {
        @hints.push(Hint { error, position: at, known: track.range.known })
      }
    }

    next += 1
  }
}

// Finds a jump from the hints alone. If its size is a guess, that's kept for the next epoch.
inline fn ClockModel.find_early_jump(edit self, last_guess: Int) -> SharedError? {
  jump = try early.find_jump(@poll.hints, last_guess, @spread.shift())
  if jump.witness.known == 1 { @guess = jump.size }
  early_error(jump)
}

// Whether the error is beyond the clock's usual wander.
inline fn ClockModel.is_large(self, error: Int) -> Bool {
  bits.is_escaped(bits.zigzag(error), @spread.shift())
}

// One satellite alone can't tell the clock's jump from its own slip. It still measures the wander,
// unless no predictor needs that.
inline fn ClockModel.heeds_lone_vote(self, tracks: [Track], lone: Size, error: Int) -> Bool {
  require lone < tracks.size

  if @is_large(error) { return is_seconded(error, @poll.hints) }
  not needs_no_wander(tracks, lone, @spread)
}

// Adds this shared error to the run of large ones, or ends the run. Returns whether it's a jump.
inline fn ClockModel.count_jump(edit self, error: Int) -> Bool {
  allowed = @jumps_allowed(error)
  is_jump = @large_errors_in_a_row < allowed
  @large_errors_in_a_row = min(@large_errors_in_a_row + 1, allowed)
  is_jump
}

// The most jumps in a row that can end with this error.
inline fn ClockModel.jumps_allowed(self, error: Int) -> Size {
  if not @is_large(error) { return 0 }
  is_huge = bits.is_escaped(bits.zigzag(error) >> huge_bits, @spread.shift())
  if is_huge { max_jumps_in_a_row } else { max_jumps_in_a_row - 1 }
}

// The hints are the errors of the predictors that are starting afresh. Those are too rough to
// measure the clock by, but if all are within a sixteenth of a lone error, it's not a slip.
fn is_seconded(error: Int, hints: [Hint]) -> Bool {
  not hints.is_empty() and hints.all(hint => hint.agrees_with(error))
}

fn early_error(jump: early.Jump) -> SharedError {
  SharedError {
    reference: jump.witness.position,
    error: jump.size,
    is_jump: true,
    motion: jump.motion,
  }
}

// Whether the lone satellite wouldn't take the wander for a slip, and no other has a history to
// keep up. It's then better coded by its own predictor, since a reference's spread learns nothing.
pub fn needs_no_wander(tracks: [Track], lone: Size, clock_spread: Spread) -> Bool {
  require lone < tracks.size

  tracks[lone].range.shift() >= clock_spread.shift()
    and tracks.count(track => not track.range.is_empty()) == 1
}

pub inline fn ClockModel.write(self, edit writer: Writer, tracks: [Track], found: SharedError?) {
  proved require is_among(found, tracks)
  claim writer.written() == (old writer).written() + bits_for(@spread, tracks.size, found)

  reference_bits = tracks.size.bit_width()
  shared = found else {
    writer.put(0, reference_bits)
    return
  }

  writer.put(u64(shared.reference + 1), reference_bits)
  writer.put(u64(shared.is_jump), 1)
  code = bits.zigzag(shared.error)
  if shared.is_jump { writer.put_wide(code) } else { writer.put_rice(code, @spread.shift()) }
  if shared.motion is some(motion) { writer.put_wide(bits.zigzag(motion)) }
}

// The reference is just what the record says, so check it with `is_possible`.
pub inline fn ClockModel.read(self, edit reader: Reader, tracks: [Track]) -> SharedError? {
  claim every sent: SharedError? {
    if is_among(sent, tracks) {
      reader.has_read(old reader, bits_for(@spread, tracks.size, sent), result == sent)
    }
  }

  reference = try Size.of(Int(reader.get(tracks.size.bit_width())) - 1)
  is_jump = reader.get(1) == 1
  code = if is_jump { reader.get_wide() } else { reader.get_rice(@spread.shift()) }

  // No bit says that a motion follows, since the reference shows it.
  has_motion = tracks.get(reference) is some(track) and not track.range.is_settled()
  motion: Int? = if has_motion { bits.from_zigzag(reader.get_wide()) } else { none }
  SharedError { reference, error: bits.from_zigzag(code), is_jump, motion }
}

pub fn SharedError.is_possible(self, tracks: [Track], version: Version) -> Bool {
  track = tracks.get(@reference) else return false
  if track.range.is_empty() or track.signals is :absent | :neither { return false }
  not @is_early() or (@is_jump and version is not :v1)
}

// Takes a jump out of the tracks, and returns what's still to be subtracted from each one's error.
pub fn ClockModel.apply(edit self, edit tracks: [Track], found: SharedError?) -> Wander {
  require if found is some(shared) { shared.reference < tracks.size }
  claim roster.is_same_roster(tracks, old tracks)
  claim tracks == after_jump(old tracks, jump_of(found), motion_of(found))
  claim result == wander_of(old tracks, found)
  claim @spread == (old self).memory().after(old tracks, found).spread

  shared = found else return Wander {}
  reference_shift = if shared.is_early() { 0 } else { tracks[shared.reference].range.shift() }
  if shared.is_jump {
    for edit track in tracks {
      track.range.jump(shared.error)
      track.range.take_back(shared.motion else 0)
    }

    return Wander { error: 0, reference_shift }
  }

  @spread.learn(bits.zigzag(shared.error))
  Wander { error: shared.error, reference_shift }
}
