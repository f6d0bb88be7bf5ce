// Finds a clock jump in an epoch that has no settled satellite, as just after a start or a long
// gap.
//
// A predictor that has only one value takes all of its satellite's motion for error. So a jump
// that's measured by one is a guess, which has that motion in it. The next epoch shows how much
// that was, and takes it back.
import ./bits { Shift }
import ./median

// The error of a predictor that isn't settled, the position of its track, and how many values it
// has.
pub data Hint { error: Int, position: Size, known: Int }

// The witness's error is the size of this jump, plus the motion to take back from the last one.
pub data Jump { witness: Hint, size: Int, motion: Int }

// Hints are rough, so one agrees with an error if it's within a sixteenth of it.
pub fn Hint.agrees_with(self, error: Int) -> Bool {
  16 * (i128(@error) - i128(error)).abs() < i128(error).abs()
}

// Whether there are two errors or more, all beyond the clock's tolerance, and each is within a
// sixteenth of every other.
pub spec fn is_unanimous(hints: [Hint], clock_shift: Shift) -> Bool {
  hints.size >= 2 and every hint in hints {
    size = max(hint.error, -hint.error)
    size > 12 << clock_shift and every other in hints {
      16 * max(other.error - hint.error, hint.error - other.error) < size
    }
  }
}

// `guess` is the last epoch's jump if that was a guess, and otherwise 0.
pub fn find_jump(hints: [Hint], guess: Int, clock_shift: Shift) -> Jump? {
  claim never panics
  claim terminates
  claim if result is some(jump) {
    hints.has(jump.witness)
      and jump.size +% jump.motion == jump.witness.error
      and (jump.motion == 0 or jump.witness.known == 2)
  }

  claim if is_unanimous(hints, clock_shift) { result is not none }

  // The longest histories have the least motion in their errors.
  most_known = try hints.map(hint => hint.known).max()
  oldest = hints.filter(hint => hint.known == most_known)
  witness = oldest[median.position(oldest.map(hint => hint.error))]
  error = witness.error

  // Of the two steps since the start, the smaller is motion, and only the larger has a jump in it.
  if guess != 0 and most_known == 2 {
    motion = if i128(error).abs() < i128(guess).abs() { error } else { guess }
    return Jump { witness, size: error -% motion, motion }
  }

  proof bits.escapes_when_far(error, clock_shift)
  agreeing = hints.count(hint => hint.agrees_with(error))
  if agreeing < 2 or 2 * agreeing <= hints.size { return none }
  if not bits.is_escaped(bits.zigzag(error), clock_shift) { return none }
  Jump { witness, size: error, motion: 0 }
}
