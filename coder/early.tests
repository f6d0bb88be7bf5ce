fn hints_of(errors: [Int], known: Int) -> List<Hint> {
  List.filled_by(errors.size, at => Hint { error: errors[at], position: at, known })
}

// The jump and the motion, when the clock's tolerance is 12.
fn found(errors: [Int], known: Int, guess: Int) -> (Int, Int)? {
  jump = try find_jump(hints_of(errors, known), guess, 0)
  (jump.size, jump.motion)
}

test "a jump needs two errors, and more than half, within a sixteenth of the median" {
  expect found([], 1, 0) is none and found([1600], 1, 0) is none
  expect found([1600, 1699], 1, 0) == (1600, 0) and found([-1600, -1699], 2, 0) == (-1600, 0)
  expect found([1600, 1700], 1, 0) is none
  expect found([1600, 1601, 0], 1, 0) == (1600, 0)
  expect found([1600, 1601, 0, 5000], 1, 0) is none
}

test "a jump has to be beyond the clock's tolerance" {
  expect found([11, 11], 2, 0) is none and found([12, 12], 2, 0) == (12, 0)
}

test "after a guess, the smaller of the two steps is the motion" {
  expect found([30, 50, 70], 2, guess: 9000) == (0, 50)
  expect found([9030, 9050, 9070], 2, guess: 50) == (9000, 50)
}

test "a jump is measured by the longest history, and the others only second it" {
  hints = hints_of([1650, 1660], 1) + [Hint { error: 1600, position: 2, known: 2 }]
  expect find_jump(hints, 0, 0) == Jump { witness: hints[2], size: 1600, motion: 0 }
}
