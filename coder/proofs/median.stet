// Why counting finds the error of a given rank, and why the median resists a slip.
part of median

// Whether the value has at most `rank` errors below it, and none of the first `done` errors is a
// larger value that does.
spec fn is_best_so_far(errors: [Int], done: Int, value: Int, rank: Int) -> Bool {
  count_below(errors, value) <= rank and every i in 0..min(done, errors.size) {
    errors[i] <= value or count_below(errors, errors[i]) > rank
  }
}

// A proof's list can be too long for `min`, and its numbers too large.
spec fn least_above(errors: [Int], value: Int) -> Int? {
  claim if result is some(least) { least > value and errors.has(least) }
  claim every error in errors { error <= value or (result is some(least) and least <= error) }

  last = try errors.last()
  earlier = least_above(errors[..errors.size - 1], value)
  if last <= value { earlier } else { min(last, earlier else last) }
}

proof fn best_has_rank(errors: [Int], value: Int, rank: Int) {
  require rank < errors.size, is_best_so_far(errors, errors.size, value, rank)
  claim has_rank(errors, value, rank)

  // The least error above the value has just those below it that are up to the value.
  if least_above(errors, value) is some(next) {
    count_same(errors, error => error < next, error => error <= value)
  }
}

// One error, however wild, can't take the median outside the range of two or more others.
pub proof fn ignores_one_error(errors: [Int], odd: Int, low: Int, high: Int) {
  require errors.size > 0, every i, error in errors { i == odd or low <= error <= high }
  claim if errors.size >= 3 { low <= errors[position(errors)] <= high }
}
