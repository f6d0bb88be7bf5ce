// Why counting and sorting both find the error of a given rank.
part of median

// Whether the value has at most `rank` errors below it, and none of the first `done` errors is a
// larger value that does.
spec fn is_best_so_far(errors: [Int], done: Int, value: Int, rank: Int) -> Bool {
  count_below(errors, value) <= rank and every i in 0..min(done, errors.size) {
    errors[i] <= value or count_below(errors, errors[i]) > rank
  }
}

proof fn best_has_rank(errors: [Int], value: Int, rank: Int) {
  require rank < errors.size, is_best_so_far(errors, errors.size, value, rank)
  claim has_rank(errors, value, rank)

  // The least error above the value has just those below it that are up to the value.
  if errors.filter(error => error > value).min() is some(next) {
    filter_is(errors, error => error > value)
    count_same(errors, error => error < next, error => error <= value)
  }
}

proof fn sorted_has_rank(errors: [Int], sorted: [Int], rank: Int) {
  require is_permutation(sorted, errors), 0 <= rank < sorted.size
  require every j in 0..sorted.size {
    every i in 0..j { sorted[i] <= sorted[j] }
  }

  claim has_rank(errors, sorted[rank], rank)

  value = sorted[rank]
  prove sorted == sorted[..rank] + sorted[rank..]
  prove count_below(sorted[rank..], value) == 0
  prove count_below(sorted, value) <= rank
  prove sorted == sorted[..rank + 1] + sorted[rank + 1..]
  prove count_up_to(sorted[..rank + 1], value) == rank + 1
  prove count_up_to(sorted, value) > rank
}

proof fn ranked_is_an_error(errors: [Int], value: Int, rank: Int) {
  require has_rank(errors, value, rank)
  claim errors.has(value)

  if not errors.has(value) {
    count_same(errors, error => error < value, error => error <= value)
  }
}

// One error, however wild, can't take the median outside the range of two or more others.
pub proof fn ignores_one_error(errors: [Int], odd: Int, low: Int, high: Int) {
  require errors.size > 0, every i, error in errors { i == odd or low <= error <= high }
  claim if errors.size >= 3 { low <= errors[position(errors)] <= high }

  median = errors[position(errors)]
  at = if 0 <= odd < errors.size { odd } else { 0 }
  if median < low {
    count_differs_at(errors, at, error => error <= median, _ => false)
  }

  if median > high {
    count_differs_at(errors, at, error => error < median, _ => true)
  }
}
