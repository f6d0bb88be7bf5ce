// Finds the median of an epoch's errors.
part proofs/median

// Counting takes a step for each pair of errors, but has no branches, so it's quicker up to here.
const most_to_count = 96

const lanes = 8

pub spec fn count_below(errors: [Int], value: Int) -> Int { errors.count(error => error < value) }

pub spec fn count_up_to(errors: [Int], value: Int) -> Int { errors.count(error => error <= value) }

// Whether the value would be at this position if the errors were sorted.
spec fn has_rank(errors: [Int], value: Int, rank: Int) -> Bool {
  count_below(errors, value) <= rank < count_up_to(errors, value)
}

// Returns the position of the median, or of its first copy. Of two middle errors it takes the one
// nearer to zero, so that when one of two satellites slips, the other is the one that's believed.
pub fn position(errors: [Int]) -> Size {
  require errors.size > 0
  claim result < errors.size
  claim never panics
  claim terminates

  // No more than half of the errors are on either side of it.
  claim 2 * count_below(errors, errors[result])
    <= errors.size
    <= 2 * count_up_to(errors, errors[result])
  claim if errors.size == 2 {
    every error in errors { max(errors[result], -errors[result]) <= max(error, -error) }
  }

  (low, high) = if errors.size <= most_to_count {
    middles_by_counting(errors)
  } else {
    middles_by_sorting(errors)
  }

  median = if i128(low) + i128(high) >= 0 { low } else { high }
  errors.find(median) else panic("the median is one of the errors")
}

fn middles_by_sorting(errors: [Int]) -> (Int, Int) {
  require errors.size > 0
  claim has_rank(errors, result.0, (errors.size - 1) / 2),
    has_rank(errors, result.1, errors.size / 2)

  sorted = errors.sorted()
  (sorted[(errors.size - 1) / 2], sorted[errors.size / 2])
}

// The error at position n of the sorted list is the largest that has at most n errors below it.
simd fn middles_by_counting(errors: [Int]) -> (Int, Int) {
  require 0 < errors.size <= most_to_count
  claim has_rank(errors, result.0, (errors.size - 1) / 2),
    has_rank(errors, result.1, errors.size / 2)

  // The padding is above every error, so it's never chosen unless an error equals it.
  var padded = [Int.max_value(); most_to_count]
  padded[..errors.size].copy_from(errors)

  var low = Int.min_value(), high = Int.min_value()
  for start in 0..errors.size by lanes {
    // Each is the largest error so far that has few enough errors below it.
    invariant is_best_so_far(errors, start, low, (errors.size - 1) / 2)
    invariant is_best_so_far(errors, start, high, errors.size / 2)

    var row = [0; lanes], below = [0; lanes]
    for k in 0..lanes { row[k] = padded[start + k] }
    for done, error in errors {
      invariant every k in 0..lanes { below[k] == count_below(errors[..done], row[k]) }

      for k in 0..lanes { below[k] +%= Int(error < row[k]) }
    }

    for k in 0..lanes {
      invariant is_best_so_far(errors, start + k, low, (errors.size - 1) / 2)
      invariant is_best_so_far(errors, start + k, high, errors.size / 2)

      low = max(low, if below[k] <= (errors.size - 1) / 2 { row[k] } else { Int.min_value() })
      high = max(high, if below[k] <= errors.size / 2 { row[k] } else { Int.min_value() })
    }
  }

  proof best_has_rank(errors, low, (errors.size - 1) / 2)
  proof best_has_rank(errors, high, errors.size / 2)
  (low, high)
}
