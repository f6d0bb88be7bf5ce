// Finds the median of an epoch's errors.

// Counting takes a step for each pair of errors, but has no branches, so it's quicker up to here.
const most_to_count = 96

const lanes = 8

// Returns the position of the median, or of its first copy. Of two middle errors it takes the one
// nearer to zero, so that when one of two satellites slips, the other is the one that's believed.
pub fn position(errors: [Int]) -> Size {
  require errors.size > 0
  claim result < errors.size

  (low, high) = if errors.size <= most_to_count {
    middles_by_counting(errors)
  } else {
    middles_by_sorting(errors)
  }

  median = if i128(low) + i128(high) >= 0 { low } else { high }
  errors.find(median) else panic("the median is one of the errors")
}

fn middles_by_sorting(errors: [Int]) -> (Int, Int) {
  require errors.size > 0

  sorted = errors.sorted()
  (sorted[(errors.size - 1) / 2], sorted[errors.size / 2])
}

// The error at position n of the sorted list is the largest that has at most n errors below it.
simd fn middles_by_counting(errors: [Int]) -> (Int, Int) {
  require 0 < errors.size <= most_to_count

  // The padding is above every error, so it's never chosen unless an error equals it.
  var padded = [Int.max_value(); most_to_count]
  padded[..errors.size].copy_from(errors)

  var low = Int.min_value(), high = Int.min_value()
  for start in 0..errors.size by lanes {
    var row = [0; lanes], below = [0; lanes]
    for k in 0..lanes { row[k] = padded[start + k] }
    for error in errors {
      for k in 0..lanes { below[k] +%= Int(error < row[k]) }
    }

    for k in 0..lanes {
      low = max(low, if below[k] <= (errors.size - 1) / 2 { row[k] } else { Int.min_value() })
      high = max(high, if below[k] <= errors.size / 2 { row[k] } else { Int.min_value() })
    }
  }

  (low, high)
}
