import random

test position {
  [7]                                   => 0
  [9, 1, 5]                             => 2
  [1_000_000, -3]                       => 1
  [3, -1_000_000]                       => 0
  [4, -4]                               => 1
  [2, 5, 2, 2]                          => 0
  [Int.max_value(), Int.max_value(), 0] => 0
  [Int.min_value(), Int.max_value()]    => 1
}

test "no more than half of the errors are on either side of the median" (
  first: Int,
  rest: List<Int>,
) {
  errors = [first] + rest
  median = errors[position(errors)]
  expect errors.count(error => error < median) <= errors.size / 2
  expect errors.count(error => error > median) <= errors.size / 2
}

test "counting agrees with sorting at every size, with ties and without" {
  var rng = random.new(1)
  for size in 1..=most_to_count {
    for spread in [2, 1_000_000_000_000] {
      errors = List.filled_by(size, _ => rng.between(-spread, spread))
      expect middles_by_counting(errors) == middles_by_sorting(errors)
    }
  }
}

test "a list that's too long to count is sorted" {
  expect position(List.filled_by(1001, i => -i)) == 500
}
