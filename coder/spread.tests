test "the shift settles on the codes' width, from above or below" {
  var spread = Spread(each(0, 10, 64))
  for i in 0..200 {
    spread.learn(if i % 2 == 0 { 1000 } else { 2000 })
  }

  expect spread.shift() == 10
}

test "one wild code moves the shift by a bit at most" {
  var spread = Spread(3)
  for _ in 0..50 { spread.learn(7) }
  spread.learn(u64.max_value())
  expect 3 <= spread.shift() <= 4
}

test "a run of zeros brings the shift to zero" {
  var spread = Spread(20)
  for _ in 0..50 { spread.learn(0) }
  expect spread.shift() == 0
}
