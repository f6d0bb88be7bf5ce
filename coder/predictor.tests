fn parabola(t: Int) -> Int { 21_000_000_000 + 700_000 * t - 90 * t * t }

fn Predictor.see(edit self, value: Int) {
  var writer = Writer()
  @write(edit writer, value)
}

fn on_parabola(count: Int) -> Predictor {
  var predictor = Predictor(3)
  for t in 0..count { predictor.see(parabola(t)) }
  predictor
}

test "any series reads back" (order: Order, values: List<Int>) {
  var writer = Writer(), encoder = Predictor(order), decoder = Predictor(order)
  for value in values { encoder.write(edit writer, value) }
  var reader = Reader(writer.bytes())
  for value in values { expect decoder.read(edit reader) == value }
  expect reader.ended_cleanly() and decoder == encoder
}

test "three values are enough to predict a parabola" {
  expect not on_parabola(2).is_settled()
  count = each(3, 4, 100)
  expect on_parabola(count).is_settled() and on_parabola(count).predicted() == parabola(count)
}

test "a predictor of order 2 follows the line through its last two values" {
  var predictor = Predictor(2)
  for value in [100, 110, 123] { predictor.see(value) }
  expect predictor.predicted() == 136
}

test "a slip restarts the predictor, which then follows the new curve" {
  var predictor = on_parabola(100)
  predictor.see(parabola(100) + 190)
  expect predictor.known == 1
  for t in 101..103 { predictor.see(parabola(t) + 190) }
  expect predictor.is_settled() and predictor.predicted() == parabola(103) + 190
}

test "ordinary noise isn't taken for a slip" {
  var predictor = on_parabola(3)
  for t in 3..500 {
    predictor.see(parabola(t) + t * t * t % 601)
    expect predictor.is_settled()
  }
}
