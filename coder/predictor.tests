fn parabola(t: Int) -> Int { 21_000_000_000 + 700_000 * t - 90 * t * t }

fn Predictor.see(edit self, value: Int) {
  var writer = Writer()
  @write(edit writer, value, Wander {})
}

fn on_parabola(count: Int) -> Predictor {
  var predictor = Predictor(3)
  for t in 0..count { predictor.see(parabola(t)) }
  predictor
}

test "any series reads back, whatever its gaps" (order: Order, values: List<Int?>) {
  var writer = Writer(), encoder = Predictor(order), decoder = Predictor(order)
  for item in values {
    if item is some(value) {
      encoder.write(edit writer, value, Wander {})
    } else {
      encoder.miss(Wander {})
    }
  }

  var reader = Reader(writer.bytes())
  for item in values {
    if item is some(value) {
      expect decoder.read(edit reader, Wander {}) == value
    } else {
      decoder.miss(Wander {})
    }
  }

  expect reader.ended_cleanly() and decoder == encoder
}

test "three values are enough to predict a parabola" {
  expect not on_parabola(2).is_settled()
  count = each(3, 4, 100)
  expect on_parabola(count).is_settled() and on_parabola(count).predicted() == parabola(count)
}

test "a predictor of order 2 follows the line through its last two values" {
  var predictor = Predictor(2)
  for value in [100, 110, 123] { predictor.see(value) }
  expect predictor.predicted() == 136
}

test "a slip restarts the predictor, which then follows the new curve" {
  var predictor = on_parabola(100)
  predictor.see(parabola(100) + 190)
  expect predictor.known == 1
  for t in 101..103 { predictor.see(parabola(t) + 190) }
  expect predictor.is_settled() and predictor.predicted() == parabola(103) + 190
}

test "ordinary noise isn't taken for a slip" {
  var predictor = on_parabola(3)
  for t in 3..500 {
    predictor.see(parabola(t) + t * t * t % 601)
    expect predictor.is_settled()
  }
}

test "a predictor coasts through a short gap" {
  gap = each(1..=4)
  var predictor = on_parabola(100)
  for _ in 0..gap { predictor.miss(Wander {}) }
  for t in 100 + gap..110 {
    expect predictor.is_settled() and predictor.predicted() == parabola(t)
    predictor.see(parabola(t))
  }

  expect predictor.gap == 0
}

test "the error after a gap moves the curve without bending it" {
  var predictor = on_parabola(100)
  predictor.miss(Wander {})
  predictor.see(parabola(101) + 9)
  expect predictor.predicted() == parabola(102) + 9
}

test "after a long gap, a predictor is as good as new" {
  var predictor = on_parabola(100)
  for _ in 0..5 { predictor.miss(Wander {}) }
  expect predictor == Predictor(3)
}

test "a predictor coasts only from three measured values in a row" {
  measured = each(1, 2, 3)
  var fresh = on_parabola(measured), returned = on_parabola(100)
  returned.miss(Wander {})
  for t in 0..measured { returned.see(parabola(101 + t)) }
  fresh.miss(Wander {})
  returned.miss(Wander {})
  expect fresh.is_empty() == (measured < 3) and returned.is_empty() == (measured < 3)
}
