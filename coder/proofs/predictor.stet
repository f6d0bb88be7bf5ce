// What the laws need to know of a predictor's insides.
part of predictor

pub spec fn Predictor.is_new(self) -> Bool { self == Predictor(@order) }

// Whether it's as this many missed epochs in a row would leave it.
pub spec fn Predictor.has_missed(self, count: Int) -> Bool {
  claim if result and count > 4 { @is_new() }

  count <= 0 or @is_new() or (@since_gap == 0 and @gap >= count)
}

pub proof fn miss_counts(series: Predictor, wander: Wander, count: Int) {
  require count >= 0, series.has_missed(count)
  claim series.after_miss(wander).has_missed(count + 1)
}
