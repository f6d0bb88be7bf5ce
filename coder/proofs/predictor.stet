// What the laws need to know of a predictor's insides.
part of predictor

pub spec fn Predictor.is_new(self) -> Bool { self == Predictor(@order) }

// Whether it's as this many missed epochs in a row would leave it.
pub spec fn Predictor.has_missed(self, count: Int) -> Bool {
  claim if result and count > 4 { @is_new() }

  count <= 0 or @is_new() or (@since_gap == 0 and @gap >= count)
}

pub proof fn miss_counts(series: Predictor, wander: Wander, count: Int) {
  require count >= 0, series.has_missed(count)
  claim series.after_miss(wander).has_missed(count + 1)
  claim series.after_miss(wander).order == series.order
}

// Whether this is the other predictor, after a jump. With one value known, the spread only shows
// how large that was, and it's replaced before it's used.
pub spec fn Predictor.is_ahead(self, other: Predictor, size: Int) -> Bool {
  jumped = other.after_jump(size)
  self == if @known == 1 { Predictor { ..jumped, spread: @spread } } else { jumped }
}

// A proof's numbers can be too large for an Int, so these are wrapped before any code gets them.
pub proof fn jump_moves_prediction(series: Predictor, size: Int, motion: Int, value: Int) {
  spec moved = series.after_jump(Int.wrap(size)).after_taking_back(Int.wrap(motion))

  require not series.is_empty(), motion == 0 or series.known == 2

  claim Int.wrap(value) -% moved.predicted()
    == Int.wrap(value) -% series.predicted() -% Int.wrap(size) -% Int.wrap(motion)
}

pub proof fn jump_commutes(series: Predictor, size: Int, value: Int, wander: Wander) {
  spec jumped = series.after_jump(size)

  require not series.is_empty()

  claim jumped.code_for(value +% size, wander) == series.code_for(value, wander)
  claim jumped.after_value(value +% size, wander)
    == series.after_value(value, wander).after_jump(size)
  claim jumped.after_wander(wander) == series.after_wander(wander).after_jump(size)
  claim jumped.after_miss(wander) == series.after_miss(wander).after_jump(size)

  if series.is_settled() and series.gap > 0 { recovery_commutes(series, size, value, wander) }
}

spec fn Predictor.recovered(self, value: Int, wander: Wander) -> Predictor {
  var next = self
  next.recover(value, wander)
  next
}

proof fn recovery_commutes(series: Predictor, size: Int, value: Int, wander: Wander) {
  require not series.is_empty()
  claim series.after_jump(size).recovered(value +% size, wander)
    == series.recovered(value, wander).after_jump(size)
}

pub proof fn same_error_when_ahead(jumped: Predictor, steady: Predictor, size: Int, value: Int) {
  require jumped.is_ahead(steady, size)
  claim jumped.known == steady.known and jumped.order == steady.order
  claim if not steady.is_empty() {
    (value +% size) -% jumped.predicted() == value -% steady.predicted()
  }
}

pub proof fn stays_ahead(
  jumped: Predictor,
  steady: Predictor,
  size: Int,
  value: Int,
  wander: Wander,
) {
  require jumped.is_ahead(steady, size)
  claim if not steady.is_empty() {
    jumped.bits_for(value +% size, wander) == steady.bits_for(value, wander)
  }

  claim jumped.after_value(value +% size, wander).is_ahead(steady.after_value(value, wander), size)
  claim if not steady.is_empty() {
    jumped.after_wander(wander).is_ahead(steady.after_wander(wander), size)
  }

  claim jumped.after_miss(wander).is_ahead(steady.after_miss(wander), size)

  if not steady.is_empty() { jump_commutes(steady, size, value, wander) }
}

pub proof fn restarts_beyond_tolerance(series: Predictor, value: Int, wander: Wander) {
  spec error = value -% series.predicted() -% wander.error
  spec size = max(error, -error)
  spec carries_on = series.after_value(value, wander).is_settled()

  require series.is_settled()

  claim series.after_wander(wander).is_settled()
  claim if size < 12 << series.shift() { carries_on }
  claim if size > 12 << series.shift() and size > 12 << wander.reference_shift { not carries_on }

  bits.escapes_when_far(error, series.shift())
  bits.escapes_when_far(error, wander.reference_shift)
}
