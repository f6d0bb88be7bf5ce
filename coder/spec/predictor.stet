// The terms that a predictor's claims use.
part of predictor

// A value's bits, and the predictor that each kind of epoch leaves. `write` and `read` both claim
// to follow these, which is what keeps the two ends in step.
pub spec fn Predictor.bits_for(self, value: Int, wander: Wander) -> [Bool] {
  claim result.size <= 95

  code = @code_for(value, wander)
  if @is_settled() { bits.rice(code, @shift()) } else { bits.wide(code) }
}

pub spec fn Predictor.after_value(self, value: Int, wander: Wander) -> Predictor {
  opaque

  var next = self
  next.follow(value, @code_for(value, wander), wander)
  next
}

pub spec fn Predictor.after_wander(self, wander: Wander) -> Predictor {
  opaque

  var next = self
  _ = next.follow_wander(wander)
  next
}

pub spec fn Predictor.after_jump(self, size: Int) -> Predictor {
  var next = self
  next.jump(size)
  next
}

pub spec fn Predictor.after_taking_back(self, motion: Int) -> Predictor {
  var next = self
  next.take_back(motion)
  next
}

pub spec fn Predictor.after_miss(self, wander: Wander) -> Predictor {
  opaque

  var next = self
  next.miss(wander)
  next
}

pub spec fn Predictor.saved_bits(self) -> [Bool] {
  opaque

  claim result.size <= 239

  @stage_bits()
    + bits.signed(@value)
    + bits.signed(@slope)
    + bits.signed(@curve)
    + @spread.saved_bits()
}

spec fn Predictor.stage_bits(self) -> [Bool] {
  opaque

  claim result.size == 9

  bits.fixed(u64(@order - 2), 1)
    + bits.fixed(u64(@known), 2)
    + bits.fixed(u64(@is_broken), 1)
    + bits.fixed(u64(@gap), 3)
    + bits.fixed(u64(@since_gap), 2)
}
