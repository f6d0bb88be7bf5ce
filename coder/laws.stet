// Laws that take several calls of a predictor. The package doesn't call these functions, which are
// here for their claims.
import ./bits { Writer }
import ./predictor { Predictor, Wander }

// Once a jump has been applied, a value that has jumped too has the error that it would have had.
pub fn jump_cancels(series: Predictor, size: Int, value: Int) -> Bool {
  require not series.is_empty()
  claim result

  var jumped = copy series
  jumped.jump(size)
  (value +% size) -% jumped.predicted() == value -% series.predicted()
}

// It also leaves the predictor as it would have been, apart from the jump. So `jump_cancels` holds
// again for the next value, and for every one after.
pub fn jump_stays_cancelled(series: Predictor, size: Int, value: Int?, wander: Wander) -> Bool {
  require not series.is_empty()
  tested claim result

  var steady = copy series, jumped = copy series, writer = Writer()
  jumped.jump(size)
  if value is some(measured) {
    steady.write(edit writer, measured, wander)
    jumped.write(edit writer, measured +% size, wander)
  } else {
    steady.miss(wander)
    jumped.miss(wander)
  }

  steady.jump(size)
  jumped == steady
}
