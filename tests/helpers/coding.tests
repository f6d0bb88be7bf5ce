// Codes epochs a record at a time, so that a test can see what each does to the predictors.
import rangelog { Epoch }
import ../../coder/bits { Reader, Writer }
import ../../coder/record { Sky }
import ./sea
import ./skies { epoch_at, interval, millisecond, moved }

// Returns the epoch's record, having checked that it reads back and leaves a decoder in step.
pub fn code(edit sky: Sky, epoch: Epoch) -> List<u8> {
  var decoder = copy sky, writer = Writer(), decoded = Epoch { time: 0, observations: [] }
  sky.write(edit writer, epoch)
  expect decoder.read(Reader(writer.bytes()), edit decoded) is :whole and decoded == epoch
  expect decoder.tracks == sky.tracks
  copy writer.bytes()
}

// A sky that has seen epochs 0 to 59.
pub fn settled_sky(satellites: [u16]) -> Sky {
  var sky = Sky(interval)
  for t in 0..60 { _ = code(edit sky, epoch_at(t, satellites)) }
  sky
}

// The satellites whose range predictors are starting afresh.
pub fn restarting(sky: Sky) -> List<u16> {
  sky.tracks.filter(track => not track.range.is_settled()).map(track => track.satellite)
}

// For each epoch, the satellites that are starting afresh once it's been coded.
pub fn restarts_in(epochs: [Epoch]) -> List<List<u16>> {
  var sky = Sky(interval)
  epochs.map(epoch => {
    _ = code(edit sky, epoch)
    restarting(sky)
  })
}

// A drawn passage, split at the epoch where a test puts its slip or its jump.
pub data Trial { sky: Sky, later: List<Epoch>, chosen: u16 }

pub fn trial(seed: Int, satellite_count: Int) -> Trial {
  epochs = sea.passage(seed, satellite_count)
  start = 3 + seed.floor_mod(45)
  var sky = Sky(sea.interval)
  for epoch in epochs[..start] { _ = code(edit sky, epoch) }
  chosen = sky.tracks[(seed / 45).floor_mod(satellite_count)].satellite
  Trial { sky, later: epochs[start..start + 12], chosen }
}

// The clock jumps at the first of the epochs, and no later record shows how far.
pub fn check_jump_is_stored_once(sky: Sky, epochs: [Epoch]) {
  var small = copy sky, large = copy sky
  for t, epoch in epochs {
    small_record = code(edit small, moved(epoch, _ => millisecond))
    large_record = code(edit large, moved(epoch, _ => millisecond * (1 << 24)))
    if t > 0 { expect large_record == small_record }
  }
}

// A jump at that second adds at most 20 bytes to the log, and restarts nothing.
pub fn check_jump_is_cheap(epochs: [Epoch], second: Int, size: Int) {
  jumped = skies.with_jump(epochs, second, size)
  log = rangelog.encode(jumped, interval)
  expect rangelog.decode(log) == jumped
  expect log.size <= rangelog.encode(epochs, interval).size + 20
  expect restarts_in(jumped) == restarts_in(epochs)
}
