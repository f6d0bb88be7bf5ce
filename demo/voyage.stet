// Makes up what a ship's receiver might log: an epoch each second, with times in milliseconds and
// ranges in millimetres. Satellites rise and set, the ship heaves, signals slip and drop out, and
// the clock drifts until it's put back by a millisecond.
import math { tau }
import random { Rng }
import rangelog { Epoch, Observation }

pub const interval = 1000

// A millisecond at the speed of light.
const clock_step = 299_792_458.0

type Satellite { number: u16, phase: F64, period: F64, bias: Int = 0, hidden_until: Int = 0 }

pub type Voyage {
  rng: Rng,
  noise: F64,
  satellites: List<Satellite>,
  second: Int = 0,
  clock: F64 = 0.0,
}

// About a third of the satellites are in view at once. The noise is a standard deviation, which is
// about 2 for carrier phase and 300 for code ranges.
pub fn Voyage.new(satellite_count: u16, noise: F64, seed: Int = 1) -> Voyage {
  var rng = random.new(seed)
  satellites = List.filled_by(satellite_count, i => {
    Satellite {
      number: u16(i + 1),
      phase: tau * rng.float(),
      period: 40_000.0 + 10_000.0 * rng.float(),
    }
  })

  Voyage { rng, noise, satellites }
}

pub fn Voyage.next_epoch(edit self) -> Epoch {
  @second += 1
  @clock += 150_000.0 + 100.0 * @rng.normal()
  if @clock > clock_step { @clock -= clock_step }

  t = F64(@second)
  heave = 700.0 * (tau * t / 9.0).sin() + 300.0 * (tau * t / 13.7).sin()
  var observations = List<Observation>()
  for edit satellite in @satellites {
    // This stands for the sine of the satellite's elevation.
    height = 2.0 * (satellite.phase + tau * t / satellite.period).cos() - 1.0
    if height <= 0.0 or @second < satellite.hidden_until { continue }
    if @rng.chance(0.0005) { satellite.bias = 190 * @rng.between(-100_000, 100_000) }
    if @rng.chance(0.002) { satellite.hidden_until = @second + @rng.between(2, 10) }

    distance = 25.8e9 - 5.6e9 * height - heave * height + @clock
    ionosphere = 3000.0 / (0.3 + height)
    first = whole(distance + ionosphere + @noise * @rng.normal()) + satellite.bias
    second = whole(distance + 1.65 * ionosphere + @noise * @rng.normal())
    has_second = satellite.number % 8 != 0 and height > 0.05
    observations.push(Observation {
      satellite: satellite.number,
      first,
      second: if has_second { second } else { none },
    })
  }

  Epoch { time: 1_800_000_000_000 + @second * interval, observations }
}

pub fn count_ranges(epoch: Epoch) -> Int {
  epoch.observations.sum(seen => Int(seen.first is not none) + Int(seen.second is not none))
}

fn whole(distance: F64) -> Int {
  distance.round().to_int() else panic("a distance fits an Int")
}
