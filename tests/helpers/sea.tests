// Draws passages that have no slips and no jumps, so that a test can add one and compare. Unlike
// the demo's voyage, each has its own sky, swell and clock, and each satellite has its own noise.
import math { tau }
import random { Rng }
import ../../coder/epoch { Epoch, Observation }

pub const interval = 1000
pub const length = 60

pub type SatelliteCount = Int where 2 <= it <= 12

// How many epochs a satellite can miss and keep its history.
pub type Dropout = Int where 0 <= it <= 4

// The height stands for the sine of the elevation, which is how much of the heave it sees.
data Satellite { number: u16, speed: F64, bend: F64, height: F64, noise: F64, has_second: Bool }

fn any_scale(edit rng: Rng, most_bits: Int) -> F64 { F64(1 << rng.below(most_bits + 1)) }

fn whole(distance: F64) -> Int {
  distance.round().to_int() else panic("a distance fits an Int")
}

// Ranges are in millimetres. The ship heaves by up to 4 m, the clock wanders by up to 4 m in an
// epoch, and a satellite's noise is up to 25 cm.
pub fn passage(seed: Int, satellite_count: Int) -> List<Epoch> {
  var rng = random.new(seed), clock = 0.0
  (swell, period) = (any_scale(edit rng, 12), 6.0 + 10.0 * rng.float())
  (wander, drift) = (any_scale(edit rng, 12), 150_000.0 * rng.normal())
  satellites = List.filled_by(satellite_count, i => Satellite {
    number: u16(3 * i),
    speed: 400_000.0 * rng.normal(),
    bend: 50.0 * rng.normal(),
    height: rng.float(),
    noise: any_scale(edit rng, 8),
    has_second: rng.chance(0.8),
  })

  List.filled_by(length, second => {
    t = F64(second)
    clock += drift + wander * rng.normal()
    heave = swell * (tau * t / period).sin()
    observations = satellites.map(it => {
      distance = 23e9 + it.speed * t + it.bend * t * t - it.height * heave + clock
      first = whole(distance + it.noise * rng.normal())
      delayed = whole(distance + 4000.0 + t + it.noise * rng.normal())
      Observation {
        satellite: it.number,
        first,
        second: if it.has_second { delayed } else { none },
      }
    })

    Epoch { time: second * interval, observations }
  })
}

// The chosen satellites have no first range in epochs 20 to 29, and all second ranges are ahead by
// `bias`. The chosen ones are also hidden for `dropout` epochs before each change.
pub fn jammed_passage(seed: Int, count: Int, chosen: u16, bias: Int, dropout: Int) -> List<Epoch> {
  var epochs = passage(seed, count)
  for t, edit epoch in epochs {
    for edit seen in epoch.observations {
      seen.second = seen.second.map(range => range + bias)
      if is_jammed(seen.satellite, chosen) and 20 <= t < 30 { seen.first = none }
    }

    if 10 <= t < 30 and t % 10 >= 10 - dropout {
      epoch.observations.retain(seen => not is_jammed(seen.satellite, chosen))
    }
  }

  epochs
}

// There's a bit for each of a passage's satellites, which are numbered in threes.
pub fn is_jammed(satellite: u16, chosen: u16) -> Bool { (chosen >> Int(satellite / 3)) % 2 == 1 }
