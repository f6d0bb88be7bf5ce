// Draws passages that have no slips and no jumps, so that a test can add one and compare. Unlike
// the demo's voyage, each has its own sky, swell and clock, and each satellite has its own noise.
import math { tau }
import random { Rng }
import ../../coder/epoch { Epoch, Observation }

pub const interval = 1000
pub const length = 60

// The height stands for the sine of the elevation, which is how much of the heave it sees.
data Satellite { number: u16, speed: F64, bend: F64, height: F64, noise: F64, has_second: Bool }

fn any_scale(edit rng: Rng, most_bits: Int) -> F64 { F64(1 << rng.below(most_bits + 1)) }

fn whole(distance: F64) -> Int {
  distance.round().to_int() else panic("a distance fits an Int")
}

// Ranges are in millimetres. The ship heaves by up to 4 m, the clock wanders by up to 4 m in an
// epoch, and a satellite's noise is up to 25 cm.
pub fn passage(seed: Int, satellite_count: Int) -> List<Epoch> {
  var rng = random.new(seed), clock = 0.0
  (swell, period) = (any_scale(edit rng, 12), 6.0 + 10.0 * rng.float())
  (wander, drift) = (any_scale(edit rng, 12), 150_000.0 * rng.normal())
  satellites = List.filled_by(satellite_count, i => Satellite {
    number: u16(3 * i),
    speed: 400_000.0 * rng.normal(),
    bend: 50.0 * rng.normal(),
    height: rng.float(),
    noise: any_scale(edit rng, 8),
    has_second: rng.chance(0.8),
  })

  List.filled_by(length, second => {
    t = F64(second)
    clock += drift + wander * rng.normal()
    heave = swell * (tau * t / period).sin()
    observations = satellites.map(it => {
      distance = 23e9 + it.speed * t + it.bend * t * t - it.height * heave + clock
      first = whole(distance + it.noise * rng.normal())
      delayed = whole(distance + 4000.0 + t + it.noise * rng.normal())
      Observation {
        satellite: it.number,
        first,
        second: if it.has_second { delayed } else { none },
      }
    })

    Epoch { time: second * interval, observations }
  })
}
