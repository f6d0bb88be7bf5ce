// Makes skies whose ranges are parabolas, and adds trouble to them or to any other epochs.
import ../../coder/epoch { Epoch, Observation }

pub const interval = 1000

// A millisecond at the speed of light, in millimetres.
pub const millisecond = 299_792_458

// Epochs of satellites 1 to `count`, with no noise.
pub fn of(count: Int, length: Int = 60) -> List<Epoch> {
  List.filled_by(length, t => {
    observations = List.filled_by(count, i => {
      s = i + 1
      first = 20_000_000_000 + 100_000 * (s - 4) * t + 10 * s * t * t
      Observation { satellite: u16(s), first, second: first + 4000 + 100 * s }
    })

    Epoch { time: interval * t, observations }
  })
}

pub const eight: [u16] = [1, 2, 3, 4, 5, 6, 7, 8]

// One epoch of any satellites, whose ranges have a little noise.
pub fn epoch_at(t: Int, satellites: [u16]) -> Epoch {
  observations = satellites.map(satellite => {
    first = range_at(satellite, t)
    Observation { satellite, first, second: first + 4000 + 3 * t + t * t % 3 }
  })

  Epoch { time: t * interval, observations }
}

// A smooth range, with a ripple of a few units for noise.
fn range_at(satellite: u16, t: Int) -> Int {
  n = Int(satellite)
  21_000_000_000
    + n * 98_765_432
    + (n - 4) * 150_000 * t
    + (n - 3) * 11 * t * t
    + (t * t * n + t) % 7
}

// Adds an amount to both ranges of each satellite.
pub fn moved(take epoch: Epoch, amount: fn(u16) -> Int) -> Epoch {
  for edit observation in epoch.observations {
    distance = amount(observation.satellite)
    observation.first = observation.first.map(range => range + distance)
    observation.second = observation.second.map(range => range + distance)
  }

  epoch
}

pub fn with_slip(epoch: Epoch, slipped: u16, size: Int) -> Epoch {
  moved(epoch, satellite => if satellite == slipped { size } else { 0 })
}

// Adds `size` to every range from that second on.
pub fn with_jump(epochs: [Epoch], second: Int, size: Int) -> List<Epoch> {
  epochs.map(epoch => moved(epoch, _ => if epoch.time < second * interval { 0 } else { size }))
}

// Satellites 1 to `count` have no first range in seconds 30 to 39.
pub fn jammed(take epochs: List<Epoch>, count: Int) -> List<Epoch> {
  for edit epoch in epochs[30..40] {
    for edit seen in epoch.observations[..count] { seen.first = none }
  }

  epochs
}
