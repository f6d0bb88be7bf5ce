// Makes skies whose ranges are exact parabolas, and adds trouble to them or to any other epochs.
import ../../coder/epoch { Epoch, Observation }

pub const interval = 1000

// A millisecond at the speed of light, in millimetres.
pub const millisecond = 299_792_458

// Epochs of satellites 1 to `count`.
pub fn of(count: Int, length: Int = 60) -> List<Epoch> {
  List.filled_by(length, t => {
    observations = List.filled_by(count, i => {
      s = i + 1
      first = 20_000_000_000 + 100_000 * (s - 4) * t + 10 * s * t * t
      Observation { satellite: u16(s), first, second: first + 4000 + 100 * s }
    })

    Epoch { time: interval * t, observations }
  })
}

// Adds `size` to every range from that second on.
pub fn with_jump(take epochs: List<Epoch>, second: Int, size: Int) -> List<Epoch> {
  for edit epoch in epochs {
    if epoch.time < second * interval { continue }
    for edit seen in epoch.observations {
      seen.first = seen.first.map(range => range + size)
      seen.second = seen.second.map(range => range + size)
    }
  }

  epochs
}

// Satellites 1 to `count` have no first range in seconds 30 to 39.
pub fn jammed(take epochs: List<Epoch>, count: Int) -> List<Epoch> {
  for edit epoch in epochs[30..40] {
    for edit seen in epoch.observations[..count] { seen.first = none }
  }

  epochs
}
