// Draws passages that are far rougher than any real one, to reach every case of the format.
import random { Rng }
import rangelog { Epoch, Observation }

fn any_width(edit rng: Rng) -> Int { Int.wrap(rng.next()) >> rng.below(64) }

// Smooth ranges that meet every kind of trouble, each about once in `calm` epochs.
pub fn passage(seed: Int, satellite_count: Int, calm: Int) -> List<Epoch> {
  var rng = random.new(seed), time = any_width(edit rng), clock = 0, clock_rate = 0
  var ranges = List.filled_by(satellite_count, _ => any_width(edit rng))
  var away = List.filled(satellite_count, 0)
  noises = List.filled_by(satellite_count, _ => 1 << rng.below(12))
  spacing = 1 << rng.below(9)
  List.filled_by(60, t => {
    time +%= if rng.below(2 * calm) == 0 { rng.between(-10, 70) } else { 10 }
    if rng.below(calm) == 0 { clock +%= any_width(edit rng) }
    if rng.below(2 * calm) == 0 { clock_rate = any_width(edit rng) }
    clock +%= clock_rate

    var observations = List<Observation>()
    for i in 0..satellite_count {
      if rng.below(calm) == 0 { ranges[i] +%= any_width(edit rng) }
      if rng.below(calm) == 0 { away[i] = t + rng.between(1, 7) }
      if t < away[i] { continue }
      range = ranges[i] +% clock +% (i * t * t + rng.below(noises[i]))
      first: Int? = if rng.below(calm) == 0 { none } else { range }
      second: Int? = if rng.below(calm) == 0 { none } else { range +% rng.below(noises[i]) }
      observations.push(Observation { satellite: u16(i * spacing), first, second })
    }

    Epoch { time, observations }
  })
}
