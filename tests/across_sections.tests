// Where sections begin changes nothing about slips, jumps, gaps or jamming.
import rangelog { Epoch }
import ../coder/bits { Reader }
import ../coder/frame
import ../coder/record { Sky }
import ./helpers/coding { restarting, restarts_in }
import ./helpers/sea { Dropout, SatelliteCount, jammed_passage }
import ./helpers/skies { interval, millisecond, with_slip }

type ShortSection = Int where 1 <= it <= 30

// The same as `restarts_in`, for a log in sections that are each read by a new sky.
fn restarts_in_sections(epochs: [Epoch], length: Int) -> List<List<u16>> {
  var encoder = rangelog.Encoder(interval, length), sky = Sky(1), link: frame.Link? = none
  epochs.map(epoch => {
    var bytes = List<u8>(), decoded = Epoch { time: 0, observations: [] }
    encoder.write(epoch, edit bytes)
    :whole(found) = frame.parse(bytes, link) else panic("the frame is whole")
    link = found.check()

    var reader = Reader(found.record)
    if found.interval is not none {
      sky = Sky(1)
      expect sky.read_preface(edit reader, :v3, interval) is not :impossible
    }

    expect sky.read(reader, edit decoded) is :whole and decoded == epoch
    restarting(sky)
  })
}

test "a small jump near a section's start adds at most 20 bytes, and restarts nothing" {
  (steady, length) = (skies.of(40), each(1, 20))
  jumped = skies.with_jump(steady, each(19..=22), 100_000)
  expect rangelog.encode(jumped, interval, length).size
    <= rangelog.encode(steady, interval, length).size + 20
  expect restarts_in_sections(jumped, length)[2..].all(restarted => restarted.is_empty())
}

test "a jump that makes every range wider adds nothing to the sections after it" {
  second = each(1, 2, 21)
  sizes = [millisecond, millisecond << 24].map(size => {
    rangelog.encode(skies.with_jump(skies.of(40), second, size), interval, section_length: 1).size
  })

  expect sizes[1] == sizes[0] + 3
}

test "a slip near a section's start restarts that satellite alone, in that epoch" {
  start = each(19..=22)
  var epochs = skies.of(8)
  for edit epoch in epochs[start..] { epoch = with_slip(epoch, 5, 1_000_000) }
  restarts = restarts_in_sections(epochs, 20)
  for t in 2..60 {
    expect restarts[t] == if start <= t < start + 2 { [5] } else { [] }
  }
}

test "a gap across a section's start keeps a history if it's short, and not if it's long" {
  left = each(17, 18)
  var epochs = skies.of(8)
  for edit epoch in epochs[left..22] { epoch.observations.retain(seen => seen.satellite != 3) }
  expect restarts_in_sections(epochs, 20)[22] == if left == 17 { [3] } else { [] }
}

test "at sea, sections change no restarts, through jamming and a jump at any time" (
  seed: Int,
  count: SatelliteCount,
  chosen: u16,
  dropout: Dropout,
  length: ShortSection,
) {
  jammed = jammed_passage(seed, count, chosen, 0, dropout)
  epochs = skies.with_jump(jammed, seed.floor_mod(32), millisecond)
  expect restarts_in_sections(epochs, length) == restarts_in(epochs)
}
