// When and how a Decoder looks for damage in a frame that hasn't all arrived. Its size may be
// noise, and then waiting for the rest could silence a live stream for hours, or make the damage
// pass for a cut.
//
// With up to 40 satellites, noise may hold a reader up for 4,096 bytes at most. The two constants
// below share that job, by the size that the frame claims:
//
//   a likely size   is at most 40 * 48 = 1,920 bytes. So the frame has all arrived, and been read,
//                   before its first inspection is due. Trusting it only matters in a larger sky.
//   a larger size   is inspected at every step. A real frame of 40 satellites has under 4,096
//                   bytes, so by the second inspection its measurements have ended, and show that
//                   the size is false. If noise is read as measurements, those end or turn
//                   impossible soon after the noise does, and the next inspection sees that.
//
// So a step has to be longer than a likely frame, and two steps can't be longer than the wait.
// tests/noise.tests checks the wait, and README.md gives the cases where it's longer.
part of rangelog

const inspection_step = 2048

// On a live stream, a record that claims no more than this for each satellite is just waited for,
// so that a large sky isn't read several times over. A section's first usually takes about 27, and
// no other over 31.
const likely_size_each = 48

// A look at the first `size` bytes of the frame that begins at `offset`.
data Inspection { offset: Int, size: Size }

// How much of a frame to inspect, once this much has arrived. Each inspection starts again from the
// first byte, so they soon thin out, which keeps their total in proportion to the frame. Since they
// come at fixed sizes, how the stream was cut into pieces doesn't change when damage is found.
inline fn size_to_inspect(arrived: Size) -> Size {
  claim result <= arrived

  if arrived < 4 * inspection_step { return arrived - arrived % inspection_step }
  1 << (arrived.bit_width() - 1)
}

// Reads the stub with a sky of its own, since the real one is needed if the rest arrives. The tie
// doesn't count, since a copy of a section that's cut short isn't damaged.
fn may_be_cut(stub: Stub, sky: Sky) -> Bool {
  claim every sender: Sender {
    every epoch: Epoch {
      if is_stub_of(stub, sender, epoch, sky) { result }
    }
  } by {
    bits.prefix_is_cut(
      stub.contents.record,
      sender.frame_for(epoch).record,
      sender.preface_bits() + sender.memory.bits_for(epoch),
    )
  }

  var trial = if stub.contents.interval is none { copy sky } else { Sky(1) }
  var preface: Preface? = none, epoch = Epoch { time: 0, observations: [] }
  read_record(edit trial, stub.contents, last: none, edit preface, edit epoch) is :cut
}
