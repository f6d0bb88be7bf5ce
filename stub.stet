// Looks for damage in a frame that hasn't all arrived. Its size may be noise, and then waiting for
// the rest could silence a live stream for hours, or make the damage pass for a cut.
part of rangelog

// A frame of 40 satellites has under 4,096 bytes, so the second inspection covers any real one.
const inspection_step = 2048

// A record that claims no more than this for each satellite is just waited for, so that a large sky
// isn't read several times over. A section's first usually takes about 27, and no other over 31.
const likely_size_each = 48

// The same as `read_frame`, but this also fails if an inspection finds damage.
inline fn Decoder.read_or_inspect(edit self) -> Bool fails Damaged {
  if @read_frame() { return true }
  @inspect()
  false
}

// How much of a frame to inspect, once this much has arrived. Each inspection starts again from the
// first byte, so they soon thin out, which keeps their total in proportion to the frame. Since they
// come at fixed sizes, how the stream was cut into pieces doesn't change when damage is found.
inline fn size_to_inspect(arrived: Size) -> Size {
  claim result <= arrived

  if arrived < 4 * inspection_step { return arrived - arrived % inspection_step }
  1 << (arrived.bit_width() - 1)
}

fn Decoder.inspect(edit self) fails Damaged {
  claim if (old self).is_waiting() { succeeds }
  claim if fails damage { damage.offset() == @offset() }
  claim identical(self, Decoder { ..old self, inspected: @inspected, damage: @damage })
  claim fails or @damage == old @damage

  size = size_to_inspect(@input.unread().size)
  if size == 0 or @inspected == (@offset(), size) { return }
  if @stub(size) is some(stub)
      and stub.stated_size > likely_size_each * @satellite_count
      and not may_be_cut(stub, @sky) {
    @damage = :corrupt(@offset())
    fail Damaged.corrupt(@offset())
  }

  @inspected = (@offset(), size)
}

// Whether the stream, which has ended partway through a frame, can't be merely cut.
fn Decoder.ends_in_damage(self) -> Bool {
  @stub(@input.unread().size) is some(stub) and not may_be_cut(stub, @sky)
}

// The stub that the next frame's first `size` bytes make.
fn Decoder.stub(self, size: Size) -> Stub? {
  claim if @is_waiting() and result is some(stub) {
    any sender: Sender {
      any epoch: Epoch { is_stub_of(stub, sender, epoch, @sky) }
    }
  }

  if frame.parse(@input.unread().first_items(size), @link) is :incomplete(stub) {
    stub
  } else {
    none
  }
}

// Reads the stub with a sky of its own, since the real one is needed if the rest arrives. The tie
// doesn't count, since a copy of a section that's cut short isn't damaged.
fn may_be_cut(stub: Stub, sky: Sky) -> Bool {
  claim every sender: Sender {
    every epoch: Epoch {
      if is_stub_of(stub, sender, epoch, sky) { result }
    }
  } by {
    bits.prefix_is_cut(
      stub.record,
      sender.frame_for(epoch).record,
      sender.preface_bits() + sender.memory.bits_for(epoch),
    )
  }

  var reader = Reader(stub.record), epoch = Epoch { time: 0, observations: [] }
  var trial = if stub.interval is none { copy sky } else { Sky(1) }
  if stub.interval is some(interval)
      and trial.read_preface(edit reader, stub.version, interval) is :impossible {
    return reader.has_run_out()
  }

  trial.read(reader, edit epoch) is :cut
}
