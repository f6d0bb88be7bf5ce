// The terms that tie an Encoder and a Decoder to the specification in coder/log.stet.
part of rangelog

internal spec fn Damaged.offset(self) -> Int {
  match self {
    :bad_header(offset) | :corrupt(offset) | :truncated(offset) => offset
  }
}

spec fn Encoder.sender(self) -> Sender {
  Sender { memory: @sky.memory(), crc: @crc, section_length: @section_length, room: @room }
}

internal spec fn Decoder.position(self) -> Int { @offset() }

spec fn Decoder.unread(self) -> [u8] { @input.unread() }

// Whether it can read what this sender writes next. Any sound decoder can follow a new encoder, and
// one that has read nothing can begin at any section.
spec fn Decoder.can_follow(self, sender: Sender) -> Bool {
  @damage is none
    and if sender.crc is some(crc) {
      (@link == Link { version: sender.memory.version, crc } and @sky.is_in_step(sender.memory))
        or (@link is none and sender.begins_section())
    } else {
      sender.memory.can_begin_section(none)
    }
}

// Whether it has nothing left to read, or only the start of a good frame.
spec fn Decoder.is_waiting(self) -> Bool {
  @damage is none and @unread().is_empty() or any sender: Sender {
    any epoch: Epoch {
      @can_follow(sender)
        and sender.memory.accepts(epoch)
        and @unread().size < sender.frame_for(epoch).bytes().size
        and sender.frame_for(epoch).bytes().starts_with(@unread())
    }
  }
}

// Whether it's the start of this sender's next frame, and the sky has all that's needed to read it.
spec fn is_stub_of(stub: Stub, sender: Sender, epoch: Epoch, sky: Sky) -> Bool {
  sender.memory.accepts(epoch)
    and stub.is_start_of(sender.frame_for(epoch))
    and if sender.begins_section() {
      sender.can_be_read_first()
    } else {
      sky.is_in_step(sender.memory)
    }
}

// Whether it has been given this stream, and has taken the book's first `count` frames from it.
internal spec fn Decoder.has_read(self, book: Logbook, count: Int, stream: [u8]) -> Bool {
  book.is_valid()
    and 0 <= count <= book.epochs.size
    and @can_follow(book.sender(count))
    and @offset() == book.frames(count).size
    and stream == book.frames(count) + @unread()
}
