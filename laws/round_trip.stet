// A reader gives back just what was written, however the log is cut short or into pieces.
import ../coder/log { Logbook }
import ../rangelog { Damaged, Decoder, Epoch, Interval, SectionLength }

// Every time, measurement and absence comes back exactly.
pub proof fn decoding_undoes_encoding(epochs: [Epoch], interval: Interval, length: SectionLength) {
  claim if rangelog.encode(epochs, interval, length) returns bytes {
    rangelog.decode(bytes) == epochs
  }
}

// A log can be read from any section's first byte, without any byte before it.
pub proof fn any_section_can_be_read_first(book: Logbook, from: Int, input: [u8]) {
  require book.is_valid(), 0 <= from <= book.epochs.size, book.sender(from).begins_section()
  require book.frames(from) + input == book.bytes()
  claim rangelog.decode(input) == book.epochs[from..]

  log.tail_is_a_book(book, from, book.epochs.size - from)
}

pub data Received { epochs: List<Epoch>, damage: Damaged? }

// Reads a stream as README.md says to. The claims hold however the stream is cut into pieces.
pub fn receive(pieces: [List<u8>], book: ProofOnly<Logbook>) -> Received {
  spec stream = pieces.flat_map(piece => piece)

  proved require book.is_valid()

  // Whatever comes after a log's frames, their epochs are all given back, and any damage that's
  // reported is past them.
  claim if stream.starts_with(book.bytes()) {
    book.epochs.is_prefix_of(result.epochs)
      and (result.damage.map(damage => damage.offset() >= book.bytes().size) else true)
  }

  // A log that's cut anywhere gives just its whole frames, and says where the rest began.
  claim if book.bytes().starts_with(stream) {
    count = result.epochs.size
    result.epochs.is_prefix_of(book.epochs)
      and book.frames(count).size <= stream.size
      and has_no_more(book, count, stream)
      and match result.damage {
        none => book.frames(count).size == stream.size
        some(:truncated(offset)) => offset == book.frames(count).size and offset < stream.size
        else => false
      }
  }

  var decoder = Decoder(), epochs = List<Epoch>()
  for done, piece in pieces {
    spec before = pieces[..done].flat_map(it => it)

    invariant if agrees(book, stream) {
      is_reading(decoder, epochs, book, before) and has_no_more(book, epochs.size, before)
    }

    spec so_far = before + piece
    prove stream == so_far + pieces[done + 1..].flat_map(it => it)
    decoder.push(piece)
    loop {
      invariant if agrees(book, stream) { is_reading(decoder, epochs, book, so_far) }

      proof if epochs.size < book.epochs.size and agrees(book, stream) {
        next_frame_agrees(book, epochs.size, so_far)
      }

      found = decoder.next() catch damage { return Received { epochs, damage } }
      epochs.push(found else break)
    }
  }

  proof if epochs.size < book.epochs.size and agrees(book, stream) {
    next_frame_agrees(book, epochs.size, stream)
  }

  decoder.finish() catch damage { return Received { epochs, damage } }
  Received { epochs, damage: none }
}

// Whether the stream is too short to have more than `count` of the book's frames.
spec fn has_no_more(book: Logbook, count: Int, stream: [u8]) -> Bool {
  require book.is_valid()

  count >= book.epochs.size or stream.size < book.frames(count + 1).size
}

spec fn agrees(book: Logbook, stream: [u8]) -> Bool {
  require book.is_valid()

  stream.starts_with(book.bytes()) or book.bytes().starts_with(stream)
}

// Whether the decoder has given just the book's first epochs, or else all of them and then more.
spec fn is_reading(decoder: Decoder, epochs: [Epoch], book: Logbook, stream: [u8]) -> Bool {
  require book.is_valid()

  if epochs.size <= book.epochs.size {
    epochs.is_prefix_of(book.epochs) and decoder.has_read(book, epochs.size, stream)
  } else {
    book.epochs.is_prefix_of(epochs)
      and stream.size > book.bytes().size
      and decoder.position() >= book.bytes().size
  }
}

proof fn next_frame_agrees(book: Logbook, count: Int, stream: [u8]) {
  spec frame = book.sender(count).frame_for(book.epochs[count]).bytes()
  spec rest = stream[book.frames(count).size..]

  require book.is_valid(), 0 <= count < book.epochs.size
  require agrees(book, stream), stream.starts_with(book.frames(count))

  claim book.frames(count + 1).size <= book.bytes().size
  claim if stream.size < book.frames(count + 1).size {
    frame.starts_with(rest)
  } else {
    rest.starts_with(frame)
  }

  log.only_grows(book, count + 1, book.epochs.size)
}
