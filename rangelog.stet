// Compresses a ship's satellite ranges without loss, an epoch at a time.
//
// A log is a series of frames (coder/frame.stet), each holding one epoch's record
// (coder/record.stet). They come in sections, each of which can be read without any byte before it
// (coder/preface.stet). An empty log has no bytes, and one log may follow another in the same
// stream.

pub module

// Every index, shift and sum in the package has to be proved safe, so no log can crash its reader.
must only panic explicitly

part decoder, inspection, salvage, trail, spec/rangelog, spec/salvage, spec/intact, proofs/intact

import ./coder/bits { Reader, Writer }
import ./coder/epoch as types
import ./coder/frame { Contents, Link, Stub }
import ./coder/input_buffer { InputBuffer, stream_is_too_long }
import ./coder/log { Logbook, Sender }
import ./coder/record { Outcome, Preface, Sky }

// One satellite's ranges: `Observation { satellite: u16, first: Int?, second: Int? }`.
pub type Observation = types.Observation

// All that was measured at one time: `Epoch { time: Int, observations: List<Observation> }`.
pub type Epoch = types.Epoch

// The usual time from one epoch to the next, in the unit of their times. It's at least 1.
pub type Interval = types.Interval

// How many epochs a section has, unless the next one is asked for sooner. It's at least 1.
pub type SectionLength = types.SectionLength

pub const default_section_length = 300

// The epoch lists this satellite twice, or after one with a higher number. A record doesn't store
// the order, so that epoch couldn't be given back as it was.
pub data OutOfOrder { satellite: u16 }

OutOfOrder is Shown {
  fn text(self) -> Text {
    "satellite {@satellite} is repeated, or isn't in rising order"
  }
}

// Each case has the offset of the first frame that can't be read. A damaged frame can look
// `truncated` only if its bytes run out before its measurements end or show a fault.
pub type Damaged = bad_header(Int) | corrupt(Int) | truncated(Int)

Damaged is Shown {
  fn text(self) -> Text {
    match self {
      :bad_header(offset) => "byte {offset} doesn't begin a range log of a known version"
      :corrupt(offset) => "the record at byte {offset} is damaged, or one before it is missing"
      :truncated(offset) => "the record at byte {offset} is incomplete"
    }
  }
}

pub type Encoder {
  sky: Sky,
  record: Writer = Writer(),
  section_length: SectionLength,

  // How many more epochs this section can take.
  room: Int = 0,

  // This is none until the log has begun.
  crc: u32? = none,
} where room >= 0
  claim @sky.version is :v3
  claim if @crc is none { @room == 0 }

pub fn Encoder.new(
  interval: Interval,
  section_length: SectionLength = default_section_length,
) -> Encoder {
  claim result.sender() == log.new_sender(:v3, interval, section_length)

  Encoder { sky: Sky(interval), section_length }
}

// Has the next epoch that's written begin a section, as the first in a new file should.
pub fn Encoder.begin_section(edit self) {
  claim @sender() == Sender { ..(old self).sender(), room: 0 } and @sender().begins_section()

  @room = 0
}

// Appends the epoch's whole frame to the output, so there's never anything to flush. An epoch
// that's refused changes nothing.
pub fn Encoder.write(edit self, epoch: Epoch, edit output: List<u8>) fails OutOfOrder {
  claim never panics
  claim succeeds == every i in 1..epoch.observations.size {
    epoch.observations[i - 1].satellite < epoch.observations[i].satellite
  }

  claim if fails { identical(self, old self) and output == old output }
  claim if succeeds {
    output == old output + (old self).sender().frame_for(epoch).bytes()
      and @sender() == (old self).sender().after(epoch)
  }

  for at in 1..epoch.observations.size {
    satellite = epoch.observations[at].satellite
    if satellite <= epoch.observations[at - 1].satellite { fail OutOfOrder { satellite } }
  }

  @record.clear()
  var interval: Interval? = none, crc_before = @crc else 0
  if @room == 0 {
    @sky.write_preface(edit @record, tie: @crc)
    (interval, crc_before) = (@sky.interval, 0)
    @room = @section_length
  }

  @sky.write(edit @record, epoch)
  @crc = frame.write(edit output, interval, @record.bytes(), crc_before)
  @room -= 1
}

// Compresses a whole log.
pub fn encode(
  epochs: [Epoch],
  interval: Interval,
  section_length: SectionLength = default_section_length,
) -> List<u8> fails OutOfOrder {
  spec book = Logbook { version: :v3, epochs, interval, section_length }

  claim never panics
  claim terminates
  claim succeeds == book.is_valid()
  claim if succeeds { result == book.bytes() }

  var encoder = Encoder(interval, section_length), output = List<u8>()
  for count, epoch in epochs {
    invariant if book.is_valid() {
      encoder.sender() == book.sender(count) and output == book.frames(count)
    }

    encoder.write(epoch, edit output)
  }

  output
}

// Reads a whole log. To save the good parts of a damaged one, use `salvage`.
pub fn decode(input: [u8]) -> List<Epoch> fails Damaged {
  claim never panics except [stream_is_too_long]
  claim terminates
  claim every book: Logbook {
    if book.is_valid() and input == book.bytes() { succeeds and result == book.epochs }
  }

  var decoder = Decoder(), epochs = List<Epoch>()
  decoder.push(input)
  loop {
    decreases decoder.unread().size
    invariant every book: Logbook {
      if book.is_valid() and input == book.bytes() {
        epochs.is_prefix_of(book.epochs) and decoder.has_read(book, epochs.size, input)
      }
    }

    prove every book: Logbook {
      if book.is_valid() and input == book.bytes() and epochs.size < book.epochs.size {
        decoder.unread()
          .starts_with(book.sender(epochs.size).frame_for(book.epochs[epochs.size]).bytes())
      }
    } by {
      log.only_grows(book, epochs.size + 1, book.epochs.size)
    }

    epochs.push(decoder.next() else break)
  }

  decoder.finish()
  epochs
}
