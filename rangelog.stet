// Compresses a ship's satellite ranges without loss, an epoch at a time.
//
// A log is a series of frames (coder/frame.stet), each holding one epoch's record
// (coder/record.stet). They come in sections, each of which can be read without any byte before it
// (coder/preface.stet). An empty log has no bytes, and one log may follow another in the same
// stream.

pub module

// Every index, shift and sum in the package has to be proved safe, so no log can crash its reader.
must only panic explicitly

part salvage, stub, trail, spec/rangelog, spec/salvage, spec/intact, proofs/intact

import ./coder/bits { Reader, Writer }
import ./coder/epoch as types
import ./coder/frame { Frame, Link, Stub }
import ./coder/log { Logbook, Sender }
import ./coder/record { Preface, Sky }

// One satellite's ranges: `Observation { satellite: u16, first: Int?, second: Int? }`.
pub type Observation = types.Observation

// All that was measured at one time: `Epoch { time: Int, observations: List<Observation> }`.
pub type Epoch = types.Epoch

// The usual time from one epoch to the next, in the unit of their times. It's at least 1.
pub type Interval = types.Interval

// How many epochs a section has, unless the next one is asked for sooner. It's at least 1.
pub type SectionLength = types.SectionLength

pub const default_section_length = 300

// The epoch lists this satellite twice, or after one with a higher number. A record doesn't store
// the order, so that epoch couldn't be given back as it was.
pub data OutOfOrder { satellite: u16 }

OutOfOrder is Shown {
  fn text(self) -> Text {
    "satellite {@satellite} is repeated, or isn't in rising order"
  }
}

// Each case has the offset of the first frame that can't be read. A damaged frame can look
// `truncated` only if its bytes run out before its measurements end or show a fault.
pub type Damaged = bad_header(Int) | corrupt(Int) | truncated(Int)

Damaged is Shown {
  fn text(self) -> Text {
    match self {
      :bad_header(offset) => "byte {offset} doesn't begin a range log of a known version"
      :corrupt(offset) => "the record at byte {offset} is damaged, or one before it is missing"
      :truncated(offset) => "the record at byte {offset} is incomplete"
    }
  }
}

pub type Encoder {
  sky: Sky,
  record: Writer = Writer(),
  section_length: SectionLength,

  // How many more epochs this section can take.
  room: Int = 0,

  // This is none until the log has begun.
  crc: u32? = none,
} where room >= 0
  claim @sky.version is :v3
  claim if @crc is none { @room == 0 }

pub fn Encoder.new(
  interval: Interval,
  section_length: SectionLength = default_section_length,
) -> Encoder {
  claim result.sender() == log.new_sender(:v3, interval, section_length)

  Encoder { sky: Sky(interval), section_length }
}

// Has the next epoch that's written begin a section, as the first in a new file should.
pub fn Encoder.begin_section(edit self) {
  claim @sender() == Sender { ..(old self).sender(), room: 0 } and @sender().begins_section()

  @room = 0
}

// Appends the epoch's whole frame to the output, so there's never anything to flush. An epoch
// that's refused changes nothing.
pub fn Encoder.write(edit self, epoch: Epoch, edit output: List<u8>) fails OutOfOrder {
  claim never panics
  claim succeeds == every i in 1..epoch.observations.size {
    epoch.observations[i - 1].satellite < epoch.observations[i].satellite
  }

  claim if fails { identical(self, old self) and output == old output }
  claim if succeeds {
    output == old output + (old self).sender().frame_for(epoch).bytes()
      and @sender() == (old self).sender().after(epoch)
  }

  for at in 1..epoch.observations.size {
    satellite = epoch.observations[at].satellite
    if satellite <= epoch.observations[at - 1].satellite { fail OutOfOrder { satellite } }
  }

  @record.clear()
  var interval: Interval? = none, crc_before = @crc else 0
  if @room == 0 {
    @sky.write_preface(edit @record, tie: @crc)
    (interval, crc_before) = (@sky.interval, 0)
    @room = @section_length
  }

  @sky.write(edit @record, epoch)
  @crc = frame.write(edit output, interval, @record.bytes(), crc_before)
  @room -= 1
}

// Give it bytes with `push`, take epochs with `next` until there are none, and end with `finish`.
pub type Decoder {
  // The start of a section replaces this sky before any record is read.
  sky: Sky = Sky(1),
  link: Link? = none,
  latest: Epoch = Epoch { time: 0, observations: [] },
  damage: Damaged? = none,

  // The latest frame's, if that began a section.
  preface: Preface? = none,

  // The next frame begins at `input[used]`, which is `offset` bytes into the stream.
  input: List<u8> = [],
  used: Size = 0,
  offset: Int = 0,

  // How many satellites the last good epoch had. A bad frame, or the caller, can change `latest`.
  satellite_count: Size = 0,

  // The latest part of an unfinished frame that showed no damage: its offset, and its size.
  inspected: (Int, Size) = (0, 0),
} where used <= input.size
  claim if @damage is some(damage) { damage.offset() == @offset }

pub fn Decoder.new() -> Decoder { Decoder {} }

// Adds the next piece of the stream, which can be of any size.
pub fn Decoder.push(edit self, bytes: [u8]) {
  claim never panics
  claim @unread() == (old self).unread() + bytes

  @release(@used)
  @input.extend(bytes)
}

// Says that the input's first `count` bytes won't be needed again.
inline fn Decoder.release(edit self, count: Size) {
  require count <= @used

  // Waiting until that's half keeps the total of these moves in proportion to the input.
  if count < @input.size - count { return }
  @used -= count
  @input.remove_range(0, count)
}

// Returns the next epoch, or none if its frame hasn't all arrived. Once this has failed it always
// fails, since each record depends on those before it. The epoch is lent, and its memory is reused.
pub fn Decoder.next(edit self) -> edit Epoch? fails Damaged {
  if not @read_or_inspect() { return none }
  @latest
}

// Reads the next epoch into `latest`, or returns false if its frame hasn't all arrived.
fn Decoder.read_frame(edit self) -> Bool fails Damaged {
  claim @offset >= old @offset
  claim if succeeds and result {
    @unread().size < (old self).unread().size and @link is not none
  }

  claim if fails damage { damage.offset() == old @offset }
  claim @offset - @used == old @offset - old @used
  claim (succeeds and result) or @used == old @used

  // Once the next frame has all arrived its epoch is read, and until then nothing happens.
  claim every sender: Sender {
    every epoch: Epoch {
      if (old self).can_follow(sender) and sender.memory.accepts(epoch) {
        sent = sender.frame_for(epoch).bytes()
        if (old self).unread().starts_with(sent) {
          succeeds
            and result
            and @latest == epoch
            and @preface == sender.preface()
            and @link == sender.frame_for(epoch).link()
            and @can_follow(sender.after(epoch))
            and (old self).unread() == sent + @unread()
            and @offset == old @offset + sent.size
        } else if sent.starts_with((old self).unread()) {
          succeeds and not result and identical(self, old self)
        }
      }
    }
  }

  // The same, of frames that are anywhere in a stream.
  claim every intact: Intact {
    every count in 0..intact.book.epochs.size {
      if (old self).holds(intact.stream) and (old self).has_taken(intact, count) {
        succeeds
          and if result {
            @has_taken(intact, count + 1) and @latest == intact.book.epochs[count]
          } else {
            identical(self, old self) and @is_waiting() and @end() < intact.stream.size
          }
      }
    }
  } by {
    intact_frame_is_next(old self, intact, count)
  }

  // Whatever came before, a section's first frame is read as it was written, or else refused.
  claim every intact: Intact {
    if (old self).is_given(intact, false) and old @offset == intact.at and succeeds {
      if result {
        @has_taken(intact, 1) and @latest == intact.book.epochs[0]
      } else {
        @end() < intact.stream.size
      }
    }
  } by {
    intact_header_is_seen(old self, intact, old @used)
  }

  // A section is refused unless it's the first thing read, or is tied to the frame just before.
  claim every sender: Sender {
    every epoch: Epoch {
      if old @damage is none
          and sender.can_be_read_first()
          and sender.memory.accepts(epoch)
          and (old self).unread().starts_with(sender.frame_for(epoch).bytes())
          and sender.crc is some(tie)
          and old @link is some(last)
          and last.crc != tie {
        fails :corrupt(_)
      }
    }
  }

  // From version 2 on, one flipped bit in a frame that has all arrived can't leave it waiting.
  claim every sender: Sender {
    every epoch: Epoch {
      if (old self).can_follow(sender)
          and sender.memory.version is not :v1
          and sender.memory.accepts(epoch)
          and frame.starts_with_one_flip((old self).unread(), sender.frame_for(epoch).bytes()) {
        fails :bad_header(_) | :corrupt(_) or succeeds and result
      }
    }
  }

  claim if old @damage is none and (old self).unread().is_empty() {
    succeeds and not result and identical(self, old self)
  }

  if @damage is some(damage) { fail damage }
  found = match frame.parse(@input[@used..], @link) {
    :whole(whole) => whole
    :incomplete(_) => return false
    :bad_header => fail Damaged.bad_header(@offset)
    :corrupt => fail Damaged.corrupt(@offset)
  }

  link = read_record(edit @sky, found, @link, edit @preface, edit @latest) else {
    // The sky is spoiled now, so reading the same frame again might not fail.
    @damage = :corrupt(@offset)
    fail Damaged.corrupt(@offset)
  }

  (@link, @satellite_count) = (link, @latest.observations.size)
  @used += found.bytes.size
  @offset = @offset.checked_add(found.bytes.size) else stream_is_too_long()
  true
}

// Returns what the frame leaves for the next one. That's none if it's damaged, or is tied to
// another frame than the last.
inline fn read_record(
  edit sky: Sky,
  found: Frame,
  last: Link?,
  edit preface: Preface?,
  edit epoch: Epoch,
) -> Link? {
  var reader = Reader(found.record)
  preface = none
  if found.interval is some(interval) {
    preface = sky.read_preface(edit reader, found.before.version, interval)
  }

  match preface {
    none | some(:first) => {}
    some(:later(tie)) if last is none or last == Link { version: :v3, crc: tie } => {}
    some(:later(_) | :impossible) => return none
  }

  // The check comes last, since a false size can make it cover megabytes, and salvage may meet one
  // every few bytes. Reading stops where the record's own bits do.
  if sky.read(reader, edit epoch) is :whole { found.check() } else { none }
}

fn stream_is_too_long() -> never { panic("a stream is shorter than 2^63 bytes") }

// Says that the stream has ended, and fails if that's partway through a frame. Any epochs that
// weren't taken with `next` are checked and dropped.
pub fn Decoder.finish(edit self) fails Damaged {
  // This covers `next` too, since it's called here on a decoder in any state.
  claim never panics except [stream_is_too_long]
  claim terminates
  claim if fails damage { damage.offset() >= old @offset }
  claim if (old self).is_waiting() {
    if (old self).unread().is_empty() {
      succeeds
    } else {
      fails :truncated(offset) and offset == old @offset
    }
  }

  while @next() is not none {
    decreases @unread().size
    invariant if (old self).is_waiting() { identical(self, old self) }
  }

  if @used == @input.size { return }
  fail if @ends_in_damage() { Damaged.corrupt(@offset) } else { Damaged.truncated(@offset) }
}

// Compresses a whole log.
pub fn encode(
  epochs: [Epoch],
  interval: Interval,
  section_length: SectionLength = default_section_length,
) -> List<u8> fails OutOfOrder {
  spec book = Logbook { version: :v3, epochs, interval, section_length }

  claim never panics
  claim terminates
  claim succeeds == book.is_valid()
  claim if succeeds { result == book.bytes() }

  var encoder = Encoder(interval, section_length), output = List<u8>()
  for count, epoch in epochs {
    invariant if book.is_valid() {
      encoder.sender() == book.sender(count) and output == book.frames(count)
    }

    encoder.write(epoch, edit output)
  }

  output
}

// Reads a whole log. To save the good parts of a damaged one, use `salvage`.
pub fn decode(input: [u8]) -> List<Epoch> fails Damaged {
  claim never panics except [stream_is_too_long]
  claim terminates
  claim every book: Logbook {
    if book.is_valid() and input == book.bytes() { succeeds and result == book.epochs }
  }

  var decoder = Decoder(), epochs = List<Epoch>()
  decoder.push(input)
  loop {
    decreases decoder.unread().size
    invariant every book: Logbook {
      if book.is_valid() and input == book.bytes() {
        epochs.is_prefix_of(book.epochs) and decoder.has_read(book, epochs.size, input)
      }
    }

    prove every book: Logbook {
      if book.is_valid() and input == book.bytes() and epochs.size < book.epochs.size {
        decoder.unread()
          .starts_with(book.sender(epochs.size).frame_for(book.epochs[epochs.size]).bytes())
      }
    } by {
      log.only_grows(book, epochs.size + 1, book.epochs.size)
    }

    epochs.push(decoder.next() else break)
  }

  decoder.finish()
  epochs
}
