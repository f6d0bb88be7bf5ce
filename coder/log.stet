// The specification of a whole log. The encoder claims to write these bytes in the latest version,
// and the decoder claims to give back the epochs that they stand for in any. None of this is
// compiled.
import ./bits
import ./epoch { Epoch, Interval, SectionLength }
import ./frame { Sent }
import ./record { Memory, Preface, Sky }
import ./roster
import ./version { Version }

// All that an encoder's next frame depends on, besides its epoch. Its section has `room` for that
// many more epochs.
pub spec data Sender { memory: Memory, crc: u32?, section_length: SectionLength, room: Int }

pub spec fn new_sender(
  version: Version,
  interval: Interval,
  section_length: SectionLength,
) -> Sender {
  Sender { memory: Sky(interval, version).memory(), crc: none, section_length, room: 0 }
}

// Before version 3, a log was all one section.
pub spec fn Sender.begins_section(self) -> Bool {
  @crc is none or (@memory.version is :v3 and @room == 0)
}

// Whether its next frame has all that a reader needs.
pub spec fn Sender.can_be_read_first(self) -> Bool {
  @begins_section() and @memory.can_begin_section(@crc)
}

// What a reader makes of its next frame's preface, if that has one.
pub spec fn Sender.preface(self) -> Preface? {
  if @begins_section() { record.preface_with(@crc) } else { none }
}

pub spec fn Sender.preface_bits(self) -> [Bool] {
  require roster.tracks_rise(@memory.tracks)

  if @begins_section() { @memory.preface_bits(@crc) } else { [] }
}

pub spec fn Sender.frame_for(self, epoch: Epoch) -> Sent {
  require @memory.accepts(epoch)

  // No record is too long for a reader, or empty.
  claim frame.can_hold(result.version, result.interval, result.record)
  claim if not @begins_section() { not frame.mimics_header(result.record) } by {
    record.begins_with_time(@memory, epoch, result.record)
  }

  Sent {
    version: @memory.version,
    interval: if @begins_section() { @memory.interval } else { none },
    record: bits.packed(@preface_bits() + @memory.bits_for(epoch)),
    crc_before: if @crc is some(crc) and not @begins_section() { crc } else { 0 },
  }
}

pub spec fn Sender.after(self, epoch: Epoch) -> Sender {
  require @memory.accepts(epoch)

  Sender {
    ..self,
    memory: @memory.after(epoch),
    crc: @frame_for(epoch).link().crc,
    room: (if @begins_section() { @section_length } else { @room }) - 1,
  }
}

pub spec fn is_in_order(epoch: Epoch) -> Bool {
  claim result == roster.observations_rise(epoch.observations)

  every i in 1..epoch.observations.size {
    epoch.observations[i - 1].satellite < epoch.observations[i].satellite
  }
}

pub spec data Logbook {
  version: Version,
  epochs: List<Epoch>,
  interval: Interval,
  section_length: SectionLength,

  // The positions of the epochs that the user asked to have begin a section.
  asked: List<Int> = [],

  // If these are only a log's later sections, the encoder as the earlier ones left it.
  earlier: Sender? = none,
}

pub spec fn Logbook.is_valid(self) -> Bool {
  (every epoch in @epochs { is_in_order(epoch) })
    and if @earlier is some(first) {
      first.can_be_read_first()
        and first.memory.version == @version
        and first.memory.interval == @interval
    } else {
      true
    }
}

// The encoder that has written the first `count` epochs.
pub spec fn Logbook.sender(self, count: Int) -> Sender {
  require @is_valid(), count <= @epochs.size
  claim roster.tracks_rise(result.memory.tracks) and result.memory.interval == @interval
  claim result.memory.version == @version

  if count <= 0 {
    return @earlier else new_sender(@version, @interval, @section_length)
  }

  next = @sender(count - 1).after(@epochs[count - 1])
  Sender { ..next, room: if @asked.has(count) { 0 } else { next.room } }
}

// The frames of the first `count` epochs.
pub spec fn Logbook.frames(self, count: Int) -> [u8] {
  require @is_valid(), count <= @epochs.size

  if count <= 0 { return [] }
  @frames(count - 1) + @sender(count - 1).frame_for(@epochs[count - 1]).bytes()
}

pub spec fn Logbook.bytes(self) -> [u8] {
  require @is_valid()

  @frames(@epochs.size)
}

pub proof fn only_grows(book: Logbook, fewer: Int, count: Int) {
  require book.is_valid(), 0 <= fewer <= count <= book.epochs.size
  claim book.frames(count).starts_with(book.frames(fewer))

  if fewer < count { only_grows(book, fewer, count - 1) }
}

// The book's epochs from this one on.
pub spec fn Logbook.tail(self, from: Int) -> Logbook {
  require @is_valid(), 0 <= from <= @epochs.size

  Logbook {
    ..self,
    epochs: @epochs[from..],
    asked: @asked.map(at => at - from),
    earlier: @sender(from),
  }
}

// So whatever is proved of reading a book holds from the start of any of its sections.
pub proof fn tail_is_a_book(book: Logbook, from: Int, count: Int) {
  require book.is_valid(), 0 <= from, 0 <= count, from + count <= book.epochs.size
  require book.sender(from).begins_section()
  claim book.tail(from).is_valid()
  claim book.tail(from).sender(count) == book.sender(from + count)
  claim book.frames(from) + book.tail(from).frames(count) == book.frames(from + count)

  if count > 0 { tail_is_a_book(book, from, count - 1) }
}
