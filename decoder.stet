// The ordinary reader, which stops at damage. Salvage reads with one too.
part of rangelog

// Give it bytes with `push`, take epochs with `next` until there are none, and end with `finish`.
pub type Decoder {
  input: InputBuffer = InputBuffer(),

  // The start of a section replaces this sky before any record is read.
  sky: Sky = Sky(1),
  link: Link? = none,
  latest: Epoch = Epoch { time: 0, observations: [] },
  damage: Damaged? = none,

  // The latest frame's, if that began a section.
  preface: Preface? = none,

  // How many satellites the last good epoch had. A bad frame, or the caller, can change `latest`.
  satellite_count: Size = 0,

  // The latest inspection that showed no damage.
  last_inspection: Inspection = Inspection { offset: 0, size: 0 },
}
  claim if @damage is some(damage) { damage.offset() == @offset() }

pub fn Decoder.new() -> Decoder { Decoder {} }

// Adds the next piece of the stream, which can be of any size.
pub fn Decoder.push(edit self, bytes: [u8]) {
  claim never panics
  claim @unread() == (old self).unread() + bytes

  @input.forget_last_frame()
  @input.push(bytes)
}

// Returns the next epoch, or none if its frame hasn't all arrived. Once this has failed it always
// fails, since each record depends on those before it. The epoch is lent, and its memory is reused.
pub fn Decoder.next(edit self) -> edit Epoch? fails Damaged {
  if not @read(has_ended: false) { return none }
  @latest
}

// Says that the stream has ended, and fails if that's partway through a frame. Any epochs that
// weren't taken with `next` are checked and dropped.
pub fn Decoder.finish(edit self) fails Damaged {
  claim never panics except [stream_is_too_long]
  claim terminates
  claim if fails damage { damage.offset() >= (old self).offset() }
  claim if (old self).is_waiting() {
    if (old self).unread().is_empty() {
      succeeds
    } else {
      fails :truncated(offset) and offset == (old self).offset()
    }
  }

  while @read(has_ended: true) {
    decreases @unread().size
    invariant if (old self).is_waiting() { identical(self, old self) }
  }
}

// Where in the stream the next frame begins.
inline fn Decoder.offset(self) -> Int { @input.offset }

inline fn Decoder.has_nothing_left(self) -> Bool { @input.unread().is_empty() }

// Reads the next epoch into `latest`, or returns false if its frame hasn't all arrived. This fails
// if what has arrived shows damage, or if the stream has ended partway through the frame.
inline fn Decoder.read(edit self, has_ended: Bool) -> Bool fails Damaged {
  // This covers `next` too, which lends a place and so can't have claims of its own.
  claim never panics except [stream_is_too_long]
  claim terminates

  if @read_if_whole() { return true }
  @inspect(has_ended)
  false
}

// The first half of `read`, which should be its only caller. By itself this would wait for as many
// bytes as a damaged size claims.
fn Decoder.read_if_whole(edit self) -> Bool fails Damaged {
  claim @offset() >= (old self).offset()
  claim if succeeds and result {
    @unread().size < (old self).unread().size and @link is not none
  }

  claim if fails damage { damage.offset() == (old self).offset() }
  claim @end() == (old self).end()
  claim if succeeds and result {
    @last_offset() == (old self).offset()
  } else {
    @input == old @input
  }

  // Once the next frame has all arrived its epoch is read, and until then nothing happens.
  claim every sender: Sender {
    every epoch: Epoch {
      if (old self).can_follow(sender) and sender.memory.accepts(epoch) {
        sent = sender.frame_for(epoch).bytes()
        if (old self).unread().starts_with(sent) {
          succeeds
            and result
            and @latest == epoch
            and @preface == sender.preface()
            and @link == sender.frame_for(epoch).link()
            and @can_follow(sender.after(epoch))
            and (old self).unread() == sent + @unread()
            and @offset() == (old self).offset() + sent.size
        } else if sent.starts_with((old self).unread()) {
          succeeds and not result and identical(self, old self)
        }
      }
    }
  }

  // The same, of frames that are anywhere in a stream.
  claim every intact: Intact {
    every count in 0..intact.book.epochs.size {
      if (old self).holds(intact.stream) and (old self).has_taken(intact, count) {
        succeeds
          and if result {
            @has_taken(intact, count + 1) and @latest == intact.book.epochs[count]
          } else {
            identical(self, old self) and @is_waiting() and @end() < intact.stream.size
          }
      }
    }
  } by {
    intact_frame_is_next(old self, intact, count)
  }

  // Whatever came before, a section's first frame is read as it was written, or else refused.
  claim every intact: Intact {
    if (old self).is_given(intact, false) and (old self).offset() == intact.at and succeeds {
      if result {
        @has_taken(intact, 1) and @latest == intact.book.epochs[0]
      } else {
        @end() < intact.stream.size
      }
    }
  } by {
    intact_header_is_seen(old self, intact)
  }

  // A section is refused unless it's the first thing read, or is tied to the frame just before.
  claim every sender: Sender {
    every epoch: Epoch {
      if old @damage is none
          and sender.can_be_read_first()
          and sender.memory.accepts(epoch)
          and (old self).unread().starts_with(sender.frame_for(epoch).bytes())
          and sender.crc is some(tie)
          and old @link is some(last)
          and last.crc != tie {
        fails :corrupt(_)
      }
    }
  }

  // From version 2 on, one flipped bit in a frame that has all arrived can't leave it waiting.
  claim every sender: Sender {
    every epoch: Epoch {
      if (old self).can_follow(sender)
          and sender.memory.version is not :v1
          and sender.memory.accepts(epoch)
          and frame.starts_with_one_flip((old self).unread(), sender.frame_for(epoch).bytes()) {
        fails :bad_header(_) | :corrupt(_) or succeeds and result
      }
    }
  }

  claim if old @damage is none and (old self).unread().is_empty() {
    succeeds and not result and identical(self, old self)
  }

  if @damage is some(damage) { fail damage }
  found = match frame.parse(@input.unread(), @link) {
    :whole(whole) => whole
    :incomplete(_) => return false
    :bad_header => fail Damaged.bad_header(@offset())
    :corrupt => fail Damaged.corrupt(@offset())
  }

  // The check comes last, since a false size can make it cover megabytes, and salvage may meet one
  // every few bytes. Reading stops where the record's own bits do.
  outcome = read_record(edit @sky, found.contents(), @link, edit @preface, edit @latest)
  link = (if outcome is :whole { found.check() } else { none }) else {
    // The sky is spoiled now, so reading the same frame again might not fail.
    @damage = :corrupt(@offset())
    fail Damaged.corrupt(@offset())
  }

  (@link, @satellite_count) = (link, @latest.observations.size)
  @input.pass_frame(found.bytes.size)
  true
}

// The second half of `read`, for a frame that hasn't all arrived. inspection.stet says why it looks
// when it does.
fn Decoder.inspect(edit self, has_ended: Bool) fails Damaged {
  claim if (old self).is_waiting() { succeeds or fails :truncated(_) }
  claim if has_ended and not @has_nothing_left() { fails } else { never fails :truncated(_) }
  claim if @has_nothing_left() { succeeds }
  claim if fails damage { damage.offset() == @offset() }
  claim identical(self, Decoder { ..old self, last_inspection: @last_inspection, damage: @damage })
  claim fails or @damage == old @damage

  (offset, arrived) = (@offset(), @input.unread().size)
  if has_ended and arrived > 0 {
    // No more will come, so no size is trusted.
    if @shows_damage(arrived, trusted_size: 0) { fail Damaged.corrupt(offset) }
    fail Damaged.truncated(offset)
  }

  if arrived < inspection_step { return }
  due = Inspection { offset, size: size_to_inspect(arrived) }
  if due == @last_inspection { return }
  if @shows_damage(due.size, trusted_size: likely_size_each * @satellite_count) {
    @damage = :corrupt(offset)
    fail Damaged.corrupt(offset)
  }

  @last_inspection = due
}

// Whether the next frame's first `size` bytes can't be the start of a good one. A record that
// claims no more than `trusted_size` isn't read.
fn Decoder.shows_damage(self, size: Size, trusted_size: Int) -> Bool {
  claim if @is_waiting() { not result }

  frame.parse(@input.unread().first_items(size), @link) is :incomplete(some(stub))
    and stub.stated_size > trusted_size
    and not may_be_cut(stub, @sky)
}

// Reads a record, or the start of one, after its preface if it has one. A section is `wrong` if
// it's tied to another frame than the `last`, and any will do if that's none.
inline fn read_record(
  edit sky: Sky,
  contents: Contents,
  last: Link?,
  edit preface: Preface?,
  edit epoch: Epoch,
) -> Outcome {
  var reader = Reader(contents.record)
  preface = none
  if contents.interval is some(interval) {
    preface = sky.read_preface(edit reader, contents.version, interval)
  }

  match preface {
    none | some(:first) => {}
    some(:later(tie)) if last is none or last == Link { version: :v3, crc: tie } => {}
    some(:later(_)) => return :wrong
    some(:impossible) => return record.fault_in(reader)
  }

  sky.read(reader, edit epoch)
}

// Only salvage uses the rest of this file.

// The same as `push`, for a caller that may go on to `find_section`, which searches that frame too.
inline fn Decoder.push_keeping_last_frame(edit self, bytes: [u8]) { @input.push(bytes) }

// Where the frame that was just read began.
inline fn Decoder.last_offset(self) -> Int { @input.offset - @input.last_size }

// The CRC of its section, up to the end of the frame that was just read.
fn Decoder.crc(self) -> u32 {
  proved require @link is not none

  @link?.crc else panic("a frame was just read")
}

// Reads the first frame that begins a section and ends past `stopped_at`, whatever came before it.
// If there's none, this returns false, and stops where more bytes could still make one.
fn Decoder.find_section(edit self, stopped_at: Int, has_ended: Bool) -> Bool {
  claim terminates
  claim @end() == (old self).end()
  claim if result {
    @last_offset() < @offset() and @offset() > stopped_at and @link is not none
  }

  claim if not result {
    @last_offset() == @offset() and (not has_ended or @offset() == @end())
  }

  claim every intact: Intact {
    if (old self).is_given(intact, has_ended) { @is_given(intact, has_ended) }
  }

  // It never passes an intact section.
  claim every intact: Intact {
    if (old self).is_given(intact, has_ended)
        and stopped_at <= intact.at
        and (old self).last_offset() <= intact.at {
      @last_offset() <= intact.at and (result or not has_ended)
    }
  }

  claim every intact: Intact {
    if (old self).is_given(intact, has_ended) and result and @last_offset() == intact.at {
      @has_taken(intact, 1) and @latest == intact.book.epochs[0]
    }
  }

  // A frame that's cut can pass for whole by taking a section's first bytes, as 1 in 256 does if it
  // only lacks one. So the search begins with the frame that was just read.
  @restart(ruled_out: 0)
  while not @has_nothing_left() {
    decreases @unread().size
    invariant @end() == (old self).end() and @last_offset() == @offset()
    invariant @link is none and @damage is none
    invariant every intact: Intact {
      if (old self).is_given(intact, has_ended) {
        @is_given(intact, has_ended)
          and (max((old self).last_offset(), stopped_at) > intact.at or @offset() <= intact.at)
      }
    }

    // A false start is passed over whether it's cut or damaged, so there's no need to ask which.
    {
      is_whole = @read(has_ended: false)
      if is_whole and @offset() > stopped_at { return true }
      if not is_whole and not has_ended { return false }
    } catch _ {}

    @restart(ruled_out: 1)
  }

  false
}

// Goes back over the last frame, if that was read, and on past the bytes that are ruled out. It
// stops where a section may begin, as if the stream began there.
inline fn Decoder.restart(edit self, ruled_out: Size) {
  require ruled_out <= @input.last_size + @input.unread().size
  claim every intact: Intact {
    if (old self).is_given(intact, false) and (old self).last_offset() + ruled_out <= intact.at {
      @offset() <= intact.at
    }
  }

  (@link, @damage) = (none, none)
  @input.go_back()
  distance = ruled_out + frame.first_possible_section(@input.unread()[ruled_out..])
  prove every intact: Intact {
    if @is_given(intact, false) {
      not (@offset() + ruled_out <= intact.at < @offset() + distance)
    }
  } by {
    if @offset() <= intact.at < @end() { intact_header_is_seen(self, intact) }
  }

  @input.skip(distance)
}
