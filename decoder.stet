// The ordinary reader, which stops at damage. Salvage reads with one too.
part of rangelog

// Give it bytes with `push`, take epochs with `next` until there are none, and end with `finish`.
pub type Decoder {
  // The start of a section replaces this sky before any record is read.
  sky: Sky = Sky(1),
  link: Link? = none,
  latest: Epoch = Epoch { time: 0, observations: [] },
  damage: Damaged? = none,

  // The latest frame's, if that began a section.
  preface: Preface? = none,

  // The next frame begins at `input[used]`, which is `offset` bytes into the stream.
  input: List<u8> = [],
  used: Size = 0,
  offset: Int = 0,

  // How many satellites the last good epoch had. A bad frame, or the caller, can change `latest`.
  satellite_count: Size = 0,

  // The latest part of an unfinished frame that showed no damage: its offset, and its size.
  inspected: (Int, Size) = (0, 0),
} where used <= input.size
  claim if @damage is some(damage) { damage.offset() == @offset }

pub fn Decoder.new() -> Decoder { Decoder {} }

// Adds the next piece of the stream, which can be of any size.
pub fn Decoder.push(edit self, bytes: [u8]) {
  claim never panics
  claim @unread() == (old self).unread() + bytes

  @release(@used)
  @input.extend(bytes)
}

// Says that the input's first `count` bytes won't be needed again.
inline fn Decoder.release(edit self, count: Size) {
  require count <= @used

  // Waiting until that's half keeps the total of these moves in proportion to the input.
  if count < @input.size - count { return }
  @used -= count
  @input.remove_range(0, count)
}

// Returns the next epoch, or none if its frame hasn't all arrived. Once this has failed it always
// fails, since each record depends on those before it. The epoch is lent, and its memory is reused.
pub fn Decoder.next(edit self) -> edit Epoch? fails Damaged {
  if not @read_or_inspect() { return none }
  @latest
}

// Reads the next epoch into `latest`, or returns false if its frame hasn't all arrived.
fn Decoder.read_frame(edit self) -> Bool fails Damaged {
  claim @offset >= old @offset
  claim if succeeds and result {
    @unread().size < (old self).unread().size and @link is not none
  }

  claim if fails damage { damage.offset() == old @offset }
  claim @offset - @used == old @offset - old @used
  claim (succeeds and result) or @used == old @used

  // Once the next frame has all arrived its epoch is read, and until then nothing happens.
  claim every sender: Sender {
    every epoch: Epoch {
      if (old self).can_follow(sender) and sender.memory.accepts(epoch) {
        sent = sender.frame_for(epoch).bytes()
        if (old self).unread().starts_with(sent) {
          succeeds
            and result
            and @latest == epoch
            and @preface == sender.preface()
            and @link == sender.frame_for(epoch).link()
            and @can_follow(sender.after(epoch))
            and (old self).unread() == sent + @unread()
            and @offset == old @offset + sent.size
        } else if sent.starts_with((old self).unread()) {
          succeeds and not result and identical(self, old self)
        }
      }
    }
  }

  // The same, of frames that are anywhere in a stream.
  claim every intact: Intact {
    every count in 0..intact.book.epochs.size {
      if (old self).holds(intact.stream) and (old self).has_taken(intact, count) {
        succeeds
          and if result {
            @has_taken(intact, count + 1) and @latest == intact.book.epochs[count]
          } else {
            identical(self, old self) and @is_waiting() and @end() < intact.stream.size
          }
      }
    }
  } by {
    intact_frame_is_next(old self, intact, count)
  }

  // Whatever came before, a section's first frame is read as it was written, or else refused.
  claim every intact: Intact {
    if (old self).is_given(intact, false) and old @offset == intact.at and succeeds {
      if result {
        @has_taken(intact, 1) and @latest == intact.book.epochs[0]
      } else {
        @end() < intact.stream.size
      }
    }
  } by {
    intact_header_is_seen(old self, intact, old @used)
  }

  // A section is refused unless it's the first thing read, or is tied to the frame just before.
  claim every sender: Sender {
    every epoch: Epoch {
      if old @damage is none
          and sender.can_be_read_first()
          and sender.memory.accepts(epoch)
          and (old self).unread().starts_with(sender.frame_for(epoch).bytes())
          and sender.crc is some(tie)
          and old @link is some(last)
          and last.crc != tie {
        fails :corrupt(_)
      }
    }
  }

  // From version 2 on, one flipped bit in a frame that has all arrived can't leave it waiting.
  claim every sender: Sender {
    every epoch: Epoch {
      if (old self).can_follow(sender)
          and sender.memory.version is not :v1
          and sender.memory.accepts(epoch)
          and frame.starts_with_one_flip((old self).unread(), sender.frame_for(epoch).bytes()) {
        fails :bad_header(_) | :corrupt(_) or succeeds and result
      }
    }
  }

  claim if old @damage is none and (old self).unread().is_empty() {
    succeeds and not result and identical(self, old self)
  }

  if @damage is some(damage) { fail damage }
  found = match frame.parse(@input[@used..], @link) {
    :whole(whole) => whole
    :incomplete(_) => return false
    :bad_header => fail Damaged.bad_header(@offset)
    :corrupt => fail Damaged.corrupt(@offset)
  }

  link = read_record(edit @sky, found, @link, edit @preface, edit @latest) else {
    // The sky is spoiled now, so reading the same frame again might not fail.
    @damage = :corrupt(@offset)
    fail Damaged.corrupt(@offset)
  }

  (@link, @satellite_count) = (link, @latest.observations.size)
  @used += found.bytes.size
  @offset = @offset.checked_add(found.bytes.size) else stream_is_too_long()
  true
}

// Returns what the frame leaves for the next one. That's none if it's damaged, or is tied to
// another frame than the last.
inline fn read_record(
  edit sky: Sky,
  found: Frame,
  last: Link?,
  edit preface: Preface?,
  edit epoch: Epoch,
) -> Link? {
  var reader = Reader(found.record)
  preface = none
  if found.interval is some(interval) {
    preface = sky.read_preface(edit reader, found.before.version, interval)
  }

  match preface {
    none | some(:first) => {}
    some(:later(tie)) if last is none or last == Link { version: :v3, crc: tie } => {}
    some(:later(_) | :impossible) => return none
  }

  // The check comes last, since a false size can make it cover megabytes, and salvage may meet one
  // every few bytes. Reading stops where the record's own bits do.
  if sky.read(reader, edit epoch) is :whole { found.check() } else { none }
}

fn stream_is_too_long() -> never { panic("a stream is shorter than 2^63 bytes") }

// Says that the stream has ended, and fails if that's partway through a frame. Any epochs that
// weren't taken with `next` are checked and dropped.
pub fn Decoder.finish(edit self) fails Damaged {
  // This covers `next` too, since it's called here on a decoder in any state.
  claim never panics except [stream_is_too_long]
  claim terminates
  claim if fails damage { damage.offset() >= old @offset }
  claim if (old self).is_waiting() {
    if (old self).unread().is_empty() {
      succeeds
    } else {
      fails :truncated(offset) and offset == old @offset
    }
  }

  while @next() is not none {
    decreases @unread().size
    invariant if (old self).is_waiting() { identical(self, old self) }
  }

  if @used == @input.size { return }
  fail if @ends_in_damage() { Damaged.corrupt(@offset) } else { Damaged.truncated(@offset) }
}

// The CRC of its section, up to the end of the frame that was just read.
fn Decoder.crc(self) -> u32 {
  proved require @link is not none

  @link?.crc else panic("a frame was just read")
}

// Reads the first frame, from `input[from]` on, that begins a section and ends past `stopped_at`,
// and returns its size. If there's none, this stops where more bytes could still make one.
fn Decoder.find_section(edit self, from: Size, stopped_at: Int, has_ended: Bool) -> Size? {
  proved require from <= @used <= @offset
  claim @offset - @used == old @offset - old @used
  claim if result is some(size) {
    0 < size <= @used and @offset > stopped_at and @link is not none
  }

  claim if result is none and has_ended { @used == @input.size }

  // It never passes an intact section.
  claim every intact: Intact {
    if (old self).is_given(intact, has_ended)
        and stopped_at <= intact.at
        and old @offset - old @used + from <= intact.at {
      @offset - (result else 0) <= intact.at and (result is not none or not has_ended)
    }
  }

  claim every intact: Intact {
    if (old self).is_given(intact, has_ended)
        and result is some(size)
        and @offset - size == intact.at {
      @has_taken(intact, 1) and @latest == intact.book.epochs[0]
    }
  }

  for at in from..@input.size {
    invariant @offset - @used == old @offset - old @used
    invariant every intact: Intact {
      if (old self).is_given(intact, has_ended) and stopped_at <= intact.at {
        not (from <= intact.at - (@offset - @used) < at)
      }
    }

    is_possible = frame.may_begin_section(@input[at..])
    prove every intact: Intact {
      if @is_given(intact, false) and @offset - @used + at == intact.at { is_possible }
    } by {
      intact_header_is_seen(self, intact, at)
    }

    if not is_possible { continue }
    @restart_at(at)
    is_whole = @read_or_inspect() catch _ { continue }
    if is_whole and @offset > stopped_at { return @used - at }
    if not is_whole and not has_ended { return none }
  }

  @restart_at(@input.size)
  none
}

// Moves to `input[at]`, as if the stream began there.
fn Decoder.restart_at(edit self, at: Size) {
  require at <= @input.size

  (@link, @damage) = (none, none)
  @offset = @offset.checked_add(at - @used) else stream_is_too_long()
  @used = at
}
