// Reads a stream as a Decoder does, and at damage carries on from the next section. If that's a
// copy of the last one, it passes over the records whose epochs it has already given.
part of rangelog

// The offsets where reading stopped and where it resumed, or else where the stream ended. They're
// equal if records are missing but no bytes were skipped.
pub data Loss { from: Int, to: Int }

// The offsets where the bytes that were passed over begin and end, in one extra copy of a section.
pub data Repeat { from: Int, to: Int }

// `incomplete` has the offset of a last record that's merely cut short.
pub type Finding = epoch(Epoch) | loss(Loss) | repeat(Repeat) | incomplete(Int)

// Once it has `resumed`, the decoder has the epoch that follows a loss or a repeat, and that's
// next.
type Stage = reading | searching(stopped_at: Int) | repeating(from: Int) | resumed

// Give it bytes with `push`, take findings with `next` until there are none, and end with `finish`.
pub type Salvager { decoder: Decoder = Decoder(), stage: Stage = :reading, trail: Trail = Trail {} }
  claim if @stage is :searching(stopped_at) { stopped_at < @end() }
  claim if @stage is :repeating(from) { from < @decoder.offset() }
  claim if @stage is :resumed {
    @decoder.last_offset() < @decoder.offset() and @decoder.link is not none
  }

pub fn Salvager.new() -> Salvager { Salvager {} }

// Adds the next piece of the stream, which can be of any size.
pub fn Salvager.push(edit self, bytes: [u8]) {
  claim never panics
  claim @end() == (old self).end() + bytes.size
  claim every intact: Intact {
    every earlier: List<Finding> {
      if (old self).is_on_course(intact, earlier, false)
          and intact.stream[(old self).end()..].starts_with(bytes) {
        @is_on_course(intact, earlier, false)
      }
    }
  }

  @decoder.push_keeping_last_frame(bytes)
}

// Returns the next finding, or none if more bytes have to arrive first. A loss or a repeat is only
// reported once its end is known.
pub fn Salvager.next(edit self) -> Finding? {
  claim never panics except [stream_is_too_long]
  claim terminates
  claim @end() == (old self).end()
  claim every intact: Intact {
    every earlier: List<Finding> {
      if (old self).is_on_course(intact, earlier, false) {
        @is_on_course(
          intact,
          if result is some(finding) { earlier + [finding] } else { earlier },
          false,
        )
      }
    }
  }

  @advance(has_ended: false)
}

// Says that the stream has ended, and returns all that's still to be found. That can include
// epochs, since a record that was cut may have claimed whole sections as its own.
pub fn Salvager.finish(edit self) -> List<Finding> {
  claim never panics except [stream_is_too_long]
  claim terminates
  claim @reported() == (old self).end()
  claim every intact: Intact {
    every earlier: List<Finding> {
      if (old self).is_on_course(intact, earlier, false)
          and (old self).end() == intact.stream.size {
        @is_on_course(intact, earlier + result, true)
      }
    }
  }

  var findings = List<Finding>()
  while @advance(has_ended: true) is some(finding) {
    decreases @work_left()
    invariant every intact: Intact {
      every earlier: List<Finding> {
        if (old self).is_on_course(intact, earlier, false) and @end() == intact.stream.size {
          @is_on_course(intact, earlier + findings, false)
        }
      }
    }

    findings.push(finding)
  }

  findings
}

fn Salvager.advance(edit self, has_ended: Bool) -> Finding? {
  claim @end() == (old self).end()
  claim if result is not none { 0 <= @work_left() < (old self).work_left() }

  // No byte is skipped in silence, since each finding takes up where the last one left off.
  claim @accounts_for(result, (old self).reported(), has_ended)
  claim every intact: Intact {
    if (old @decoder).is_given(intact, has_ended) and (old self).is_aligned(intact) {
      @has_advanced(old self, intact, result, has_ended)
    }
  }

  // A repeat covers just the records that the trail has, and only giving an epoch changes those.
  claim every intact: Intact {
    if (old @decoder).is_given(intact, has_ended) and (old self).is_aligned(intact) {
      @has_repeated_exactly(intact, result)
    }
  }

  claim if result is some(:epoch(_)) {
    @decoder.link is some(link) and @trail.has_added(old @trail, @decoder.preface, link.crc)
  } else {
    @trail.is_same_as(old @trail)
  }

  match @stage {
    :reading => @read_on(has_ended)
    :searching(stopped_at) => @search(stopped_at, has_ended)
    :repeating(from) => @pass_over(from, has_ended)
    :resumed => @give_epoch()
  }
}

fn Salvager.give_epoch(edit self) -> Finding {
  proved require @decoder.link is not none

  @stage = :reading
  @trail.add(@decoder.preface, @decoder.crc())
  :epoch(@decoder.latest)
}

fn Salvager.read_on(edit self, has_ended: Bool) -> Finding? {
  if @decoder.has_nothing_left() { return none }
  offset = @decoder.offset()
  is_whole = @decoder.read(has_ended) catch damage {
    return @search(offset, has_ended, is_cut: damage is :truncated(_))
  }

  if is_whole { @give_epoch() } else { none }
}

// Returns the loss, if a section or the stream's end shows how far it runs. If it turns out that
// nothing was lost, this returns the finding that comes next instead.
//
// A record that `is_cut` by the stream's end is searched too, since the bytes that it claims may be
// the start of a log that was begun after it. It's only called incomplete if they aren't.
fn Salvager.search(edit self, stopped_at: Int, has_ended: Bool, is_cut: Bool = false) -> Finding? {
  proved require stopped_at < @end()

  if @decoder.find_section(stopped_at, has_ended) {
    resumed_at = @decoder.last_offset()
    prove every intact: Intact {
      if @decoder.has_taken(intact, 1) { intact.count_before(@decoder.offset()) == 1 }
    } by {
      offset_gives_count(intact, 1)
    }

    is_copy = @trail.begin_copy(@decoder.preface, @decoder.crc())
    @stage = if is_copy { :repeating(resumed_at) } else { :resumed }
    if resumed_at == stopped_at {
      if is_copy { return @pass_over(resumed_at, has_ended) }

      // The decoder refuses the section after a copy that stops early, though nothing is missing.
      if @trail.leads_to(@decoder.preface) { return @give_epoch() }
    }

    return :loss(Loss { from: min(stopped_at, resumed_at), to: resumed_at })
  }

  if not has_ended {
    @stage = :searching(stopped_at)
    return none
  }

  @stage = :reading
  if is_cut {
    :incomplete(stopped_at)
  } else {
    :loss(Loss { from: stopped_at, to: @decoder.offset() })
  }
}

// Reads on through a copy, and returns the repeat once its end is known. The records are decoded,
// since this copy may go further than the earlier ones did.
fn Salvager.pass_over(edit self, from: Int, has_ended: Bool) -> Finding? {
  proved require @is_repeating(from)
  claim terminates
  claim @end() == (old self).end()
  claim @accounts_for(result, from, has_ended) and @trail.is_same_as(old @trail)
  claim if result is not none { @work_left() < (old self).work_left() }
  claim if result is some(finding) {
    finding.is_repeat_from(from) and @stage is :reading | :resumed
  } else {
    @is_repeating(from) and not has_ended
  }

  claim every intact: Intact {
    if (old @decoder).is_given(intact, has_ended) and (old self).is_aligned(intact) {
      @decoder.holds(intact.stream)
        and @has_spared(intact, result)
        and @has_repeated_exactly(intact, result)
    }
  }

  loop {
    decreases @decoder.unread().size
    invariant @decoder.unread().size <= (old @decoder).unread().size
    invariant every intact: Intact {
      if (old @decoder).is_given(intact, has_ended) and (old self).is_aligned(intact) {
        @decoder.holds(intact.stream) and @is_aligned(intact)
      }
    }

    spec before = @decoder
    offset = @decoder.offset()
    is_whole = @decoder.read(has_ended: false) catch _ { break }
    prove every intact: Intact {
      if before.is_given(intact, has_ended) and before.is_among(intact) {
        count = intact.count_before(offset)
        intact.count_before(@decoder.offset())
          == if is_whole { min(count + 1, intact.book.epochs.size) } else { count }
      }
    } by {
      offset_gives_count(intact, min(intact.count_before(offset) + 1, intact.book.epochs.size))
    }

    if not is_whole {
      if has_ended { break }
      return none
    }

    if not @trail.continue_copy(@decoder.preface, @decoder.crc()) {
      @stage = :resumed
      return :repeat(Repeat { from, to: offset })
    }
  }

  // Whatever stopped the decoder will stop it again in `read_on`, which reports it.
  @stage = :reading
  :repeat(Repeat { from, to: @decoder.offset() })
}

// Salvages a whole file.
pub fn salvage(input: [u8]) -> List<Finding> {
  claim never panics except [stream_is_too_long]
  claim terminates

  var salvager = Salvager(), findings = List<Finding>()

  // Pushing it all at once would copy it all.
  for piece in input.chunks(65_536) {
    salvager.push(piece)
    while salvager.next() is some(finding) {
      decreases salvager.work_left()

      findings.push(finding)
    }
  }

  findings + salvager.finish()
}
