// What a Salvager does with intact sections, wherever they are in a stream. laws/salvage.stet draws
// the rules from this.
part of rangelog

// A whole stream, and some frames in it that begin with a section's first, at offset `at`.
internal spec data Intact { stream: List<u8>, at: Int, book: Logbook }

internal spec fn Intact.is_valid(self) -> Bool {
  @book.is_valid()
    and @book.epochs.size > 0
    and 0 <= @at <= @stream.size
    and @stream[@at..].starts_with(@book.bytes())
}

spec fn Intact.has_more_after(self) -> Bool {
  require @is_valid()

  @at + @book.bytes().size < @stream.size
}

spec fn Intact.crc(self, position: Int) -> u32 {
  require @is_valid(), 0 <= position < @book.epochs.size

  @book.sender(position).frame_for(@book.epochs[position]).link().crc
}

// How many of these frames end at or before the offset, among the first `limit`.
spec fn Intact.count_among(self, limit: Int, offset: Int) -> Int {
  require @is_valid(), 0 <= limit <= @book.epochs.size
  claim 0 <= result <= limit

  if limit == 0 or @at + @book.frames(limit).size <= offset { return limit }
  @count_among(limit - 1, offset)
}

// How many of these frames end at or before the offset.
internal spec fn Intact.count_before(self, offset: Int) -> Int {
  opaque

  require @is_valid()
  claim 0 <= result <= @book.epochs.size

  @count_among(@book.epochs.size, offset)
}

internal spec fn Finding.is_loss_to(self, offset: Int) -> Bool {
  self is :loss(loss) and loss.to == offset
}

internal spec fn Finding.is_repeat_to(self, offset: Int) -> Bool {
  self is :repeat(repeat) and repeat.to == offset
}

internal spec fn Finding.is_repeat_from(self, offset: Int) -> Bool {
  self is :repeat(repeat) and repeat.from == offset
}

internal spec fn Finding.skips(self, offset: Int) -> Bool {
  match self {
    :epoch(_) | :repeat(_) => false
    :loss(loss) => loss.from <= offset < loss.to
    :incomplete(start) => start <= offset
  }
}

spec fn Decoder.holds(self, stream: [u8]) -> Bool { @input.holds(stream) }

spec fn Decoder.is_given(self, intact: Intact, has_ended: Bool) -> Bool {
  intact.is_valid() and @holds(intact.stream) and (not has_ended or @end() == intact.stream.size)
}

spec fn Decoder.has_taken(self, intact: Intact, count: Int) -> Bool {
  intact.is_valid()
    and 0 <= count <= intact.book.epochs.size
    and @can_follow(intact.book.sender(count))
    and @offset() == intact.at + intact.book.frames(count).size
    and (count == 0
      or (@preface == intact.book.sender(count - 1).preface()
        and @link?.crc == intact.crc(count - 1)))
}

// Whether the frame at this position is in the first of the intact sections, which isn't its log's
// first, and has the CRC that was noted for that position.
spec fn Trail.has_frame(self, intact: Intact, position: Int) -> Bool {
  require intact.is_valid(), 0 <= position < intact.book.epochs.size

  preface = intact.book.sender(position).preface()
  position < @size
    and (position >= @crcs.size or @crcs[position] == intact.crc(position))
    and if position == 0 { preface is some(:later(_)) } else { preface is none }
}

spec fn Trail.has_frames(self, intact: Intact, count: Int) -> Bool {
  require intact.is_valid(), 0 <= count <= intact.book.epochs.size

  every position in 0..count { @has_frame(intact, position) }
}

// Whether it has just given the first `count` of the intact epochs, or passed over them.
spec fn Salvager.has_given(self, intact: Intact, count: Int) -> Bool {
  match @stage {
    :reading => @decoder.has_taken(intact, count)
    :searching(_) | :repeating(_) => false
    :resumed => count >= 0
      and @decoder.has_taken(intact, count + 1)
      and @decoder.latest == intact.book.epochs[count]
  }
}

spec fn Salvager.has_searched_past(self, offset: Int) -> Bool {
  @stage is :searching(stopped_at) and stopped_at <= offset < @decoder.offset()
}

spec fn Salvager.is_repeating(self, offset: Int) -> Bool {
  @stage is :repeating(from) and from == offset
}

// Whether it has read some of the intact frames and is ready for the next, or has passed them all.
spec fn Decoder.is_among(self, intact: Intact) -> Bool {
  require intact.is_valid()

  count = intact.count_before(@offset())
  count == intact.book.epochs.size or (count > 0 and @has_taken(intact, count))
}

// Whether all that it has read since its last finding was read as the intact frames need.
spec fn Salvager.is_aligned(self, intact: Intact) -> Bool {
  require intact.is_valid()

  match @stage {
    :reading => true
    :searching(_) => not @has_searched_past(intact.at)
    :repeating(from) => {
      count = intact.count_before(@decoder.offset())
      from != intact.at
        or (@decoder.is_among(intact)
          and @trail.has_frames(intact, count)
          and (count == intact.book.epochs.size or @trail.position == count))
    }
    :resumed => @reported() != intact.at or @has_given(intact, 0)
  }
}

// Whether this finding leaves it ready for the intact frames, if it ends at them or among them.
spec fn Salvager.has_spared(self, intact: Intact, finding: Finding?) -> Bool {
  require intact.is_valid()

  @is_aligned(intact) and not (finding?.skips(intact.at) else false) and match finding {
    some(:loss(loss)) if loss.to == intact.at => @has_given(intact, 0) or @is_repeating(intact.at)
    some(:repeat(repeat)) if repeat.from == intact.at => {
      count = intact.count_before(repeat.to)
      count == intact.book.epochs.size or @has_given(intact, count)
    }
    else => true
  }
}

// Whether this finding may come next, once all that's before the intact frames has been reported.
spec fn Salvager.has_begun(self, intact: Intact, finding: Finding?, has_ended: Bool) -> Bool {
  require intact.is_valid()

  match finding {
    none => @reported() == intact.at and not has_ended
    some(:epoch(epoch)) => epoch == intact.book.epochs[0] and @has_given(intact, 1)
    some(:loss(_)) => true
    some(:repeat(repeat)) => repeat.from == intact.at
    some(:incomplete(_)) => false
  }
}

// Whether this is the finding to make, once `count` of the intact epochs have been given.
spec fn Salvager.has_continued(
  self,
  intact: Intact,
  count: Int,
  finding: Finding?,
  has_ended: Bool,
) -> Bool {
  require intact.is_valid()

  epoch = intact.book.epochs.get(count)
    else return intact.has_more_after() or (finding is none and @has_given(intact, count))

  if finding is none { return @has_given(intact, count) and not has_ended }
  finding == Finding.epoch(epoch) and @has_given(intact, count + 1)
}

// Whether a repeat that begins at the intact frames covers just those that the trail has.
spec fn Salvager.has_repeated_exactly(self, intact: Intact, finding: Finding?) -> Bool {
  require intact.is_valid()

  some(:repeat(repeat)) = finding else return true
  count = intact.count_before(repeat.to)
  repeat.from != intact.at
    or (@trail.has_frames(intact, count)
      and (count == intact.book.epochs.size or not @trail.has_frame(intact, count)))
}

// Whether it has taken one step from how it was `before`, as the intact frames need.
spec fn Salvager.has_advanced(
  self,
  before: Salvager,
  intact: Intact,
  finding: Finding?,
  has_ended: Bool,
) -> Bool {
  require intact.is_valid()

  @decoder.is_given(intact, has_ended)
    and @has_spared(intact, finding)
    and (every count in 0..=intact.book.epochs.size {
      if before.has_given(intact, count) { @has_continued(intact, count, finding, has_ended) }
    })
    and (before.reported() != intact.at or @has_begun(intact, finding, has_ended))
    and (not before.is_repeating(intact.at)
      or (finding?.is_repeat_from(intact.at) else @is_repeating(intact.at)))
    and @accounts_for(finding, before.reported(), has_ended)
}

// Whether it has made these findings, and has done all that it should with the intact frames.
internal spec fn Salvager.is_on_course(
  self,
  intact: Intact,
  findings: [Finding],
  has_ended: Bool,
) -> Bool {
  @decoder.is_given(intact, has_ended)
    and @is_aligned(intact)
    and (every finding in findings { not finding.skips(intact.at) })
    and (intact.at != 0 or @has_followed(intact, 0, findings, has_ended))
    and every at in 0..findings.size {
      @has_gone_on(intact, findings[at], findings[at + 1..], has_ended)
    }
}

// Whether the `rest` are the findings to make after this one.
spec fn Salvager.has_gone_on(
  self,
  intact: Intact,
  finding: Finding,
  rest: [Finding],
  has_ended: Bool,
) -> Bool {
  require intact.is_valid()

  has_all = @has_followed(intact, 0, rest, has_ended)
  match finding {
    :loss(loss) if loss.to == intact.at => has_all
      or if rest.is_empty() {
        @is_repeating(intact.at) and not has_ended
      } else {
        rest[0].is_repeat_from(intact.at)
      }
    :repeat(repeat) if repeat.to == intact.at => repeat.from < repeat.to
      and if rest.is_empty() {
        @reported() == intact.at and not has_ended
      } else {
        has_all or rest[0] is :loss(_) or rest[0].is_repeat_from(intact.at)
      }
    :repeat(repeat) if repeat.from == intact.at => {
      count = intact.count_before(repeat.to)
      count == intact.book.epochs.size or @has_followed(intact, count, rest, has_ended)
    }
    else => true
  }
}

// Whether these findings are the intact epochs that come after the first `passed`.
spec fn Salvager.has_followed(
  self,
  intact: Intact,
  passed: Int,
  findings: [Finding],
  has_ended: Bool,
) -> Bool {
  require intact.is_valid(), 0 <= passed <= intact.book.epochs.size

  epochs = intact.book.epochs
  left = epochs.size - passed
  (every at in 0..min(findings.size, left) { findings[at] == Finding.epoch(epochs[passed + at]) })
    and (findings.size >= left or not has_ended)
    and (@has_given(intact, passed + findings.size)
      or (findings.size >= left and intact.has_more_after()))
}

internal spec fn Salvager.end(self) -> Int { @decoder.end() }
