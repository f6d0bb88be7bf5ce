// What a Salvager does with intact sections, wherever they are in a stream. laws/salvage.stet draws
// the rules from this.
part of rangelog

// A whole stream, and some frames in it that begin with a section's first, at offset `at`.
internal spec data Intact { stream: List<u8>, at: Int, book: Logbook }

internal spec fn Intact.is_valid(self) -> Bool {
  @book.is_valid()
    and @book.epochs.size > 0
    and 0 <= @at <= @stream.size
    and @stream[@at..].starts_with(@book.bytes())
}

spec fn Intact.has_more_after(self) -> Bool {
  require @is_valid()

  @at + @book.bytes().size < @stream.size
}

// Whether the findings after the first `count` begin at these frames.
internal spec fn Intact.is_reached(self, findings: [Finding], count: Int) -> Bool {
  (count == 0 and @at == 0) or (findings.get(count - 1) is some(:loss(loss)) and loss.to == @at)
}

internal spec fn Finding.skips(self, offset: Int) -> Bool {
  match self {
    :epoch(_) | :repeat(_) => false
    :loss(loss) => loss.from <= offset < loss.to
    :incomplete(start) => start <= offset
  }
}

// Whether the bytes that it has are this stream's.
spec fn Decoder.holds(self, stream: [u8]) -> Bool {
  0 <= @offset - @used and @end() <= stream.size and @input == stream[@offset - @used..@end()]
}

spec fn Decoder.is_given(self, intact: Intact, has_ended: Bool) -> Bool {
  intact.is_valid() and @holds(intact.stream) and (not has_ended or @end() == intact.stream.size)
}

spec fn Decoder.has_taken(self, intact: Intact, count: Int) -> Bool {
  intact.is_valid()
    and 0 <= count <= intact.book.epochs.size
    and @can_follow(intact.book.sender(count))
    and @offset == intact.at + intact.book.frames(count).size
}

// Whether it has just given the first `count` of the intact epochs.
spec fn Salvager.has_given(self, intact: Intact, count: Int) -> Bool {
  match @stage {
    :reading => @decoder.has_taken(intact, count)
    :searching(_) | :repeating(_) => false
    :resumed =>
      count == 0 and @decoder.has_taken(intact, 1) and @decoder.latest == intact.book.epochs[0]
  }
}

spec fn Salvager.has_searched_past(self, offset: Int) -> Bool {
  @stage is :searching(stopped_at) and stopped_at <= offset < @decoder.offset
}

// Whether a search that made this finding stopped at the intact frames, if it came to them.
spec fn Salvager.has_spared(self, intact: Intact, finding: Finding?) -> Bool {
  not @has_searched_past(intact.at)
    and not (finding?.skips(intact.at) else false)
    and if finding is some(:loss(loss)) and loss.to == intact.at {
      @has_given(intact, 0)
    } else {
      true
    }
}

// Whether this is the finding to make, once `count` of the intact epochs have been given.
spec fn Salvager.has_continued(
  self,
  intact: Intact,
  count: Int,
  finding: Finding?,
  has_ended: Bool,
) -> Bool {
  require intact.is_valid()

  epoch = intact.book.epochs.get(count)
    else return intact.has_more_after() or (finding is none and @has_given(intact, count))

  if finding is none { return @has_given(intact, count) and not has_ended }
  finding == Finding.epoch(epoch) and @has_given(intact, count + 1)
}

// Whether it has made these findings, and has done all that it should with the intact frames.
internal spec fn Salvager.is_on_course(
  self,
  intact: Intact,
  findings: [Finding],
  has_ended: Bool,
) -> Bool {
  @decoder.is_given(intact, has_ended)
    and not @has_searched_past(intact.at)
    and (every finding in findings { not finding.skips(intact.at) })
    and every start in 0..=findings.size {
      if intact.is_reached(findings, start) { @has_followed(intact, findings[start..], has_ended) }
    }
}

spec fn Salvager.has_followed(self, intact: Intact, findings: [Finding], has_ended: Bool) -> Bool {
  require intact.is_valid()

  epochs = intact.book.epochs
  (every at in 0..min(findings.size, epochs.size) { findings[at] == Finding.epoch(epochs[at]) })
    and (findings.size >= epochs.size or not has_ended)
    and (@has_given(intact, findings.size)
      or (findings.size >= epochs.size and intact.has_more_after()))
}

internal spec fn Salvager.end(self) -> Int { @decoder.end() }

proof fn intact_frame_is_next(decoder: Decoder, intact: Intact, count: Int) {
  spec sent = intact.book.sender(count).frame_for(intact.book.epochs[count]).bytes()

  require decoder.has_taken(intact, count),
    decoder.holds(intact.stream),
    count < intact.book.epochs.size

  claim decoder.unread().starts_with(sent)
    or (sent.starts_with(decoder.unread()) and decoder.end() < intact.stream.size)

  log.only_grows(intact.book, count + 1, intact.book.epochs.size)
}

proof fn intact_header_is_seen(decoder: Decoder, intact: Intact, at: Int) {
  spec sent = intact.book.sender(0).frame_for(intact.book.epochs[0])

  require decoder.is_given(intact, false), 0 <= at < decoder.input.size
  require decoder.offset - decoder.used + at == intact.at

  claim sent.interval is not none
  claim decoder.input[at..].starts_with(sent.bytes())
    or sent.bytes().starts_with(decoder.input[at..])

  log.only_grows(intact.book, 1, intact.book.epochs.size)
}
