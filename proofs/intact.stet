// The lemmas behind the claims about intact sections, in the terms of spec/intact.stet.
part of rangelog

spec fn with_finding(findings: [Finding], finding: Finding?) -> [Finding] {
  if finding is some(found) { findings + [found] } else { findings }
}

proof fn stays_on_course(
  before: Salvager,
  after: Salvager,
  intact: Intact,
  earlier: [Finding],
  finding: Finding?,
  has_ended: Bool,
) {
  spec findings = with_finding(earlier, finding)
  spec is_over = has_ended and finding is none

  require before.is_on_course(intact, earlier, false),
    after.has_advanced(before, intact, finding, has_ended)

  claim after.is_on_course(intact, findings, is_over)

  if intact.at == 0 {
    keeps_following(before, after, intact, 0, earlier, finding, has_ended)
  }

  prove every at in 0..earlier.size {
    after.has_gone_on(intact, findings[at], findings[at + 1..], is_over)
  } by {
    prove findings[at + 1..] == with_finding(earlier[at + 1..], finding)
    keeps_going_on(before, after, intact, earlier[at], earlier[at + 1..], finding, has_ended)
  }

  if finding is some(found) {
    prove after.has_gone_on(intact, found, [], false)
    prove findings[earlier.size + 1..] == []
  }
}

proof fn keeps_going_on(
  before: Salvager,
  after: Salvager,
  intact: Intact,
  first: Finding,
  rest: [Finding],
  finding: Finding?,
  has_ended: Bool,
) {
  require intact.is_valid(),
    before.has_gone_on(intact, first, rest, false),
    after.has_advanced(before, intact, finding, has_ended)
  claim after.has_gone_on(intact, first, with_finding(rest, finding), has_ended and finding is none)

  if before.has_followed(intact, 0, rest, false) {
    keeps_following(before, after, intact, 0, rest, finding, has_ended)
  }

  if first is :repeat(repeat)
      and before.has_followed(intact, intact.count_before(repeat.to), rest, false) {
    keeps_following(before, after, intact, intact.count_before(repeat.to), rest, finding, has_ended)
  }
}

proof fn keeps_following(
  before: Salvager,
  after: Salvager,
  intact: Intact,
  passed: Int,
  findings: [Finding],
  finding: Finding?,
  has_ended: Bool,
) {
  require intact.is_valid(), 0 <= passed <= intact.book.epochs.size
  require before.has_followed(intact, passed, findings, false),
    after.has_advanced(before, intact, finding, has_ended)
  claim after.has_followed(
    intact,
    passed,
    with_finding(findings, finding),
    has_ended and finding is none,
  )

  if before.has_given(intact, passed + findings.size) {
    prove after.has_continued(intact, passed + findings.size, finding, has_ended)
  }
}

proof fn intact_frame_is_next(decoder: Decoder, intact: Intact, count: Int) {
  spec sent = intact.book.sender(count).frame_for(intact.book.epochs[count]).bytes()

  require decoder.has_taken(intact, count),
    decoder.holds(intact.stream),
    count < intact.book.epochs.size

  claim decoder.unread().starts_with(sent)
    or (sent.starts_with(decoder.unread()) and decoder.end() < intact.stream.size)

  log.only_grows(intact.book, count + 1, intact.book.epochs.size)
}

proof fn intact_header_is_seen(decoder: Decoder, intact: Intact, at: Int) {
  spec sent = intact.book.sender(0).frame_for(intact.book.epochs[0])

  require decoder.is_given(intact, false), 0 <= at < decoder.input.size
  require decoder.offset - decoder.used + at == intact.at

  claim sent.interval is not none
  claim decoder.input[at..].starts_with(sent.bytes())
    or (sent.bytes().starts_with(decoder.input[at..]) and decoder.end() < intact.stream.size)

  log.only_grows(intact.book, 1, intact.book.epochs.size)
}

proof fn frames_are_counted(intact: Intact, count: Int, limit: Int) {
  require intact.is_valid(), 0 <= count <= limit <= intact.book.epochs.size
  claim intact.count_among(limit, intact.at + intact.book.frames(count).size) == count

  if count < limit {
    log.only_grows(intact.book, count, limit - 1)
    frames_are_counted(intact, count, limit - 1)
  }
}

proof fn offset_gives_count(intact: Intact, count: Int) {
  require intact.is_valid(), 0 <= count <= intact.book.epochs.size
  claim intact.count_before(intact.at + intact.book.frames(count).size) == count

  frames_are_counted(intact, count, intact.book.epochs.size)
}

proof fn all_are_counted(intact: Intact, offset: Int) {
  require intact.is_valid()
  claim (intact.count_before(offset) == intact.book.epochs.size)
    == (offset >= intact.at + intact.book.bytes().size)

  unfold intact.count_before(offset)
}
