// The lemmas behind the claims about intact sections, in the terms of spec/intact.stet.
part of rangelog

proof fn intact_frame_is_next(decoder: Decoder, intact: Intact, count: Int) {
  spec sent = intact.book.sender(count).frame_for(intact.book.epochs[count]).bytes()

  require decoder.has_taken(intact, count),
    decoder.holds(intact.stream),
    count < intact.book.epochs.size

  claim decoder.unread().starts_with(sent)
    or (sent.starts_with(decoder.unread()) and decoder.end() < intact.stream.size)

  log.only_grows(intact.book, count + 1, intact.book.epochs.size)
}

proof fn intact_header_is_seen(decoder: Decoder, intact: Intact) {
  spec sent = intact.book.sender(0).frame_for(intact.book.epochs[0])
  spec rest = decoder.unread()[intact.at - decoder.offset()..]

  require decoder.is_given(intact, false), decoder.offset() <= intact.at <= decoder.end()

  claim sent.interval is not none
  claim rest.starts_with(sent.bytes())
    or (sent.bytes().starts_with(rest) and decoder.end() < intact.stream.size)

  log.only_grows(intact.book, 1, intact.book.epochs.size)
}

proof fn frames_are_counted(intact: Intact, count: Int, limit: Int) {
  require intact.is_valid(), 0 <= count <= limit <= intact.book.epochs.size
  claim intact.count_among(limit, intact.at + intact.book.frames(count).size) == count

  if count < limit { frames_are_counted(intact, count, limit - 1) }
}

proof fn offset_gives_count(intact: Intact, count: Int) {
  require intact.is_valid(), 0 <= count <= intact.book.epochs.size
  claim intact.count_before(intact.at + intact.book.frames(count).size) == count

  frames_are_counted(intact, count, intact.book.epochs.size)
}
