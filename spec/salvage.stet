// The terms that a Salvager's claims use.
part of rangelog

// How many bytes it has been given.
spec fn Decoder.end(self) -> Int { @offset + @unread().size }

// The offset that its findings so far run up to.
spec fn Salvager.reported(self) -> Int {
  match @stage {
    :reading => @decoder.offset
    :searching(stopped_at) => stopped_at
    :repeating(from) => from
    :resumed => @decoder.offset - @last_size
  }
}

// Whether its latest finding covers just the bytes from `start` to where it has now reported.
spec fn Salvager.accounts_for(self, finding: Finding?, start: Int, has_ended: Bool) -> Bool {
  match finding {
    none => @reported() == start and (not has_ended or start == @decoder.end())
    some(:epoch(_)) => @reported() == start + @last_size
    some(:loss(loss)) => @reported() == loss.to and loss.from == min(start, loss.to)
    some(:repeat(repeat)) => @reported() == repeat.to and start == repeat.from < repeat.to
    some(:incomplete(offset)) => @reported() == @decoder.end() and offset == start and has_ended
  }
}

// Each finding makes this smaller.
spec fn Salvager.work_left(self) -> Int {
  if @stage is :repeating(_) | :resumed {
    2 * @decoder.unread().size + 1
  } else {
    2 * (@decoder.end() - @reported())
  }
}
