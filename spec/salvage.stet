// The terms that a Salvager's claims use.
part of rangelog

// How many bytes it has been given.
spec fn Decoder.end(self) -> Int { @input.end() }

// The offset that its findings so far run up to.
spec fn Salvager.reported(self) -> Int {
  match @stage {
    :reading => @decoder.offset()
    :searching(stopped_at) => stopped_at
    :repeating(from) => from
    :resumed => @decoder.last_offset()
  }
}

// Whether its latest finding covers just the bytes from `start` to where it has now reported.
spec fn Salvager.accounts_for(self, finding: Finding?, start: Int, has_ended: Bool) -> Bool {
  match finding {
    none => @reported() == start and (not has_ended or start == @decoder.end())
    some(:epoch(_)) => @reported() == @decoder.offset() and start == @decoder.last_offset()
    some(:loss(loss)) => @reported() == loss.to and loss.from == min(start, loss.to)
    some(:repeat(repeat)) => @reported() == repeat.to and start == repeat.from < repeat.to
    some(:incomplete(offset)) => @reported() == @decoder.end() and offset == start and has_ended
  }
}

// Whether the two have the same records, wherever they are in a copy.
spec fn Trail.is_same_as(self, other: Trail) -> Bool {
  @size == other.size and @crcs == other.crcs and @last_crc == other.last_crc
}

// Whether it ends with this record, and has only the records before that in the same section.
spec fn Trail.has_added(self, before: Trail, preface: Preface?, crc: u32) -> Bool {
  if not (preface is some(:later(_)) or (preface is none and before.size > 0)) {
    return @size == 0 and @last_crc is none
  }

  at = if preface is none { before.position } else { 0 }
  @size == at + 1 and @position == @size and @last_crc == crc and every i, noted in @crcs {
    if i == at { noted == crc } else { before.crcs.get(i) == noted }
  }
}

// Each finding makes this smaller.
spec fn Salvager.work_left(self) -> Int {
  if @stage is :repeating(_) | :resumed {
    2 * @decoder.unread().size + 1
  } else {
    2 * (@decoder.end() - @reported())
  }
}
