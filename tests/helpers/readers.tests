// Feeds a stream to either reader, and builds the answers to expect.
import rangelog { Damaged, Decoder, Epoch, Finding, Loss, Repeat, Salvager }

const all_at_once = Int.max_value()

// What the ordinary reader gives, and what stopped it.
pub data Heard { epochs: List<Epoch>, damage: Damaged? = none }

// Gives more of its stream to a Decoder that the test keeps.
pub fn feed(
  edit decoder: Decoder,
  bytes: [u8],
  piece_size: Int = all_at_once,
  has_ended: Bool = false,
) -> Heard {
  var epochs = List<Epoch>()
  {
    for piece in bytes.chunks(piece_size) {
      decoder.push(piece)
      while decoder.next() is some(epoch) { epochs.push(epoch) }
    }

    if has_ended { decoder.finish() }
  } catch damage {
    return Heard { epochs, damage }
  }

  Heard { epochs }
}

pub fn heard_in_pieces(bytes: [u8], piece_size: Int, has_ended: Bool = true) -> Heard {
  var decoder = Decoder()
  feed(edit decoder, bytes, piece_size, has_ended)
}

// The answer has to be the same whether the bytes come all at once or one at a time.
pub fn heard(bytes: [u8], has_ended: Bool = true) -> Heard {
  answer = heard_in_pieces(bytes, all_at_once, has_ended)
  expect heard_in_pieces(bytes, 1, has_ended) == answer
  answer
}

pub fn damaged(epochs: [Epoch], offset: Int) -> Heard { Heard { epochs, damage: :corrupt(offset) } }

pub fn cut_short(epochs: [Epoch], offset: Int) -> Heard {
  Heard { epochs, damage: :truncated(offset) }
}

pub fn salvaged_in_pieces(bytes: [u8], piece_size: Int, has_ended: Bool = true) -> List<Finding> {
  var salvager = Salvager(), findings = List<Finding>()
  for piece in bytes.chunks(piece_size) {
    salvager.push(piece)
    while salvager.next() is some(finding) { findings.push(finding) }
  }

  if has_ended { findings + salvager.finish() } else { findings }
}

// The answer has to be the same whether the bytes come all at once or one at a time.
pub fn salvaged(bytes: [u8], has_ended: Bool = true) -> List<Finding> {
  findings = if has_ended {
    rangelog.salvage(bytes)
  } else {
    salvaged_in_pieces(bytes, all_at_once, has_ended)
  }

  expect salvaged_in_pieces(bytes, 1, has_ended) == findings
  findings
}

// These return lists, so that a test can add them up.
pub fn given(epochs: [Epoch]) -> List<Finding> { epochs.map(epoch => Finding.epoch(epoch)) }

pub fn lost(from: Int, to: Int) -> List<Finding> { [:loss(Loss { from, to })] }

pub fn repeated(from: Int, to: Int) -> List<Finding> { [:repeat(Repeat { from, to })] }

pub fn incomplete(offset: Int) -> List<Finding> { [:incomplete(offset)] }
