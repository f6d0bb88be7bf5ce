// Salvage gives back the sections that are intact, whatever else is in the stream.
import ../rangelog { Finding, Intact, Salvager }

// Salvages a stream as README.md says to. The claims hold however the stream is cut into pieces,
// and for any run of intact frames in it that begins with a section's first.
pub fn salvage_pieces(pieces: [List<u8>], intact: ProofOnly<Intact>) -> List<Finding> {
  spec epochs = intact.book.epochs.map(epoch => Finding.epoch(epoch))

  proved require intact.is_valid(), intact.stream == pieces.flat_map(piece => piece)

  // No loss runs past its start.
  claim every finding in result { not finding.skips(intact.at) }

  // If the stream begins there, all of its epochs come first.
  claim if intact.at == 0 { epochs.is_prefix_of(result) }

  // If a loss ends there, they all come next, or else a repeat begins there.
  claim every at in 0..result.size {
    if result[at].is_loss_to(intact.at) {
      epochs.is_prefix_of(result[at + 1..])
        or (result.get(at + 1) is some(next) and next.is_repeat_from(intact.at))
    }
  }

  // The same goes if a repeat ends there, unless a loss is reported.
  claim every at in 0..result.size {
    if result[at].is_repeat_to(intact.at) {
      epochs.is_prefix_of(result[at + 1..])
        or (result.get(at + 1) is some(next)
          and (next.is_repeat_from(intact.at) or next is :loss(_)))
    }
  }

  // A repeat that begins there is followed by the epochs of all the frames that it doesn't cover.
  claim every at in 0..result.size {
    if result[at] is :repeat(repeat) and repeat.from == intact.at {
      epochs[intact.count_before(repeat.to)..].is_prefix_of(result[at + 1..])
    }
  }

  // An undamaged log gives nothing else.
  claim if intact.stream == intact.book.bytes() { result == epochs }

  var salvager = Salvager(), findings = List<Finding>()
  for done, piece in pieces {
    spec before = pieces[..done].flat_map(it => it)

    invariant salvager.is_on_course(intact, findings, false) and salvager.end() == before.size

    salvager.push(piece)
    while salvager.next() is some(finding) {
      invariant salvager.is_on_course(intact, findings, false)

      findings.push(finding)
    }
  }

  findings + salvager.finish()
}
