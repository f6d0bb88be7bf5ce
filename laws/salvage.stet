// Salvage gives back the sections that are intact, whatever else is in the stream.
import ../rangelog { Finding, Intact, Salvager }

// Salvages a stream as README.md says to. The claims hold however the stream is cut into pieces,
// and for any run of intact frames in it that begins with a section's first.
pub fn salvage_pieces(pieces: [List<u8>], intact: ProofOnly<Intact>) -> List<Finding> {
  spec epochs = intact.book.epochs.map(epoch => Finding.epoch(epoch))

  proved require intact.is_valid(), intact.stream == pieces.flat_map(piece => piece)

  // No loss runs past its start.
  claim every finding in result { not finding.skips(intact.at) }

  // If the stream begins there, or a loss ends there, all of its epochs come next.
  claim every count in 0..=result.size {
    if intact.is_reached(result, count) { epochs.is_prefix_of(result[count..]) }
  }

  // An undamaged log gives nothing else.
  claim if intact.stream == intact.book.bytes() { result == epochs }

  var salvager = Salvager(), findings = List<Finding>()
  for done, piece in pieces {
    spec before = pieces[..done].flat_map(it => it)

    invariant salvager.is_on_course(intact, findings, false) and salvager.end() == before.size

    salvager.push(piece)
    while salvager.next() is some(finding) {
      invariant salvager.is_on_course(intact, findings, false)

      findings.push(finding)
    }
  }

  findings + salvager.finish()
}
