// How long noise can hold up a live reader, whose stream hasn't ended.
import rangelog { Finding, Salvager }
import ./false_sizes { damaged, heard }
import ./repeats { repeated }
import ./salvage { given, lost, salvaged }
import ./sections { Written }
import ./skies

// As a size, this claims almost 2 MB.
const noise: [u8] = [0xc0, 0xc0, 0xc0, 0x87]

fn long_log() -> Written {
  sections.write(skies.of(8, length: 3600), skies.interval, 300)
}

fn found_in_pieces(bytes: [u8], size: Int) -> List<Finding> {
  var salvager = Salvager(), findings = List<Finding>()
  for piece in bytes.chunks(size) {
    salvager.push(piece)
    while salvager.next() is some(finding) { findings.push(finding) }
  }

  findings
}

// The answer has to be the same whether the bytes come all at once or one at a time.
fn found_so_far(bytes: [u8]) -> List<Finding> {
  findings = found_in_pieces(bytes, Int.max_value())
  expect found_in_pieces(bytes, 1) == findings
  findings
}

test "noise between two records doesn't silence either reader" {
  log = long_log()
  file = concat([log.bytes[..791], noise, log.bytes[791..]])
  before = given(log.epochs[..100]) + lost(791, 1995)
  expect found_so_far(file[..5000]) == before + given(log.epochs[300..732])
  expect heard(file[..5000], has_ended: false) == damaged(log.epochs[..100], 791)
  expect salvaged(file) == before + given(log.epochs[300..])
}

test "nor does noise in a section's first record" {
  log = long_log()
  file = concat([log.bytes[..2000], noise, log.bytes[2000..]])
  expect found_so_far(file[..6200])
    == given(log.epochs[..300]) + lost(1991, 3999) + given(log.epochs[600..900])
  expect heard(file[..6200], has_ended: false) == damaged(log.epochs[..300], 1991)
}

test "nor does noise in a repeat" {
  log = long_log()
  file = concat([log.bytes[..3995], log.bytes[1991..2795], noise, log.bytes[2795..]])
  expect found_so_far(file[..9000])
    == given(log.epochs[..600])
      + repeated(3995, 4799)
      + lost(4799, 6003)
      + given(log.epochs[600..1031])
}
