// Logs that earlier releases wrote, which have to read back for ever.
import crc
import rangelog
import ./helpers/logs { Written, short_log }
import ./helpers/saved_logs { from_hex }
import ./helpers/skies { millisecond }
import ./plain

test "the sky of 8 reads back from version 2" {
  (sky, saved) = (skies.of(8), saved_logs.version_2())
  expect saved.size == 549 and saved == plain.encode(sky, 1000, version: 2)
  expect rangelog.decode(saved) == sky
}

test "old and new logs can follow each other in one file" {
  sky = skies.of(8)
  expect saved_logs.version_1().size == 545
    and saved_logs.version_1() == plain.encode(sky, 1000, version: 1)
  expect rangelog.decode(
    saved_logs.version_1() + rangelog.encode(sky, 1000) + saved_logs.version_1()
  ) == sky + sky + sky
}

test "an old log with an early jump and jamming reads back" {
  saved = from_hex([
    "00524c01e807210000008be71f1c38102400c817a87420802400c817a87440832400c817a8746086d0a91281071d",
    "7976047878ac6d478007723c77040013a510c1b306cf3bc63304cf3bc6b301cf3b06f1b50fa987129e772c000000",
    "40010000000208020be907253cef3800c00000015ab40ae98737da663d000c00012a8d0c09000000084a78de7100",
    "062095c20c090000c06737da663d8001042009074900000c6000016aea06490000030c10aa880649008001060855",
    "7d05250060c080adb7052500306040907305250018180825a30525000c0c040e6604250006838cd20425008341de",
    "660425008341a0890425806108421d0425c03004560c0425c03004e72e0325608c90e00325608c17c40325304647",
    "9d032530469a4703253046a1000325980933ba032598095a8803259809346c0325cc04f084118f0d530702080000",
    "8040060000701c8001ba9d0d25000000241e0300003c20800193f90c2500000020900100001c076059cc03252202",
    "d9ab0225927a94022592834d022592d8ed022549ff21022549584b022549359c160f0e54c701e8400001000010c7",
    "0e68100000c0810006fb1e0e25000000800464000000c0e301180bab0d25010000401c070000c08100061d7d0325",
    "a504e803032533019db602a599b64e02a5990d1902a599f78202a52d033802a52d543c02a52dcbf502a52d5fce02",
    "a52d037d02a52d3a1b02a52da36b02e5160e6002e51601c902e51648d802e516596802e5079a62",
  ])

  epochs = skies.jammed(skies.with_jump(skies.of(3), 1, millisecond), 2)
  expect rangelog.decode(saved) == epochs and saved == plain.encode(epochs, 1000, version: 1)
}

test "a log of version 2 with an early jump and jamming reads back" {
  saved = from_hex([
    "00000000524c02e80f210000008be71f1c38102400c817a87420802400c817a87440832400c817a8746086a9db90",
    "610f8fb5ed08904c350c0048a81a060014180a316072a061c39918d00034e387492880025080007d168449000c86",
    "3d3184498031029d780349c09816e20349c098355f03496026abad03496026afc003493013512903259805801803",
    "259805df2f0325cc024fba03256c01ea2403256c01e4448225b62afb8225b6ab458225b656558225b64d328225b6",
    "336982253bdb7282253b4d3582253bd26b82253baef882251f1a2382251fb5ab82a50fdc9a82a50f648782a50f94",
    "66098f0db31c08a0031a0c5549882dcabe484eee211caae6052d037a8006fdd803a50006219e82a530598d82a518",
    "bfd882a50c4c6c8265060280826506f3b582650684378e0f0eb48e03d081003a9e41073418c0910a2d652d240193",
    "eb060302359105ad01cd019a8baa036501343a8f82e570f00d82e53883ef82e51ce70a82e51cdca282e51c474a82",
    "e51c5c6282e51ce1e982e51cc83482e50e6be082e50e677882e50e444582e50e3eca82e50ee83982e50e67af82e5",
    "0e981c82e50eba9a",
  ])

  epochs = skies.jammed(skies.with_jump(skies.of(3), 1, millisecond), 2)
  expect rangelog.decode(saved) == epochs and saved == plain.encode(epochs, 1000, version: 2)
}

// A log of version 3 is known by its size and its CRC, since the encoder still writes it.
fn check_is_as_saved(log: Written, size: Int, saved_crc: u32) {
  expect log.bytes.size == size and crc.crc32c(0, log.bytes) == saved_crc
  expect rangelog.decode(log.bytes) == log.epochs
}

test "the sky of 8 is written in version 3 as it always was" {
  log = short_log()
  check_is_as_saved(log, 950, 0x4bb8_b1da)
  expect [0, 20, 40].map(at => log.offsets[at]) == [0, 305, 630]
}

test "a log with a jump, a slip, jamming and gaps is written in version 3 as it always was" {
  var epochs = skies.jammed(skies.with_jump(skies.of(8), 1, millisecond), 2)
  for edit epoch in epochs[45..] { epoch = skies.with_slip(epoch, 5, 1_000_000) }
  for edit epoch in epochs[18..22] { epoch.observations.retain(seen => seen.satellite != 3) }
  for edit epoch in epochs[17..22] { epoch.observations.retain(seen => seen.satellite != 4) }
  check_is_as_saved(logs.write(epochs, skies.interval, 20), 1053, 0xac26_2109)
}

test "a wrong interval loses nothing, and is written in version 3 as it always was" {
  check_is_as_saved(logs.write(skies.of(8), 500, 20), 4626, 0x745a_783f)
}
