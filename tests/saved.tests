// Logs that were written in versions 1 and 2 of the format, which have to read back for ever.
import codec
import rangelog
import ./plain
import ./skies { millisecond }

fn from_hex(lines: [Str]) -> List<u8> {
  codec.from_hex(lines.join("")) else panic("the lines are hex")
}

pub fn sky_of_8() -> List<u8> {
  from_hex([
    "00524c01e8074f0000008be71f1c3870e0c0810307021200e40b543a10401200e40b543aa0411200e40b543a3043",
    "1200e40b543ac0441200e40b543a50461200e40b543ae0471200e40b543a70491200e40b543a004b88ea210194d5",
    "93044cae340c900c340c38400112d28601137c0d03284c2809a080d63000a22a1301039a0334077c10a041200701",
    "9f04c6248006e2c90f0901000aa0000a4001280005400110da99090901866130180c0601cab807098131c618c310",
    "4f8a0609c1cc18638c105a060961668c31461b370609616666c608b8c106096166666602aa67060961666666028a",
    "1c058598999999ac1b0585d8666626ac610585d866662676cb0585d8b6cd04df2b05856cdb6602539304856cdbb6",
    "1e8004856cdbb6148104856cdbb64d1404856cdbb6b23804856cdbb628080485b66d5b99cf0485b66d5bd6d10485",
    "7edb1621a804857edb1614050485fedf0254a60385feffdd080385feff8bb60385feffd55c0385feffd7f70385fe",
    "ff72d60385feff22e70385ff7f8d110385ff7fd7aa0385ff7f47d10385ff7f6ea10385ff7f587d0385ff7f6bef03",
    "85ff7fe5440385ff7f6f520385ff7fa5340385ff7fb7d30385ff7fa9ec0385ff7fe94d0385ff7f8a990385ff7fce",
    "e60385ff7f42690385ff7f42300385ff7f12ca0385ff7f4f9c0385ff7f062f0385ff7f2d0e0385ff7f67f80385ff",
    "7f519b0385ff7f477f0385ff7f7bd90385ff7f23e50385ff7fd89d0385ff7f790c0385ff7f6b6a",
  ])
}

pub fn sky_of_8_in_version_2() -> List<u8> {
  from_hex([
    "00000000524c02e80fcf810000008be71f1c3870e0c0810307021200e40b543a10401200e40b543aa0411200e40b",
    "543a30431200e40b543ac0441200e40b543a50461200e40b543ae0471200e40b543a70491200e40b543a004b3f47",
    "210194d593044cae340c900c340c38400112d28601137c0d03284c2809a080d63000a8b99301039a0334077c10a0",
    "412007019f04c6248006fa120f0901000aa0000a4001280005400110c662090901866130180c060163dd87098131",
    "c618c310617c0609c1cc18638c3a7e060961668c314693de0609616666c608653f060961666666020c8c06096166",
    "666602d3cf058598999999a0d90585d866662663f10585d86666264c490585d8b6cd04a0d505856cdb6602b43484",
    "856cdbb61e0f84856cdbb614cf84856cdbb6a6ef84856cdbb6bb6e84856cdbb67f2c8485b66d5bc1578485b66d5b",
    "d5bd84857edb16092b84857edb16e06f8485fedf02119a0385feff01bf0385fefffbe90385feffccfb0385feffdc",
    "a80385feff2b4e0385feff40800385ff7fcd9f0385ff7f3a9e0385ff7f20640385ff7f0c4b0385ff7ffe750385ff",
    "7f5d240385ff7f4eb00385ff7f6bf50385ff7f1e3e0385ff7f4ed60385ff7f15900385ff7f00fa0385ff7fbcef03",
    "85ff7f88790385ff7fa3410385ff7f0b970385ff7f117c0385ff7f45660385ff7fa8a70385ff7ff89e0385ff7f4f",
    "b70385ff7f91d40385ff7f6aa80385ff7f04490385ff7fa5af0385ff7f5ea10385ff7f47ce0385ff7f1df6",
  ])
}

test "the sky of 8 reads back from version 2" {
  (sky, saved) = (skies.of(8), sky_of_8_in_version_2())
  expect saved.size == 549 and saved == plain.encode(sky, 1000, version: 2)
  expect rangelog.decode(saved) == sky
}

test "old and new logs can follow each other in one file" {
  sky = skies.of(8)
  expect sky_of_8().size == 545 and sky_of_8() == plain.encode(sky, 1000, version: 1)
  expect rangelog.decode(sky_of_8() + rangelog.encode(sky, 1000) + sky_of_8()) == sky + sky + sky
}

test "an old log with an early jump and jamming reads back" {
  saved = from_hex([
    "00524c01e807210000008be71f1c38102400c817a87420802400c817a87440832400c817a8746086d0a91281071d",
    "7976047878ac6d478007723c77040013a510c1b306cf3bc63304cf3bc6b301cf3b06f1b50fa987129e772c000000",
    "40010000000208020be907253cef3800c00000015ab40ae98737da663d000c00012a8d0c09000000084a78de7100",
    "062095c20c090000c06737da663d8001042009074900000c6000016aea06490000030c10aa880649008001060855",
    "7d05250060c080adb7052500306040907305250018180825a30525000c0c040e6604250006838cd20425008341de",
    "660425008341a0890425806108421d0425c03004560c0425c03004e72e0325608c90e00325608c17c40325304647",
    "9d032530469a4703253046a1000325980933ba032598095a8803259809346c0325cc04f084118f0d530702080000",
    "8040060000701c8001ba9d0d25000000241e0300003c20800193f90c2500000020900100001c076059cc03252202",
    "d9ab0225927a94022592834d022592d8ed022549ff21022549584b022549359c160f0e54c701e8400001000010c7",
    "0e68100000c0810006fb1e0e25000000800464000000c0e301180bab0d25010000401c070000c08100061d7d0325",
    "a504e803032533019db602a599b64e02a5990d1902a599f78202a52d033802a52d543c02a52dcbf502a52d5fce02",
    "a52d037d02a52d3a1b02a52da36b02e5160e6002e51601c902e51648d802e516596802e5079a62",
  ])

  epochs = skies.jammed(skies.with_jump(skies.of(3), 1, millisecond), 2)
  expect rangelog.decode(saved) == epochs and saved == plain.encode(epochs, 1000, version: 1)
}

test "a log of version 2 with an early jump and jamming reads back" {
  saved = from_hex([
    "00000000524c02e80f210000008be71f1c38102400c817a87420802400c817a87440832400c817a8746086a9db90",
    "610f8fb5ed08904c350c0048a81a060014180a316072a061c39918d00034e387492880025080007d168449000c86",
    "3d3184498031029d780349c09816e20349c098355f03496026abad03496026afc003493013512903259805801803",
    "259805df2f0325cc024fba03256c01ea2403256c01e4448225b62afb8225b6ab458225b656558225b64d328225b6",
    "336982253bdb7282253b4d3582253bd26b82253baef882251f1a2382251fb5ab82a50fdc9a82a50f648782a50f94",
    "66098f0db31c08a0031a0c5549882dcabe484eee211caae6052d037a8006fdd803a50006219e82a530598d82a518",
    "bfd882a50c4c6c8265060280826506f3b582650684378e0f0eb48e03d081003a9e41073418c0910a2d652d240193",
    "eb060302359105ad01cd019a8baa036501343a8f82e570f00d82e53883ef82e51ce70a82e51cdca282e51c474a82",
    "e51c5c6282e51ce1e982e51cc83482e50e6be082e50e677882e50e444582e50e3eca82e50ee83982e50e67af82e5",
    "0e981c82e50eba9a",
  ])

  epochs = skies.jammed(skies.with_jump(skies.of(3), 1, millisecond), 2)
  expect rangelog.decode(saved) == epochs and saved == plain.encode(epochs, 1000, version: 2)
}
