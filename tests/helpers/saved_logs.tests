// The sky of 8, in the bytes that earlier releases really wrote.
import codec

pub fn from_hex(lines: [Str]) -> List<u8> {
  codec.from_hex(lines.join("")) else panic("the lines are hex")
}

pub fn version_1() -> List<u8> {
  from_hex([
    "00524c01e8074f0000008be71f1c3870e0c0810307021200e40b543a10401200e40b543aa0411200e40b543a3043",
    "1200e40b543ac0441200e40b543a50461200e40b543ae0471200e40b543a70491200e40b543a004b88ea210194d5",
    "93044cae340c900c340c38400112d28601137c0d03284c2809a080d63000a22a1301039a0334077c10a041200701",
    "9f04c6248006e2c90f0901000aa0000a4001280005400110da99090901866130180c0601cab807098131c618c310",
    "4f8a0609c1cc18638c105a060961668c31461b370609616666c608b8c106096166666602aa67060961666666028a",
    "1c058598999999ac1b0585d8666626ac610585d866662676cb0585d8b6cd04df2b05856cdb6602539304856cdbb6",
    "1e8004856cdbb6148104856cdbb64d1404856cdbb6b23804856cdbb628080485b66d5b99cf0485b66d5bd6d10485",
    "7edb1621a804857edb1614050485fedf0254a60385feffdd080385feff8bb60385feffd55c0385feffd7f70385fe",
    "ff72d60385feff22e70385ff7f8d110385ff7fd7aa0385ff7f47d10385ff7f6ea10385ff7f587d0385ff7f6bef03",
    "85ff7fe5440385ff7f6f520385ff7fa5340385ff7fb7d30385ff7fa9ec0385ff7fe94d0385ff7f8a990385ff7fce",
    "e60385ff7f42690385ff7f42300385ff7f12ca0385ff7f4f9c0385ff7f062f0385ff7f2d0e0385ff7f67f80385ff",
    "7f519b0385ff7f477f0385ff7f7bd90385ff7f23e50385ff7fd89d0385ff7f790c0385ff7f6b6a",
  ])
}

pub fn version_2() -> List<u8> {
  from_hex([
    "00000000524c02e80fcf810000008be71f1c3870e0c0810307021200e40b543a10401200e40b543aa0411200e40b",
    "543a30431200e40b543ac0441200e40b543a50461200e40b543ae0471200e40b543a70491200e40b543a004b3f47",
    "210194d593044cae340c900c340c38400112d28601137c0d03284c2809a080d63000a8b99301039a0334077c10a0",
    "412007019f04c6248006fa120f0901000aa0000a4001280005400110c662090901866130180c060163dd87098131",
    "c618c310617c0609c1cc18638c3a7e060961668c314693de0609616666c608653f060961666666020c8c06096166",
    "666602d3cf058598999999a0d90585d866662663f10585d86666264c490585d8b6cd04a0d505856cdb6602b43484",
    "856cdbb61e0f84856cdbb614cf84856cdbb6a6ef84856cdbb6bb6e84856cdbb67f2c8485b66d5bc1578485b66d5b",
    "d5bd84857edb16092b84857edb16e06f8485fedf02119a0385feff01bf0385fefffbe90385feffccfb0385feffdc",
    "a80385feff2b4e0385feff40800385ff7fcd9f0385ff7f3a9e0385ff7f20640385ff7f0c4b0385ff7ffe750385ff",
    "7f5d240385ff7f4eb00385ff7f6bf50385ff7f1e3e0385ff7f4ed60385ff7f15900385ff7f00fa0385ff7fbcef03",
    "85ff7f88790385ff7fa3410385ff7f0b970385ff7f117c0385ff7f45660385ff7fa8a70385ff7ff89e0385ff7f4f",
    "b70385ff7f91d40385ff7f6aa80385ff7f04490385ff7fa5af0385ff7f5ea10385ff7f47ce0385ff7f1df6",
  ])
}
