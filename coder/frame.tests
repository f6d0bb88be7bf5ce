fn framed(interval: Interval?, record: [u8], crc_before: u32) -> List<u8> {
  var bytes = List<u8>()
  _ = write(edit bytes, interval, record, crc_before)
  bytes
}

fn link(crc_before: u32) -> Link { Link { version: :v3, crc: crc_before } }

test "a frame reads back, whatever follows it" (
  interval: Interval,
  record: List<u8>,
  rest: List<u8>,
) {
  bytes = framed(interval, record, 0)
  input = bytes + rest
  :whole(frame) = parse(input, none) else panic("the frame wasn't read")
  expect frame.interval == interval and frame.record == record and frame.bytes == bytes
  expect frame.check() is not none
}

test "a frame that's cut anywhere is incomplete" {
  bytes = framed(each(some(1_000_000), none), List.filled(300, u8(0xff)), 0)
  for size in 0..bytes.size { expect parse(bytes[..size], link(0)) is :incomplete(_) }
}

test "a log has to begin with a header of a known version, and a possible interval" {
  expect parse(framed(none, [1], 0), none) is :bad_header
  expect parse([0, 'R', 'L', 2], none) is :bad_header
  expect parse([0, 0, 0, 0, 'R', 'L', 3], none) is :bad_header
  for start in [v1_signature, v2_signature, v3_signature] {
    expect parse(concat([start, [0]]), none) is :bad_header
    expect parse(concat([start, [0xff; 11]]), none) is :bad_header
  }

  expect parse(concat([v1_signature, [0xff; 9], [1]]), none) is :bad_header
  expect parse(concat([v1_signature, [0xff; 10]]), none) is :bad_header
  for start in [v2_signature, v3_signature] {
    expect parse(concat([start, [0xff; 10], [0x88]]), none) is :bad_header
  }
}

test "an impossible size is refused at once" {
  expect parse([0xc0, 0xc0, 0xc0, 0x88], link(0)) is :incomplete(_)
  expect parse([0x41, 0xc0, 0xc0, 0x88], link(0)) is :corrupt
  expect parse([0xff; 11], link(0)) is :corrupt

  old_link = Link { version: :v1, crc: 0 }
  expect parse([0x80, 0x80, 0x80, 0x01], old_link) is :incomplete(_)
  expect parse([0x81, 0x80, 0x80, 0x01], old_link) is :corrupt
  expect parse([0xff; 10], old_link) is :corrupt
}

test "a frame that doesn't follow the one before fails its check" {
  bytes = framed(none, [1], 7)
  expect parse(bytes, link(7)) is :whole(frame) and frame.check() is not none
  expect parse(bytes, link(8)) is :whole(stray) and stray.check() is none
}

test "a section's first frame fails its check for any flipped bit, even if it's over 8 KB" {
  var bytes = framed(1, List.filled(10_000, u8(0xff)), 0)
  for bit in 8 * (bytes.size - 10_004)..8 * bytes.size {
    bytes[bit / 8] ^= u8(1) << (bit % 8)
    expect parse(bytes, none) is :whole(frame) and frame.check() is none
    bytes[bit / 8] ^= u8(1) << (bit % 8)
  }
}
