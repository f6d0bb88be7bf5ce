fn framed(interval: Interval?, record: [u8], crc_before: u32) -> List<u8> {
  var bytes = List<u8>()
  _ = write(edit bytes, interval, record, crc_before)
  bytes
}

test "a frame reads back, whatever follows it" (
  interval: Interval,
  record: List<u8>,
  rest: List<u8>,
) {
  bytes = framed(interval, record, 0)
  input = bytes + rest
  :whole(frame) = parse(input, none) else panic("the frame wasn't read")
  expect frame.interval == interval and frame.record == record and frame.size == bytes.size
}

test "a frame that's cut anywhere is incomplete" {
  bytes = framed(each(some(1_000_000), none), List.filled(300, u8(0xff)), 0)
  for size in 0..bytes.size { expect parse(bytes[..size], 0) is :incomplete }
}

test "a log has to begin with a header of this version, and a possible interval" {
  expect parse(framed(none, [1], 0), none) is :bad_header
  expect parse([0, 'R', 'L', 2], none) is :bad_header
  expect parse([0, 'R', 'L', 1, 0], none) is :bad_header
  expect parse(concat([signature, [0xff; 9], [1]]), none) is :bad_header
  expect parse(concat([signature, [0xff; 10]]), none) is :bad_header
}

test "an impossible size is refused at once" {
  expect parse([0x80, 0x80, 0x80, 0x01], 0) is :incomplete
  expect parse([0x81, 0x80, 0x80, 0x01], 0) is :corrupt
  expect parse([0xff; 10], 0) is :corrupt
}

test "a frame that doesn't follow the one before is corrupt" {
  expect parse(framed(none, [1], 7), 7) is :whole(_)
  expect parse(framed(none, [1], 7), 8) is :corrupt
}
