type Item = fixed(u64, Run) | wide(u64) | rice(u64, Shift)

fn written(items: [Item]) -> List<u8> {
  var writer = Writer()
  for item in items {
    match item {
      :fixed(number, count) => writer.put(low_bits(number, count), count)
      :wide(number) => writer.put_wide(number)
      :rice(number, shift) => writer.put_rice(number, shift)
    }
  }

  copy writer.bytes()
}

fn reads_back(items: [Item]) -> Bool {
  bytes = written(items)
  var reader = Reader(bytes)
  for item in items {
    is_same = match item {
      :fixed(number, count) => reader.get(count) == low_bits(number, count)
      :wide(number) => reader.get_wide() == number
      :rice(number, shift) => reader.get_rice(shift) == number
    }

    if not is_same { return false }
  }

  reader.ended_cleanly()
}

test "the three forms, worked by hand" {
  expect written([:fixed(5, 3), :fixed(1, 6)]) == [0b00001_101, 0]
  expect written([:wide(5)]) == [0b1_0000011, 0b10]
  expect written([:rice(14, 2)]) == [0b10_1000]
  expect written([:rice(23, 0)]) == [0, 0, 0x80]
  expect written([:rice(24, 0)]) == [0, 0, 0, 0b0_0000101, 0b1100]
}

test "reading undoes writing" (items: List<Item>) { expect reads_back(items) }

test "numbers of every width read back, from every bit of a byte" {
  for start in 0..8 {
    for width in 0..64 {
      number = u64.max_value() >> width
      for shift in [0, 1, 17, max_shift] {
        longest_short_form = (u64(escape_zeros) << shift) - 1
        expect reads_back([:fixed(0, start), :rice(number, shift), :wide(number)])
        expect reads_back([:fixed(0, start), :rice(longest_short_form, shift), :fixed(1, 1)])
      }
    }
  }
}

test "a reader notices missing bytes, spare bytes, bad padding and an impossible width" {
  bytes: List<u8> = each([], [0b1_0000011], [0, 0], [0x80], [65])
  var reader = Reader(bytes)
  _ = reader.get_wide()
  expect not reader.ended_cleanly()
}

test zigzag {
  0               => 0
  -1              => 1
  1               => 2
  Int.min_value() => u64.max_value()
}

test "an exact reader takes the escape only for a number that needs it, at its own width" {
  (number, width) = (each(u64(23), u64(24)), each(5, 6))
  bytes = written([:fixed(0, escape_zeros), :fixed(u64(width), width_bits), :fixed(number, width)])
  var reader = Reader(bytes)
  expect reader.get_exact_rice(0) == if number == 24 and width == 5 { some(number) } else { none }
}
