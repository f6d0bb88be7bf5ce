// Saves all of a predictor, so that a reader can take it up without having seen its series. It has:
//
//   its stage     the order less 2 (1 bit), how many values it has (2), whether it's broken (1),
//                 its latest gap (3) and how many values have come since (2)
//   its history   the value, the slope and the curve (each signed)
//   its spread    the level (15 bits), and the slowness less 1 (2)
part of predictor

pub fn Predictor.save(self, edit writer: Writer) {
  claim writer.written() == (old writer).written() + @saved_bits()

  writer.put(u64(@order - 2), 1)
  writer.put(u64(@known), 2)
  writer.put(u64(@is_broken), 1)
  writer.put(u64(@gap), 3)
  writer.put(u64(@since_gap), 2)
  writer.put_signed(@value)
  writer.put_signed(@slope)
  writer.put_signed(@curve)
  @spread.save(edit writer)
}

// Returns none if no predictor could be like that.
pub fn Predictor.restore(edit reader: Reader) -> Predictor? {
  claim every sent: Predictor {
    reader.has_read(old reader, sent.saved_bits(), result == sent)
  }

  var series = try restore_stage(edit reader)
  series.value = reader.get_signed()
  series.slope = reader.get_signed()
  series.curve = reader.get_signed()
  series.spread = try Spread.restore(edit reader)
  series
}

fn restore_stage(edit reader: Reader) -> Predictor? {
  claim every sent: Predictor {
    stage = Predictor { ..sent, value: 0, slope: 0, curve: 0, spread: Spread(0) }
    reader.has_read(old reader, sent.stage_bits(), result == stage)
  }

  order = Int(reader.get(1)) + 2
  known = Int(reader.get(2))
  is_broken = reader.get(1) == 1
  gap = Int(reader.get(3))
  since_gap = Int(reader.get(2))
  if known > order or gap > max_gap or since_gap >= order { return none }
  Predictor { order, known, is_broken, gap, since_gap }
}
