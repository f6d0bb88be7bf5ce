// Begins a section's first record with all that a reader would have learned from the ones before.
// The encoder just carries on, so every epoch is coded as if there were no sections.
//
// In a log's first section the preface is one zero bit. In any other it's a one bit, and then:
//
//   the tie      the CRC that the last section ended with (32 bits)
//   the time     the last epoch's (signed)
//   two spreads  the time's and the clock's
//   the tracks   as snapshot.stet says
part of record

pub type Preface = first | later(tie: u32) | impossible

// The tie is none in a log's first section.
pub fn Sky.write_preface(edit self, edit writer: Writer, tie: u32?) {
  proved require @version is :v3
  claim never panics
  claim writer.written() == (old writer).written() + (old self).memory().preface_bits(tie)
  claim @memory() == (old self).memory()

  crc = tie else return writer.put(0, 1)
  writer.put(1, 1)
  writer.put(crc, 32)
  writer.put_signed(@time)
  @time_spread.save(edit writer)
  @clock.spread.save(edit writer)
  snapshot.write(edit writer, @tracks, edit @listing)
}

// Forgets all that came before, and takes up the sky that a section with this header begins with.
pub fn Sky.read_preface(
  edit self,
  edit reader: Reader,
  version: Version,
  interval: Interval,
) -> Preface {
  claim every memory: Memory {
    every tie: u32? {
      if memory.version == version and memory.can_begin_section(tie) {
        is_right = result == preface_with(tie) and @is_in_step(Memory { ..memory, interval })
        reader.has_read(old reader, memory.preface_bits(tie), is_right)
      }
    }
  }

  if version is not :v3 or reader.get(1) == 0 {
    self = Sky(interval, version)
    return :first
  }

  tie = u32(reader.get(32))
  (@version, @interval) = (version, interval)
  @time = reader.get_signed()
  @time_spread = Spread.restore(edit reader) else return :impossible
  @clock = ClockModel(Spread.restore(edit reader) else return :impossible)
  if snapshot.read(edit reader, edit @tracks, edit @listing) { :later(tie) } else { :impossible }
}
