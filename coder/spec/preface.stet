// The bits of a preface, as the top of preface.stet describes them.
part of record

pub spec fn Memory.can_begin_section(self, tie: u32?) -> Bool {
  roster.tracks_rise(@tracks)
    and if tie is none { self == Sky(@interval, @version).memory() } else { @version is :v3 }
}

pub spec fn Memory.preface_bits(self, tie: u32?) -> [Bool] {
  opaque

  require roster.tracks_rise(@tracks)
  claim result.size <= if @version is :v3 { 203 + 530 * 65_536 } else { 0 }

  if @version is not :v3 { return [] }
  crc = tie else return bits.fixed(0, 1)
  bits.fixed(1, 1)
    + bits.fixed(crc, 32)
    + bits.signed(@time)
    + @time_spread.saved_bits()
    + @clock.spread.saved_bits()
    + snapshot.bits_for(@tracks)
}

pub spec fn preface_with(tie: u32?) -> Preface {
  if tie is some(crc) { :later(crc) } else { :first }
}
