// The bits of a snapshot, as the top of snapshot.stet describes them.
part of snapshot

pub spec fn bits_for(tracks: [Track]) -> [Bool] {
  opaque

  require roster.tracks_rise(tracks)
  claim result.size <= 65 + 530 * tracks.size by {
    bits.joined_size(track_parts(tracks, base_of(tracks)), tracks.size, 479)
  }

  base = base_of(tracks)
  roster.bits_for(listing_of(tracks))
    + base_bits(base)
    + bits.joined(track_parts(tracks, base), tracks.size)
}

spec fn listing_of(tracks: [Track]) -> [Change] {
  tracks.map(track => Change { satellite: track.satellite, signals: track.signals })
}

spec fn base_bits(base: Int) -> [Bool] {
  opaque

  claim result.size == 64

  bits.fixed(u32.wrap(base), 32) + bits.fixed(u32.wrap(base >> 32), 32)
}

spec fn track_parts(tracks: [Track], base: Int) -> [List<Bool>] {
  tracks.map(track => track_bits(track, base))
}

spec fn track_bits(track: Track, base: Int) -> List<Bool> {
  opaque

  claim result.size <= 479

  bits.fixed(u64(track.is_on_second), 1)
    + track.range.after_jump(0 -% base).saved_bits()
    + track.offset.saved_bits()
}
