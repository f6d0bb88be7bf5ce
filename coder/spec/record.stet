// The specification of a record: its bits, and what it leaves both ends remembering. `Sky.write`
// and `Sky.read` each claim to follow it, and the files in laws/ draw the rules from it.
part of record

// All of a sky but its scratch space.
pub data Memory {
  version: Version,
  interval: Interval,
  time: Int,
  time_spread: Spread,
  clock: ClockMemory,
  tracks: List<Track>,
}

pub spec fn Sky.memory(self) -> Memory {
  Memory {
    version: @version,
    interval: @interval,
    time: @time,
    time_spread: @time_spread,
    clock: @clock.memory(),
    tracks: @tracks,
  }
}

// Whether a decoder's sky has all that it needs of an encoder's memory.
pub spec fn Sky.is_in_step(self, memory: Memory) -> Bool {
  @version == memory.version
    and @interval == memory.interval
    and @time == memory.time
    and @time_spread == memory.time_spread
    and @clock.spread == memory.clock.spread
    and @tracks == memory.tracks
}

pub spec fn Memory.accepts(self, epoch: Epoch) -> Bool {
  roster.tracks_rise(@tracks) and roster.observations_rise(epoch.observations)
}

pub spec fn Memory.bits_for(self, epoch: Epoch) -> [Bool] {
  opaque

  require @accepts(epoch)

  // A satellite takes at most 241 bits, and there are 65,536 satellite numbers.
  claim 1 <= result.size <= 328 + 241 * 65_536

  @opening_bits(epoch) + @clock_bits(epoch) + @ranges_bits(epoch)
}

pub spec fn Memory.is_record_of(self, epoch: Epoch, record: [u8]) -> Bool {
  @accepts(epoch) and bits.spells(record, @bits_for(epoch))
}

spec fn Memory.is_left_in(self, reader: Reader, epoch: Epoch) -> Bool {
  @accepts(epoch) and reader.has_only(@bits_for(epoch))
}

pub spec fn Memory.is_cut_in(self, reader: Reader, epoch: Epoch) -> Bool {
  @accepts(epoch) and reader.is_cut_in(@bits_for(epoch))
}

pub spec fn Memory.after(self, epoch: Epoch) -> Memory {
  opaque

  require @accepts(epoch)
  claim roster.tracks_rise(result.tracks)
    and result.version == @version
    and result.interval == @interval
    and result.time == epoch.time

  Memory {
    version: @version,
    interval: @interval,
    time: epoch.time,
    time_spread: @time_spread.after(@time_code(epoch)),
    clock: @clock.after(@tracks_at(epoch), @shared_error(epoch)),
    tracks: unexpired(@followed_tracks(epoch)),
  }
}

pub spec fn Memory.opening_bits(self, epoch: Epoch) -> [Bool] {
  bits.rice(@time_code(epoch), @time_spread.shift())
    + roster.bits_for(roster.changes_for(@tracks, epoch.observations))
}

spec fn Memory.clock_bits(self, epoch: Epoch) -> [Bool] {
  require @accepts(epoch)

  clock.bits_for(@clock.spread, @tracks_at(epoch).size, @shared_error(epoch))
}

pub spec fn Memory.ranges_bits(self, epoch: Epoch) -> [Bool] {
  require @accepts(epoch)

  ranges_bits(
    @jumped_tracks(epoch),
    epoch.observations,
    @wander(epoch),
    @shared_error(epoch)?.reference,
  )
}

pub spec fn Memory.followed_tracks(self, epoch: Epoch) -> [Track] {
  require @accepts(epoch)

  followed(
    @jumped_tracks(epoch),
    epoch.observations,
    @wander(epoch),
    @shared_error(epoch)?.reference,
  )
}

spec fn Memory.time_code(self, epoch: Epoch) -> u64 {
  bits.zigzag(epoch.time -% @time -% @interval)
}

// The tracks that an epoch's ranges are predicted from.
pub spec fn Memory.tracks_at(self, epoch: Epoch) -> [Track] {
  opaque

  require @accepts(epoch)
  claim roster.matches(result, epoch.observations)

  tracks = coasted(@tracks, epochs_missed(@time, epoch.time, @interval))
  roster.same_roster_has_same_signals(tracks, @tracks)
  changes = roster.changes_for(@tracks, epoch.observations)
  changed = roster.applied(tracks, changes)
  roster.same_roster_has_same_signals(tuned(changed, changes, @version), changed)
  tuned(changed, changes, @version)
}

pub spec fn Memory.shared_error(self, epoch: Epoch) -> SharedError? {
  require @accepts(epoch)

  // Version 1 had no early jumps.
  found = @clock.shared_error(@tracks_at(epoch), epoch.observations)
  if @version is :v1 and found is some(shared) and shared.motion is not none { none } else { found }
}

pub spec fn Memory.jumped_tracks(self, epoch: Epoch) -> [Track] {
  require @accepts(epoch)

  shared = @shared_error(epoch)
  clock.after_jump(@tracks_at(epoch), clock.jump_of(shared), clock.motion_of(shared))
}

pub spec fn Memory.wander(self, epoch: Epoch) -> Wander {
  require @accepts(epoch)

  clock.wander_of(@tracks_at(epoch), @shared_error(epoch))
}

pub spec fn coasted(tracks: [Track], missed: Int) -> [Track] {
  claim roster.is_same_roster(result, tracks)

  if missed <= 0 {
    tracks
  } else {
    coasted(tracks, missed - 1).map(track => after_miss(track, Wander {}))
  }
}

pub spec fn tuned(tracks: [Track], changes: [Change], version: Version) -> [Track] {
  claim roster.is_same_roster(result, tracks)

  if version is :v1 or changes.size == 0 { tracks } else { tracks.map(after_tuning) }
}

pub spec fn after_tuning(track: Track) -> Track {
  var next = track
  next.tune()
  next
}

pub spec fn unexpired(tracks: [Track]) -> [Track] {
  tracks.filter(track => not track.has_expired())
}

spec fn after_miss(track: Track, wander: Wander) -> Track {
  Track {
    ..track,
    range: track.range.after_miss(wander),
    offset: track.offset.after_miss(Wander {}),
  }
}

spec fn offset_in(seen: Observation) -> Int? { (try seen.second) -% (try seen.first) }

pub spec fn track_bits(
  track: Track,
  seen: Observation?,
  wander: Wander,
  is_reference: Bool,
) -> List<Bool> {
  opaque

  claim result.size <= 190

  observation = seen else return []
  range = observation.range() else return bits.fixed(0, 1)
  range_bits: [Bool] = if is_uncoded(track, is_reference) {
    []
  } else {
    track.range.bits_for(range, wander)
  }

  offset = offset_in(observation) else return range_bits
  range_bits + track.offset.bits_for(offset, Wander {})
}

pub spec fn track_after(
  track: Track,
  seen: Observation?,
  wander: Wander,
  is_reference: Bool,
) -> Track {
  opaque

  claim result.satellite == track.satellite and result.signals == track.signals

  observation = seen else return after_miss(track, wander)
  range = observation.range() else return after_miss(track, wander)
  Track {
    ..track,
    range: if is_uncoded(track, is_reference) {
      track.range.after_wander(wander)
    } else {
      track.range.after_value(range, wander)
    },
    offset: match offset_in(observation) {
      some(offset) => track.offset.after_value(offset, Wander {})
      none => track.offset.after_miss(Wander {})
    },
  }
}

pub spec fn range_parts(
  tracks: [Track],
  observations: [Observation],
  wander: Wander,
  reference: Size?,
) -> [List<Bool>] {
  range_list(0, tracks.size).map(at => {
    track_bits(
      tracks[at],
      observation_of(observations, tracks[at].satellite),
      wander,
      reference == at,
    )
  })
}

spec fn ranges_bits(
  tracks: [Track],
  observations: [Observation],
  wander: Wander,
  reference: Size?,
) -> [Bool] {
  claim result.size <= 190 * tracks.size by {
    bits.joined_size(range_parts(tracks, observations, wander, reference), tracks.size, 190)
  }

  bits.joined(range_parts(tracks, observations, wander, reference), tracks.size)
}

pub spec fn followed(
  tracks: [Track],
  observations: [Observation],
  wander: Wander,
  reference: Size?,
) -> [Track] {
  claim roster.is_same_roster(result, tracks)

  range_list(0, tracks.size).map(at => {
    track_after(
      tracks[at],
      observation_of(observations, tracks[at].satellite),
      wander,
      reference == at,
    )
  })
}

// Whether the reference's error is just the wander, so that its range needs no code.
spec fn explains(
  wander: Wander,
  reference: Size?,
  tracks: [Track],
  observations: [Observation],
) -> Bool {
  at = reference else return true
  at < tracks.size
    and (tracks[at].range.is_broken
      or observation_of(observations, tracks[at].satellite)?.range()
        == tracks[at].range.predicted() +% wander.error)
}
