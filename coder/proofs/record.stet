// Lemmas about the specification of a record.
part of record

// Whether a decoder has taken in the epoch's time and its roster.
spec fn Sky.has_begun(self, memory: Memory, epoch: Epoch) -> Bool {
  require memory.accepts(epoch)

  @version == memory.version
    and @interval == memory.interval
    and @time == epoch.time
    and @time_spread == memory.time_spread.after(memory.time_code(epoch))
    and @clock.spread == memory.clock.spread
    and @tracks == memory.tracks_at(epoch)
}

// Whether a decoder has read all that comes before the epoch's ranges, if its record came next.
spec fn Sky.has_reached_ranges(
  self,
  reader: Reader,
  start: Reader,
  shared: SharedError?,
  memory: Memory,
  epoch: Epoch,
) -> Bool {
  require memory.accepts(epoch)

  if not start.has_next(memory.bits_for(epoch)) { return true }
  reader.is_past(start, memory.opening_bits(epoch) + memory.clock_bits(epoch))
    and reader.has_next(memory.ranges_bits(epoch))
    and memory.is_ready_for_ranges(epoch)
    and (reader.has_overrun()
      or (@has_begun(memory, epoch) and shared == memory.shared_error(epoch)))
}

// Whether the range has a code of its own, or else is just what the wander makes it.
spec fn is_explained(track: Track, seen: Observation?, wander: Wander, is_reference: Bool) -> Bool {
  not is_uncoded(track, is_reference) or seen?.range() == track.range.predicted() +% wander.error
}

// Whether these observations could have been coded with these tracks.
spec fn can_code(
  tracks: [Track],
  observations: [Observation],
  wander: Wander,
  reference: Size?,
) -> Bool {
  roster.lines_up(tracks, observations) and explains(wander, reference, tracks, observations)
}

spec fn Memory.is_ready_for_ranges(self, epoch: Epoch) -> Bool {
  require @accepts(epoch)

  (shared, tracks) = (@shared_error(epoch), @followed_tracks(epoch))
  can_code(@jumped_tracks(epoch), epoch.observations, @wander(epoch), shared?.reference)
    and (shared?.is_possible(@tracks_at(epoch), @version) else true)
    and (epoch.observations.size < tracks.size or unexpired(tracks) == tracks)
}

proof fn ready_for_ranges(memory: Memory, epoch: Epoch) {
  require memory.accepts(epoch)
  claim memory.is_ready_for_ranges(epoch)

  tracks = memory.tracks_at(epoch)
  roster.matching_lines_up(tracks, epoch.observations)
  roster.same_roster_lines_up(memory.jumped_tracks(epoch), tracks, epoch.observations)
  if memory.shared_error(epoch) is some(shared) and not tracks[shared.reference].range.is_broken {
    track = tracks[shared.reference]
    range = observation_of(epoch.observations, track.satellite)?.range() else 0
    prove range -% track.range.predicted() == shared.error +% clock.motion_of(shared)
    predictor.jump_moves_prediction(
      track.range,
      clock.jump_of(shared),
      clock.motion_of(shared),
      range,
    )
    prove range -% memory.jumped_tracks(epoch)[shared.reference].range.predicted()
      == memory.wander(epoch).error
    prove explains(
      memory.wander(epoch),
      shared.reference,
      memory.jumped_tracks(epoch),
      epoch.observations,
    )
  }
}

pub proof fn begins_with_time(memory: Memory, epoch: Epoch, record: [u8]) {
  require memory.is_record_of(epoch, record)
  claim (any at in 0..min(record.size, 3) { record[at] != 0 })
    or record.size > 3 and record[3] != 'R'

  bits.rice_starts_plausibly(record, memory.time_code(epoch), memory.time_spread.shift())
}

pub proof fn tuning_is_by_track(
  tracks: [Track],
  changes: [Change],
  version: Version,
  satellite: u16,
) {
  spec before = roster.track_of(tracks, satellite)

  claim roster.track_of(tuned(tracks, changes, version), satellite)
    == if version is :v1 or changes.size == 0 { before } else { after_tuning(before) }
}
