// Each stage of an epoch leaves the tracks ahead by as much as they were.
part of jumps

proof fn observations_move(epoch: Epoch, size: Int) {
  claim every satellite: u16 {
    observation_of(moved(epoch, size).observations, satellite)
      == observation_of(epoch.observations, satellite).map(seen => moved_ranges(seen, size))
  }
}

proof fn same_changes(jumped: [Track], steady: [Track], epoch: Epoch, size: Int, end: Int) {
  require roster.is_same_roster(jumped, steady), roster.tracks_rise(steady), 0 <= end <= 65_536
  claim roster.changes_below(jumped, moved(epoch, size).observations, end)
    == roster.changes_below(steady, epoch.observations, end)

  observations_move(epoch, size)
  if end > 0 { same_changes(jumped, steady, epoch, size, end - 1) }
}

proof fn coasting_stays_ahead(jumped: [Track], steady: [Track], size: Int, missed: Int) {
  require are_ahead(jumped, steady, size)
  claim are_ahead(record.coasted(jumped, missed), record.coasted(steady, missed), size)

  if missed <= 0 { return }
  coasting_stays_ahead(jumped, steady, size, missed - 1)
  prove every at in 0..steady.size {
    is_track_ahead(record.coasted(jumped, missed)[at], record.coasted(steady, missed)[at], size)
  } by {
    predictor.stays_ahead(
      record.coasted(jumped, missed - 1)[at].range,
      record.coasted(steady, missed - 1)[at].range,
      size,
      0,
      Wander {},
    )
  }
}

proof fn changing_stays_ahead(jumped: [Track], steady: [Track], size: Int, changes: [Change]) {
  require are_ahead(jumped, steady, size), roster.tracks_rise(steady), roster.changes_rise(changes)
  claim are_ahead(roster.applied(jumped, changes), roster.applied(steady, changes), size)

  if changes.last() is some(last) {
    earlier = changes[..changes.size - 1]
    changing_stays_ahead(jumped, steady, size, earlier)
    one_change_stays_ahead(
      roster.applied(jumped, earlier),
      roster.applied(steady, earlier),
      size,
      last,
    )
  }
}

proof fn one_change_stays_ahead(jumped: [Track], steady: [Track], size: Int, change: Change) {
  require are_ahead(jumped, steady, size), roster.tracks_rise(steady)
  claim are_ahead(roster.with_change(jumped, change), roster.with_change(steady, change), size)

  unfold roster.with_change(jumped, change)
  unfold roster.with_change(steady, change)
  prove is_track_ahead(track_of(jumped, change.satellite), track_of(steady, change.satellite), size)
}

proof fn tracks_stay_ahead(jumped: Memory, steady: Memory, epoch: Epoch, size: Int) {
  require steady.accepts(epoch), is_ahead(jumped, steady, size)
  claim jumped.opening_bits(moved(epoch, size)) == steady.opening_bits(epoch)
  claim are_ahead(jumped.tracks_at(moved(epoch, size)), steady.tracks_at(epoch), size)

  missed = record.epochs_missed(steady.time, epoch.time, steady.interval)
  same_changes(jumped.tracks, steady.tracks, epoch, size, 65_536)
  coasting_stays_ahead(jumped.tracks, steady.tracks, size, missed)
  (ahead, behind) = (record.coasted(jumped.tracks, missed), record.coasted(steady.tracks, missed))
  changes = roster.changes_for(steady.tracks, epoch.observations)
  changing_stays_ahead(ahead, behind, size, changes)
  tuning_stays_ahead(
    roster.applied(ahead, changes),
    roster.applied(behind, changes),
    size,
    changes,
    steady.version,
  )
}

proof fn tuning_stays_ahead(
  jumped: [Track],
  steady: [Track],
  size: Int,
  changes: [Change],
  version: Version,
) {
  require are_ahead(jumped, steady, size)
  claim are_ahead(
    record.tuned(jumped, changes, version),
    record.tuned(steady, changes, version),
    size,
  )

  prove every at, track in steady {
    is_track_ahead(record.after_tuning(jumped[at]), record.after_tuning(track), size)
  }
}

proof fn same_shared_error(jumped: Memory, steady: Memory, epoch: Epoch, size: Int) {
  spec later = moved(epoch, size)

  require steady.accepts(epoch), jumped.accepts(later)
  require jumped.version == steady.version, jumped.clock == steady.clock
  require are_ahead(jumped.tracks_at(later), steady.tracks_at(epoch), size)

  claim jumped.shared_error(later) == steady.shared_error(epoch)

  observations_move(epoch, size)
  prove clock.votes_of(jumped.tracks_at(later), later.observations)
    == clock.votes_of(steady.tracks_at(epoch), epoch.observations)
  same_hints(jumped.tracks_at(later), steady.tracks_at(epoch), epoch, size)
  same_need_of_wander(jumped.tracks_at(later), steady.tracks_at(epoch), size, steady.clock.spread)
  clock.same_evidence(
    steady.clock,
    jumped.tracks_at(later),
    later.observations,
    steady.tracks_at(epoch),
    epoch.observations,
  )
}

proof fn same_hints(jumped: [Track], steady: [Track], epoch: Epoch, size: Int) {
  spec later = moved(epoch, size).observations

  require are_ahead(jumped, steady, size), roster.tracks_rise(steady), roster.tracks_rise(jumped)

  claim clock.hints_of(jumped, later) == clock.hints_of(steady, epoch.observations)

  prove every at, track in steady {
    clock.hint(jumped[at], at, later) == clock.hint(track, at, epoch.observations)
  } by {
    same_hint(jumped[at], track, at, epoch, size)
  }
}

proof fn same_hint(jumped: Track, steady: Track, at: Size, epoch: Epoch, size: Int) {
  require is_track_ahead(jumped, steady, size)
  claim clock.hint(jumped, at, moved(epoch, size).observations)
    == clock.hint(steady, at, epoch.observations)

  if observation_of(epoch.observations, steady.satellite) is some(seen) {
    range_moves(jumped, steady, seen, size)
    predictor.same_error_when_ahead(
      jumped.range,
      steady.range,
      size,
      steady.comparable_range(seen) else 0,
    )
  }
}

proof fn range_moves(jumped: Track, steady: Track, seen: Observation, size: Int) {
  require jumped == Track { ..steady, range: jumped.range },
    jumped.range.is_broken == steady.range.is_broken
  claim jumped.comparable_range(moved_ranges(seen, size))
    == steady.comparable_range(seen).map(range => range +% size)
}

proof fn errors_move(track: Track, at: Size, epoch: Epoch, size: Int) {
  spec later = moved(epoch, size).observations

  claim if clock.vote(track, epoch.observations) is some(error) {
    clock.vote(track, later) == error +% size
  }

  claim if clock.hint(track, at, epoch.observations) is some(near) {
    clock.hint(track, at, later)?.error == near.error +% size
  }

  observations_move(epoch, size)
  if observation_of(epoch.observations, track.satellite) is some(seen) {
    range_moves(track, track, seen, size)
  }
}

proof fn further_is_ahead(tracks: [Track], near: Int, size: Int, motion: Int) {
  claim are_ahead(
    clock.after_jump(tracks, near +% size, motion),
    clock.after_jump(tracks, near, motion),
    size,
  )

  prove every track in tracks {
    track.range.after_jump(near +% size)
      .after_taking_back(motion)
      .is_ahead(track.range.after_jump(near).after_taking_back(motion), size)
  }
}

proof fn same_clock(jumped: Memory, steady: Memory, epoch: Epoch, size: Int) {
  spec later = moved(epoch, size)

  require steady.accepts(epoch), jumped.accepts(later), jumped.clock == steady.clock
  require are_ahead(jumped.tracks_at(later), steady.tracks_at(epoch), size)
  require jumped.shared_error(later) == steady.shared_error(epoch)

  claim jumped.wander(later) == steady.wander(epoch)
  claim jumped.after(later).clock == steady.after(epoch).clock

  unfold jumped.after(later)
  unfold steady.after(epoch)
}

proof fn same_need_of_wander(jumped: [Track], steady: [Track], size: Int, spread: Spread) {
  require are_ahead(jumped, steady, size)
  claim every at, track in steady {
    if track.range.is_settled() {
      clock.needs_no_wander(jumped, at, spread) == clock.needs_no_wander(steady, at, spread)
    }
  }
}

proof fn jumping_stays_ahead(jumped: [Track], steady: [Track], size: Int, next: Int, motion: Int) {
  require are_ahead(jumped, steady, size)
  claim are_ahead(
    clock.after_jump(jumped, next, motion),
    clock.after_jump(steady, next, motion),
    size,
  )

  prove every at, track in steady {
    jumped[at].range.after_jump(next)
      .after_taking_back(motion)
      .is_ahead(track.range.after_jump(next).after_taking_back(motion), size)
  }
}

proof fn ranges_stay_ahead(jumped: Memory, steady: Memory, epoch: Epoch, size: Int) {
  spec later = moved(epoch, size)

  require steady.accepts(epoch), jumped.accepts(later)
  require are_ahead(jumped.jumped_tracks(later), steady.jumped_tracks(epoch), size)
  require jumped.wander(later) == steady.wander(epoch)
  require jumped.shared_error(later)?.reference == steady.shared_error(epoch)?.reference

  claim if starts_no_range(steady.tracks_at(epoch)) {
    jumped.ranges_bits(later) == steady.ranges_bits(epoch)
  }

  claim are_ahead(
    record.unexpired(jumped.followed_tracks(later)),
    record.unexpired(steady.followed_tracks(epoch)),
    size,
  )

  (ahead, behind) = (jumped.jumped_tracks(later), steady.jumped_tracks(epoch))
  (wander, reference) = (steady.wander(epoch), steady.shared_error(epoch)?.reference)
  each_track_stays_ahead(ahead, behind, epoch, size, wander, reference)
  expiring_stays_ahead(jumped.followed_tracks(later), steady.followed_tracks(epoch), size)
}

proof fn each_track_stays_ahead(
  jumped: [Track],
  steady: [Track],
  epoch: Epoch,
  size: Int,
  wander: Wander,
  reference: Size?,
) {
  spec later = moved(epoch, size).observations

  require are_ahead(jumped, steady, size)
  require every track in steady {
    track.fits(observation_of(epoch.observations, track.satellite))
  }

  require if reference is some(at) { at < steady.size and not steady[at].range.is_empty() }

  claim if starts_no_range(steady) {
    record.range_parts(jumped, later, wander, reference)
      == record.range_parts(steady, epoch.observations, wander, reference)
  }

  claim are_ahead(
    record.followed(jumped, later, wander, reference),
    record.followed(steady, epoch.observations, wander, reference),
    size,
  )

  observations_move(epoch, size)
  prove every at, track in steady {
    is_coded_alike(
      jumped[at],
      track,
      size,
      observation_of(epoch.observations, track.satellite),
      wander,
      reference == at,
    )
  } by {
    track_stays_ahead(
      jumped[at],
      track,
      size,
      observation_of(epoch.observations, track.satellite),
      wander,
      reference == at,
    )
  }
}

spec fn is_coded_alike(
  jumped: Track,
  steady: Track,
  size: Int,
  seen: Observation?,
  wander: Wander,
  is_reference: Bool,
) -> Bool {
  later = seen.map(it => moved_ranges(it, size))
  is_track_ahead(
    record.track_after(jumped, later, wander, is_reference),
    record.track_after(steady, seen, wander, is_reference),
    size,
  )
    and (not starts_no_range([steady])
      or record.track_bits(jumped, later, wander, is_reference)
        == record.track_bits(steady, seen, wander, is_reference))
}

proof fn track_stays_ahead(
  jumped: Track,
  steady: Track,
  size: Int,
  seen: Observation?,
  wander: Wander,
  is_reference: Bool,
) {
  require is_track_ahead(jumped, steady, size), steady.fits(seen)
  require not is_reference or not steady.range.is_empty()
  claim is_coded_alike(jumped, steady, size, seen, wander, is_reference)

  predictor.stays_ahead(jumped.range, steady.range, size, seen?.range() else 0, wander)
}

proof fn expiring_stays_ahead(jumped: [Track], steady: [Track], size: Int) {
  require are_ahead(jumped, steady, size)
  claim are_ahead(record.unexpired(jumped), record.unexpired(steady), size)

  if steady.size > 0 {
    expiring_stays_ahead(jumped[..steady.size - 1], steady[..steady.size - 1], size)
  }
}
