// Which changes an epoch makes to the roster, what their bits are, and what they do to the tracks.
part of roster

pub spec fn observations_rise(observations: [Observation]) -> Bool {
  claim if result { observations.size <= 65_536 } by {
    pigeonhole_in_range(observations, it => it.satellite, 0, 65_536)
  }

  every j in 0..observations.size {
    every i in 0..j { observations[i].satellite < observations[j].satellite }
  }
}

pub spec fn tracks_rise(tracks: [Track]) -> Bool {
  claim if result { tracks.size <= 65_536 } by {
    pigeonhole_in_range(tracks, it => it.satellite, 0, 65_536)
  }

  every j in 0..tracks.size {
    every i in 0..j { tracks[i].satellite < tracks[j].satellite }
  }
}

pub spec fn changes_rise(changes: [Change]) -> Bool {
  claim if result { changes.size <= 65_536 } by {
    pigeonhole_in_range(changes, it => it.satellite, 0, 65_536)
  }

  every j in 0..changes.size {
    every i in 0..j { changes[i].satellite < changes[j].satellite }
  }
}

pub spec fn observation_of(observations: [Observation], satellite: u16) -> Observation? {
  observations.first_where(observation => observation.satellite == satellite)
}

spec fn has_track(tracks: [Track], satellite: u16) -> Bool {
  tracks.any(track => track.satellite == satellite)
}

// A satellite that has no track is as good as one that's absent and has no history.
pub spec fn track_of(tracks: [Track], satellite: u16) -> Track {
  tracks.first_where(track => track.satellite == satellite)
    else Track { satellite, signals: :absent }
}

pub spec fn signals_in(observations: [Observation], satellite: u16) -> Signals {
  if observation_of(observations, satellite) is some(seen) { signals_of(seen) } else { :absent }
}

pub spec fn signals_after(tracks: [Track], changes: [Change], satellite: u16) -> Signals {
  changes.first_where(change => change.satellite == satellite)?.signals
    else track_of(tracks, satellite).signals
}

// Whether the satellite's track has its new signals, and is otherwise as it was.
pub spec fn is_changed(satellite: u16, before: [Track], changes: [Change], after: [Track]) -> Bool {
  track_of(after, satellite)
      == Track { ..track_of(before, satellite), signals: signals_after(before, changes, satellite) }
    and has_track(after, satellite)
      == (has_track(before, satellite) or changes.any(change => change.satellite == satellite))
}

// Whether the tracks that aren't absent are just the observations' satellites, with their signals.
pub spec fn matches(tracks: [Track], observations: [Observation]) -> Bool {
  tracks_rise(tracks) and observations_rise(observations) and every satellite: u16 {
    track_of(tracks, satellite).signals == signals_in(observations, satellite)
  }
}

// How many of the tracks before this one aren't absent.
pub spec fn listed_before(tracks: [Track], at: Int) -> Int {
  require at <= tracks.size
  claim 0 <= result <= max(at, 0)
  claim if result == at {
    every i in 0..at { tracks[i].signals is not :absent }
  }

  if at <= 0 {
    0
  } else {
    listed_before(tracks, at - 1) + Int(tracks[at - 1].signals is not :absent)
  }
}

// The same as `matches`, in the form that a loop needs when it takes the observations in turn.
pub spec fn lines_up(tracks: [Track], observations: [Observation]) -> Bool {
  listed_before(tracks, tracks.size) == observations.size and every at, track in tracks {
    seen = observation_of(observations, track.satellite)
    track.fits(seen) and (seen is none or seen == observations.get(listed_before(tracks, at)))
  }
}

pub spec fn Track.fits(self, seen: Observation?) -> Bool {
  observation = seen else return @signals is :absent
  @satellite == observation.satellite and @signals == signals_of(observation)
}

// Whether the tracks differ only in their predictors.
pub spec fn is_same_roster(tracks: [Track], others: [Track]) -> Bool {
  tracks.size == others.size and every at, track in tracks {
    track.satellite == others[at].satellite and track.signals == others[at].signals
  }
}

pub spec fn changes_for(tracks: [Track], observations: [Observation]) -> [Change] {
  changes_below(tracks, observations, 65_536)
}

// The satellites below `end` whose signals aren't what they were.
pub spec fn changes_below(tracks: [Track], observations: [Observation], end: Int) -> [Change] {
  opaque

  require 0 <= end <= 65_536
  claim are_changes_below(end, tracks, observations, result)

  if end == 0 { return [] }
  earlier = changes_below(tracks, observations, end - 1)
  satellite = u16(end - 1)
  signals = signals_in(observations, satellite)
  if signals == track_of(tracks, satellite).signals { return earlier }
  earlier + [Change { satellite, signals }]
}

pub spec fn applied(tracks: [Track], changes: [Change]) -> [Track] {
  require tracks_rise(tracks), changes_rise(changes)
  claim tracks_rise(result)
  claim every satellite: u16 { is_changed(satellite, tracks, changes, result) }

  last = changes.last() else return tracks
  with_change(applied(tracks, changes[..changes.size - 1]), last)
}

pub spec fn with_change(tracks: [Track], change: Change) -> [Track] {
  opaque

  require tracks_rise(tracks)
  claim tracks_rise(result)
  claim every satellite: u16 { is_changed(satellite, tracks, [change], result) }

  at = tracks.find_where(track => track.satellite >= change.satellite) else tracks.size
  changed = Track { ..track_of(tracks, change.satellite), signals: change.signals }
  tracks[..at] + [changed] + tracks[at + Int(has_track(tracks, change.satellite))..]
}

spec fn lowest_after(changes: [Change], done: Int) -> Int {
  if 0 < done <= changes.size { changes[done - 1].satellite + 1 } else { 0 }
}

spec fn change_bits(change: Change, lowest: Int) -> List<Bool> {
  claim result.size <= 51

  skipped = u16.wrap(change.satellite - lowest)
  bits.fixed(1, 1) + bits.rice(skipped, 4) + bits.fixed(u64(Int(change.signals)), 3)
}

spec fn change_parts(changes: [Change]) -> [List<Bool>] {
  range_list(0, changes.size).map(at => change_bits(changes[at], lowest_after(changes, at)))
}

pub spec fn bits_for(changes: [Change]) -> [Bool] {
  claim result.size <= 51 * changes.size + 1 by {
    bits.joined_size(change_parts(changes), changes.size, 51)
  }

  bits.joined(change_parts(changes), changes.size) + bits.fixed(0, 1)
}
