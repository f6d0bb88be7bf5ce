// The invariants and lemmas of the roster's loops.
part of roster

// Whether the first `at` tracks and `next` observations are those of the satellites below `lowest`,
// and the changes are right for all of those satellites.
spec fn is_merged_below(
  lowest: Int,
  tracks: [Track],
  at: Int,
  observations: [Observation],
  next: Int,
  changes: [Change],
) -> Bool {
  0 <= next <= observations.size
    and (every i, track in tracks { (track.satellite < lowest) == (i < at) })
    and (every i, seen in observations { (seen.satellite < lowest) == (i < next) })
    and are_changes_below(lowest, tracks, observations, changes)
}

spec fn are_changes_below(
  end: Int,
  tracks: [Track],
  observations: [Observation],
  changes: [Change],
) -> Bool {
  changes_rise(changes)
    and (every change in changes {
      change.satellite < end and change.signals != track_of(tracks, change.satellite).signals
    })
    and every satellite: u16 {
      satellite >= end
        or signals_after(tracks, changes, satellite) == signals_in(observations, satellite)
    }
}

proof fn same_changes(tracks: [Track], observations: [Observation], a: [Change], b: [Change]) {
  require are_changes_below(65_536, tracks, observations, a)
  require are_changes_below(65_536, tracks, observations, b)
  claim a == b

  prove every change in a { signals_after(tracks, a, change.satellite) == change.signals }
  prove every change in b { signals_after(tracks, b, change.satellite) == change.signals }

  prove every change in b { a.has(change) }
}

spec fn is_partly_applied(before: [Track], changes: [Change], done: Int, tracks: [Track]) -> Bool {
  0 <= done <= changes.size
    and before.size <= tracks.size <= before.size + done
    and (every i, track in before { tracks[i].satellite == track.satellite })
    and (every i in before.size..tracks.size { tracks[i].satellite <= changes[done - 1].satellite })
    and tracks.all_distinct(track => track.satellite)
    and every satellite: u16 { is_changed(satellite, before, changes[..done], tracks) }
}

proof fn sorting_keeps_tracks(unsorted: [Track], sorted: [Track]) {
  require is_permutation(sorted, unsorted), unsorted.all_distinct(track => track.satellite)
  claim sorted.all_distinct(track => track.satellite)
  claim every satellite: u16 { track_of(sorted, satellite) == track_of(unsorted, satellite) }
}

proof fn same_tracks(a: [Track], b: [Track]) {
  require tracks_rise(a), tracks_rise(b)
  require every satellite: u16 {
    has_track(a, satellite) == has_track(b, satellite)
      and track_of(a, satellite) == track_of(b, satellite)
  }

  claim a == b

  prove every track in a {
    has_track(b, track.satellite) and track_of(b, track.satellite) == track
  }

  prove every track in b {
    has_track(a, track.satellite) and track_of(a, track.satellite) == track
  }

  same_members_sorted(a, b, (x, y) => x.satellite < y.satellite)
}

proof fn listed_come_first(tracks: [Track], observations: [Observation], at: Int) {
  require matches(tracks, observations), 0 <= at <= tracks.size
  claim listed_before(tracks, at) <= observations.size
  claim every i, seen in observations {
    (i < listed_before(tracks, at)) == (at == tracks.size or seen.satellite < tracks[at].satellite)
  }

  prove every seen in observations { track_of(tracks, seen.satellite).signals is not :absent }

  if at > 0 {
    listed_come_first(tracks, observations, at - 1)
    prove tracks[at - 1].signals == signals_in(observations, tracks[at - 1].satellite)
  }
}

pub proof fn matching_lines_up(tracks: [Track], observations: [Observation]) {
  require matches(tracks, observations)
  claim lines_up(tracks, observations)

  prove listed_before(tracks, tracks.size) == observations.size by {
    listed_come_first(tracks, observations, tracks.size)
  }

  prove every at, track in tracks {
    track.signals is :absent
      or observation_of(observations, track.satellite)
        == observations.get(listed_before(tracks, at))
  } by {
    listed_come_first(tracks, observations, at)
  }
}

pub proof fn same_roster_lines_up(tracks: [Track], before: [Track], observations: [Observation]) {
  require is_same_roster(tracks, before), lines_up(before, observations)
  claim lines_up(tracks, observations)
}

pub proof fn same_roster_has_same_signals(tracks: [Track], before: [Track]) {
  require is_same_roster(tracks, before), tracks_rise(before)
  claim tracks_rise(tracks)
  claim every satellite: u16 {
    track_of(tracks, satellite).signals == track_of(before, satellite).signals
  }
}
