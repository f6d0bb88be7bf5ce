// Lemmas about the specification of a record.
part of record

proof fn is_ready_for_ranges(memory: Memory, epoch: Epoch) {
  require memory.accepts(epoch)
  claim roster.lines_up(memory.jumped_tracks(epoch), epoch.observations)
  claim explains(
    memory.wander(epoch),
    memory.shared_error(epoch)?.reference,
    memory.jumped_tracks(epoch),
    epoch.observations,
  )
  claim if memory.shared_error(epoch) is some(shared) {
    shared.is_possible(memory.tracks_at(epoch))
  }

  roster.matching_lines_up(memory.tracks_at(epoch), epoch.observations)
  roster.same_roster_lines_up(
    memory.jumped_tracks(epoch),
    memory.tracks_at(epoch),
    epoch.observations,
  )
  if memory.shared_error(epoch) is some(shared) {
    jump_leaves_vote(
      memory.tracks_at(epoch)[shared.reference],
      epoch.observations,
      clock.jump_of(shared),
    )
  }
}

proof fn jump_leaves_vote(track: Track, observations: [Observation], size: Int) {
  claim if clock.vote(track, observations) is some(error) {
    clock.vote(Track { ..track, range: track.range.after_jump(size) }, observations)
      == error -% size
  }
}
