// Makes a blank cartridge into a tape with no files.
part of volume

// Writes a guide to the format and an empty index, and mounts the tape. It has to be blank, apart
// from what an interrupted format has left, which stays where it is.
pub fn format(edit tape: Tape, now: Moment) -> Volume fails Problem {
  claim chain.keeps_indexes(tape, old tape)
  claim if front.is_consistent(old tape) { front.is_consistent(tape) }
  claim if succeeds { result.is_on(tape) and front.is_closed(tape) }
  claim if succeeds { front.is_written_with(tape, tape.geometry.block_size) }
  claim if fails :no_room(_) { tape.is_same_as(old tape) }
  claim if front.is_unformatted(old tape) {
    (succeeds or fails :interrupted or fails :no_room(_))
      and (front.has_any_index(tape) or front.is_unformatted(tape))
  } else {
    fails :not_blank and tape.is_same_as(old tape)
  }

  blank.check(edit tape)
  tree = Tree.new()
  room.check(tape.geometry, blank.guide_end(tape), tree.usage)
  chain.append(edit tape, :guide, blank.guide)
  prove front.is_unformatted(tape) and front.is_consistent(tape)
  generation = Generation { number: 1, time: now }
  header = Header { generation, previous: none, block_size: tape.geometry.block_size }
  latest = append_index(edit tape, header, tree)
  files = Files { committed: generation, tree, store: Store.new(tape, FrontCopies.of([])) }
  var volume = Volume { files, latest, mounted_end: tape.end(:data) }
  prove volume.is_on(tape)
  volume.reconcile(edit tape)
  volume
}
