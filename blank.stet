// What a format and a copy both begin with: they check that the cartridge is blank enough, and then
// write the guide on it.
import ./blocks
import ./chain
import ./front
import ./problem { Problem }
import ./tape { Tape }

pub const guide: [u8] = embed "FORMAT.txt"

// Fails unless the tape has no more than an interrupted format or copy can leave before an index.
pub fn check(edit tape: Tape) fails Problem {
  claim tape.is_same_as(old tape)
  claim if front.is_unformatted(old tape) { succeeds } else { fails :not_blank }

  // The front is written last, so a tape that has any of one was formatted, whatever has decayed.
  end = tape.end(:data)
  if tape.end(:index) > 0 or chain.newest_within(edit tape, 0, end) is not none { fail :not_blank }
}

// Returns where the data partition would end once the guide was appended.
pub fn guide_end(tape: Tape) -> Size {
  tape.end(:data) + blocks.blocks_for(guide.size, tape.geometry)
}
