// Finds indexes in the data partition, where each one links to the one before it.
import ./blocks
import ./index { Generation, Header, Index }
import ./problem { Problem }
import ./tape { BlockCount, Tape }

// A complete index, and the block of the data partition at which it starts.
pub data Stored { start: BlockCount, bytes: List<u8> }

// Returns the last complete index that starts in from..to. It winds back only as far as that one.
pub fn newest_within(edit tape: Tape, from: BlockCount, to: BlockCount) -> Stored? {
  claim tape.is_same_as(old tape)

  claim match result {
    some(found) => from <= found.start < to
      and is_index(tape, found.start)
      and has_no_index(tape, found.start + 1, to)
    none => has_no_index(tape, from, to)
  }

  for start in reverse from..to {
    invariant tape.is_same_as(old tape) and has_no_index(old tape, start, to)

    if blocks.read_record(edit tape, :data, start, :index) is some(bytes) {
      return Stored { start, bytes }
    }
  }

  none
}

pub spec fn is_index(tape: Tape, start: Int) -> Bool {
  blocks.is_complete(tape.blocks(:data), start, :index)
}

pub spec fn has_no_index(tape: Tape, from: Int, to: Int) -> Bool {
  every start in from..to { not is_index(tape, start) }
}

// Lists the complete indexes from `newest` back, oldest first.
pub fn history(edit tape: Tape, take newest: Stored) -> List<Generation> fails Problem {
  claim tape.is_same_as(old tape)

  var generations = List<Generation>(), stored = newest
  loop {
    decreases stored.start

    generations.push(stored.header().generation)
    stored = before(edit tape, stored) else break
  }

  generations.reverse()
  generations
}

// Follows the chain back from `newest` to the index with that number.
pub fn find(edit tape: Tape, take newest: Stored, number: Int) -> Stored fails Problem {
  claim tape.is_same_as(old tape)

  var stored = newest
  while stored.header().generation.number > number {
    decreases stored.start

    stored = before(edit tape, stored) else fail :no_generation(number)
  }

  if stored.header().generation.number != number { fail :no_generation(number) }
  stored
}

// If the index that this one links to is damaged, the search carries on back from there, so that
// one bad block doesn't hide all that came before it.
fn before(edit tape: Tape, stored: Stored) -> Stored? fails Problem {
  link = try stored.header().previous
  if link >= stored.start { fail :unreadable_index(stored.start) }
  newest_within(edit tape, 0, link + 1)
}

fn Stored.header(self) -> Header fails Problem {
  index.decode_header(@bytes) catch _ { fail :unreadable_index(@start) }
}

// An index with good checksums was committed, so it's a failure if it can't be understood. To go on
// to an older one would hide files.
pub fn Stored.decode(self, payload_size: blocks.PayloadSize) -> Index fails Problem {
  decoded = index.decode(@bytes, @start * payload_size) catch _ { fail :unreadable_index(@start) }

  // Each earlier index took a block. A wilder number could overflow at the next commit.
  if not (1 <= decoded.header.generation.number <= @start + 1) { fail :unreadable_index(@start) }
  decoded
}
