// Finds indexes in the data partition, where each one links to the one before it.
import ./blocks
import ./index { Index }
import ./problem { Problem }
import ./tape { BlockCount, Tape }

// A complete index, and the block of the data partition at which it starts.
pub data Stored { start: BlockCount, bytes: List<u8> }

// Returns the last complete index that starts in from..to. It winds back only as far as that one.
pub fn newest_within(edit tape: Tape, from: BlockCount, to: BlockCount) -> Stored? {
  for start in reverse from..to {
    if blocks.read_record(edit tape, :data, start, :index) is some(bytes) {
      return Stored { start, bytes }
    }
  }

  none
}

// An index with good checksums was committed, so it's a failure if it can't be understood. To go on
// to an older one would hide files.
pub fn Stored.decode(self, payload_size: blocks.PayloadSize) -> Index fails Problem {
  index.decode(@bytes, @start * payload_size) catch _ { fail :unreadable_index(@start) }
}
