// What can still be read on a decayed tape has to stay readable.
import tapefs { Tape }
import ./helpers { cartridge, day }
import ./samples { places_of }

const all_a: List<u8> = List.filled(729, u8('A'))

// Index 2 has 729 A's in /p, which is pinned. Index 3 has an "x" at offset 500, so the front has
// the A's in two copies.
fn overwritten() -> Tape {
  var tape = cartridge()
  var volume = tapefs.format(edit tape, day(1))
  volume.write(edit tape, "/p", all_a)
  volume.pin("/p")
  volume.close(edit tape, day(2))
  volume.write_at(edit tape, "/p", 500, "x")
  volume.close(edit tape, day(3))
  tape
}

// Damages the nth block of contents.
fn damage_contents(edit tape: Tape, n: Int) { tape.damage(:data, places_of(tape, 'D')[n], 14) }

fn read_in(edit tape: Tape, generation: Int, path: Str) -> List<u8> {
  files = tapefs.browse(edit tape, generation)
  files.read(edit tape, path)
}

test "one read takes some bytes from the front, and others from the data partition" {
  var tape = overwritten()
  damage_contents(edit tape, 0)
  tape.reload()
  expect read_in(edit tape, 2, "/p") == all_a
}
