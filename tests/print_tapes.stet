// Prints the images that test/read_by_the_guide.py reads, in hex, as the package writes them today.
import codec
import tapefs { Geometry, Tape }

const version1: [u8] = embed "version1.tape"

fn day(n: Int) -> Moment { Moment.from_seconds(n * 86_400) }

// After its index 1, it has four blocks of contents, index 2, two more, and indexes 3 and 4.
fn sample() -> Tape {
  var tape = Tape.new("HYD001", Geometry { block_size: 256, index_blocks: 8, data_blocks: 200 })
  var volume = tapefs.format(edit tape, day(1))
  volume.make_folder("/lines")
  volume.write(edit tape, "/lines/a", "A".repeat(729))
  volume.write(edit tape, "/about", "North Sound")
  volume.pin("/about")
  volume.commit(edit tape, day(2))
  volume.write_at(edit tape, "/lines/a", 243, "B".repeat(243))
  volume.write(edit tape, "/b", "hello")
  volume.commit(edit tape, day(3))
  volume.remove("/b")
  volume.close(edit tape, day(4))
  tape
}

fn print_copy(edit original: Tape) {
  var tape = Tape.new("HYD002", Geometry { block_size: 100, index_blocks: 8, data_blocks: 200 })
  _ = tapefs.copy_tape(edit original, edit tape)
  Console.print(codec.hex(tape.to_image()))
}

fn main() {
  var old_tape = Tape.from_image(version1)
  var volume = tapefs.mount(edit old_tape)
  volume.write(edit old_tape, "/new", "hello")
  volume.close(edit old_tape, day(4))
  Console.print(codec.hex(old_tape.to_image()))

  for is_cut_off in [false, true] {
    var tape = Tape.new("HYD001", Geometry { block_size: 256, index_blocks: 8, data_blocks: 200 })
    if is_cut_off {
      tape.interrupt_after(3, :torn(5))
      _ = tapefs.format(edit tape, day(1)) catch :interrupted {}
    }

    volume = tapefs.format(edit tape, day(1))
    volume.write(edit tape, "/big", "B".repeat(4860))
    volume.write(edit tape, "/a", "hello")
    volume.close(edit tape, day(2))
    Console.print(codec.hex(tape.to_image()))
  }

  var original = sample()
  print_copy(edit original)

  // The second and third blocks of A's, and index 3.
  for back in [8, 7, 2] { original.damage(:data, original.end(:data) - back, 14) }
  print_copy(edit original)
}
