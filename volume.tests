// Tapes that this package wouldn't write, with good checksums on bad contents.
import crc
import ./tape { BlockCount, Partition }
import ./tests/helpers { blocks_of }
import ./tests/samples { version1_tape }

// Returns the version 1 tape with one byte changed and its block's checksum mended.
fn forged(partition: Partition, at: BlockCount, byte: Int, value: u8) -> Tape {
  var original = version1_tape(), tape = version1_tape()
  for number in at..original.end(partition) {
    original.wind_past(partition, number)
    var block = copy original.block(partition, number)
    if number == at and byte < block.size {
      block[byte] = value
      block.store_le32(0, crc.crc32(u32(at), block[4..]))
    }

    tape.write(partition, number, block)
  }

  tape
}

fn newest_start() -> BlockCount {
  var tape = version1_tape()
  mount(edit tape).latest.start
}

// Uses all that's on a tape. Any call may fail, but none may panic or go on forever.
fn explore(edit tape: Tape) {
  before = blocks_of(tape, :data)
  var volume = mount(edit tape) catch _ { return }
  _ = chain.history(edit tape, volume.latest) catch _ {}
  for path in ["/about", "/lines/øst/1"] {
    _ = volume.files.read(edit tape, path) catch _ {}
    _ = volume.write_at(edit tape, path, 3, "x") catch _ {}
  }

  _ = volume.close(edit tape, Moment.epoch()) catch _ {}
  expect blocks_of(tape, :data).starts_with(before)
}

test "no forged byte in an index makes a call panic or overwrite the data partition" {
  front_blocks = version1_tape().end(:index)
  for byte in 4..128 {
    for value in [u8(0), 1, 0x7f, 0xff] {
      for at in 0..front_blocks {
        var tape = forged(:index, at, byte, value)
        explore(edit tape)
      }

      for at in newest_start()..version1_tape().end(:data) {
        var tape = forged(:data, at, byte, value)
        tape.damage(:index, 0, 0)
        explore(edit tape)
      }
    }
  }
}

test "an index of a later version is refused, and not passed over" {
  var tape = forged(:data, newest_start(), 13, each(2, 3))
  tape.damage(:index, 0, 0)
  expect mount(edit tape) fails :unreadable_index(newest_start())
}

test "a chain that leads in a circle is refused" {
  var tape = forged(:data, newest_start(), 13 + 24, u8(newest_start()))
  tape.damage(:index, 0, 0)
  latest = mount(edit tape).latest
  expect chain.history(edit tape, latest) fails :unreadable_index(newest_start())
}

// Returns a tape whose only index is this one, after some blocks of contents.
fn tape_with(header: Header, tree: Tree) -> Tape {
  var tape = Tape.new("T1", Geometry { block_size: 128, index_blocks: 4, data_blocks: 100 })
  for at in 0..10 {
    tape.write(:data, at, blocks.seal(:contents, at, 0, "x".repeat(115)))
  }

  _ = append_index(edit tape, header, tree)
  tape
}

fn numbered(number: Size) -> Header {
  Header {
    generation: Generation { number, time: Moment.epoch() },
    previous: none,
    block_size: 128,
  }
}

test "a generation that the tape is too short to have reached is refused" {
  var tape = tape_with(numbered(each(0, 12, 1 << 56)), Tree.new())
  expect mount(edit tape) fails :unreadable_index(10)
}

test "an earlier index's block size is checked too" {
  var tape = tape_with(Header { ..numbered(1), block_size: 256 }, Tree.new())
  newest = append_index(edit tape, Header { ..numbered(2), previous: 10 }, Tree.new())
  expect chain.find(edit tape, newest, 1) fails :wrong_block_size(256, 128)
  expect chain.history(edit tape, newest) fails :wrong_block_size(256, 128)
}

test "pinned files that could never fit at the front aren't read into memory" {
  var tree = Tree.new()
  tree.apply(tree.plan("/large", :put(Span { address: 0, size: 1150 })))
  tree.apply(tree.plan("/large", :set_pinned(true)))
  var tape = tape_with(numbered(1), tree)
  expect mount(edit tape) fails :no_room(:index)

  // It's refused when it's closed too, since a close might have to write the front again.
  latest = front.survey(edit tape).latest
  front.write(edit tape, latest, FrontCopies.of([]))
  expect mount(edit tape) fails :no_room(:index)
}
