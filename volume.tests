// Tapes that this package wouldn't write, with good checksums on bad contents.
import crc
import random
import ./copying
import ./tape { BlockCount, Partition }

const sample: [u8] = embed "tests/version1.tape"

// Returns the sample with one byte changed and its block's checksum mended.
fn forged(partition: Partition, at: BlockCount, byte: Int, value: u8) -> Tape {
  var original = Tape.from_image(sample), tape = Tape.from_image(sample)
  for number in at..original.end(partition) {
    original.wind_past(partition, number)
    var block = copy original.block(partition, number)
    if number == at and byte < block.size {
      block[byte] = value
      block.store_le32(0, crc.crc32(u32(at), block[4..]))
    }

    tape.write(partition, number, block)
  }

  tape
}

fn newest_start() -> BlockCount {
  var tape = Tape.from_image(sample)
  mount(edit tape).latest.start
}

// Uses all that's on a tape. Any call may fail, but none may panic or go on forever.
fn explore(edit tape: Tape) {
  before = data_of(tape)
  var volume = mount(edit tape) catch _ { return }
  _ = chain.history(edit tape, volume.latest) catch _ {}
  for path in ["/about", "/lines/øst/1"] {
    _ = volume.files.read(edit tape, path) catch _ {}
    _ = volume.write_at(edit tape, path, 3, "x") catch _ {}
  }

  _ = volume.close(edit tape, Moment.epoch()) catch _ {}
  expect data_of(tape).starts_with(before)
}

fn data_of(take tape: Tape) -> List<List<u8>> {
  List.filled_by(tape.end(:data), at => {
    tape.wind_past(:data, at)
    copy tape.block(:data, at)
  })
}

test "no forged byte in an index makes a call panic or overwrite the data partition" {
  front_blocks = Tape.from_image(sample).end(:index)
  for byte in 4..128 {
    for value in [u8(0), 1, 0x7f, 0xff] {
      for at in 0..front_blocks {
        var tape = forged(:index, at, byte, value)
        explore(edit tape)
      }

      for at in newest_start()..Tape.from_image(sample).end(:data) {
        var tape = forged(:data, at, byte, value)
        tape.damage(:index, 0, 0)
        explore(edit tape)
      }
    }
  }
}

test "an index of a later version is refused, and not passed over" {
  var tape = forged(:data, newest_start(), 13, each(2, 3))
  tape.damage(:index, 0, 0)
  expect mount(edit tape) fails :unreadable_index(newest_start())
}

test "a chain that leads in a circle is refused" {
  var tape = forged(:data, newest_start(), 13 + 24, u8(newest_start()))
  tape.damage(:index, 0, 0)
  latest = mount(edit tape).latest
  expect chain.history(edit tape, latest) fails :unreadable_index(newest_start())
}

// Returns a tape whose only index is this one, after some blocks of contents.
fn tape_with(header: Header, tree: Tree) -> Tape {
  var tape = Tape.new("T1", Geometry { block_size: 128, index_blocks: 4, data_blocks: 100 })
  for at in 0..10 {
    tape.write(:data, at, blocks.seal(:contents, at, 0, "x".repeat(115)))
  }

  _ = append_index(edit tape, header, tree)
  tape
}

fn numbered(number: Size) -> Header {
  Header {
    generation: Generation { number, time: Moment.epoch() },
    previous: none,
    block_size: 128,
  }
}

test "a generation that the tape is too short to have reached is refused" {
  var tape = tape_with(numbered(each(0, 12, 1 << 56)), Tree.new())
  expect mount(edit tape) fails :unreadable_index(10)
}

test "an earlier index's block size is checked too" {
  var tape = tape_with(Header { ..numbered(1), block_size: 256 }, Tree.new())
  newest = append_index(edit tape, Header { ..numbered(2), previous: 10 }, Tree.new())
  expect chain.find(edit tape, newest, 1) fails :wrong_block_size(256, 128)
  expect chain.history(edit tape, newest) fails :wrong_block_size(256, 128)
}

test "pinned files that could never fit at the front aren't read into memory" {
  var tree = Tree.new()
  tree.apply(tree.plan("/large", :put(Span { address: 0, size: 1150 })))
  tree.apply(tree.plan("/large", :set_pinned(true)))
  var tape = tape_with(numbered(1), tree)
  expect mount(edit tape) fails :no_room(:index)

  // It's refused when it's closed too, since a close might have to write the front again.
  latest = front.survey(edit tape).latest
  front.write(edit tape, latest, Copies.of([]))
  expect mount(edit tape) fails :no_room(:index)
}

// Returns a tape with little room at the front, where index 2 has an /a that grew in turn with /b.
// Since then, /a has been removed or cut short, and another file may have some of its bytes.
fn logged(edit rng: random.Rng) -> (Tape, Volume) {
  var tape = Tape.new("T1", Geometry { block_size: 64, index_blocks: 40, data_blocks: 1000 })
  var volume = format(edit tape, Moment.epoch())
  for path in ["/a", "/b"] { volume.write(edit tape, path, "") }
  shortest = 1 + rng.below(60)
  spread = if rng.below(2) == 0 { 1 } else { 60 }
  for _ in 0..rng.below(16) {
    volume.append(edit tape, "/a", "a".repeat(shortest + rng.below(spread)))
    volume.write(edit tape, "/b", "b".repeat(rng.below(4)))
  }

  volume.commit(edit tape, Moment.epoch())
  size = volume.files.tree.file("/a").extents.size
  for _ in 0..rng.below(8) {
    volume.write_at(edit tape, "/a", rng.below(size + 1), "c".repeat(rng.below(200)))
  }

  volume.truncate("/a", rng.below(size + 1))
  match rng.below(3) {
    0 => volume.remove("/a")
    1 => volume.rename("/a", "/c")
    else => if rng.below(2) == 0 { volume.pin("/a") }
  }

  // A copy leaves out unused bytes, so that a file's extents can touch.
  if rng.below(3) == 0 {
    volume.commit(edit tape, Moment.epoch())
    var next = Tape.new("T2", Geometry { ..tape.geometry, data_blocks: 1000 })
    _ = copying.copy_tape(edit tape, edit next)
    tape = next
    volume = mount(edit tape)
  }

  usage = volume.files.tree.usage
  spare = room.spare_at_front(tape.geometry, 32 + usage.listing, usage)
  wanted = rng.below(300) + if usage.copies > 0 { size + 32 - usage.copies } else { 0 }
  if spare - wanted > 17 and wanted >= 0 { volume.make_folder("x".repeat(spare - wanted - 17)) }
  (tape, volume)
}

fn addresses_of(spans: [Span]) -> List<Int> {
  spans.flat_map(span => List.filled_by(span.size, i => span.address + i))
}

// Works out, byte by byte, where the data partition would end if /a were restored by writing some
// first part of it again. It's none if no such way fits at the front.
fn least_end(edit tape: Tape, volume: Volume) -> Int? {
  source = browse(edit tape, 2).tree.file("/a").extents
  addresses = addresses_of(source.within(0, source.size))
  taken = Set.of(addresses_of(volume.files.tree.spans_beside("/a")))
  emptied = volume.files.tree.plan("/a", :put(Span { address: 0, size: 0 })).usage
  is_pinned = volume.files.find("/a")?.kind is some(:file(info)) and info.is_pinned

  var ends = List<Int>()
  for first in 0..=addresses.size {
    var next: Int = volume.files.store.next_address(), last = -2, count = 0
    for offset, old_address in addresses {
      is_rewritten = offset < first or taken.has(old_address)
      address = if is_rewritten { next } else { old_address }
      next += Int(is_rewritten)
      count += Int(address != last + 1)
      last = address
    }

    index_size = 32 + emptied.listing + 16 * count
    copies = emptied.copies + if is_pinned { 16 * count + addresses.size } else { 0 }
    if 24 + index_size + copies <= 40 * 51 {
      ends.push(next.ceil_div(51) + index_size.ceil_div(51))
    }
  }

  ends.min()
}

test "a restore takes no more blocks than writing any first part again would" (seed: u32) {
  var rng = random.new(seed)
  var (tape, volume) = logged(edit rng)
  least = least_end(edit tape, volume) else return
  volume.restore(edit tape, 2, "/a", "/a")
  volume.close(edit tape, Moment.epoch())
  expect tape.end(:data) <= least
}
