import tapefs { FileInfo, Tape }
import ./helpers { blank_tape, day, payload, remount, soundings }

// Returns a closed tape with a pinned file after a long one, and the block that holds the pinned
// one.
fn pinned_tape() -> (Tape, Int) {
  var tape = blank_tape()
  var volume = tapefs.format(edit tape, day(1))
  volume.write(edit tape, "/line", soundings(500 * payload))
  block = tape.end(:data)
  volume.write(edit tape, "/about", "North Sound, 2026")
  volume.pin("/about")
  volume.close(edit tape, day(2))
  (tape, block)
}

fn expect_read_from_front(edit tape: Tape, path: Str, expected: [u8]) {
  files = remount(edit tape).files
  expect files.read(edit tape, path) == expected
  expect files.read_at(edit tape, path, 1, 2) == expected[1..3]
  expect files.find(path)?.kind == :file(FileInfo { size: expected.size, is_pinned: true })
  expect tape.winding == tape.end(:index)
}

test "a pinned file stays at the front as it's changed, and earlier indexes keep their own" {
  var tape = pinned_tape().0
  expect_read_from_front(edit tape, "/about", "North Sound, 2026")

  var volume = tapefs.mount(edit tape)
  volume.write_at(edit tape, "/about", 0, "South")
  volume.rename("/about", "/readme")
  expect volume.files.read(edit tape, "/readme") == "South Sound, 2026".bytes
  volume.close(edit tape, day(3))
  expect_read_from_front(edit tape, "/readme", "South Sound, 2026")

  volume.write(edit tape, "/readme", "withdrawn")
  volume.close(edit tape, day(4))
  expect_read_from_front(edit tape, "/readme", "withdrawn")
  expect tapefs.browse(edit tape, 2).read(edit tape, "/about") == "North Sound, 2026".bytes
}

test "pinned files are put back after the front is destroyed" {
  var tape = pinned_tape().0
  tape.write(:index, 0, [])
  _ = tapefs.mount(edit tape)
  expect_read_from_front(edit tape, "/about", "North Sound, 2026")
}

test "the front's copy outlives damage to the original, through a recovery" {
  (pinned, block) = pinned_tape()
  var tape = pinned
  tape.damage(:data, block, 14)
  var volume = tapefs.mount(edit tape)
  volume.make_folder("/tides")
  volume.commit(edit tape, day(3))
  expect tapefs.mount(edit tape).recovery is not none
  expect_read_from_front(edit tape, "/about", "North Sound, 2026")
}

test "a pinned file with no good copy fails its own reads, and doesn't stop a mount" {
  (pinned, block) = pinned_tape()
  var tape = pinned
  tape.damage(:data, block, 14)
  tape.damage(:index, 0, 14)
  files = tapefs.mount(edit tape).files
  expect files.read(edit tape, "/about") fails :damaged(block)
  expect files.read(edit tape, "/line") == soundings(500 * payload)
}

test "pinned files can fill the index partition, but not overflow it" {
  var tape = blank_tape(index_blocks: 10)
  var volume = tapefs.format(edit tape, day(1))
  fits = 10 * payload - 24 - (32 + 8 + 18 + 16) - 16
  volume.write(edit tape, "/a", soundings(fits + 1))
  expect volume.pin("/a") fails :no_room(:index)
  volume.truncate("/a", fits)
  volume.pin("/a")
  expect volume.write(edit tape, "/a", soundings(fits + 1)) fails :no_room(:index)
  expect volume.make_folder("/b") fails :no_room(:index)
  volume.close(edit tape, day(2))
  expect_read_from_front(edit tape, "/a", soundings(fits))

  volume.unpin("/a")
  expect volume.append(edit tape, "/a", soundings(1000)) succeeds
}

test "closing collects many pinned files on its way back" {
  var tape = blank_tape(index_blocks: 200)
  var volume = tapefs.format(edit tape, day(1))
  for n in 0..100 {
    volume.write(edit tape, "/{n}", soundings(5, n))
    volume.pin("/{n}")
    if n % 10 == 9 { volume.write(edit tape, "/line", soundings(80 * payload)) }
  }

  volume.commit(edit tape, day(2))
  before = tape.winding
  volume.close(edit tape, day(2))
  way_back = 200 + tape.end(:data) + tape.end(:index)
  expect way_back <= tape.winding - before <= way_back + 100
}
