// A volume that was mounted while the newest index was damaged falls behind if another one brings
// that index back.
import tapefs { Tape, Volume }
import ./helpers { cartridge, day, names, remount, soundings }

// Returns a tape with /a in index 2, which is damaged, the volume that committed it, and one that
// was mounted afterward.
fn split_by_decay(was_closed: Bool) -> (Tape, Volume, Volume) {
  var tape = cartridge()
  var first = tapefs.format(edit tape, day(1))
  first.write(edit tape, "/a", "hello")
  first.commit(edit tape, day(2))
  if was_closed {
    first.close(edit tape, day(2))
    tape.damage(:index, 0, 14)
  }

  tape.damage(:data, tape.end(:data) - 1, 14)
  second = tapefs.mount(edit tape)
  expect second.files.generation().number == 1
  (tape, first, second)
}

fn expect_at_index_2(edit tape: Tape) {
  files = remount(edit tape).files
  expect files.generation().number == 2 and names(files) == "a"
  expect files.read(edit tape, "/a") == "hello".bytes
}

test "a volume that's behind can't replace the index that another has closed" {
  var (tape, first, second) = split_by_decay(was_closed: false)
  is_early = each(false, true)
  if is_early { second.write(edit tape, "/b", "x") }
  first.close(edit tape, day(3))

  closed = tape.to_image()
  expect second.write(edit tape, "/b", soundings(each(243, 1000))) fails :stale
  expect second.restore(edit tape, 2, "/a", "/b") fails :stale
  expect second.commit(edit tape, day(4)) fails :stale
  expect second.close(edit tape, day(4)) fails :stale
  expect tape.to_image() == closed
  expect_at_index_2(edit tape)
}

test "it's behind again if that front decays, and is then written just as before" {
  var (tape, first, second) = split_by_decay(was_closed: false)
  first.close(edit tape, day(3))
  tape.damage(:index, 0, 14)
  second.write(edit tape, "/b", "x")
  first.close(edit tape, day(3))
  expect second.close(edit tape, day(4)) fails :stale
  expect_at_index_2(edit tape)
}

test "it's behind on a true copy too, if the index hasn't decayed there" {
  var tape = cartridge()
  var first = tapefs.format(edit tape, day(1))
  first.make_folder("/a")
  first.commit(edit tape, day(2))
  var saved = Tape.from_image(tape.to_image())
  tape.damage(:data, tape.end(:data) - 1, 14)
  var second = tapefs.mount(edit tape)
  expect second.close(edit saved, day(3)) fails :stale
}

test "a close brings its own index back, in place of an older one" {
  var (tape, first, second) = split_by_decay(was_closed: true)
  first.close(edit tape, day(3))
  expect second.close(edit tape, day(3)) fails :stale
  expect_at_index_2(edit tape)
}

test "the volume at the older index goes on if it writes first" {
  var (tape, first, second) = split_by_decay(was_closed: each(false, true))
  second.write(edit tape, "/b", soundings(1000))
  expect first.close(edit tape, day(3)) fails :stale
  second.close(edit tape, day(3))
  expect names(tapefs.mount(edit tape).files) == "b"
}

test "writes and commits on a sound tape wind only to its end, whoever else mounts it" {
  var tape = cartridge()
  var volume = tapefs.format(edit tape, day(1))

  // These blocks are never committed, so they follow the newest index as a damaged one would.
  volume.write(edit tape, "/dropped", soundings(each(0, 1000)))
  if each(false, true) { _ = tapefs.mount(edit tape) }
  volume = tapefs.mount(edit tape)

  for size in [1, 1000, 1000] {
    var other = tapefs.mount(edit tape)
    other.close(edit tape, day(2))
    tape.reload()
    volume.write(edit tape, "/a", soundings(size))
    expect tape.winding == if size == 1 { 0 } else { 8 + tape.end(:data) }
  }

  _ = tapefs.mount(edit tape)
  tape.reload()
  volume.commit(edit tape, day(2))
  expect tape.winding == 8 + tape.end(:data)
}
