import tapefs { Recovery, Tape, Tear }
import ./helpers { blank_tape, blocks_of, cartridge, day, names, payload, remount, soundings }

fn closed_with_long_line() -> Tape {
  var tape = blank_tape()
  var volume = tapefs.format(edit tape, day(1))
  volume.write(edit tape, "/line", soundings(500 * payload))
  volume.close(edit tape, day(2))
  tape
}

// Expects a mount to find these names, with nothing to reconcile and no winding past the front.
fn expect_quick_mount(edit tape: Tape, expected: Str) {
  volume = remount(edit tape)
  expect names(volume.files) == expected and volume.recovery is none
  expect tape.winding == tape.end(:index)
}

test "a closed tape is mounted and listed from the front alone" {
  var tape = closed_with_long_line()
  expect_quick_mount(edit tape, "line")
  tape.reload()
  expect names(tapefs.browse(edit tape)) == "line" and tape.winding == 2
}

test "closing an unchanged volume only reads the front" {
  var tape = closed_with_long_line()
  var volume = tapefs.mount(edit tape)
  tape.reload()
  tape.interrupt_after(0, :untouched)  // Any write would fail.
  volume.close(edit tape, day(3))
  expect tape.winding == tape.end(:index)
}

test "a commit that never reached the front is found, and the front is mended" {
  var tape = closed_with_long_line()
  var volume = tapefs.mount(edit tape)
  volume.make_folder("/tides")
  volume.commit(edit tape, day(3))

  before = blocks_of(tape, :index)
  expect names(tapefs.browse(edit tape)) == "line tides" and blocks_of(tape, :index) == before
  expect tapefs.mount(edit tape).recovery == Recovery { abandoned_blocks: 0 }
  expect_quick_mount(edit tape, "line tides")
}

test "contents that were never committed are reported once, and left in place" {
  var tape = closed_with_long_line()
  var volume = tapefs.mount(edit tape)
  volume.write(edit tape, "/lost", soundings(7 * payload))
  before = blocks_of(tape, :data)
  expect tapefs.mount(edit tape).recovery == Recovery { abandoned_blocks: 7 }
  expect blocks_of(tape, :data) == before
  expect_quick_mount(edit tape, "line")
}

test "a close is all or nothing, wherever it's interrupted and however often recovery is" {
  var tape = closed_with_long_line()
  var volume = tapefs.mount(edit tape)
  volume.write(edit tape, "/tides", "high at noon")

  // It writes one block of contents, three of index and three at the front.
  writes = each(0..7)
  tear = each(Tear.untouched, :torn(0), :torn(14), :torn(64))
  tape.interrupt_after(writes, tear)
  expect volume.close(edit tape, day(3)) fails :interrupted
  for again in 0..2 {
    tape.interrupt_after(again, :torn(3))
    _ = tapefs.mount(edit tape) catch :interrupted { continue }
  }

  _ = remount(edit tape)
  is_committed = writes > 3 or (writes == 3 and tear == :torn(64))
  expect_quick_mount(edit tape, if is_committed { "line tides" } else { "line" })
}

test "a close that's interrupted at the front can be tried again" {
  var tape = closed_with_long_line()
  var volume = tapefs.mount(edit tape)
  volume.make_folder("/tides")
  volume.commit(edit tape, day(3))
  tape.interrupt_after(1, :torn(3))
  expect volume.close(edit tape, day(3)) fails :interrupted
  volume.close(edit tape, day(3))
  expect_quick_mount(edit tape, "line tides")
}

test "a close mends a front that another volume's close has torn" {
  var tape = closed_with_long_line()
  var first = tapefs.mount(edit tape)
  first.make_folder("/tides")
  first.commit(edit tape, day(3))
  var second = tapefs.mount(edit tape)
  tape.interrupt_after(0, :torn(3))
  expect first.close(edit tape, day(3)) fails :interrupted

  second.close(edit tape, day(3))
  expect_quick_mount(edit tape, "line tides")
}

test "a close mends a front that has decayed since the mount" {
  var tape = closed_with_long_line()
  var volume = tapefs.mount(edit tape)
  tape.damage(:index, each(0..2), 14)
  volume.close(edit tape, day(3))
  expect_quick_mount(edit tape, "line")
}

test "either copy of the newest index is enough" {
  var tape = closed_with_long_line()
  partition = each(tapefs.Partition.all)
  tape.damage(partition, tape.end(partition) - 1, 14)
  expect tapefs.mount(edit tape).files.read(edit tape, "/line") == soundings(500 * payload)
  expect_quick_mount(edit tape, "line")
}

test "a recovery that tears the front loses an index that survived only there" {
  var tape = cartridge()
  var volume = tapefs.format(edit tape, day(1))
  volume.write(edit tape, "/a", "hello")
  volume.close(edit tape, day(2))
  tape.damage(:data, 12, 14)
  volume.write(edit tape, "/b", "A".repeat(243))

  tape.reload()
  tear = each(Tear.torn(5), :untouched)
  tape.interrupt_after(0, tear)
  expect tapefs.mount(edit tape) fails :interrupted
  files = remount(edit tape).files
  if tear is :untouched {
    expect files.generation().number == 2 and names(files) == "a"
  } else {
    expect files.generation().number == 1 and names(files) == ""
  }
}

test "a front that speaks of destroyed blocks isn't believed" {
  var tape = closed_with_long_line()
  tape.write(:data, 300, [0])
  expect tapefs.mount(edit tape).files.generation().number == 1
}

test "a change is refused if its index wouldn't fit at the front" {
  var tape = blank_tape(index_blocks: 2)
  var volume = tapefs.format(edit tape, day(1))
  fits = 2 * payload - 24 - 32 - 8 - 17
  expect volume.make_folder("x".repeat(fits + 1)) fails :no_room(:index)
  volume.make_folder("x".repeat(fits))
  volume.close(edit tape, day(2))
  expect_quick_mount(edit tape, "x".repeat(fits))
}
