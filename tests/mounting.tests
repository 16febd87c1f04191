import tapefs { Tape }
import ./helpers { blank_tape, blocks_of, cartridge, day, guide, guide_blocks, names }

test "a tape begins by saying how to read it" {
  var tape = blank_tape()
  _ = tapefs.format(edit tape, day(1))
  expect blocks_of(tape, :data)[..guide_blocks].flat_map(block => copy block[13..]) == guide
}

test "a format that's interrupted leaves an empty volume or none" {
  var tape = blank_tape()
  writes = each(0..guide_blocks + 3)
  tape.interrupt_after(writes, :torn(14))
  expect tapefs.format(edit tape, day(1)) fails :interrupted
  if writes > guide_blocks {
    expect names(tapefs.mount(edit tape).files) == ""
  } else {
    expect tapefs.mount(edit tape) fails :no_index
  }
}

test "a mount shows what was committed, and nothing later" {
  var tape = blank_tape()
  var volume = tapefs.format(edit tape, day(1))
  volume.make_folder("/lines")
  volume.make_folder("/tides")
  volume.commit(edit tape, day(2))
  volume.rename("/tides", "/lines/tides")
  expect volume.has_changes and names(volume.files) == "lines"

  files = tapefs.mount(edit tape).files
  expect names(files) == "lines tides"
  expect files.generation() == tapefs.Generation { number: 2, time: day(2) }
}

test "a commit with no changes writes nothing" {
  var tape = blank_tape()
  var volume = tapefs.format(edit tape, day(1))
  before = blocks_of(tape, :data)
  volume.commit(edit tape, day(2))
  expect blocks_of(tape, :data) == before
}

test "the newest index is the last one written, whatever the clock said" {
  var tape = blank_tape()
  var volume = tapefs.format(edit tape, day(9))
  volume.make_folder("/lines")
  volume.commit(edit tape, day(1))
  expect names(tapefs.mount(edit tape).files) == "lines"
}

test "a stray block stops a format only at the front, and only a formatted tape is mounted" {
  var tape = blank_tape()
  expect tapefs.mount(edit tape) fails :no_index
  partition = each(tapefs.Partition.all)
  tape.write(partition, 0, [1])
  expect tapefs.mount(edit tape) fails :no_index
  if partition is :index {
    expect tapefs.format(edit tape, day(1)) fails :not_blank
    expect tapefs.mount(edit tape) fails :no_index
  } else {
    expect tapefs.format(edit tape, day(1)) succeeds
    expect blocks_of(tape, :data)[0] == [1]
  }
}

test "a tape that's too small to format is left blank" {
  short = each(tapefs.Partition.all)
  var tape = if short is :data {
    blank_tape(data_blocks: guide_blocks)
  } else {
    blank_tape(index_blocks: 1)
  }

  expect tapefs.format(edit tape, day(1)) fails :no_room(short)
  expect tape.end(:data) == 0 and tape.end(:index) == 0
}

test "a torn index is passed over, and the next one is written after it" {
  var tape = blank_tape()
  var volume = tapefs.format(edit tape, day(1))
  volume.make_folder("/a folder whose name makes the index three blocks long, or so")
  tape.interrupt_after(each(0..3), :torn(each(0, 13, 20)))
  expect volume.commit(edit tape, day(2)) fails :interrupted
  expect volume.commit(edit tape, day(2)) fails :stale
  before = blocks_of(tape, :data)

  volume = tapefs.mount(edit tape)
  expect names(volume.files) == ""
  volume.make_folder("/lines")
  volume.commit(edit tape, day(3))
  expect names(tapefs.mount(edit tape).files) == "lines"
  expect blocks_of(tape, :data).starts_with(before)
}

test "of two volumes on one tape, only the first to write can commit" {
  var tape = blank_tape()
  var first = tapefs.format(edit tape, day(1))
  var second = tapefs.mount(edit tape)
  first.make_folder("/first")
  second.make_folder("/second")
  second.commit(edit tape, day(2))
  expect first.commit(edit tape, day(2)) fails :stale
  expect names(tapefs.mount(edit tape).files) == "second"
}

test "a stale volume reports a bad change first, and accepts one that it can never commit" {
  var tape = cartridge()
  var first = tapefs.format(edit tape, day(1))
  first.write(edit tape, "/a", "hello")
  first.commit(edit tape, day(2))
  var second = tapefs.mount(edit tape)
  second.make_folder("/d")
  second.commit(edit tape, day(3))

  before = tape.to_image()
  expect first.write(edit tape, "/..", "x") fails :bad_path("/..")
  expect first.write_at(edit tape, "/a", 6, "x") fails :past_end("/a")
  expect first.write(edit tape, "/b", "x".repeat(50_000)) fails :no_room(:data)
  expect first.write(edit tape, "/b", "x") fails :stale
  first.rename("/a", "/c")
  expect first.files.read(edit tape, "/c") == "hello".bytes
  expect first.commit(edit tape, day(4)) fails :stale
  expect tape.to_image() == before
}

test "a volume won't write to another tape" {
  var tape = blank_tape(), other = Tape.new("HYD002", blank_tape().geometry)
  var volume = tapefs.format(edit tape, day(1))
  _ = tapefs.format(edit other, day(1))
  volume.make_folder("/lines")
  expect volume.commit(edit other, day(2)) fails :wrong_tape
}
