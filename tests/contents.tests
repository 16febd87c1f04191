import tapefs { Tape }
import ./helpers { blank_tape, blocks_of, day, names, payload, soundings }

test "a file reads back before it's committed, and after" {
  bytes = soundings(each(0, 1, 40, 41, 42, payload, 3 * payload, 500))
  var tape = blank_tape()
  var volume = tapefs.format(edit tape, day(1))
  volume.write(edit tape, "/first", "ten bytes.")
  volume.write(edit tape, "/line", bytes)
  expect volume.files.read(edit tape, "/line") == bytes

  volume.commit(edit tape, day(2))
  files = tapefs.mount(edit tape).files
  expect files.read(edit tape, "/line") == bytes
  expect files.read(edit tape, "/first") == "ten bytes.".bytes
}

test "a file is overwritten in part, added to, cut short and read in part" {
  var tape = blank_tape()
  var volume = tapefs.format(edit tape, day(1))
  volume.write(edit tape, "/log", "depth 41 m")
  volume.write_at(edit tape, "/log", 6, "39")
  volume.append(edit tape, "/log", ", sand and shell")
  volume.truncate("/log", 16)
  expect volume.files.read(edit tape, "/log") == "depth 39 m, sand".bytes
  expect volume.files.read_at(edit tape, "/log", 7, 3) == "9 m".bytes
  expect volume.files.read_at(edit tape, "/log", 12, 1 << 56) == "sand".bytes
  expect volume.files.read_at(edit tape, "/log", 16, 1) == []
  expect volume.files.read_at(edit tape, "/log", 17, 1) fails :past_end("/log")
  expect volume.write_at(edit tape, "/log", 1 << 56, "x") fails :past_end("/log")
}

test "an overwrite appends only the range that changed" {
  var tape = blank_tape()
  var volume = tapefs.format(edit tape, day(1))
  volume.write(edit tape, "/line", soundings(100 * payload))
  volume.commit(edit tape, day(2))
  before = tape.end(:data)

  volume.write_at(edit tape, "/line", 2000, "fixed")
  volume.commit(edit tape, day(3))
  expect tape.end(:data) == before + 1 + 3  // The index is 32 + 8 + 21 + 3 * 16 bytes.
}

test "a much overwritten file is read in one pass" {
  var tape = blank_tape(index_blocks: 40)
  var volume = tapefs.format(edit tape, day(1))
  volume.write(edit tape, "/grid", soundings(2000))
  for n in reverse 0..50 {
    volume.write_at(edit tape, "/grid", n * 40, soundings(20, n))
  }

  volume.commit(edit tape, day(2))

  tape.reload()
  _ = volume.files.read(edit tape, "/grid")
  expect tape.winding <= tape.geometry.index_blocks + tape.end(:data)
}

test "a write that leaves exactly enough room is taken, and one more byte is refused" {
  var tape = blank_tape(data_blocks: 80)
  var volume = tapefs.format(edit tape, day(1))
  fits = (80 - tape.end(:data) - 2) * payload  // The index is 32 + 8 + 21 + 16 bytes.
  before = blocks_of(tape, :data)
  expect volume.write(edit tape, "/line", soundings(fits + 1)) fails :no_room(:data)
  expect blocks_of(tape, :data) == before and names(volume.files) == "" and not volume.has_changes

  volume.write(edit tape, "/line", soundings(fits))
  expect volume.append(edit tape, "/line", "x") fails :no_room(:data)
  expect volume.rename("/line", "x".repeat(30)) fails :no_room(:data)
  volume.commit(edit tape, day(2))
  expect tape.end(:data) == 80
  expect volume.remove("/line") fails :no_room(:data)
  expect tapefs.mount(edit tape).files.read(edit tape, "/line") == soundings(fits)
}

test "bytes that are still waiting in memory count against the room" {
  var tape = blank_tape(data_blocks: 80)
  var volume = tapefs.format(edit tape, day(1))
  fits = (80 - tape.end(:data) - 2) * payload
  volume.write(edit tape, "/line", soundings(fits - 10))
  expect volume.append(edit tape, "/line", soundings(11)) fails :no_room(:data)
  expect volume.make_folder("x".repeat(30)) fails :no_room(:data)
  volume.append(edit tape, "/line", soundings(10))
  volume.close(edit tape, day(2))
  expect tape.end(:data) == 80
}

test "a damaged block fails the reads that need it, and no others" {
  var tape = blank_tape()
  var volume = tapefs.format(edit tape, day(1))
  start = tape.end(:data)
  volume.write(edit tape, "/line", soundings(3 * payload))
  volume.commit(edit tape, day(2))
  tape.damage(:data, start + 1, each(0..64))
  expect volume.files.read(edit tape, "/line") fails :damaged(start + 1)
  expect volume.files.read_at(edit tape, "/line", 0, payload) == soundings(payload)
}

test "a file that holds an index isn't taken for one" {
  var other = blank_tape()
  var other_volume = tapefs.format(edit other, day(1))
  other_volume.make_folder("/impostor")
  other_volume.commit(edit other, day(2))

  var tape = blank_tape()
  var volume = tapefs.format(edit tape, day(1))
  volume.write(edit tape, "/copy", concat([
    soundings(each(0..64)),
    blocks_of(other, :data).flatten(),
  ]))
  expect names(tapefs.mount(edit tape).files) == ""
}

test "files aren't read from another tape, or written to one" {
  var tape = blank_tape(), other = Tape.new("HYD002", blank_tape().geometry)
  var volume = tapefs.format(edit tape, day(1))
  _ = tapefs.format(edit other, day(1))
  volume.write(edit tape, "/log", "calm")
  expect volume.files.read(edit other, "/log") fails :wrong_tape
  expect volume.append(edit other, "/log", "!") fails :wrong_tape
}

test "a volume whose write was interrupted can still be read" {
  var tape = blank_tape()
  var volume = tapefs.format(edit tape, day(1))
  volume.write(edit tape, "/log", "calm")
  tape.interrupt_after(each(0..3), :torn(5))
  expect volume.append(edit tape, "/log", soundings(200)) fails :interrupted
  expect volume.files.read(edit tape, "/log") == "calm".bytes
  expect volume.append(edit tape, "/log", "!") fails :stale
}
