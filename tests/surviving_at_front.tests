// Examples of what reads, closes and restores keep of a pinned file whose bytes survive only at the
// front.
import tapefs { ByteRange, DamagedFile, FileInfo, Tape, Volume }
import ./helpers { cartridge, damage_contents, day, remount, text }

const all_a: List<u8> = List.filled(729, u8('A'))

// Index 2 has 729 A's in /p, which is pinned. Index 3 has an "x" at offset 500, so the front has
// the A's in two copies.
fn overwritten() -> Tape {
  var tape = cartridge()
  var volume = tapefs.format(edit tape, day(1))
  volume.write(edit tape, "/p", all_a)
  volume.pin("/p")
  volume.close(edit tape, day(2))
  volume.write_at(edit tape, "/p", 500, "x")
  volume.close(edit tape, day(3))
  tape
}

test "one read takes some bytes from the front, and others from the data partition" {
  var tape = overwritten()
  damage_contents(edit tape, 0)
  tape.reload()
  expect text(edit tape, 2, "/p").bytes == all_a
}

test "a pinned file that's restored over itself loses nothing at the close" {
  var tape = overwritten()
  damage_contents(edit tape, 0)
  var volume = remount(edit tape)
  for path in ["/p", "/q"] { volume.restore(edit tape, 2, "/p", path) }
  for path in ["/p", "/q"] { expect volume.files.read(edit tape, path) == all_a }

  volume.close(edit tape, day(4))
  volume = remount(edit tape)
  for path in ["/p", "/q"] { expect volume.files.read(edit tape, path) == all_a }
  expect text(edit tape, 3, "/p").bytes == concat([all_a[..500], "x", all_a[501..]])
  report = tapefs.check(edit tape)
  expect report.bad_data_blocks == [11] and report.damaged_files.is_empty()
}

test "nor does one that decays between the restore and the close" {
  var tape = cartridge()
  var volume = tapefs.format(edit tape, day(1))
  volume.write(edit tape, "/p", all_a[..300])
  volume.pin("/p")
  volume.close(edit tape, day(2))
  volume.truncate("/p", 250)
  volume.close(edit tape, day(3))

  volume = remount(edit tape)
  volume.restore(edit tape, 2, "/p", "/p")
  damage_contents(edit tape, 0)
  volume.close(edit tape, day(4))
  expect remount(edit tape).files.read(edit tape, "/p") == all_a[..300]
  expect tapefs.check(edit tape).damaged_files.is_empty()
}

test "one lost byte doesn't cost a pinned file the rest of its extent" {
  var tape = overwritten()
  for n in [0, 2] { damage_contents(edit tape, n) }
  tape.reload()
  expect tapefs.check(edit tape).damaged_files
    == [DamagedFile { generation: 2, path: "/p", lost: [ByteRange { offset: 500, size: 1 }] }]

  var volume = remount(edit tape)
  volume.restore(edit tape, 2, "/p", "/p")
  volume.close(edit tape, day(4))
  for generation in 2..=4 {
    files = tapefs.browse(edit tape, generation)
    expect files.read_at(edit tape, "/p", 0, 500) == all_a[..500]
    expect files.read_at(edit tape, "/p", 501, 228) == all_a[501..]
  }
}

// Returns a tape that has a pinned /p in index 2, and the volume that committed it.
fn committed_pin(contents: Str = "North Sound") -> (Tape, Volume) {
  var tape = cartridge()
  var volume = tapefs.format(edit tape, day(1))
  volume.write(edit tape, "/p", contents)
  volume.pin("/p")
  volume.commit(edit tape, day(2))
  (tape, volume)
}

test "a close keeps a copy that another mount put at the front" {
  var (tape, volume) = committed_pin()
  _ = tapefs.mount(edit tape)
  damage_contents(edit tape, 0)
  if each(false, true) { volume.make_folder("/tides") }
  volume.close(edit tape, day(3))
  expect remount(edit tape).files.read(edit tape, "/p") == "North Sound".bytes
  expect tapefs.check(edit tape).damaged_files.is_empty()
}

test "a close puts back a copy that another mount had to leave out" {
  var (tape, volume) = committed_pin()
  volume.close(edit tape, day(2))
  damage_contents(edit tape, 0)
  tape.damage(:index, 0, 14)
  _ = tapefs.mount(edit tape)
  volume.close(edit tape, day(3))
  expect remount(edit tape).files.read(edit tape, "/p") == "North Sound".bytes
}

test "a restore writes again what survives only at the front, unless it's pinned" {
  var tape = cartridge()
  var volume = tapefs.format(edit tape, day(1))
  volume.write(edit tape, "/p", "hello")
  volume.pin("/p")
  volume.close(edit tape, day(2))
  is_damaged = each(true, false)
  if is_damaged { damage_contents(edit tape, 0) }

  volume = remount(edit tape)
  is_pinned = each(false, true)
  if is_pinned { volume.truncate("/p", 0) } else { volume.remove("/p") }
  volume.commit(edit tape, day(3))
  end = tape.end(:data)
  volume.restore(edit tape, 2, "/p", "/p")
  volume.close(edit tape, day(4))
  expect tape.end(:data) == end + if is_damaged and not is_pinned { 2 } else { 1 }

  files = remount(edit tape).files
  expect files.read(edit tape, "/p") == "hello".bytes
  expect files.find("/p")?.kind == :file(FileInfo { size: 5, is_pinned })
}

test "a restore uses a copy that only the front has, or only its volume" {
  var (tape, volume) = committed_pin()
  is_in_volume = each(false, true)
  if is_in_volume { volume.close(edit tape, day(2)) } else { _ = tapefs.mount(edit tape) }
  damage_contents(edit tape, 0)
  volume.truncate("/p", 0)
  volume.commit(edit tape, day(3))
  if is_in_volume { _ = tapefs.mount(edit tape) }

  path = each("/p", "/q")
  volume.restore(edit tape, 2, "/p", path)
  expect volume.files.read(edit tape, path) == "North Sound".bytes
  volume.close(edit tape, day(4))
  expect remount(edit tape).files.read(edit tape, path) == "North Sound".bytes
}

test "a restore doesn't write a lost byte again along with those around it" {
  var tape = overwritten()
  for n in [0, 2] { damage_contents(edit tape, n) }
  var volume = remount(edit tape)
  volume.remove("/p")
  volume.restore(edit tape, 2, "/p", "/q")
  volume.close(edit tape, day(4))
  expect tapefs.check(edit tape).damaged_files.last()
    == DamagedFile { generation: 4, path: "/q", lost: [ByteRange { offset: 500, size: 1 }] }
}

test "a restored file that's unpinned before the close loses what survives only at the front" {
  var (tape, volume) = committed_pin("hello")
  volume.close(edit tape, day(2))
  tape.damage(:data, 11, 14)
  volume = remount(edit tape)
  volume.restore(edit tape, 2, "/p", "/p")
  is_unpinned = each(true, false)
  if is_unpinned { volume.unpin("/p") }
  expect volume.files.read(edit tape, "/p") == "hello".bytes

  volume.close(edit tape, day(3))
  files = remount(edit tape).files
  if is_unpinned {
    expect files.read(edit tape, "/p") fails :damaged(11)
    lost: List<ByteRange> = [ByteRange { offset: 0, size: 5 }]
    expect tapefs.check(edit tape).damaged_files
      == [2, 3].map(generation => DamagedFile { generation, path: "/p", lost })
  } else {
    expect files.read(edit tape, "/p") == "hello".bytes
    expect tapefs.check(edit tape).damaged_files.is_empty()
  }
}
