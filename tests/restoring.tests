import tapefs { FileInfo, Problem, Report, Tape, Volume }
import ./helpers { cartridge, day, formatted, info_of, names, remount, soundings, text }
import ./samples { new_sample, sample_saved_by_its_front, sample_tape, sample_without }

// Expects a restore to fail in that way, and to change neither the tape nor the volume.
fn expect_restore_refused(
  take volume: Volume,
  take tape: Tape,
  generation: Int,
  path: Str,
  new_path: Str,
  problem: Problem,
) {
  before = (tape.to_image(), volume.files.list("/"), volume.has_changes)
  expect volume.restore(edit tape, generation, path, new_path) fails problem
  expect (tape.to_image(), volume.files.list("/"), volume.has_changes) == before
}

test "a removed file comes back, and costs only an index" {
  var tape = sample_tape(), volume = remount(edit tape)
  end = tape.end(:data)
  volume.restore(edit tape, 3, "/b", "/b")
  expect volume.files.read(edit tape, "/b") == "hello".bytes
  volume.close(edit tape, day(5))
  expect tape.end(:data) == end + 1

  files = remount(edit tape).files
  expect files.generation().number == 5 and files.read(edit tape, "/b") == "hello".bytes
  expect tapefs.check(edit tape) == Report {}
  expect tapefs.browse(edit tape, 4).find("/b") is none
}

test "an overwritten file comes back, and is then a file like any other" {
  var tape = sample_tape(), volume = remount(edit tape)
  end = tape.end(:data)
  volume.restore(edit tape, 2, "/lines/a", "/lines/a")
  volume.commit(edit tape, day(5))
  expect tape.end(:data) == end + 1

  volume.write_at(edit tape, "/lines/a", 0, "C")
  volume.commit(edit tape, day(6))
  expect text(edit tape, 6, "/lines/a") == "C" + "A".repeat(728)
  expect text(edit tape, each(2, 5), "/lines/a") == "A".repeat(729)
  expect text(edit tape, 4, "/lines/a") == "A".repeat(243) + "B".repeat(243) + "A".repeat(243)
}

test "a replaced file keeps its pin, and is read from the front" {
  var tape = sample_tape(), volume = remount(edit tape)
  volume.restore(edit tape, 3, "/b", "/about")
  volume.close(edit tape, day(5))
  volume = remount(edit tape)
  expect info_of(volume.files, "/about")?.is_pinned == true
  expect volume.files.read(edit tape, "/about") == "hello".bytes
  expect tape.winding == tape.end(:index)
  expect volume.files.find("/b") is none and text(edit tape, 4, "/about") == "North Sound"
}

test "a new file isn't pinned, and doesn't last unless it's committed" {
  var tape = sample_tape(), volume = remount(edit tape)
  volume.remove("/about")
  volume.restore(edit tape, 4, "/about", "/lines/about")
  expect volume.files.read(edit tape, "/lines/about") == "North Sound".bytes
  expect info_of(volume.files, "/lines/about")?.is_pinned == false

  volume = tapefs.mount(edit tape)
  expect info_of(volume.files, "/about")?.is_pinned == true
  expect volume.files.find("/lines/about") is none
}

test "a restore is refused for its index, then for its source, and then for its destination" {
  var tape = sample_tape(), volume = remount(edit tape)
  before = tape.to_image()
  expect volume.restore(edit tape, 9, "/b", "/none/b") fails :no_generation(9)
  expect volume.restore(edit tape, 4, "/b", "/none/b") fails :missing("/b")
  expect volume.restore(edit tape, 3, "/b", "/none/b") fails :missing("/none/b")
  expect volume.restore(edit tape, 2, "/lines", "/c") fails :not_a_file("/lines")
  expect volume.restore(edit tape, 3, "/b", "/lines") fails :not_a_file("/lines")
  volume.commit(edit tape, day(5))
  expect tape.to_image() == before

  expect_restore_refused(volume, tape, -1, "/..", "/..", :no_generation(-1))
  expect_restore_refused(volume, tape, 3, "/", "/..", :bad_path("/"))
  expect_restore_refused(volume, tape, 3, "/b", "/", :bad_path("/"))
  expect_restore_refused(volume, tape, 3, "/b", "/about/b", :not_a_folder("/about/b"))
}

test "a wrong tape or a stale volume comes before all of those" {
  var tape = sample_tape(), volume = remount(edit tape)
  expect_restore_refused(volume, new_sample().0, 9, "/..", "/..", :wrong_tape)

  var other = tapefs.mount(edit tape)
  other.make_folder("/tides")
  other.commit(edit tape, day(5))
  expect_restore_refused(volume, tape, each(3, 9), each("/b", "/.."), each("/b", "/.."), :stale)
}

test "a file comes back on a tape that has no room to write it again" {
  var (tape, volume) = formatted(cartridge())
  volume.write(edit tape, "/big", soundings(40_000))
  volume.commit(edit tape, day(2))
  volume.remove("/big")
  volume.commit(edit tape, day(3))
  expect volume.write(edit tape, "/big", soundings(40_000)) fails :no_room(:data)
  volume.restore(edit tape, 2, "/big", "/big")
  volume.close(edit tape, day(4))
  expect remount(edit tape).files.read(edit tape, "/big") == soundings(40_000)

  // A second one can't share its bytes.
  expect_restore_refused(volume, tape, 2, "/big", "/again", :no_room(:data))
}

test "a pinned destination needs room at the front" {
  var (tape, volume) = formatted(cartridge())
  volume.write(edit tape, "/p", soundings(3000))
  volume.commit(edit tape, day(2))
  volume.write(edit tape, "/p", "x")
  volume.pin("/p")
  volume.commit(edit tape, day(3))
  expect volume.restore(edit tape, 2, "/p", "/p") fails :no_room(:index)
  expect volume.files.read(edit tape, "/p") == "x".bytes
  volume.unpin("/p")
  volume.restore(edit tape, 2, "/p", "/p")
  expect volume.files.read(edit tape, "/p") == soundings(3000)
}

test "just the bytes that another file still has are written again" {
  var (tape, volume) = formatted(cartridge())
  volume.write(edit tape, "/big", soundings(40_000))
  volume.commit(edit tape, day(2))
  volume.truncate("/big", 2 * 243)
  volume.rename("/big", "/start")
  if each(true, false) { volume.commit(edit tape, day(3)) }

  end = tape.end(:data)
  volume.restore(edit tape, 2, "/big", "/big")
  volume.close(edit tape, day(4))
  expect tape.end(:data) == end + 2 + 1
  files = tapefs.mount(edit tape).files
  expect files.read(edit tape, "/big") == soundings(40_000)
  expect files.read(edit tape, "/start") == soundings(2 * 243)
  expect tapefs.check(edit tape) == Report {}
}

test "a file can be restored twice, and the newest index doesn't show later changes" {
  var tape = sample_tape(), volume = remount(edit tape)
  volume.write_at(edit tape, "/about", 0, "South")
  for path in ["/c", "/d"] { volume.restore(edit tape, 4, "/about", path) }
  volume.close(edit tape, day(5))
  expect names(tapefs.mount(edit tape).files) == "about c d lines"
  expect text(edit tape, 5, each("/c", "/d")) == "North Sound"
  expect text(edit tape, 5, "/about") == "South Sound"
}

test "a restore beside a file costs its bytes each time, and one over it costs only an index" {
  var (tape, volume) = formatted(cartridge())
  volume.write(edit tape, "/f", "A".repeat(10_000))
  volume.commit(edit tape, day(2))
  for (path, blocks) in [("/old", 43), ("/old", 43), ("/f", 1)] {
    end = tape.end(:data)
    volume.restore(edit tape, 2, "/f", path)
    volume.commit(edit tape, day(3))
    expect tape.end(:data) == end + blocks
  }

  expect tapefs.browse(edit tape).generation().number == 5
}

// Index 2 has /a whole. Since then, one byte in every `step` of its first `size` has been changed.
fn patched(whole: Size, size: Size, step: Int) -> (Tape, Volume) {
  var (tape, volume) = formatted(cartridge())
  volume.write(edit tape, "/a", soundings(whole))
  volume.commit(edit tape, day(2))
  for at in 0..size by step { volume.write_at(edit tape, "/a", at, "x") }
  volume.commit(edit tape, day(3))
  (tape, volume)
}

test "short runs are written again if pointing at them would take more, but long ones aren't" {
  var (tape, volume) = patched(20_000, 40 * 6, 6)
  volume.truncate("/a", 243)
  end = tape.end(:data)
  volume.restore(edit tape, 2, "/a", "/b")
  volume.close(edit tape, day(4))

  // One block has the first 243 bytes. The index has 80 extents for /a, and only two for /b.
  expect tape.end(:data) == end + 1 + (32 + 8 + 2 * 18 + 82 * 16).ceil_div(243)
  expect tapefs.browse(edit tape).read(edit tape, "/b") == soundings(20_000)
}

test "they aren't if that would take a block of its own" {
  var (tape, volume) = patched(4, 4, 2)
  volume.remove("/a")
  end = tape.end(:data)
  volume.restore(edit tape, 3, "/a", "/a")
  volume.close(edit tape, day(4))
  expect tape.end(:data) == end + 1
}

test "longer runs are written again if the front has no room for their extents" {
  var (tape, volume) = patched(30_000, 4000, 100)
  volume.write(edit tape, "/a", soundings(3 * 243))
  volume.pin("/a")
  end = tape.end(:data)
  volume.restore(edit tape, 3, "/a", "/b")
  volume.close(edit tape, day(4))

  // The front has room for 67 of its 80 extents, so the first 14 become one of 700 bytes.
  expect tape.end(:data) == end + 700.ceil_div(243) + (32 + 8 + 2 * 18 + 68 * 16).ceil_div(243)
  expect tapefs.browse(edit tape).read(edit tape, "/b")
    == tapefs.browse(edit tape, 3).read(edit tape, "/a")
}

// Returns how many blocks it takes to restore and close /a, which grew in turn with /b.
fn cost_of_restoring_log(geometry: tapefs.Geometry, appends: Int, size: Size) -> Int {
  var tape = Tape.new("HYD001", geometry)
  var volume = tapefs.format(edit tape, day(1))
  chunk = soundings(size + 256)
  for path in ["/a", "/b"] { volume.write(edit tape, path, "") }
  for n in 0..2 * appends {
    volume.append(edit tape, if n % 2 == 0 { "/a" } else { "/b" }, chunk[n % 256..][..size])
  }

  volume.commit(edit tape, day(2))
  volume.remove("/a")
  for path in ["/n0", "/n1"] { volume.write(edit tape, path, "x") }
  volume.commit(edit tape, day(3))

  end = tape.end(:data)
  volume.restore(edit tape, 2, "/a", "/a")
  volume.close(edit tape, day(4))
  files = tapefs.mount(edit tape).files
  expect files.find("/a")?.kind == :file(FileInfo { size: appends * size, is_pinned: false })
  for n in 0..appends {
    expect files.read_at(edit tape, "/a", n * size, size) == chunk[2 * n % 256..][..size]
  }

  tape.end(:data) - end
}

test "a log with a few too many extents for the front only has its start written again" {
  geometry = tapefs.Geometry { block_size: 256, index_blocks: 8, data_blocks: each(180, 200) }
  expect cost_of_restoring_log(geometry, 56, 243) == 11
}

test "so does a long one" {
  set_time_limit(120s)
  geometry = tapefs.Geometry { block_size: 4096, index_blocks: 16, data_blocks: 80_000 }
  expect cost_of_restoring_log(geometry, 2038, 65_536) == 97
}

test "lost bytes stay lost if they're shared, and stop a restore that has to write them again" {
  var tape = sample_without([2]), volume = remount(edit tape)
  expect volume.restore(edit tape, 2, "/lines/a", "/c") fails :damaged(_)
  expect tape.end(:data) == sample_tape().end(:data) and not volume.has_changes

  volume.restore(edit tape, 2, "/lines/a", "/lines/a")
  expect volume.files.read_at(edit tape, "/lines/a", 0, 486) == "A".repeat(486).bytes
  expect volume.files.read_at(edit tape, "/lines/a", 486, 1) fails :damaged(_)
}

test "an index and a file that survive only at the front will do" {
  var tape = sample_saved_by_its_front(), volume = remount(edit tape)
  path = each("/about", "/c")
  volume.restore(edit tape, 4, "/about", path)
  volume.close(edit tape, day(5))
  expect text(edit tape, 5, path) == "North Sound"
}

test "an index that has decayed since the mount fails as browsing it does" {
  var tape = sample_tape(), volume = remount(edit tape)
  volume.make_folder("/tides")
  volume.commit(edit tape, day(5))
  tape.damage(:data, tape.end(:data) - 1, 14)
  expect tapefs.browse(edit tape, 5) fails :no_generation(5)
  expect_restore_refused(volume, tape, 5, "/about", "/c", :no_generation(5))
}
