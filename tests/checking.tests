import tapefs { ByteRange, DamagedFile, FileInIndex, Report, Tape }
import ./helpers { cartridge, copied_to, damage_contents, day, places_of }
import ./samples {
  expect_little_winding, sample_saved_by_its_front, sample_tape, sample_without, shuffled_survey,
  tape_with_lost_indexes, unclosed_tape,
}

// Checks a tape from a fresh load, and expects that to change nothing.
fn checked(take tape: Tape) -> Report {
  before = tape.to_image()
  tape.reload()
  report = tapefs.check(edit tape)
  expect tape.to_image() == before
  expect_little_winding(tape)
  report
}

expect checked(sample_tape()) == Report {}
expect checked(shuffled_survey()) == Report {}
expect checked(unclosed_tape()) == Report { blocks_after_newest: 41 }

test "bad blocks are reported even if they hurt no file, whichever byte is damaged" {
  var tape = sample_tape()
  byte = each(0..15)
  for at in [2, 7] { tape.damage(:data, at, byte) }
  tape.damage(:index, 0, byte)
  expect checked(tape) == Report { bad_index_blocks: [0], bad_data_blocks: [2, 7] }
}

test "a torn block is bad, and the whole blocks of its record aren't" {
  var tape = sample_tape()
  var volume = tapefs.mount(edit tape)
  end = tape.end(:data)
  volume.make_folder("x".repeat(500))
  tape.interrupt_after(1, :torn(each(0, 5, 13, 255)))
  expect volume.commit(edit tape, day(5)) fails :interrupted
  expect checked(tape) == Report { bad_data_blocks: [end + 1], blocks_after_newest: 2 }
}

test "the numbers of damaged indexes are lost" {
  tape = tape_with_lost_indexes()
  bad_data_blocks = copy places_of(tape, 'I')[1..40]
  expect checked(tape) == Report { bad_data_blocks, lost_indexes: List.filled_by(39, n => n + 2) }
}

fn damaged(generation: Int, path: Str, lost: [(Size, Size)]) -> DamagedFile {
  DamagedFile { generation, path, lost: lost.map(((offset, size)) => ByteRange { offset, size }) }
}

test "a damaged block hurts just the indexes that use it" {
  tape = sample_without([1])
  expect checked(tape) == Report {
    bad_data_blocks: [places_of(tape, 'D')[1]],
    damaged_files: [damaged(2, "/lines/a", [(243, 243)])],
  }
}

test "lost ranges that touch are one" {
  expect checked(sample_without([1, 2])).damaged_files == [
    damaged(2, "/lines/a", [(243, 486)]),
    damaged(3, "/lines/a", [(486, 243)]),
    damaged(4, "/lines/a", [(486, 243)]),
  ]
}

test "they're one even if they're in different extents" {
  expect checked(sample_without([0, 2, 4])).damaged_files == [
    damaged(2, "/lines/a", [(0, 243), (486, 243)]),
    damaged(3, "/lines/a", [(0, 729)]),
    damaged(4, "/lines/a", [(0, 729)]),
  ]
}

test "files go by the bytes of their whole paths, and not folder by folder" {
  var tape = cartridge()
  var volume = tapefs.format(edit tape, day(1))
  for folder in ["/a", "/a/b", "/a b"] { volume.make_folder(folder) }
  paths = ["/B", "/a b/c", "/a.b", "/a/b/c", "/a/c", "/a0", "/é"]
  for path in reverse paths { volume.write(edit tape, path, "x") }
  volume.close(edit tape, day(2))
  damage_contents(edit tape, 0)
  expect checked(tape).damaged_files == paths.map(path => damaged(2, path, [(0, 1)]))
}

test "the newest index and a pinned file can survive only at the front" {
  tape = sample_saved_by_its_front()
  expect checked(tape) == Report {
    bad_data_blocks: [places_of(tape, 'D')[3], places_of(tape, 'I')[3]],
    is_newest_only_at_front: true,
    files_only_at_front: [2, 3, 4].map(generation => FileInIndex { generation, path: "/about" }),
  }
}

test "the front's copy saves only its own part of an earlier file" {
  var tape = cartridge()
  var volume = tapefs.format(edit tape, day(1))
  volume.write(edit tape, "/about", "North Sound")
  volume.pin("/about")
  volume.commit(edit tape, day(2))
  volume.write_at(edit tape, "/about", 2, "RT")
  volume.close(edit tape, day(3))
  damage_contents(edit tape, 0)

  report = checked(tape)
  expect report.damaged_files == [damaged(2, "/about", [(2, 2)])]
  expect report.files_only_at_front.map(file => file.generation) == [2, 3]
}

test "an index that survived only at the front is lost once there's a newer one" {
  var tape = sample_tape()
  at = tape.end(:data) - 1
  tape.damage(:data, at, 14)
  var volume = tapefs.mount(edit tape)
  volume.make_folder("/tides")
  volume.commit(edit tape, day(5))
  expect checked(tape) == Report { bad_data_blocks: [at], lost_indexes: [4] }
}

test "a tape whose indexes can't be listed isn't checked" {
  var blank = cartridge(), moved = copied_to(cartridge(300), sample_tape())
  before = moved.to_image()
  expect tapefs.check(edit blank) fails :no_index
  expect tapefs.check(edit moved) fails :wrong_block_size(256, 300)
  expect blank.to_image() == cartridge().to_image() and moved.to_image() == before
}
