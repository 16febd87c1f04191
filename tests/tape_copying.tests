import tapefs { ByteRange, DamagedFile, Problem, Report, Tape, Tear }
import ./helpers {
  blank_tape, blocks_of, cartridge, copied_to, day, formatted, index_numbers, names, places_of,
  remount, text,
}
import ./samples {
  expect_little_winding, new_sample, sample_saved_by_its_front, sample_tape, sample_without,
  shuffled_survey, survey_geometry, tape_with_lost_indexes, unclosed_tape, version1_tape,
}

// Copies a tape from a fresh load, and returns the copy, newly loaded.
fn copy_of(take original: Tape, take blank: Tape) -> Tape {
  before = original.to_image()
  original.reload()
  report = tapefs.copy_tape(edit original, edit blank)
  expect original.to_image() == before
  expect_little_winding(original)
  expect report == tapefs.check(edit original)
  blank.reload()
  blank
}

fn expect_next_commit(edit tape: Tape, number: Int) {
  var volume = tapefs.mount(edit tape)
  expect volume.recovery is none
  volume.write(edit tape, "/new", "tides")
  volume.commit(edit tape, day(number))
  expect text(edit tape, number, "/new") == "tides"
}

test "a copy has every index, and is an ordinary closed tape" {
  var tape = copy_of(sample_tape(), cartridge(100))
  volume = tapefs.mount(edit tape)
  expect volume.files.read(edit tape, "/about") == "North Sound".bytes
  expect tape.winding == tape.end(:index)

  expect tapefs.history(edit tape)
    == List.filled_by(4, i => tapefs.Generation { number: i + 1, time: day(i + 1) })
  expect text(edit tape, 2, "/lines/a") == "A".repeat(729)
  expect text(edit tape, 4, "/lines/a") == "A".repeat(243) + "B".repeat(243) + "A".repeat(243)
  expect text(edit tape, 3, "/b") == "hello"
  expect tapefs.browse(edit tape, 4).find("/b") is none
  expect_next_commit(edit tape, 5)
}

test "a damaged file keeps its good bytes, and its lost ones stay lost on every later copy" {
  var original = sample_without([1, 2])
  expected = Report { damaged_files: tapefs.check(edit original).damaged_files }
  var tape = copy_of(original, cartridge(1000))
  if each(false, true) { tape = copy_of(tape, cartridge(256)) }

  files = tapefs.browse(edit tape, 4)
  expect files.find("/lines/a")?.kind == :file(tapefs.FileInfo { size: 729, is_pinned: false })
  expect files.read_at(edit tape, "/lines/a", 0, 486) == concat(["A".repeat(243), "B".repeat(243)])
  expect files.read_at(edit tape, "/lines/a", 486, 1) fails :damaged(_)
  expect tapefs.check(edit tape) == expected

  // Nothing that's written later takes their addresses.
  expect_next_commit(edit tape, 5)
  expect tapefs.browse(edit tape).read_at(edit tape, "/lines/a", 486, 1) fails :damaged(_)
}

test "what survived only at the front is in the copy's data partition" {
  var tape = copy_of(sample_saved_by_its_front(), cartridge())
  expect tapefs.check(edit tape) == Report {}
  tape.damage(:index, 0, 14)
  for generation in [2, 4] {
    expect text(edit tape, generation, "/about") == "North Sound"
  }
}

test "lost numbers stay unused" {
  var tape = copy_of(tape_with_lost_indexes(), cartridge(4096))
  expect index_numbers(edit tape) == [1, 41] and text(edit tape, 41, "/n") == "41"
  expect_next_commit(edit tape, 42)
}

test "shared bytes are stored once, and uncommitted ones are left behind" {
  var tape = copy_of(unclosed_tape(), cartridge(data_blocks: 130))
  expect index_numbers(edit tape) == List.filled_by(12, i => i + 1)
  expect names(tapefs.browse(edit tape)) == "big"
  data = blocks_of(tape, :data)
  expect places_of(tape, 'D').sum(at => data[at].size - 13) == 20_010
}

test "a survey that's listed in another order than it was written takes little winding" {
  var tape = copy_of(shuffled_survey(), Tape.new("HYD002", survey_geometry))
  files = tapefs.browse(edit tape)
  for n in 0..1000 {
    expect files.read(edit tape, "/{n}") == n.zero_pad(4).repeat(250).bytes
  }
}

test "the copy of a version 1 tape is in version 2" {
  var tape = copy_of(version1_tape(), cartridge(barcode: "HYD002"))
  expect index_numbers(edit tape) == [1, 2, 3] and text(edit tape, 2, "/about") == "North Sound"
  var moved = copied_to(cartridge(300), tape)
  expect tapefs.mount(edit moved) fails :wrong_block_size(256, 300)
}

fn expect_copy_refused(take original: Tape, take target: Tape, problem: Problem) {
  before = (original.to_image(), target.to_image())
  expect tapefs.copy_tape(edit original, edit target) fails problem
  expect (original.to_image(), target.to_image()) == before
}

test "a copy is refused for the original, then for a used cartridge, and then for room" {
  used = formatted(cartridge()).0
  expect_copy_refused(cartridge(), used, :no_index)
  moved = copied_to(cartridge(300), sample_tape())
  expect_copy_refused(moved, each(cartridge(), used), :wrong_block_size(256, 300))

  expect_copy_refused(sample_tape(), used, :not_blank)
  expect_copy_refused(unclosed_tape(), copied_to(cartridge(256, 0, 80), used, [:data]), :not_blank)
  expect_copy_refused(unclosed_tape(), cartridge(256, each(8, 0), 80), :no_room(:data))
  expect_copy_refused(sample_tape(), cartridge(100, 2), :no_room(:index))
}

test "a copy is refused for room only if it wouldn't fit" {
  original = each(sample_tape(), sample_without([1, 2]), tape_with_lost_indexes())
  block_size = each(32, 100, 4096)
  roomy = copy_of(original, cartridge(block_size, 1000, 1000))
  (front, data) = (roomy.end(:index), roomy.end(:data))
  var tight = copy_of(original, cartridge(block_size, front, data))
  expect tapefs.mount(edit tight).recovery is none
  expect_copy_refused(original, cartridge(block_size, front, data - 1), :no_room(:data))
  expect_copy_refused(original, cartridge(block_size, front - 1, data), :no_room(:index))
}

test "a cartridge whose format was torn takes a copy, and keeps its blocks" {
  var torn = cartridge()
  torn.interrupt_after(3, :torn(5))
  expect tapefs.format(edit torn, day(1)) fails :interrupted
  var tape = copy_of(sample_tape(), torn)
  expect torn.end(:data) == 4 and blocks_of(tape, :data).starts_with(blocks_of(torn, :data))
  expect text(edit tape, 3, "/b") == "hello"
  expect tapefs.check(edit tape) == Report { bad_data_blocks: [3] }
}

// Lists an index of the sample, with each file's pin and bytes.
fn shown(edit tape: Tape, generation: Int) -> Text {
  files = tapefs.browse(edit tape, generation)
  var out = "{files.generation()}"
  for folder in ["", "/lines"] {
    if files.find(folder) is none { continue }
    for entry in files.list(folder) {
      out.add("{entry}")
      if entry.kind is :file(_) {
        out.add(text(edit tape, generation, "{folder}/{entry.name}"))
      }
    }
  }

  out
}

test "an interrupted copy has no index or the first few, and isn't closed" {
  var original = sample_tape(), counts = Set<Int>()
  block_size = each(100, 256)
  tear = each(Tear.untouched, :torn(5))
  whole = copy_of(original, cartridge(block_size))
  for writes in 0..whole.end(:data) + whole.end(:index) {
    var tape = cartridge(block_size)
    tape.interrupt_after(writes, tear)
    expect tapefs.copy_tape(edit original, edit tape) fails :interrupted
    found = index_numbers(edit tape) catch :no_index { [] }
    counts.add(found.size)
    expect found == List.filled_by(found.size, i => i + 1)
    if found.is_empty() { tape = copy_of(original, tape) }
    for number in index_numbers(edit tape) {
      expect shown(edit tape, number) == shown(edit original, number)
    }

    expect (tapefs.mount(edit tape).recovery is none) == found.is_empty()
  }

  expect counts.size == 5 and original.to_image() == sample_tape().to_image()
}

test "only the newest index has to fit at the front" {
  var (original, volume) = new_sample()
  volume.write(edit original, "/a", "A".repeat(1000))
  volume.pin("/a")
  volume.commit(edit original, day(2))
  volume.unpin("/a")
  volume.close(edit original, day(3))
  var whole = copy_of(original, cartridge(index_blocks: 1))
  expect tapefs.mount(edit whole).recovery is none

  // If the copy stops at the index that doesn't fit, that can still be browsed.
  var tape = cartridge(index_blocks: 1)
  tape.interrupt_after(whole.end(:data) - 1, :untouched)
  expect tapefs.copy_tape(edit original, edit tape) fails :interrupted
  expect tapefs.mount(edit tape) fails :no_room(:index)
  expect text(edit tape, 2, "/a") == "A".repeat(1000)
}

test "a cartridge takes a second copy only if it has room after the interrupted one's blocks" {
  var (original, volume) = new_sample()
  volume.write(edit original, "/big", "A".repeat(30_000))
  volume.close(edit original, day(2))

  data_blocks = each(235, 236)
  var tape = cartridge(data_blocks: data_blocks)
  tape.interrupt_after(100, :untouched)
  expect tapefs.copy_tape(edit original, edit tape) fails :interrupted
  if data_blocks == 235 {
    expect tapefs.copy_tape(edit original, edit tape) fails :no_room(:data)
    expect tape.end(:data) == 100
  } else {
    tape = copy_of(original, tape)
    expect tape.end(:data) == 236 and text(edit tape, 2, "/big") == "A".repeat(30_000)
  }
}

test "a pinned file's lost bytes need room at a copy's front, though not at the original's" {
  var (original, volume) = new_sample()
  volume.write(edit original, "/p", "A".repeat(1820))
  volume.pin("/p")
  volume.commit(edit original, day(2))
  original.damage(:data, 13, 14)
  volume.close(edit original, day(2))

  files = remount(edit original).files
  expect files.read_at(edit original, "/p", 0, 486) == "A".repeat(486).bytes
  expect files.read_at(edit original, "/p", 729, 1091) == "A".repeat(1091).bytes
  expect original.winding == 8

  expect_copy_refused(original, cartridge(), :no_room(:index))
  var tape = copy_of(original, cartridge(index_blocks: 9))
  expect tapefs.check(edit tape) == Report {
    damaged_files: [
      DamagedFile { generation: 2, path: "/p", lost: [ByteRange { offset: 486, size: 243 }] },
    ],
  }
}

test "a tape that's nearly all long indexes takes little winding, even if they're damaged" {
  var tape = blank_tape(data_blocks: 5000, index_blocks: 50), next = copy tape
  var volume = tapefs.format(edit tape, day(1))
  volume.make_folder("x".repeat(2000))
  for n in 0..100 {
    volume.write(edit tape, "/{n % 2}", "{n}")
    volume.commit(edit tape, day(2))
  }

  // Each is damaged in its last block, so that all of it is read before that's found.
  starts = places_of(tape, 'I')
  for start in starts[2..2 + each(0, 50, 98)] { tape.damage(:data, start - 2, 14) }
  if each(true, false) { tape.damage(:index, 0, 14) }
  tape.reload()
  _ = tapefs.copy_tape(edit tape, edit next)
  expect_little_winding(tape)
}
