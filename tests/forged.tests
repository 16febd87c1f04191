// Images that are made by FORMAT.txt alone, with good checksums on indexes that lie.
import crc
import random
import tapefs { ByteRange, DamagedFile, Files, Geometry, Problem, Tape }
import ./helpers { blocks_of, day }
import ./slow_reads { damaged_among, everything_on }

const payload = (1 << 24) - 13

fn number(n: Int) -> List<u8> { copy u64.wrap(n).le_bytes()[..] }

fn sized(bytes: [u8]) -> List<u8> { concat([number(bytes.size), bytes]) }

fn block(kind: Str, at: Int, bytes: [u8]) -> List<u8> {
  rest = concat([kind, u32(0).le_bytes(), u32(bytes.size).le_bytes(), bytes])
  concat([crc.crc32(u32(at), rest).le_bytes(), rest])
}

// `kind` is "f" or "p", and each extent is an address and a size.
fn file(name: Str, kind: Str, extents: [(Int, Int)]) -> List<u8> {
  listed = extents.flat_map(((address, size)) => number(address) + number(size))
  concat([sized(name), kind, number(extents.size), listed])
}

fn index_of(files: [List<u8>]) -> List<u8> {
  concat([number(1), number(1), number(0), number(-1), number(files.size), files.flatten()])
}

// Its data partition has 20,000 blocks and then the index. All but the first of them are empty, so
// the addresses run to 335 GB, in an image that's far smaller.
fn hollow_tape(first: [u8], index: [u8], front: [List<u8>] = []) -> Tape {
  var image = concat(["SIMTAPE1", number(1 << 24), number(1 << 20), number(1 << 20), sized("T1")])
  image += number(front.size) + front.flat_map(sized)
  image += number(20_001) + sized(first)
  image.grow_by(19_999 * 8, 0)
  image += sized(block("I", 20_000, index))
  Tape.from_image(image)
}

test "a huge file in blocks that are empty fails its reads, and doesn't stop a mount" {
  var tape = hollow_tape([], index_of([file("a", each("f", "p"), [(0, 20_000 * payload)])]))
  expect tapefs.browse(edit tape).read(edit tape, "/a") fails :damaged(0)
  files = tapefs.mount(edit tape).files
  expect files.read(edit tape, "/a") fails :damaged(0)
  expect files.read_at(edit tape, "/a", payload, 1 << 56) fails :damaged(1)
}

test "a huge file in blocks that are empty is restored without filling the memory" {
  var tape = hollow_tape([], index_of([file("a", "f", [(0, 20_000 * payload)])]))
  var volume = tapefs.mount(edit tape)
  volume.restore(edit tape, 1, "/a", "/a")
  expect volume.restore(edit tape, 1, "/a", "/b") fails :damaged(0)
}

test "a huge file that begins with a real byte fails its reads too" {
  extents = [(0, 1), (payload, 19_999 * payload)]
  var tape = hollow_tape(block("D", 0, "x"), index_of([file("a", each("f", "p"), extents)]))
  files = tapefs.mount(edit tape).files
  expect files.read_at(edit tape, "/a", 0, 1) == "x".bytes
  expect files.read(edit tape, "/a") fails :damaged(1)
}

test "an index that lists the same bytes again and again is refused" {
  real = List.filled(1 << 21, u8(7))
  kind = each("f", "p")
  files = if each(true, false) {
    [file("a", kind, List.filled(50_000, (0, real.size)))][..]
  } else {
    List.filled_by(50_000, n => file("{n}", kind, [(0, real.size)]))[..]
  }

  var tape = hollow_tape(block("D", 0, real), index_of(files))
  expect tapefs.browse(edit tape) fails :unreadable_index(20_000)
  expect tapefs.mount(edit tape) fails :unreadable_index(20_000)
}

test "so is one at the front that lists the same copy again and again" {
  real = List.filled(1 << 21, u8(7))
  index = index_of([file("a", "p", List.filled(50_000, (0, real.size)))])
  front = concat([number(20_001), number(20_000), sized(index), number(0), sized(real)])
  var tape = hollow_tape([], index_of([]), [block("F", 0, front)])
  expect tapefs.mount(edit tape) fails :unreadable_index(20_000)
}

test "a copy at the front never stands in for a file that's written later" {
  var tape = Tape.new("T1", Geometry { block_size: 1 << 24, index_blocks: 1, data_blocks: 20 })
  index = index_of([])
  tape.write(:data, 0, block("I", 0, index))

  // The copy starts at the first address that hasn't been used, or else runs on into it.
  planted = number(payload - each(0, 4)) + sized("99 m99 m")
  tape.write(:index, 0, block("F", 0, concat([number(1), number(0), sized(index), planted])))

  var volume = tapefs.mount(edit tape)
  volume.write(edit tape, "/log", "41 m")
  expect volume.files.read(edit tape, "/log") == "41 m".bytes
  volume.pin("/log")
  volume.close(edit tape, day(1))
  expect tapefs.browse(edit tape).read(edit tape, "/log") == "41 m".bytes
}

// Mostly returns `usual`, and otherwise a number that's at or just past some limit.
fn twisted(edit rng: random.Rng, usual: Int) -> Int {
  odd = [
    -1,
    0,
    1,
    usual - 1,
    usual + 1,
    1 << 24,
    1 << 32,
    1 << 56,
    Int.max_value(),
    Int.min_value(),
  ]
  if rng.below(25) == 0 { odd[rng.below(odd.size)] } else { usual }
}

// Each file's extents are in a block of their own, until they're twisted.
fn forged_index(edit rng: random.Rng, generation: Int, link: Int) -> List<u8> {
  var index = concat([number(1), number(twisted(edit rng, generation)), number(0)])
  index += number(twisted(edit rng, link)) + number(twisted(edit rng, 4)) + sized("d") + "d".bytes
  for at in 0..3 {
    extents = List.filled_by(rng.below(3), n => {
      (twisted(edit rng, at * payload + n * 8), twisted(edit rng, 1 + rng.below(8)))
    })

    index += file("{at}", if rng.below(2) == 0 { "f" } else { "p" }, extents)
  }

  index + number(0)
}

// It has four blocks of contents, some too short, and then two indexes.
fn forged_tape(edit rng: random.Rng) -> Tape {
  var tape = Tape.new("T1", Geometry { block_size: 1 << 24, index_blocks: 1, data_blocks: 20 })
  for at in 0..4 {
    tape.write(:data, at, block("D", at, "x".repeat(12 + rng.below(12))))
  }

  tape.write(:data, 4, block("I", 4, forged_index(edit rng, 1, -1)))
  tape.write(:data, 5, block("I", 5, forged_index(edit rng, 2, 4)))
  if rng.below(2) == 0 { return tape }

  var front = number(twisted(edit rng, 5 + rng.below(2))) + number(twisted(edit rng, 4))
  front += sized(forged_index(edit rng, 1, -1)) + number(twisted(edit rng, 0)) + sized("copy")
  tape.write(:index, 0, block("F", 0, front))
  tape
}

fn read_all(files: Files, edit tape: Tape) {
  for entry in files.list("/") {
    :file(info) = entry.kind else continue
    bytes = files.read(edit tape, entry.name) catch :damaged(_) { continue }
    expect bytes.size == info.size and bytes.size < 100
  }
}

test "no forged numbers make a call panic, fill the memory or overwrite data" (seed: u32) {
  var rng = random.new(seed)
  for _ in 0..20 {
    var tape = forged_tape(edit rng)
    before = blocks_of(tape, :data)
    _ = tapefs.history(edit tape) catch :unreadable_index(_) {}
    for generation in 1..=2 {
      files = tapefs.browse(edit tape, generation) catch :unreadable_index(_) | :no_generation(_) {
        continue
      }

      read_all(files, edit tape)
    }

    var volume = tapefs.mount(edit tape) catch :unreadable_index(_) | :no_room(:index) { continue }
    read_all(volume.files, edit tape)
    _ = volume.append(edit tape, "/0", "y") catch :no_room(:index) {}
    _ = volume.pin("/1") catch :no_room(:index) {}
    (number, path) = (1 + rng.below(2), "/{rng.below(3)}")
    _ = volume.restore(edit tape, number, path, "/{rng.below(4)}") catch problem {
      expect problem is :unreadable_index(_) | :no_generation(_) | :no_room(_) | :damaged(_)
    }

    volume.close(edit tape, day(1))
    read_all(tapefs.mount(edit tape).files, edit tape)
    expect blocks_of(tape, :data).starts_with(before)
  }
}

// Returns each way in which listing the indexes, or browsing one of them, fails.
fn problems_of(edit tape: Tape) -> List<Problem> {
  var problems = List<Problem>()
  for listed in tapefs.history(edit tape) catch problem { return [problem] } {
    _ = tapefs.browse(edit tape, listed.number) catch problem { problems.push(problem) }
  }

  problems
}

// Returns what a file has lost before an offset, if anything.
fn lost_before(end: Size, damaged: DamagedFile) -> DamagedFile? {
  lost = damaged.lost
    .filter(range => range.offset < end)
    .map(range => ByteRange { ..range, size: min(range.size, end - range.offset) })
  if lost.is_empty() { none } else { DamagedFile { ..damaged, lost } }
}

test "a forged tape is checked and copied just as it's browsed, or fails as that does" (seed: u32) {
  var rng = random.new(seed)
  for _ in 0..20 {
    // This front has room for whatever those blocks could pin.
    var tape = forged_tape(edit rng)
    var next = Tape.new("T2", Geometry { ..tape.geometry, index_blocks: 10 })
    problems = problems_of(edit tape)
    report = tapefs.copy_tape(edit tape, edit next) catch problem {
      expect problems.has(problem) and next.end(:data) == 0
      expect tapefs.check(edit tape) fails problem
      continue
    }

    // A twisted size can be millions, which is too many bytes to read one at a time.
    seen = everything_on(tape, 100)
    expect problems.is_empty() and everything_on(next, 100) == seen
    expect report.damaged_files.filter_map(damaged => lost_before(100, damaged))
      == damaged_among(seen)
    expect tapefs.check(edit next).damaged_files == report.damaged_files
  }
}

test "indexes that are out of order or share a number are checked as they're browsed" {
  var tape = Tape.new("T1", Geometry { block_size: 256, index_blocks: 1, data_blocks: 20 })
  for at in 0..4 {
    index = concat([number(1), number(each(0..4)), number(at), number(at - 1), number(0)])
    tape.write(:data, at, block("I", at, index))
  }

  var next = Tape.new("T2", tape.geometry)
  problems = problems_of(edit tape)
  _ = tapefs.copy_tape(edit tape, edit next) catch problem {
    expect problems.has(problem)
    return
  }

  expect problems.is_empty() and everything_on(next) == everything_on(tape)
}

test "copies at the front that overlap or disagree are copied as each byte reads alone" {
  var tape = Tape.new("T1", Geometry { block_size: 256, index_blocks: 1, data_blocks: 20 })
  index = concat([number(1), number(1), number(0), number(-1), number(1), file("a", "p", [(0, 9)])])
  tape.write(:data, 0, block("D", 0, "dddd"))
  tape.write(:data, 1, block("I", 1, index))
  var front = concat([number(2), number(1), sized(index)])
  front += number(each(0..4)) + sized("xxxxx") + number(each(0..8)) + sized("y".repeat(each(0..3)))
  tape.write(:index, 0, block("F", 0, front))

  var next = Tape.new("T2", tape.geometry)
  seen = everything_on(tape)
  expect tapefs.copy_tape(edit tape, edit next).damaged_files == damaged_among(seen)
  expect everything_on(next) == seen
}

test "a huge file in blocks that are empty is checked without filling the memory" {
  var tape = hollow_tape([], index_of([file("a", each("f", "p"), [(0, 20_000 * payload)])]))
  report = tapefs.check(edit tape)
  expect report.damaged_files[0].lost == [ByteRange { offset: 0, size: 20_000 * payload }]
  var next = Tape.new("T2", Geometry { block_size: 32, index_blocks: 8, data_blocks: 1 << 30 })
  expect tapefs.copy_tape(edit tape, edit next) fails :no_room(:data)
}
