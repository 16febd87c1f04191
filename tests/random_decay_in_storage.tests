// Lets a random tape decay while no volume has it. Then checks, copies and restores are compared
// with what `history`, `browse` and reads of one byte at a time find there.
import crc
import random
import tapefs { FileInIndex, Geometry, Report, Tape, Tear, Volume }
import ./helpers {
  blank_tape, blocks_of, copied_to, day, index_numbers, info_of, places_of, remount, soundings,
}
import ./samples { expect_little_winding }
import ./slow_reads { Seen, bad_blocks, damaged_among, everything_on, read_alone }

const paths: List<Text> = ["/a", "/b", "/d", "/d.a", "/d/a", "/d/d", "/d/d/a"]

fn take_step(edit volume: Volume, edit tape: Tape, edit rng: random.Rng) {
  path = paths[rng.below(paths.size)]
  bytes = soundings(rng.below(if rng.below(3) == 0 { 150 } else { 12 }), rng.below(256))
  place = if info_of(volume.files, path) is some(info) { rng.below(info.size + 1) } else { 0 }
  match rng.below(19) {
    0..=2 => volume.write(edit tape, path, bytes)
    3..=6 => volume.write_at(edit tape, path, place, bytes)
    7 => volume.truncate(path, place)
    8..=10 => volume.pin(path)
    11 => volume.make_folder(if rng.below(2) == 0 { "/d" } else { "/d/d" })
    12 => volume.rename(path, paths[rng.below(paths.size)])
    13 => volume.remove(path)
    14 => volume.commit(edit tape, day(rng.below(100)))
    15 | 16 => {
      generation = 1 + rng.below(volume.files.generation().number)
      volume.restore(edit tape, generation, path, paths[rng.below(paths.size)])
    }
    else => volume.close(edit tape, day(rng.below(100)))
  }
}

// Changes a tape at random, through interruptions. It may be left open.
fn use(edit tape: Tape, edit rng: random.Rng) {
  var volume = tapefs.mount(edit tape)
  for _ in 0..rng.below(80) {
    if rng.below(20) == 0 {
      tear: Tear = if rng.below(3) == 0 { :untouched } else { :torn(rng.below(70)) }
      tape.interrupt_after(rng.below(10), tear)
    }

    take_step(edit volume, edit tape, edit rng) catch problem {
      if problem is not :interrupted { continue }
      if rng.below(4) == 0 { break }
      volume = tapefs.mount(edit tape)
    }
  }

  tape.reload()
}

// Damages some blocks after the guide, and sometimes the front.
fn damage_at_random(edit tape: Tape, edit rng: random.Rng) {
  odds = 2 + rng.below(20)
  first_index = places_of(tape, 'I')[0]
  for partition in tapefs.Partition.all {
    for at, block in blocks_of(tape, partition) {
      is_spared = if partition is :index { rng.below(4) > 0 } else { at < first_index - 20 }
      if block.size > 0 and not is_spared and rng.below(odds) == 0 {
        tape.damage(partition, at, rng.below(block.size))
      }
    }
  }
}

fn without_front(tape: Tape) -> Tape { copied_to(Tape.new("T", tape.geometry), tape, [:data]) }

// A byte survives only at the front if it's lost once the front's copies are. So this gives the
// tape a front that has the same index and no copies.
fn without_copies(tape: Tape) -> Tape {
  var bare = without_front(tape), record = List<u8>()
  front = blocks_of(tape, :index)
  if front.is_empty() or not bad_blocks(tape, :index).is_empty() { return tape }
  if front[front.size - 1].load_le32(5) != 0 { return tape }
  for block in front { record.extend(block[13..]) }
  record.truncate(24 + Int(record.load_le64(16)))
  payloads = record.chunks(tape.geometry.block_size - 13).list()
  for at, payload in payloads {
    kind = if at == 0 { "F" } else { "+" }
    rest =
      concat([kind, u32(payloads.size - 1 - at).le_bytes(), u32(payload.size).le_bytes(), payload])
    bare.write(:index, at, concat([crc.crc32(u32(at), rest).le_bytes(), rest]))
  }

  bare
}

// Works out a report slowly, by other calls.
fn report_on(take tape: Tape, seen: [Seen]) -> Report {
  numbers = index_numbers(edit tape)
  newest = numbers[numbers.size - 1]
  var bare = without_front(tape), files_only_at_front = List<FileInIndex>()
  newest_in_data = tapefs.browse(edit bare).generation().number catch :no_index { 0 }
  for i, item in everything_on(without_copies(tape)) {
    if item.bytes != seen[i].bytes {
      files_only_at_front.push(FileInIndex { generation: item.generation.number, path: item.path })
    }
  }

  // A mount counts the blocks after the newest index, if there's one that the front hasn't seen.
  var longer = copy tape
  longer.write(:data, longer.end(:data), [])
  recovery = tapefs.mount(edit longer).recovery else panic("the tape isn't closed")
  Report {
    bad_index_blocks: bad_blocks(tape, :index),
    bad_data_blocks: bad_blocks(tape, :data),
    lost_indexes: List.filled_by(newest, i => i + 1).filter(number => not numbers.has(number)),
    blocks_after_newest: recovery.abandoned_blocks - 1,
    damaged_files: damaged_among(seen),
    is_newest_only_at_front: newest_in_data != newest,
    files_only_at_front,
  }
}

// Expects a closed tape, on which all that's left of the pinned files is read from the front.
fn expect_closed(take tape: Tape, seen: [Seen]) {
  volume = remount(edit tape)
  expect volume.recovery is none
  for item in seen {
    if item.generation != volume.files.generation() { continue }
    if item.entry.kind is not :file(tapefs.FileInfo { is_pinned: true, .. }) { continue }
    for offset, byte in item.bytes {
      if byte is not none {
        expect read_alone(volume.files, edit tape, item.path, offset) == byte
      }
    }
  }

  expect tape.winding == tape.end(:index)
}

test "checks and copies agree with reads, as a tape is used, decays and is copied again" (
  seed: u32,
) {
  var rng = random.new(seed), tape = blank_tape(data_blocks: 5000, index_blocks: 300)
  _ = tapefs.format(edit tape, day(1))
  for _ in 0..3 {
    use(edit tape, edit rng)
    damage_at_random(edit tape, edit rng)
    block_size = 32 + rng.below(if rng.below(3) == 0 { 1000 } else { 60 })
    var next = Tape.new("HYD002", Geometry { ..tape.geometry, block_size })
    seen = everything_on(tape) catch :no_index {
      expect tapefs.copy_tape(edit tape, edit next) fails :no_index
      return
    }

    before = tape.to_image()
    report = tapefs.copy_tape(edit tape, edit next)
    expect report == report_on(tape, seen) and tape.to_image() == before
    expect everything_on(next) == seen
    expect tapefs.check(edit next)
      == Report { lost_indexes: report.lost_indexes, damaged_files: report.damaged_files }
    expect_closed(next, seen)
    expect_little_winding(tape)
    tape = next
  }
}

// Restores a file, and expects it to read as it did, both at once and after a commit.
fn expect_restored(take tape: Tape, source: Seen, path: Str) {
  var volume = tapefs.mount(edit tape)
  before = tape.to_image()
  volume.restore(edit tape, source.generation.number, source.path, path) catch :damaged(_) {
    expect source.bytes.has(none) and tape.to_image() == before and not volume.has_changes
    return
  }

  expect info_of(volume.files, path)?.size == source.bytes.size
  for offset, byte in source.bytes {
    expect read_alone(volume.files, edit tape, path, offset) == byte
  }

  volume.commit(edit tape, day(1))
  files = tapefs.browse(edit tape)
  for offset, byte in source.bytes { expect read_alone(files, edit tape, path, offset) == byte }
}

test "a file that's restored on a decayed tape or its copy reads as it did, or is refused" (
  seed: u32,
) {
  var rng = random.new(seed), tape = blank_tape(data_blocks: 5000, index_blocks: 300)
  var next = copy tape
  _ = tapefs.format(edit tape, day(1))
  use(edit tape, edit rng)
  damage_at_random(edit tape, edit rng)
  _ = tapefs.copy_tape(edit tape, edit next) catch :no_index { return }
  if rng.below(2) == 0 { tape = next }
  newest = tapefs.mount(edit tape).files.generation()
  sources = everything_on(tape).filter(item => item.entry.kind is :file(_))
  var targets = sources.filter(item => item.generation == newest).map(item => item.path)
  targets.push("/new")
  for source in sources {
    expect_restored(tape, source, targets[rng.below(targets.size)])
  }
}
