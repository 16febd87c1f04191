// Uses a tape at random as it decays, and reads one byte at a time to see what each call has lost.
import random
import tapefs { Files, Tape, Volume }
import ./helpers { blank_tape, blocks_of, day, info_of, payload, soundings }
import ./slow_reads { bad_blocks, read_alone }

const paths: List<Text> = ["/a", "/b", "/c"]

// A lost byte is none.
data Reading { path: Text, bytes: List<u8?> }

fn reading_of(files: Files, edit tape: Tape, path: Str) -> Reading {
  size = info_of(files, path)?.size else 0
  Reading { path, bytes: List.filled_by(size, at => read_alone(files, edit tape, path, at)) }
}

fn read_pinned(files: Files, edit tape: Tape) -> List<Reading> {
  paths
    .filter(path => info_of(files, path)?.is_pinned == true)
    .map(path => reading_of(files, edit tape, path))
}

// Expects the newest index to have each byte that could be read. Returns how far it had to wind.
fn expect_kept(edit tape: Tape, readings: [Reading]) -> Int {
  tape.reload()
  files = tapefs.browse(edit tape)
  for Reading { path, bytes } in readings {
    for at, byte in bytes {
      if byte is not none { expect read_alone(files, edit tape, path, at) == byte }
    }
  }

  tape.winding
}

fn mount(edit tape: Tape) -> Volume {
  pinned = read_pinned(tapefs.browse(edit tape), edit tape)
  volume = tapefs.mount(edit tape)
  expect expect_kept(edit tape, pinned) == tape.end(:index)
  volume
}

fn close(edit volume: Volume, edit tape: Tape) {
  // The volume can have bytes that the tape has lost, and the tape can have some that it hasn't
  // seen.
  var committed = copy tape, rehearsed = copy volume
  rehearsed.commit(edit committed, day(1))
  newest = tapefs.browse(edit committed)
  var pinned = read_pinned(volume.files, edit tape)
  if newest.generation() == rehearsed.files.generation() {
    pinned += read_pinned(newest, edit committed)
  }

  volume.close(edit tape, day(1))
  expect tapefs.browse(edit tape).generation() == volume.files.generation()
  expect expect_kept(edit tape, pinned) == tape.end(:index)
}

fn restore(edit volume: Volume, edit tape: Tape, generation: Int, source: Str, path: Str) {
  was = reading_of(tapefs.browse(edit tape, generation), edit tape, source)
  volume.restore(edit tape, generation, source, path) catch :damaged(_) {
    expect was.bytes.has(none)
    return
  }

  restored = reading_of(volume.files, edit tape, path)
  for at, byte in was.bytes { expect byte is none or restored.bytes[at] == byte }

  // It has to outlast a close, even if no other file keeps anything at the front.
  var closed = copy tape, rehearsed = copy volume
  for other in paths {
    if other != path and info_of(volume.files, other) is not none { rehearsed.remove(other) }
  }

  rehearsed.close(edit closed, day(1))
  _ = expect_kept(edit closed, [restored])
}

// Damages one of the last few good blocks whose letter is in `letters`, from block `first` on.
fn damage_recent_block(
  edit tape: Tape,
  edit rng: random.Rng,
  partition: tapefs.Partition,
  letters: Str,
  first: Int = 0,
) {
  blocks = blocks_of(tape, partition)
  bad = bad_blocks(tape, partition)
  good = List
    .filled_by(blocks.size, at => at)
    .filter(at => at >= first and not bad.has(at) and letters.has(blocks[at][4]))
  if rng.choice(good.last_items(1 + rng.below(8))) is some(at) { tape.damage(partition, at, 0) }
}

fn take_step(edit volume: Volume, edit tape: Tape, edit rng: random.Rng) {
  path = paths[rng.below(paths.size)]
  place = rng.below((info_of(volume.files, path)?.size else 0) + 1)
  match rng.below(20) {
    0 | 1 => volume.write(edit tape, path, soundings(rng.below(3 * payload), rng.below(256)))
    2..=4 => volume.write_at(edit tape, path, place, soundings(1 + rng.below(4), rng.below(256)))
    5 => volume.truncate(path, place)
    6..=8 => volume.pin(path)
    9 => if rng.below(2) == 0 { volume.unpin(path) } else { volume.remove(path) }
    10..=12 => {
      generation = volume.files.generation().number - rng.below(3)
      source = if rng.below(4) > 0 { copy path } else { paths[rng.below(paths.size)] }
      restore(edit volume, edit tape, generation, source, path)
    }
    13 => volume.commit(edit tape, day(1))
    14..=16 => close(edit volume, edit tape)
    17 => volume = mount(edit tape)
    else => damage_recent_block(edit tape, edit rng, :data, "D")
  }
}

// A volume, and where the data partition ended when it last used the tape.
type User { volume: Volume, end: Int }

fn User.mount(edit tape: Tape) -> User { User { volume: mount(edit tape), end: tape.end(:data) } }

// Takes a step, in which only a volume that's up to date can write, and only another is stale.
fn User.step(edit self, edit tape: Tape, edit rng: random.Rng) {
  is_behind = tape.end(:data) > @end
    or tapefs.browse(edit tape).generation().number > @volume.files.generation().number
  if is_behind {
    before = tape.to_image()
    expect @volume.write(edit tape, "/a", soundings(payload)) fails :stale
    expect @volume.commit(edit tape, day(1)) fails :stale
    expect @volume.close(edit tape, day(1)) fails :stale
    expect tape.to_image() == before
    self = User.mount(edit tape)
  }

  take_step(edit @volume, edit tape, edit rng) catch :missing(_) | :no_generation(_) {}
  @end = tape.end(:data)
}

test "volumes that share a decaying tape lose nothing that could be read" (seed: u32) {
  var rng = random.new(seed), tape = blank_tape(data_blocks: 5000, index_blocks: 100)
  _ = tapefs.format(edit tape, day(1))
  formatted = tape.end(:data)
  var users = List.filled(1 + rng.below(3), User.mount(edit tape)), turn = 0
  for _ in 0..150 {
    if rng.below(20) == 0 { damage_recent_block(edit tape, edit rng, :index, "F+") }
    if rng.below(10) == 0 {
      damage_recent_block(edit tape, edit rng, :data, "I", formatted)
    }

    if rng.below(12) == 0 { _ = mount(edit tape) }
    if rng.below(12) == 0 { users[rng.below(users.size)] = User.mount(edit tape) }
    if rng.below(6) == 0 { turn = rng.below(users.size) }
    users[turn].step(edit tape, edit rng)
  }
}

// Returns a tape whose pinned /a is one extent, with lost bytes wherever index 3 had overwritten
// it. Its first few blocks are damaged. The pinned /b, which isn't, leaves `spare` bytes at the
// front if /a is counted as whole.
fn split_by_losses(edit rng: random.Rng, spare: Size) -> (Tape, Volume) {
  var tape = blank_tape(index_blocks: 40)
  var volume = tapefs.format(edit tape, day(1))
  start = tape.end(:data)
  size = 8 * payload
  volume.write(edit tape, "/a", soundings(size))
  volume.pin("/a")
  volume.commit(edit tape, day(2))
  for _ in 0..rng.below(20) { volume.write_at(edit tape, "/a", rng.below(size), "x") }
  volume.close(edit tape, day(3))
  for at in start..=start + rng.below(8) { tape.damage(:data, at, 0) }

  volume.restore(edit tape, 2, "/a", "/a")
  taken = 24 + 32 + 8 + 2 * (18 + 16) + 2 * 16 + size
  volume.write(edit tape, "/b", soundings(40 * payload - taken - spare))
  volume.pin("/b")
  (tape, volume)
}

test "a front that can't hold all the pieces keeps as many only copies as it can" (seed: u32) {
  var rng = random.new(seed)
  spare = rng.below(100)
  var (tape, volume) = split_by_losses(edit rng, spare)
  [a, b] = read_pinned(volume.files, edit tape) else panic("both are pinned")

  // The bytes that survive only at the front, as runs between the lost ones.
  decayed = a.bytes[..bad_blocks(tape, :data).size * payload]
  runs = decayed.split_where(byte => byte is none).map(run => run.size).sorted()
  var room = 16 + a.bytes.size + spare, must_lose = 0
  for size in reverse runs {
    fits = min(size, max(room - 16, 0))
    room -= 16 + fits
    must_lose += size - fits
  }

  if rng.below(2) == 0 { volume.commit(edit tape, day(4)) } else { volume.close(edit tape, day(4)) }
  files = tapefs.mount(edit tape).files
  now = reading_of(files, edit tape, "/a").bytes
  for at, byte in now { expect byte is none or byte == a.bytes[at] }
  expect now.count(byte => byte is none) == a.bytes.count(byte => byte is none) + must_lose

  // An undamaged file never gives up its place.
  expect expect_kept(edit tape, [b]) == tape.end(:index)
}
