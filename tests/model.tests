// Runs the same changes on a tape and on a plain map of paths, which shares no code with it.
import random
import tapefs { Files, Tape, Tear, Volume }
import ./helpers { blank_tape, blocks_of, day, places_of, soundings }

type Change =
  | write(Text, List<u8>)
  | write_at(Text, Size, List<u8>)
  | truncate(Text, Size)
  | set_pinned(Text, Bool)
  | make_folder(Text)
  | remove(Text)
  | rename(Text, Text)
  | restore(Source, Text)

// `bytes` are what the model says that the file had in that index, if it was one.
data Source { generation: Int, path: Text, bytes: List<u8>? }

data Item { is_folder: Bool = false, is_pinned: Bool = false, bytes: List<u8> = [] }
type Model = Map<Text, Item>

const paths: List<Text> = ["/a", "/b", "/c", "/a/a", "/a/b", "/b/a", "/a/a/a"]

// Most changes name a path that's in use, and a place in or just past its file.
fn draw_change(edit rng: random.Rng, model: Model) -> Change {
  other = paths[rng.below(paths.size)]
  used = model.keys()
  path = if used.is_empty() or rng.below(8) == 0 { other } else { used[rng.below(used.size)] }
  place = rng.below((model.get(path)?.bytes.size else 0) + 2)
  longest = if rng.below(3) == 0 { 200 } else { 12 }
  bytes = soundings(rng.below(longest), rng.below(256))
  match rng.below(12) {
    0 | 1 => :write(other, bytes)
    2..=5 => :write_at(path, place, bytes)
    6 => :truncate(path, place)
    7 | 8 => :set_pinned(path, rng.below(4) > 0)
    9 => :make_folder(other)
    10 => :remove(path)
    else => :rename(path, other)
  }
}

// `committed` has the files of each index in turn. Most restores name a file of one of those.
fn draw_restore(edit rng: random.Rng, committed: [Model]) -> Change {
  generation = 1 + rng.below(committed.size + 1)
  earlier = committed.get(generation - 1) else Model()
  other = paths[rng.below(paths.size)]
  used = earlier.keys()
  path = if used.is_empty() or rng.below(8) == 0 { other } else { used[rng.below(used.size)] }
  source = Source { generation, path, bytes: file_in(earlier, path)?.bytes }
  :restore(source, if rng.below(2) == 0 { path } else { other })
}

fn draw_any(edit rng: random.Rng, model: Model, committed: [Model]) -> Change {
  if rng.below(6) == 0 { draw_restore(edit rng, committed) } else { draw_change(edit rng, model) }
}

fn perform(edit volume: Volume, edit tape: Tape, change: Change) {
  match change {
    :write(path, bytes) => volume.write(edit tape, path, bytes)
    :write_at(path, offset, bytes) => volume.write_at(edit tape, path, offset, bytes)
    :truncate(path, size) => volume.truncate(path, size)
    :set_pinned(path, true) => volume.pin(path)
    :set_pinned(path, false) => volume.unpin(path)
    :make_folder(path) => volume.make_folder(path)
    :remove(path) => volume.remove(path)
    :rename(path, new_path) => volume.rename(path, new_path)
    :restore(source, path) => volume.restore(edit tape, source.generation, source.path, path)
  }
}

// Returns the model after a change, or none if the change makes no sense.
fn changed(before: Model, change: Change) -> Model? {
  var model = copy before
  match change {
    :write(path, bytes) => {
      item = if is_free(before, path) { Item {} } else { try file_in(before, path) }
      model[path] = Item { ..item, bytes }
    }
    :restore(source, path) => return changed(before, :write(path, try source.bytes))
    :write_at(path, offset, bytes) => {
      item = try file_in(before, path)
      rest = item.bytes[min(offset + bytes.size, item.bytes.size)..]
      model[path] = Item { ..item, bytes: concat([try item.bytes.slice(0, offset), bytes, rest]) }
    }
    :truncate(path, size) => {
      item = try file_in(before, path)
      model[path] = Item { ..item, bytes: try item.bytes.slice(0, size) }
    }
    :set_pinned(path, is_pinned) => model[path] = Item { ..(try file_in(before, path)), is_pinned }
    :make_folder(path) => {
      if not is_free(before, path) { return none }
      model[path] = Item { is_folder: true }
    }
    :remove(path) => {
      if before.any((other, _) => other.starts_with("{path}/")) { return none }
      _ = try model.swap_remove(path)
    }
    :rename(path, new_path) => {
      if not before.has(path) or not is_free(before, new_path) { return none }
      if new_path.starts_with("{path}/") { return none }
      model.clear()
      for other, item in before {
        moves = other == path or other.starts_with("{path}/")
        model[if moves { "{new_path}{other[path.size..]}" } else { copy other }] = item
      }
    }
  }

  model
}

fn is_free(model: Model, path: Str) -> Bool {
  parent = path.cut_last('/').0
  not model.has(path) and (parent == "" or model.get(parent)?.is_folder == true)
}

fn file_in(model: Model, path: Str) -> Item? {
  item = try model.get(path)
  if item.is_folder { none } else { item }
}

// Reads every file and folder.
fn contents(files: Files, edit tape: Tape) -> Model {
  var model = Model(), folders: List<Text> = [""]
  while folders.pop() is some(folder) {
    for entry in files.list(folder) {
      path = "{folder}/{entry.name}"
      if entry.kind is :file(info) {
        bytes = files.read(edit tape, path)
        expect bytes.size == info.size
        model[path] = Item { is_pinned: info.is_pinned, bytes }
      } else {
        model[path] = Item { is_folder: true }
        folders.push(path)
      }
    }
  }

  model
}

// A tape, and what the model says is on it: `committed` has the files of each index in turn.
type Run { tape: Tape, volume: Volume, model: Model, committed: List<Model> }

fn Run.change(edit self, change: Change) {
  expected = changed(@model, change)
  before = blocks_of(@tape, :data)
  _ = perform(edit @volume, edit @tape, change) catch problem {
    expect (expected is not none) == (problem is :no_room(_) | :interrupted)
    if problem is :interrupted { return @remount() }
    expect blocks_of(@tape, :data) == before
    return
  }

  expect expected is not none
  if expected is some(model) { @model = model }
}

fn Run.commit(edit self, closes: Bool) {
  // A rehearsal with no interruption shows what the whole index looks like.
  var whole = copy @tape, rehearsed = copy @volume
  whole.reload()
  rehearsed.commit(edit whole, day(1))
  had_changes = @volume.has_changes

  var is_interrupted = false
  _ = (if closes {
    @volume.close(edit @tape, day(1))
  } else {
    @volume.commit(edit @tape, day(1))
  }) catch :interrupted {
    is_interrupted = true
  }

  is_complete = blocks_of(@tape, :data) == blocks_of(whole, :data)
  expect is_complete or is_interrupted
  if had_changes and is_complete { @committed.push(@model) }
  if is_interrupted { @remount() }
}

// An interruption that's still to come may fall in the recovery.
fn Run.remount(edit self) {
  _ = tapefs.mount(edit @tape) catch :interrupted { tapefs.mount(edit @tape) }
  @tape.reload()
  @volume = tapefs.mount(edit @tape)
  @model = @committed[@committed.size - 1]
  expect @volume.files.generation().number == @committed.size

  for path, item in @model {
    if item.is_pinned { expect @volume.files.read(edit @tape, path) == item.bytes }
  }

  expect @tape.winding == @tape.end(:index)
}

test "a tape agrees with the model, through interruptions and until it's full" (seed: u32) {
  var rng = random.new(seed)
  var tape = blank_tape(data_blocks: 80 + rng.below(200), index_blocks: 6 + rng.below(14))
  volume = tapefs.format(edit tape, day(1))
  var run = Run { tape, volume, model: Model(), committed: [Model()] }
  for _ in 0..120 {
    before = blocks_of(run.tape, :data)
    match rng.below(20) {
      0 | 1 => run.commit(closes: false)
      2 | 3 => run.commit(closes: true)
      4 => run.remount()
      5 | 6 => {
        tear: Tear = if rng.below(4) == 0 { :untouched } else { :torn(rng.below(80)) }
        run.tape.interrupt_after(rng.below(12), tear)
      }
      else => run.change(draw_any(edit rng, run.model, run.committed))
    }

    expect blocks_of(run.tape, :data).starts_with(before)
    expect contents(run.volume.files, edit run.tape) == run.model
  }

  expect tapefs.history(edit run.tape).size == run.committed.size
  for at, model in run.committed {
    files = tapefs.browse(edit run.tape, at + 1)
    expect contents(files, edit run.tape) == model
  }
}

// Each change is tried on a copy of a much longer tape first, which is closed and then measured.
test "a change is refused exactly when the tape couldn't be closed after it" (seed: u32) {
  var rng = random.new(seed), model = Model()
  var tape = blank_tape(data_blocks: 50 + rng.below(170), index_blocks: 3 + rng.below(12))
  var long = blank_tape(data_blocks: 10_000, index_blocks: 1000)
  var volume = tapefs.format(edit tape, day(1)), long_volume = tapefs.format(edit long, day(1))
  for _ in 0..150 {
    if rng.below(8) == 0 {
      volume.close(edit tape, day(1))
      long_volume.close(edit long, day(1))
    }

    change = draw_change(edit rng, model)
    next = changed(model, change) else continue
    var trial = copy long, trial_volume = copy long_volume
    perform(edit trial_volume, edit trial, change)
    trial_volume.close(edit trial, day(1))

    if tapefs.Partition.all.all(part => trial.end(part) <= tape.geometry.capacity(part)) {
      perform(edit volume, edit tape, change)
      perform(edit long_volume, edit long, change)
      model = next
    } else {
      expect perform(edit volume, edit tape, change) fails :no_room(_)
    }
  }

  volume.close(edit tape, day(1))
  expect contents(tapefs.browse(edit tape), edit tape) == model
}

// Returns where the data partition would end after a change and a close, or none if there's no
// room.
fn end_after(take volume: Volume, take tape: Tape, change: Change) -> Int? {
  perform(edit volume, edit tape, change) catch :no_room(_) { return none }
  volume.close(edit tape, day(1))
  tape.end(:data)
}

test "a restore fits wherever a write of its bytes would, and takes no more tape" (seed: u32) {
  var rng = random.new(seed)
  var tape = blank_tape(data_blocks: 80 + rng.below(200), index_blocks: 3 + rng.below(14))
  volume = tapefs.format(edit tape, day(1))
  var run = Run { tape, volume, model: Model(), committed: [Model()] }
  for _ in 0..150 {
    if rng.below(8) == 0 { run.commit(closes: rng.below(2) == 0) }
    change = draw_any(edit rng, run.model, run.committed)
    if change is :restore(Source { bytes: some(bytes), .. }, path)
        and changed(run.model, change) is not none
        and end_after(run.volume, run.tape, :write(path, bytes)) is some(written) {
      expect end_after(run.volume, run.tape, change) is some(restored) and restored <= written
    }

    run.change(change)
  }
}

// A volume, and what it should show.
type User { volume: Volume, model: Model }

// Takes one step. `committed` has the files of each index in turn.
fn User.step(edit self, edit tape: Tape, edit rng: random.Rng, edit committed: List<Model>) {
  if rng.below(4) > 0 {
    change = draw_any(edit rng, @model, committed)
    next = changed(@model, change) else return
    perform(edit @volume, edit tape, change)
    @model = next
    return
  }

  had_changes = @volume.has_changes
  if rng.below(2) == 0 {
    @volume.close(edit tape, day(1))
  } else {
    @volume.commit(edit tape, day(1))
  }

  if had_changes {
    expect @volume.files.generation().number == committed.size + 1
    committed.push(@model)
  }
}

// Three volumes take turns at random on one tape. Returns the files of each index in turn.
fn share(edit tape: Tape, edit rng: random.Rng) -> List<Model> {
  volume = tapefs.format(edit tape, day(1))
  var users = List.filled(3, User { volume, model: Model() }), committed: List<Model> = [Model()]
  var turn = 0
  for _ in 0..80 {
    if rng.below(4) == 0 { turn = rng.below(3) }
    before = blocks_of(tape, :data)
    users[turn].step(edit tape, edit rng, edit committed) catch :stale {
      expect blocks_of(tape, :data) == before
      users[turn] = User { volume: tapefs.mount(edit tape), model: committed[committed.size - 1] }
      continue
    }

    // A stale volume still reads its own files, though another has used their addresses since.
    for user in users { expect contents(user.volume.files, edit tape) == user.model }
  }

  committed
}

test "volumes that share a tape never lose or mix up each other's files" (seed: u32) {
  var rng = random.new(seed), tape = blank_tape(index_blocks: 100)
  for at, model in share(edit tape, edit rng) {
    files = tapefs.browse(edit tape, at + 1)
    expect contents(files, edit tape) == model
  }
}

// Expects the files to be the model's, apart from reads that fail at one of the damaged blocks.
fn expect_no_wrong_bytes(files: Files, edit tape: Tape, model: Model, damaged: Set<Int>) {
  for path, item in model {
    expect files.find(path) is not none
    if item.is_folder { continue }
    bytes = files.read(edit tape, path) catch :damaged(block) {
      expect damaged.has(block)
      continue
    }

    expect bytes == item.bytes
  }
}

test "damage anywhere costs only what's in those blocks, and never gives wrong bytes" (seed: u32) {
  var rng = random.new(seed), tape = blank_tape(index_blocks: 100)
  committed = share(edit tape, edit rng)
  data = blocks_of(tape, :data)
  starts = places_of(tape, 'I')
  var damaged = Set<Int>()
  for _ in 0..=rng.below(10) { damaged.add(rng.below(data.size)) }
  for at in damaged { tape.damage(:data, at, rng.below(data[at].size)) }
  if rng.below(2) == 0 {
    tape.damage(:index, rng.below(tape.end(:index)), rng.below(14))
  }

  var newest = 0
  for at, start in starts {
    is_whole = not damaged.any(block => start <= block <= start + Int(data[start].load_le32(5)))
    files = tapefs.browse(edit tape, at + 1) catch :no_generation(_) | :no_index {
      expect not is_whole
      continue
    }

    expect_no_wrong_bytes(files, edit tape, committed[at], damaged)
    newest = at + 1
  }

  if newest == 0 { return }

  // The first mount may rebuild the front from the damaged blocks, and the second then relies on
  // it.
  for _ in 0..2 {
    files = tapefs.mount(edit tape).files
    expect files.generation().number == newest
    expect_no_wrong_bytes(files, edit tape, committed[newest - 1], damaged)
  }
}
