// A tape that's mounted for writing. Changes are kept once an index for them has been committed.
import ./blocks
import ./chain { Stored }
import ./files { Files }
import ./index { Generation, Header }
import ./problem { Problem }
import ./tape { BlockCount, Geometry, Tape }
import ./tree { Change, Tree, Usage }

pub type Volume {
  pub readonly files: Files,
  pub readonly has_changes: Bool = false,
  barcode: Text,
  geometry: Geometry,
  // Where the data partition ended when this volume last wrote to it.
  end: BlockCount,
  latest: Stored,
}

// Writes an empty index on a blank tape, and mounts it.
pub fn format(edit tape: Tape, now: Moment) -> Volume fails Problem {
  if tape.end(:index) > 0 or tape.end(:data) > 0 { fail :not_blank }

  tree = Tree.new()
  check_room(tape.geometry, 0, tree.usage)
  header = Header { generation: Generation { number: 1, time: now }, previous: none }
  _ = append_index(edit tape, header, tree)
  mount(edit tape)
}

// Mounts the newest complete index.
pub fn mount(edit tape: Tape) -> Volume fails Problem {
  end = tape.end(:data)
  latest = chain.newest_within(edit tape, 0, end) else fail :no_index
  decoded = latest.decode(blocks.payload_size(tape.geometry))
  files = Files { committed: decoded.header.generation, tree: take decoded.tree }
  Volume { files, barcode: tape.barcode, geometry: tape.geometry, end, latest }
}

// Makes a folder inside one that exists.
pub fn Volume.make_folder(edit self, path: Str) fails Problem { @change(path, :make_folder) }

// Removes a file or an empty folder. Earlier indexes still have it, so this frees no tape.
pub fn Volume.remove(edit self, path: Str) fails Problem { @change(path, :remove) }

// Moves a file or a folder to a path that isn't in use.
pub fn Volume.rename(edit self, path: Str, new_path: Str) fails Problem {
  @change(path, :move_to(new_path))
}

// Appends an index of the files as they are now, unless nothing has changed.
pub fn Volume.commit(edit self, edit tape: Tape, now: Moment) fails Problem {
  @check_tape(tape)
  if not @has_changes { return }

  generation = Generation { number: @files.committed.number + 1, time: now }
  @latest = append_index(edit tape, Header { generation, previous: @latest.start }, @files.tree)
  @files.committed = generation
  @end = tape.end(:data)
  @has_changes = false
}

fn Volume.change(edit self, path: Str, change: Change) fails Problem {
  plan = @files.tree.plan(path, change)
  check_room(@geometry, @end, plan.usage)
  @files.tree.apply(plan)
  @has_changes = true
}

// If anything else has been appended, this volume's addresses and its room are both out of date.
fn Volume.check_tape(self, tape: Tape) fails Problem {
  if tape.barcode != @barcode or tape.geometry != @geometry { fail :wrong_tape }
  if tape.end(:data) != @end { fail :stale }
}

// Fails unless a closing index would fit after that many blocks of the data partition.
fn check_room(geometry: Geometry, blocks_used: Int, usage: Usage) fails Problem {
  index_blocks = blocks.blocks_for(index.encoded_size(usage.listing), geometry)
  if blocks_used + index_blocks > geometry.data_blocks { fail :no_room(:data) }
}

fn append_index(edit tape: Tape, header: Header, tree: Tree) -> Stored fails Problem {
  stored = Stored { start: tape.end(:data), bytes: index.encode(header, tree) }
  blocks.write_record(edit tape, :data, stored.start, :index, stored.bytes)
  stored
}
