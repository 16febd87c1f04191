// A tape that's mounted for writing. Changes are kept once an index for them has been committed.
part formatting, restoring

import ./blank
import ./blocks
import ./chain { Stored }
import ./extents { Extents, Span }
import ./files { Files, browse }
import ./front { Survey }
import ./front_copies { FrontCopies }
import ./index { Generation, Header }
import ./layouts
import ./problem { Problem }
import ./room { fits_at_front, has_room }
import ./store { Store }
import ./tape { BlockCount, BlockSize, Geometry, Tape }
import ./tree { Change, Plan, Tree, names_of, uses_in_all }

pub type Volume {
  pub readonly files: Files,
  pub readonly has_changes: Bool = false,
  // This is set if the mount had to reconcile the partitions.
  pub readonly recovery: Recovery? = none,
  latest: Stored,
  // Whether the index partition had `latest` when this volume last saw it.
  is_reconciled: Bool = false,
  // Where the data partition ended at the mount, and the fingerprint of the front that this volume
  // mounted or last wrote. They say when to look for a newer index than `latest`.
  mounted_end: BlockCount,
  front_fingerprint: u64 = 0,
}
  // Whatever has been accepted can be closed.
  claim if @has_changes {
    has_room(@files.store.geometry, @files.store.flushed_end(), @files.tree.usage)
  }
  claim @has_changes
    or fits_at_front(@files.store.geometry, @latest.bytes.size, @files.tree.usage.copies)
  claim @has_changes or @files.store.flushed_end() == @files.store.end
  // No two bytes share an address, and each was appended.
  claim @files.tree.is_within(@files.store.appended())
  // Whatever tape was mounted, no copy can stand in for a byte that's yet to be written.
  claim @files.store.copies_only_written()
  // A call that fails leaves the volume as it was. But a close may have committed first.
  claim every pub method except [close] {
    if fails { identical(self, old self) }
  }
  // Those that aren't given the tape move no bytes, and keep the volume on the tape.
  claim every pub method except [write, write_at, append, restore, commit, close] {
    identical(@files.store, old @files.store) and every tape: Tape {
      if (old self).is_on(tape) { @is_on(tape) }
    }
  }
  // The next commit leaves out no change that was accepted.
  claim every pub method except [commit, close] {
    if succeeds { @has_changes }
  }

// Whether the tape is consistent, and this volume's index was the newest on it when the volume last
// wrote. It's true from `format` or `mount` on, whatever this volume or another one then does.
pub spec fn Volume.is_on(self, tape: Tape) -> Bool {
  front.is_consistent(tape)
    and chain.is_newest(tape, @latest, @files.store.end)
    and @files.store.is_on(tape)
    and index.number_of(@latest.bytes) == @files.committed.number
}

// Whether it has this volume's barcode and geometry, and the fingerprint of the blocks that it
// knew.
pub spec fn Volume.is_for(self, tape: Tape) -> Bool { @files.store.is_for(tape) }

// Whether it's this volume's tape, and nothing else has been appended to it.
pub spec fn Volume.is_at_end_of(self, tape: Tape) -> Bool {
  @is_for(tape) and @files.store.end == tape.end(:data)
}

// Whether it's at the end of its tape, which has no index that's newer than its own.
pub spec fn Volume.is_current(self, tape: Tape) -> Bool {
  @is_at_end_of(tape) and not front.has_index_after(tape, @latest.start)
}

// What another volume does to the tape leaves this one on it.
pub proof fn Volume.stays_on(self, tape: Tape, earlier: Tape) {
  require @is_on(earlier), chain.keeps_indexes(tape, earlier), front.is_consistent(tape)
  claim @is_on(tape)
}

// So does winding it.
proof fn Volume.stays_wound(self, tape: Tape, earlier: Tape) {
  require tape.is_same_as(earlier)
  claim if @is_on(earlier) {
    @is_on(tape) and @files.store.keeps_bytes(tape, @files.store, earlier)
  }

  if @is_on(earlier) { front.losing_records_is_harmless(tape, earlier) }
}

// `abandoned_blocks` counts the blocks after the index that was mounted. If it isn't 0, changes
// were never committed, or their index has been damaged.
pub data Recovery { abandoned_blocks: Int }

// Mounts the newest complete index, and reconciles the partitions if they disagree.
pub fn mount(edit tape: Tape) -> Volume fails Problem {
  claim tape.is_same_beside(old tape, :index)
  claim if front.is_consistent(old tape) {
    front.is_consistent(tape)
      and (fails :no_index) == (not front.has_any_index(old tape))
      and (succeeds or fails :no_index or fails :interrupted or fails :no_room(:index))
      and if succeeds { result.is_on(tape) and result.files.is_newest_on(old tape) }
  }

  claim if front.is_closed(old tape) {
    tape.is_same_as(old tape) and tape.stayed_at_front(old tape)
  }

  claim if succeeds and front.is_consistent(old tape) { front.is_closed(tape) }

  claim every written: BlockSize {
    if front.is_written_with(old tape, written) and written != tape.geometry.block_size {
      fails :wrong_block_size(written, tape.geometry.block_size) and tape.is_same_as(old tape)
    }
  }

  Survey { latest, copies, is_reconciled } = take front.survey(edit tape)
  files = Files.of(latest, Store.new(tape, copies))

  // Another program's index could pin more than would fit, even in memory.
  room.check_front(tape.geometry, latest.bytes.size, files.tree.usage.copies)

  var volume = Volume {
    files,
    latest,
    is_reconciled,
    mounted_end: tape.end(:data),
    front_fingerprint: tape.front_fingerprint,
  }

  // Without the second part of this step, the proof needs the longer search.
  prove if front.is_consistent(old tape) {
    volume.is_on(tape) and volume.files.is_newest_on(old tape)
  }

  if not is_reconciled {
    abandoned_blocks = tape.end(:data) - volume.latest.end(tape.geometry)
    volume.recovery = Recovery { abandoned_blocks }
    volume.reconcile(edit tape)
  }

  volume
}

// Creates a file, or replaces all of its contents.
pub fn Volume.write(edit self, edit tape: Tape, path: Str, bytes: [u8]) fails Problem {
  claim chain.keeps_indexes(tape, old tape)
  claim if (old self).is_on(old tape) { @is_on(tape) }
  claim if fails and not fails :interrupted { tape.is_same_as(old tape) }
  claim if not (old self).is_for(old tape) { fails and identical(tape, old tape) }
  claim if succeeds {
    @files.tree.is_changed_from(old @files.tree, path, :put((old self).span_for(bytes)))
  }

  claim if succeeds and (old self).is_on(old tape) {
    @files.keeps_files(tape, old @files, old tape, names_of(path))
  }

  claim if succeeds { @files.holds(tape, path, bytes) }

  @change_contents(edit tape, path, :put(@span_for(bytes)), bytes)
}

// Overwrites part of a file, which grows if the bytes run past its end. Only these bytes go on the
// tape. They can't start past the end, since a file has no holes.
pub fn Volume.write_at(edit self, edit tape: Tape, path: Str, offset: Size, bytes: [u8])
    fails Problem {
  claim chain.keeps_indexes(tape, old tape)
  claim if (old self).is_on(old tape) { @is_on(tape) }
  claim if fails and not fails :interrupted { tape.is_same_as(old tape) }
  claim if not (old self).is_for(old tape) { fails and identical(tape, old tape) }
  claim if succeeds {
    @files.tree.is_changed_from(
      old @files.tree,
      path,
      :overwrite(offset, (old self).span_for(bytes)),
    )
  }

  claim if succeeds and (old self).is_on(old tape) {
    @files.keeps_files(tape, old @files, old tape, names_of(path))
  }

  claim every before: List<u8> {
    if succeeds and (old self).is_on(old tape) and (old @files).holds(old tape, path, before) {
      offset <= before.size
        and @files.holds(
          tape,
          path,
          before[..offset] + bytes + before[min(offset + bytes.size, before.size)..],
        )
    }
  }

  @change_contents(edit tape, path, :overwrite(offset, @span_for(bytes)), bytes)
}

// Adds to the end of a file that exists.
pub fn Volume.append(edit self, edit tape: Tape, path: Str, bytes: [u8]) fails Problem {
  claim chain.keeps_indexes(tape, old tape)
  claim if (old self).is_on(old tape) { @is_on(tape) }
  claim if fails and not fails :interrupted { tape.is_same_as(old tape) }
  claim if not (old self).is_for(old tape) { fails and identical(tape, old tape) }
  claim if succeeds and (old self).is_on(old tape) {
    @files.keeps_files(tape, old @files, old tape, names_of(path))
  }

  claim every before: List<u8> {
    if succeeds and (old self).is_on(old tape) and (old @files).holds(old tape, path, before) {
      @files.holds(tape, path, before + bytes)
    }
  }

  claim if succeeds {
    (old @files).tree.file_of(path) is some(file)
      and file.addresses.size <= 1 << 56
      and @files.tree.is_changed_from(
        old @files.tree,
        path,
        :overwrite(file.addresses.size, (old self).span_for(bytes)),
      )
  }

  size = @files.tree.file(path).extents.size
  @write_at(edit tape, path, size, bytes)
}

// Keeps a file's first `size` bytes.
pub fn Volume.truncate(edit self, path: Str, size: Size) fails Problem {
  claim if succeeds {
    @files.tree.is_changed_from(old @files.tree, path, :truncate(size))
  }

  @change(path, :truncate(size))
}

// Keeps a file's contents beside the front index too, so that reading it needs no winding. From
// then on, a change that would make the pinned files too large for the index partition is refused.
pub fn Volume.pin(edit self, path: Str) fails Problem {
  claim if succeeds {
    @files.tree.is_changed_from(old @files.tree, path, :set_pinned(true))
  }

  @change(path, :set_pinned(true))
}

pub fn Volume.unpin(edit self, path: Str) fails Problem {
  claim if succeeds {
    @files.tree.is_changed_from(old @files.tree, path, :set_pinned(false))
  }

  @change(path, :set_pinned(false))
}

// Makes a folder inside one that exists.
pub fn Volume.make_folder(edit self, path: Str) fails Problem {
  claim if succeeds {
    @files.tree.is_changed_from(old @files.tree, path, :make_folder)
  }

  @change(path, :make_folder)
}

// Removes a file or an empty folder. Earlier indexes still have it, so this frees no tape.
pub fn Volume.remove(edit self, path: Str) fails Problem {
  claim if succeeds { @files.tree.is_changed_from(old @files.tree, path, :remove) }

  @change(path, :remove)
}

// Moves a file or a folder to a path that isn't in use.
pub fn Volume.rename(edit self, path: Str, new_path: Str) fails Problem {
  claim if succeeds {
    @files.tree.is_changed_from(old @files.tree, path, :move_to(new_path))
  }

  @change(path, :move_to(new_path))
}

// Appends an index of the files as they are now, unless nothing has changed.
pub fn Volume.commit(edit self, edit tape: Tape, now: Moment) fails Problem {
  claim chain.keeps_indexes(tape, old tape)
  claim if (old self).is_on(old tape) { @is_on(tape) }
  claim identical(@files.tree, old @files.tree)
  claim if (old self).is_on(old tape) { @files.store.keeps_bytes(tape, old @files.store, old tape) }
  claim if (old self).is_on(old tape) { @files.keeps_files(tape, old @files, old tape, []) }
  claim if succeeds and old @has_changes and (old self).is_on(old tape) {
    @files.is_saved_on(tape) and @files.committed.number == old @files.committed.number + 1
  }

  // It never fails for lack of room, and only an interruption stops it on the tape that it left.
  claim succeeds or fails :interrupted or fails :wrong_tape or fails :stale
  claim if (old self).is_current(old tape) { succeeds or fails :interrupted }
  claim if succeeds or fails :interrupted { (old self).is_at_end_of(old tape) }
  claim index.block_size_of(@latest.bytes) == index.block_size_of(old @latest.bytes)
  claim if not old @has_changes { tape.is_same_as(old tape) }
  claim if succeeds { not @has_changes }
  claim if fails and not fails :interrupted { tape.is_same_as(old tape) }
  claim if not (old self).is_for(old tape) { fails :wrong_tape and identical(tape, old tape) }

  @check_current(edit tape)
  if not @has_changes { return }

  @files.store.flush(edit tape)

  // Without this step, the proof needs the longer search.
  prove if (old self).is_on(old tape) { @is_on(tape) }
  generation = Generation { number: @files.committed.number + 1, time: now }

  // A version 1 tape stays one, so that the guide on it stays true.
  block_size = index.recorded_block_size(@latest.bytes)
  header = Header { generation, previous: @latest.start, block_size }
  @latest = append_index(edit tape, header, @files.tree)
  @files.committed = generation

  // Without this step, the proof needs the longer search.
  proof if (old self).is_on(old tape) { @files.store.stays_on(tape, old tape) }
  @files.store.resume(tape)
  @has_changes = false
  @is_reconciled = false
}

// Commits, and then winds back to copy the index to the front unless it's there, so that the next
// mount is quick. The volume can still be used afterward.
pub fn Volume.close(edit self, edit tape: Tape, now: Moment) fails Problem {
  claim chain.keeps_indexes(tape, old tape)
  claim if (old self).is_on(old tape) { @is_on(tape) }
  claim identical(@files.tree, old @files.tree)
  claim if (old self).is_on(old tape) { @files.store.keeps_bytes(tape, old @files.store, old tape) }
  claim if (old self).is_on(old tape) { @files.keeps_files(tape, old @files, old tape, []) }
  claim if succeeds and old @has_changes and (old self).is_on(old tape) {
    @files.is_saved_on(tape) and @files.committed.number == old @files.committed.number + 1
  }

  // It never fails for lack of room, in either partition.
  claim succeeds or fails :interrupted or fails :wrong_tape or fails :stale
  claim if (old self).is_current(old tape) { succeeds or fails :interrupted }
  claim if succeeds or fails :interrupted { (old self).is_at_end_of(old tape) }
  claim if fails and not fails :interrupted { tape.is_same_as(old tape) }
  claim if not (old self).is_for(old tape) { fails :wrong_tape and identical(tape, old tape) }
  claim if succeeds { not @has_changes }
  claim index.block_size_of(@latest.bytes) == index.block_size_of(old @latest.bytes)
  claim if succeeds and (old self).is_on(old tape) {
    front.is_closed(tape) and front.has_copy_of(tape, @latest)
  }

  @commit(edit tape, now)
  if @is_reconciled {
    @is_reconciled = @files.store.is_front_current(edit tape, @latest)
  }

  // Without this step, the proof needs the longer search.
  prove if (old self).is_on(old tape) { @is_on(tape) }
  if not @is_reconciled { @reconcile(edit tape) }
}

// Fails unless it's this volume's tape, with nothing else appended and no newer index.
fn Volume.check_current(self, edit tape: Tape) fails Problem {
  claim tape.is_same_as(old tape)
  claim if @is_for(old tape) {
    succeeds or fails :stale
  } else {
    fails :wrong_tape and identical(tape, old tape)
  }

  claim if @is_current(old tape) { succeeds }
  claim if succeeds { @is_at_end_of(tape) }
  claim if @is_on(old tape) { @is_on(tape) }

  @files.store.check_at_end(tape)

  if @may_be_behind(tape) and front.finds_index_after(edit tape, @latest.start) { fail :stale }
}

// Whether it's worth winding to look for a newer index. The blocks that a mount passed over may be
// a damaged one, which the volume that wrote it can bring back at the front. It can't once this one
// has appended, as it's then stale itself.
fn Volume.may_be_behind(self, tape: Tape) -> Bool {
  passed_over_blocks = @latest.end(tape.geometry) < @mounted_end
  has_appended = tape.end(:data) != @mounted_end
  has_front_changed = tape.front_fingerprint != @front_fingerprint
  passed_over_blocks and not has_appended and has_front_changed
}

fn Volume.reconcile(edit self, edit tape: Tape) fails Problem {
  proved require not @has_changes and not @is_reconciled
  proved require @is_at_end_of(tape)
  claim tape.is_same_beside(old tape, :index)
  claim succeeds or fails :interrupted
  claim if (old self).is_on(old tape) { @is_on(tape) }
  claim identical(@files.tree, old @files.tree)
  claim if (old self).is_on(old tape) { @files.store.keeps_bytes(tape, old @files.store, old tape) }
  claim if succeeds and (old self).is_on(old tape) { front.is_closed(tape) }
  claim if succeeds { front.has_copy_of(tape, @latest) }

  @files.store.rewrite_front(edit tape, @latest, @files.tree.pinned_spans())
  @is_reconciled = true
  @front_fingerprint = tape.front_fingerprint
}

fn Volume.change(edit self, path: Str, change: Change) fails Problem {
  proved require change is not :put(_) | :put_extents(_) | :overwrite(_, _)
  claim if fails { identical(self, old self) } else { @has_changes }
  claim if succeeds { @files.tree.is_changed_from(old @files.tree, path, change) }

  @files.tree.apply(@plan(path, change, 0))
  @has_changes = true
}

fn Volume.change_contents(edit self, edit tape: Tape, path: Str, change: Change, bytes: [u8])
    fails Problem {
  proved require change is :put(span) | :overwrite(_, span) and span == @span_for(bytes)
  claim if fails { identical(self, old self) } else { @has_changes }
  claim if (old self).is_on(old tape) { @is_on(tape) }
  claim chain.keeps_indexes(tape, old tape)
  claim if fails and not fails :interrupted { tape.is_same_as(old tape) }
  claim if not (old self).is_for(old tape) { fails and identical(tape, old tape) }
  claim if succeeds { @files.tree.is_changed_from(old @files.tree, path, change) }
  claim if succeeds {
    @files.store.holds(tape, (old self).span_for(bytes).addresses(), bytes)
  }

  claim if (old self).is_on(old tape) { @files.store.keeps_bytes(tape, old @files.store, old tape) }

  plan = @plan(path, change, bytes.size)

  // That check may wind, so small writes leave it to the one that reaches the tape.
  if @files.store.fills_block(bytes.size) { @check_current(edit tape) }

  // Without this step, the proof needs the longer search.
  prove if (old self).is_on(old tape) { @is_on(tape) }
  @files.store.append(edit tape, bytes)
  @files.tree.apply(plan)
  @has_changes = true
}

// Plans a change that appends `size` bytes of contents, if there's room for it.
fn Volume.plan(self, path: Str, change: Change, size: Size) -> Plan fails Problem {
  from path, change

  plan = @files.tree.plan(path, change)
  room.check(@files.store.geometry, @files.store.end_after(size), plan.usage)
  plan
}

fn Volume.span_for(self, bytes: [u8]) -> Span {
  Span { address: @files.store.next_address(), size: bytes.size }
}

fn append_index(edit tape: Tape, header: Header, tree: Tree) -> Stored fails Problem {
  claim chain.keeps_indexes(tape, old tape) and tape.is_same_beside(old tape, :data)
  claim if front.is_consistent(old tape)
      and comes_next(old tape, header)
      and tree.is_within(blocks.address_of((old tape).end(:data), tape.geometry)) {
    front.is_consistent(tape) and if succeeds { chain.is_newest(tape, result, tape.end(:data)) }
  }

  claim if 32 + tree.usage.listing
      <= (tape.geometry.data_blocks - (old tape).end(:data)) * (tape.geometry.block_size - 13) {
    succeeds or fails :interrupted
  }

  claim if succeeds {
    index.number_of(result.bytes) == header.generation.number
      and index.block_size_of(result.bytes) == header.block_size
      and result.bytes.size == 32 + tree.usage.listing
  }

  claim if succeeds {
    chain.index_at(tape, result.start) == some(result.bytes) and index.lists(result.bytes, tree)
  }

  stored = Stored { start: tape.end(:data), bytes: index.encode(header, tree) }
  chain.append(edit tape, :index, stored.bytes)
  stored
}

spec fn comes_next(tape: Tape, header: Header) -> Bool {
  1 <= header.generation.number <= tape.end(:data) + 1
    and (header.previous else -1) < tape.end(:data)
    and (header.block_size else tape.geometry.block_size) == tape.geometry.block_size
    and every start in 0..tape.end(:data) {
      if chain.index_at(tape, start) is some(bytes) {
        start <= (header.previous else -1) and index.number_of(bytes) < header.generation.number
      }
    }
}
