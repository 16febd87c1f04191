// The files and folders of one index, to list and read.
import ./blocks
import ./chain { Stored }
import ./front
import ./index { Generation }
import ./problem { Problem }
import ./store { Store }
import ./tape { Tape }
import ./tree { Entry, Tree, describes, is_path, names_of }

pub type Files {
  // The index that these came from. A volume's files also show its changes since then.
  internal committed: Generation,
  internal tree: Tree,
  internal store: Store,
}

// Whether the tape has all that these files were read from, and their pinned copies are true of it.
pub spec fn Files.is_on(self, tape: Tape) -> Bool { @store.is_on(tape) }

// Whether there's a file at that path with just these bytes, none of which is damaged.
pub spec fn Files.holds(self, tape: Tape, path: Str, bytes: [u8]) -> Bool {
  @tree.file_of(path) is some(file) and @store.holds(tape, file.addresses, bytes)
}

// Whether each earlier file still has its bytes, except perhaps one whose path has the names in
// `changed`.
pub spec fn Files.keeps_files(
  self,
  tape: Tape,
  earlier: Files,
  earlier_tape: Tape,
  changed: [List<u8>],
) -> Bool {
  every path: Text {
    every bytes: List<u8> {
      if names_of(path) != changed and earlier.holds(earlier_tape, path, bytes) {
        @holds(tape, path, bytes)
      }
    }
  }
}

// Nothing that's appended to the tape changes a file, whoever appends it.
pub proof fn Files.stay_on(self, tape: Tape, earlier: Tape) {
  require @is_on(earlier), tape.keeps_data_of(earlier)
  claim @is_on(tape) and @keeps_files(tape, self, earlier, [])
}

// Whether these are the files of the index that has those bytes, newly read from the tape.
pub spec fn Files.is_of(self, tape: Tape, bytes: [u8]) -> Bool {
  @store.end == tape.end(:data)
    and @committed.number == index.number_of(bytes)
    and every tree: Tree {
      if index.lists(bytes, tree) { @tree.is_like(tree) }
    }
}

// Whether a complete index lists these files, and all of their bytes are on the tape.
pub spec fn Files.is_saved_on(self, tape: Tape) -> Bool {
  @is_on(tape)
    and @store.flushed_end() == @store.end
    and any start in 0..tape.end(:data) { @is_saved_at(tape, start) }
}

pub spec fn Files.is_saved_at(self, tape: Tape, start: Int) -> Bool {
  chain.index_at(tape, start) is some(bytes)
    and index.number_of(bytes) == @committed.number
    and index.lists(bytes, @tree)
}

// Whether these are exactly the earlier files: the same paths, pins and bytes.
pub spec fn Files.shows(self, tape: Tape, earlier: Files, earlier_tape: Tape) -> Bool {
  @tree.is_like(earlier.tree) and @keeps_files(tape, earlier, earlier_tape, [])
}

pub proof fn Files.shows_what_was_saved(self, tape: Tape, saved: Files, earlier: Tape, start: Int) {
  about @shows(tape, saved, earlier), saved.is_saved_at(earlier, start)

  require saved.is_saved_on(earlier),
    saved.is_saved_at(earlier, start),
    chain.keeps_indexes(tape, earlier)
  require @is_on(tape), chain.index_at(tape, start) is some(bytes) and @is_of(tape, bytes)

  claim @shows(tape, saved, earlier)

  saved.store.stays_on(tape, earlier)
  prove blocks.address_of(saved.store.end, tape.geometry)
    <= blocks.address_of(@store.end, tape.geometry)
  prove @store.keeps_bytes(tape, saved.store, earlier)
}

// The newest index is never older than one that was committed.
pub proof fn Files.newest_loses_nothing(self, tape: Tape, saved: Files, earlier: Tape) {
  about @is_newest_on(tape), saved.is_saved_on(earlier)

  require saved.is_saved_on(earlier),
    chain.keeps_indexes(tape, earlier),
    @is_on(tape),
    @is_newest_on(tape)

  claim @committed.number > saved.committed.number or @shows(tape, saved, earlier)
}

// Whether these are the files of the newest complete index on the tape, in either partition.
pub spec fn Files.is_newest_on(self, tape: Tape) -> Bool {
  any stored: Stored {
    chain.is_newest(tape, stored, tape.end(:data))
      and front.is_on_tape(tape, stored)
      and @is_of(tape, stored.bytes)
  }
}

// Reads the index with that number, or else the newest.
internal fn browse(edit tape: Tape, generation: Int?) -> Files fails Problem {
  claim if succeeds {
    result.tree.is_within(blocks.address_of(tape.end(:data), tape.geometry))
      and result.store.copies_only_written()
  }

  claim if succeeds and front.is_consistent(tape) { result.is_on(tape) }
  claim every saved: Files {
    every earlier: Tape {
      if saved.is_saved_on(earlier)
          and chain.keeps_indexes(tape, earlier)
          and front.is_consistent(tape)
          and generation is some(number)
          and number == saved.generation().number {
        succeeds and result.shows(tape, saved, earlier)
      }
    }
  }

  front.Survey { latest, copies, .. } = take front.survey(edit tape)
  var stored = latest
  if generation is some(number) { stored = chain.find(edit tape, stored, number) }
  Files.of(stored, Store.new(tape, copies))
}

internal fn Files.of(stored: Stored, take store: Store) -> Files fails Problem {
  // No index's addresses are used with another block size than the one that it records.
  proved require chain.suits(stored.bytes, store.geometry)
  claim if succeeds {
    identical(result.store, old store)
      and result.tree.is_within(blocks.address_of(stored.start, result.store.geometry))
      and result.committed.number == index.number_of(stored.bytes)
      and every tree: Tree {
        if index.lists(stored.bytes, tree) { result.tree.is_like(tree) }
      }
  }

  claim succeeds or fails :unreadable_index(_)
  claim if index.is_readable(stored.bytes, blocks.address_of(stored.start, old store.geometry))
      and 1 <= index.number_of(stored.bytes) <= stored.start + 1 {
    succeeds
  }

  decoded = stored.decode(blocks.payload_size(store.geometry))
  Files { committed: decoded.header.generation, tree: take decoded.tree, store }
}

pub fn Files.generation(self) -> Generation { @committed }

// Returns a folder's entries in the order of their names' bytes. It doesn't need the tape.
pub fn Files.list(self, path: Str) -> List<Entry> fails Problem {
  claim succeeds == (is_path(path) and @tree.item(names_of(path)) is some(:folder))
  claim if succeeds { @tree.is_listed_by(result, names_of(path)) }

  @tree.list(path)
}

// Returns none if nothing has that path. It doesn't need the tape.
pub fn Files.find(self, path: Str) -> Entry? fails Problem {
  spec item = @tree.item(names_of(path))
  claim succeeds == is_path(path)
  claim if succeeds {
    if result is some(entry) { describes(entry, item) } else { item is none }
  }

  claim if succeeds and result is some(entry) {
    entry.name.bytes == (names_of(path).last() else [])
  }

  @tree.find(path)
}

// Returns all of a file. For one that's too large for memory, use `read_at`.
pub fn Files.read(self, edit tape: Tape, path: Str) -> List<u8> fails Problem {
  claim tape.is_same_as(old tape)
  claim if not @store.is_for(old tape) { fails and identical(tape, old tape) }
  claim every bytes: List<u8> {
    if @is_on(old tape) and @holds(old tape, path, bytes) { succeeds and result == bytes }
  }

  // Even on a damaged tape, each byte comes from a block or a copy whose checksum is good.
  claim if succeeds {
    @tree.file_of(path) is some(file)
      and result.size == file.addresses.size
      and every i in 0..result.size { @store.has_byte(old tape, file.addresses[i], result[i]) }
  }

  // It fails as damaged just if one of its bytes is lost.
  claim if @store.is_for(old tape) and @tree.file_of(path) is some(file) {
    if @store.has_all(old tape, file.addresses) { succeeds } else { fails :damaged(_) }
  }

  extents = @tree.file(path).extents
  @store.read(edit tape, extents, 0, extents.size)
}

// Returns `size` bytes from `offset` on, or fewer if the file ends first.
pub fn Files.read_at(self, edit tape: Tape, path: Str, offset: Size, size: Size) -> List<u8>
    fails Problem {
  claim tape.is_same_as(old tape)
  claim if not @store.is_for(old tape) { fails and identical(tape, old tape) }
  claim every bytes: List<u8> {
    if @is_on(old tape) and @holds(old tape, path, bytes) {
      if offset > bytes.size {
        fails :past_end(_)
      } else {
        succeeds and result == bytes[offset..min(offset + size, bytes.size)]
      }
    }
  }

  // As with `read`, these hold even on a damaged tape.
  claim if @store.is_for(old tape)
      and @tree.file_of(path) is some(file)
      and offset <= file.addresses.size {
    if @store.has_all(old tape, file.addresses[offset..min(offset + size, file.addresses.size)]) {
      succeeds
    } else {
      fails :damaged(_)
    }
  }

  claim if succeeds {
    @tree.file_of(path) is some(file)
      and result.size == min(size, file.addresses.size - offset)
      and every i in 0..result.size {
        @store.has_byte(old tape, file.addresses[offset + i], result[i])
      }
  }

  extents = @tree.file(path).extents
  if offset > extents.size { fail :past_end(path) }
  @store.read(edit tape, extents, offset, min(offset + size, extents.size))
}
