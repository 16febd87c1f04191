// Brings a file back from an earlier index. layouts.stet chooses which of its bytes are shared with
// that index, and which are written again.
part of volume

// Creates the file at `new_path`, or replaces its contents, with the bytes that `path` had in the
// index with that number. It shares them with that index, and only writes again those that another
// file has now, that the close would lose, or that would take more room to list.
pub fn Volume.restore(edit self, edit tape: Tape, generation: Int, path: Str, new_path: Str)
    fails Problem {
  claim chain.keeps_indexes(tape, old tape)
  claim if (old self).is_on(old tape) { @is_on(tape) }
  claim if fails and not fails :interrupted { tape.is_same_as(old tape) }
  claim if not (old self).is_for(old tape) { fails :wrong_tape and identical(tape, old tape) }
  claim if (old self).is_for(old tape) and not (old self).is_at_end_of(old tape) { fails :stale }

  // Only that path changes, and it keeps its pin if it had one.
  claim if succeeds {
    any extents: Extents {
      @files.tree.is_changed_from(old @files.tree, new_path, :put_extents(extents))
    }
  }

  claim if succeeds and (old self).is_on(old tape) {
    @files.keeps_files(tape, old @files, old tape, names_of(new_path))
  }

  // It has just the bytes that were committed with that index, whatever has been done since.
  claim every saved: Files {
    every then: Tape {
      every bytes: List<u8> {
        if succeeds
            and (old self).is_on(old tape)
            and saved.is_saved_on(then)
            and chain.keeps_indexes(old tape, then)
            and saved.generation().number == generation
            and saved.holds(then, path, bytes) {
          @files.holds(tape, new_path, bytes)
        }
      }
    }
  }

  @check_current(edit tape)
  earlier = @browse_with_copies(edit tape, generation)
  proof @stays_wound(tape, old tape)
  @restore_from(edit tape, earlier, path, new_path)
}

// Browses an index with this volume's copies as well as the front's. If another volume has written
// the front, each may have some that the other lacks.
fn Volume.browse_with_copies(self, edit tape: Tape, generation: Int) -> Files fails Problem {
  proved require @is_at_end_of(tape)
  claim tape.is_same_as(old tape)
  claim if succeeds {
    result.store.is_for(tape)
      and result.store.flushed_end() == result.store.end == tape.end(:data)
      and result.store.copies_only_written()
      and result.tree.is_within(blocks.address_of(tape.end(:data), tape.geometry))
      and if @is_on(old tape) { result.is_on(tape) }
  }

  claim every saved: Files {
    every then: Tape {
      if succeeds
          and @is_on(old tape)
          and saved.is_saved_on(then)
          and chain.keeps_indexes(old tape, then)
          and saved.generation().number == generation {
        result.keeps_files(tape, saved, then, [])
      }
    }
  }

  var earlier = browse(edit tape, generation)
  proof @stays_wound(tape, old tape)
  earlier.store.add_copies(@files.store.copies)
  earlier
}

fn Volume.restore_from(edit self, edit tape: Tape, earlier: Files, path: Str, new_path: Str)
    fails Problem {
  proved require earlier.store.end == @files.store.end
    and earlier.store.flushed_end() == earlier.store.end
  proved require @is_at_end_of(tape) and earlier.tree.is_within(@files.store.appended())
  proved require earlier.store.is_for(tape) and earlier.store.copies_only_written()
  proved require if @is_on(tape) { earlier.is_on(tape) }
  claim if fails { identical(self, old self) } else { @has_changes }
  claim if (old self).is_on(old tape) { @is_on(tape) }
  claim chain.keeps_indexes(tape, old tape)
  claim if fails and not fails :interrupted { tape.is_same_as(old tape) }
  claim if (old self).is_on(old tape) { @files.store.keeps_bytes(tape, old @files.store, old tape) }
  claim if succeeds {
    any extents: Extents {
      @files.tree.is_changed_from(old @files.tree, new_path, :put_extents(extents))
    }
  }

  // Even on a damaged tape, each byte has its old address, or else is what was read from there.
  claim if succeeds {
    earlier.tree.file_of(path) is some(was)
      and @files.tree.file_of(new_path) is some(now)
      and now.addresses.size == was.addresses.size
      and every i in 0..now.addresses.size {
        now.addresses[i] == was.addresses[i]
          or (@files.store.byte_at(tape, now.addresses[i]) is some(byte)
            and earlier.store.has_byte(old tape, was.addresses[i], byte))
      }
  }

  claim every bytes: List<u8> {
    if succeeds and (old self).is_on(old tape) and earlier.holds(old tape, path, bytes) {
      @files.holds(tape, new_path, bytes)
    }
  }

  source = earlier.tree.file(path).extents
  prove every address: Int {
    source.addresses.count_of(address) <= uses_in_all(earlier.tree.folders, address)
  } by {
    earlier.tree.has_uses_of(path, address)
  }

  // It's all read before any is written, so that damage can't stop the restore halfway.
  (layout, contents) = layouts.prepare(@files, edit tape, earlier.store, source, new_path)
  plan = @plan(new_path, :put_extents(layout.extents), contents.size)
  proof @stays_wound(tape, old tape)
  @files.store.append(edit tape, contents)
  @files.store.adopt_copies(earlier.store)
  @files.tree.apply(plan)
  @has_changes = true
}
