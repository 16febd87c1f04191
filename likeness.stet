// What it means for a cartridge to hold a copy of a scanned tape. Only claims use this.
part of tape_copying

// Whether these are the data partition's complete indexes, and it has no other.
spec fn has_just(tape: Tape, indexes: [Stored]) -> Bool {
  (every stored in indexes { chain.index_at(tape, stored.start) == some(stored.bytes) })
    and every start in 0..tape.end(:data) {
      if chain.is_index(tape, start) { indexes.any(stored => stored.start == start) }
    }
}

spec fn are_copies(cartridge: Tape, indexes: [Stored], scan: Scan, original: Tape) -> Bool {
  indexes.size == scan.indexes.size and every n in 0..indexes.size {
    is_copy(cartridge, indexes[n].bytes, scan, original, scan.indexes[n].bytes)
  }
}

// Whether the cartridge's index `to` has the number and the files of the original's index `from`.
spec fn is_copy(cartridge: Tape, to: [u8], scan: Scan, original: Tape, from: [u8]) -> Bool {
  index.number_of(to) == index.number_of(from) and any copied: Tree {
    index.lists(to, copied) and every tree: Tree {
      every names: List<List<u8>> {
        if index.lists(from, tree) {
          is_same_item(cartridge, copied.item(names), scan, original, tree.item(names))
        }
      }
    }
  }
}

// A file keeps its pin and its size. Each byte that can be read is the same, and is in the copy's
// data partition, and each other byte is lost.
spec fn is_same_item(cartridge: Tape, to: Item?, scan: Scan, original: Tape, from: Item?) -> Bool {
  if from is some(:file(was)) and to is some(:file(now)) {
    now.is_pinned == was.is_pinned
      and now.addresses.size == was.addresses.size
      and every i in 0..was.addresses.size {
        if blocks.byte_at(cartridge, now.addresses[i]) is some(byte) {
          scan.condition.readable.has(was.addresses[i])
            and scan.store.has_byte(original, was.addresses[i], byte)
        } else {
          not scan.condition.readable.has(was.addresses[i])
        }
      }
  } else {
    from == to
  }
}

proof fn moving_copies(
  cartridge: Tape,
  to: [u8],
  scan: Scan,
  original: Tape,
  from: [u8],
  relocation: Relocation,
) {
  require moves_index(relocation, from, to),
    keeps_readable(relocation.kept, scan.condition.readable, from)
  require has_moved(cartridge, relocation, scan.store, original)
  require blocks.has_no_bytes_from(cartridge, relocation.end)
  claim is_copy(cartridge, to, scan, original, from)
}
