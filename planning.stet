// Works out all that a copy will hold, and whether it fits, without touching either tape.
part of tape_copying

// `indexes` are the copy's, and `pinned` has the spans of the last one's pinned files.
data Plan { relocation: Relocation, indexes: List<Stored>, pinned: List<Span> }

// Whether it all fits on a cartridge with that geometry, with its contents from block `start` on.
spec fn Plan.fits(self, geometry: Geometry, start: Int) -> Bool {
  @relocation.start() == blocks.address_of(start, geometry)
    and are_placed(@indexes, geometry, @relocation.end)
    and @indexes.last() is some(last)
    and 24 + last.bytes.size + size_as_copies(@pinned)
      <= geometry.index_blocks * (geometry.block_size - 13)
}

// Whether the indexes make a chain that comes after that address, and fits in the data partition.
spec fn are_placed(indexes: [Stored], geometry: Geometry, address: Int) -> Bool {
  chain.numbers_ascend(indexes) and every n in 0..indexes.size {
    is_placed(indexes[n], geometry, address)
      and index.link_of(indexes[n].bytes) == (indexes.get(n - 1)?.start else -1)
      and every m in 0..n {
        indexes[m].start < indexes[m].end(geometry) <= indexes[n].start
      }
  }
}

spec fn is_placed(stored: Stored, geometry: Geometry, address: Int) -> Bool {
  index.has_header(stored.bytes)
    and index.block_size_of(stored.bytes) == geometry.block_size
    and index.is_readable(stored.bytes, blocks.address_of(stored.start, geometry))
    and 1 <= index.number_of(stored.bytes) <= stored.start + 1
    and address <= blocks.address_of(stored.start, geometry)
    and stored.end(geometry) <= geometry.data_blocks
}

// Plans a copy whose contents begin at block `start`, or fails if it wouldn't fit.
fn make_plan(scan: Scan, geometry: Geometry, start: Size) -> Plan fails Problem {
  proved require scan.indexes.size > 0 and chain.numbers_ascend(scan.indexes)
  claim if succeeds { result.fits(geometry, start) }
  claim if succeeds {
    result.indexes.size == scan.indexes.size and every n in 0..scan.indexes.size {
      keeps_readable(result.relocation.kept, scan.condition.readable, scan.indexes[n].bytes)
        and moves_index(result.relocation, scan.indexes[n].bytes, result.indexes[n].bytes)
    }
  }

  relocation = Relocation.new(kept_addresses(scan), start * blocks.payload_size(geometry))
  var indexes = List<Stored>(), newest: Index? = none
  for n, stored in scan.indexes {
    invariant indexes.size == n and are_placed(indexes, geometry, relocation.end)
    invariant every m in 0..n {
      moves_index(relocation, scan.indexes[m].bytes, indexes[m].bytes)
    }

    invariant if newest is some(Index { tree, .. }) {
      n > 0 and indexes[n - 1].bytes.size == 32 + tree.usage.listing
    }

    (placed, moved) = place(scan.decode(stored), relocation, geometry, indexes)
    prove moves_index(relocation, stored.bytes, placed.bytes)
    indexes.push(placed)
    newest = moved
  }

  last = take newest else panic("a scan finds an index or fails")
  usage = last.tree.usage
  room.check_front(geometry, index.encoded_size(usage.listing), usage.copies)
  Plan { relocation, indexes, pinned: last.tree.pinned_spans() }
}

// Returns an index as the copy will have it after the earlier ones, both encoded and not.
fn place(
  original: Index,
  relocation: Relocation,
  geometry: Geometry,
  earlier: [Stored],
) -> (Stored, Index) fails Problem {
  proved require original.tree.is_within(1 << 56) and original.header.generation.number >= 1
  claim if succeeds {
    is_placed(result.0, geometry, relocation.end)
      and index.number_of(result.0.bytes) == original.header.generation.number
      and index.link_of(result.0.bytes) == (earlier.last()?.start else -1)
      and result.0.bytes.size == 32 + result.1.tree.usage.listing
      and if earlier.last() is some(previous) { previous.end(geometry) <= result.0.start }
  }

  claim if succeeds {
    index.lists(result.0.bytes, result.1.tree)
      and moves_tree(relocation, original.tree, result.1.tree)
  }

  generation = original.header.generation
  Relocated { tree, limit } = take relocation.move_tree(original.tree)

  // An index is only believed if it comes after all of its addresses, and after a block for each
  // lower number. Empty blocks make up for the bytes and indexes that were lost.
  var at = max(blocks.blocks_for(limit, geometry), generation.number - 1)
  if earlier.last() is some(previous) { at = max(at, previous.end(geometry)) }
  start = BlockCount.of(at) else fail :no_room(:data)

  header = Header { generation, previous: earlier.last()?.start, block_size: geometry.block_size }
  stored = Stored { start, bytes: index.encode(header, tree) }
  if stored.end(geometry) > geometry.data_blocks { fail :no_room(:data) }
  (stored, Index { header, tree })
}

// Returns the addresses that some index uses and that can be read.
fn kept_addresses(scan: Scan) -> AddressSet fails Problem {
  claim if succeeds {
    every stored in scan.indexes {
      keeps_readable(result, scan.condition.readable, stored.bytes)
    }
  }

  var used = List<Span>()
  for n, stored in scan.indexes {
    invariant every done in scan.indexes[..n] { has_addresses_of(used, done.bytes) }

    used.extend(AddressSet.of(scan.decode(stored).tree.spans()).runs)
  }

  scan.condition.readable.intersection(AddressSet.of(used))
}

spec fn has_addresses_of(spans: [Span], bytes: [u8]) -> Bool {
  every address: Int {
    if is_used_by(bytes, address) { covers(spans, address) }
  }
}

spec fn keeps_readable(kept: AddressSet, readable: AddressSet, bytes: [u8]) -> Bool {
  every address: Int {
    if is_used_by(bytes, address) { kept.has(address) == readable.has(address) }
  }
}

// Whether a file of the index with these bytes has a byte at that address.
spec fn is_used_by(bytes: [u8], address: Int) -> Bool {
  any tree: Tree {
    index.lists(bytes, tree) and any names: List<List<u8>> {
      tree.item(names) is some(:file(file)) and file.addresses.has(address)
    }
  }
}

spec fn moves_tree(relocation: Relocation, from: Tree, to: Tree) -> Bool {
  every names: List<List<u8>> { relocation.moves_item(from.item(names), to.item(names)) }
}

spec fn moves_index(relocation: Relocation, from: [u8], to: [u8]) -> Bool {
  index.number_of(to) == index.number_of(from) and any moved: Tree {
    index.lists(to, moved) and every tree: Tree {
      if index.lists(from, tree) { moves_tree(relocation, tree, moved) }
    }
  }
}
