// Copies every index of a tape, and all that can be read of its files, to another cartridge.
//
// The whole copy is planned first, so that nothing is written unless it all fits. Then come the
// guide, the contents in the original's order, the indexes oldest first, and last of all the front.
import ./addresses { AddressSet }
import ./blocks
import ./chain { Stored }
import ./checking { Report }
import ./copies { Copies }
import ./extents { Extents, Span }
import ./files { Files }
import ./front
import ./index { Header, Index }
import ./problem { Problem }
import ./relocating { Relocated, Relocation }
import ./scanning { Scan }
import ./store { Store }
import ./tape { BlockCount, Geometry, Tape }
import ./volume

// `kept` has the original's addresses to copy. `indexes` are the copy's, and `newest` is the last.
data Plan { kept: AddressSet, indexes: List<Stored>, newest: Index }

pub fn copy_tape(edit original: Tape, edit cartridge: Tape) -> Report fails Problem {
  claim original.is_same_as(old original)

  scan = scanning.scan(edit original)
  report = checking.report(scan)
  volume.check_blank(edit cartridge)
  guide_end = cartridge.end(:data) + blocks.blocks_for(volume.guide.size, cartridge.geometry)
  Plan { kept, indexes, newest } = take plan(scan, cartridge.geometry, guide_end)

  chain.append(edit cartridge, :guide, volume.guide)
  copy_contents(edit original, scan.store, kept, edit cartridge)
  for stored in indexes {
    while cartridge.end(:data) < stored.start { store.append_block(edit cartridge, [], []) }
    chain.append(edit cartridge, :index, stored.bytes)
  }

  files = Files {
    committed: newest.header.generation,
    tree: take newest.tree,
    store: Store.new(cartridge, Copies.of([])),
  }

  pinned = files.copy_pinned(edit cartridge)
  front.write(edit cartridge, indexes[indexes.size - 1], pinned)
  report
}

// Plans a copy whose contents begin at block `start`, or fails if it wouldn't fit.
fn plan(scan: Scan, geometry: Geometry, start: Size) -> Plan fails Problem {
  relocation = Relocation.new(kept_addresses(scan), start * blocks.payload_size(geometry))
  var indexes = List<Stored>(), newest: Index? = none, end: Int = start
  for stored in scan.indexes {
    Index { header: Header { generation, .. }, tree } = take scan.decode(stored)
    Relocated { tree: moved, limit } = take relocation.move_tree(tree)

    // An index is only believed if it comes after all of its addresses, and after a block for each
    // lower number. Empty blocks make up for the bytes and indexes that were lost.
    earliest = max(blocks.blocks_for(limit, geometry), generation.number - 1)
    at = BlockCount.of(max(earliest, end)) else fail :no_room(:data)
    header = Header { generation, previous: indexes.last()?.start, block_size: geometry.block_size }
    placed = Stored { start: at, bytes: index.encode(header, moved) }
    end = placed.end(geometry)
    if end > geometry.data_blocks { fail :no_room(:data) }
    indexes.push(placed)
    newest = Index { header, tree: moved }
  }

  last = take newest else panic("a scan finds an index or fails")
  volume.check_front_room(geometry, index.encoded_size(last.tree.usage.listing), last.tree.usage)
  Plan { kept: relocation.kept, indexes, newest: last }
}

// Returns the addresses that some index uses and that can be read.
fn kept_addresses(scan: Scan) -> AddressSet fails Problem {
  var kept = List<Span>()
  for stored in scan.indexes {
    var used = List<Span>()
    scan.decode(stored).tree
      .each_file((_, file) => { used.append(file.extents.within(0, file.extents.size)) })

    for part in scan.readable.split(AddressSet.of(used).runs) {
      if part.run is not none { kept.push(part.span) }
    }
  }

  AddressSet.of(kept)
}

// Appends the kept bytes end to end, in one pass over the original and a block at a time.
fn copy_contents(edit original: Tape, source: Store, kept: AddressSet, edit cartridge: Tape)
    fails Problem {
  claim original.is_same_as(old original)

  var target = Store.new(cartridge, Copies.of([]))
  for run in kept.runs {
    var done = 0
    while done < run.size {
      bytes = read_some(edit original, source, run.address + done, run.size - done)
      target.append(edit cartridge, bytes)
      done += bytes.size
    }
  }

  target.flush(edit cartridge)
}

// Reads at most `limit` bytes, stopping at the edge of a block or of a copy at the front. So they
// come from just where they would if each were read alone.
fn read_some(edit original: Tape, source: Store, address: Size, limit: Size) -> List<u8> {
  claim original.is_same_as(old original)

  payload_size = blocks.payload_size(source.geometry)
  size = source.copies.size_to_edge(address, min(limit, payload_size - address % payload_size))
  var extents = Extents.new()
  extents.push(size, address)
  source.read(edit original, extents, 0, size) catch _ {
    panic("the scan found that these bytes can be read")
  }
}
