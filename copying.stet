// Copies every index of a tape, and all that can be read of its files, to another cartridge.
//
// The whole copy is planned first, so that nothing is written unless it all fits. Then come the
// guide, the contents in the original's order, the indexes oldest first, and last of all the front.
import ./addresses { AddressSet }
import ./blocks
import ./chain { Stored }
import ./checking { Report }
import ./copies { Copies }
import ./extents { Extents, Span }
import ./files { Files }
import ./front
import ./index { Header, Index }
import ./problem { Problem }
import ./relocating { Relocated, Relocation }
import ./scanning { Scan }
import ./store { Store }
import ./tape { BlockCount, Geometry, Tape }
import ./volume

// `indexes` are the copy's, and `newest` is the last of them.
data Plan { relocation: Relocation, indexes: List<Stored>, newest: Index }

// Whether it all fits on a cartridge with that geometry, with its contents from block `start` on.
spec fn Plan.fits(self, geometry: Geometry, start: Int) -> Bool {
  @relocation.start() == blocks.address_of(start, geometry)
    and are_placed(@indexes, geometry, @relocation.end)
    and @indexes.last() is some(last)
    and 24 + last.bytes.size + @newest.tree.usage.copies
      <= geometry.index_blocks * (geometry.block_size - 13)
}

// Whether the indexes make a chain that comes after that address, and fits in the data partition.
spec fn are_placed(indexes: [Stored], geometry: Geometry, address: Int) -> Bool {
  chain.numbers_ascend(indexes) and every n in 0..indexes.size {
    is_placed(indexes[n], geometry, address)
      and index.link_of(indexes[n].bytes) == (indexes.get(n - 1)?.start else -1)
      and every m in 0..n {
        indexes[m].start < indexes[m].end(geometry) <= indexes[n].start
      }
  }
}

spec fn is_placed(stored: Stored, geometry: Geometry, address: Int) -> Bool {
  index.has_header(stored.bytes)
    and index.block_size_of(stored.bytes) == geometry.block_size
    and index.is_readable(stored.bytes, blocks.address_of(stored.start, geometry))
    and 1 <= index.number_of(stored.bytes) <= stored.start + 1
    and address <= blocks.address_of(stored.start, geometry)
    and stored.end(geometry) <= geometry.data_blocks
}

// Whether these are the data partition's complete indexes, and it has no other.
spec fn has_just(tape: Tape, indexes: [Stored]) -> Bool {
  (every stored in indexes { chain.index_at(tape, stored.start) == some(stored.bytes) })
    and every start in 0..tape.end(:data) {
      if chain.is_index(tape, start) { indexes.any(stored => stored.start == start) }
    }
}

pub fn copy_tape(edit original: Tape, edit cartridge: Tape) -> Report fails Problem {
  claim original.is_same_as(old original) and chain.keeps_indexes(cartridge, old cartridge)
  claim if fails and not fails :interrupted { cartridge.is_same_as(old cartridge) }
  claim if front.is_unformatted(old cartridge) {
    front.is_consistent(cartridge) and if succeeds { front.is_closed(cartridge) }
  } else {
    fails and cartridge.is_same_as(old cartridge)
  }

  scan = scanning.scan(edit original)
  report = checking.report(scan)
  volume.check_blank(edit cartridge)
  guide_end = cartridge.end(:data) + blocks.blocks_for(volume.guide.size, cartridge.geometry)
  plan = make_plan(scan, cartridge.geometry, guide_end)

  chain.append(edit cartridge, :guide, volume.guide)
  prove front.is_unformatted(cartridge)
  copy_contents(edit original, scan.store, plan.relocation, edit cartridge)
  prove front.is_unformatted(cartridge)
  append_indexes(edit cartridge, plan.indexes, proof_only(plan.relocation.end))
  close(edit cartridge, plan.indexes[plan.indexes.size - 1], plan.newest)
  report
}

// Plans a copy whose contents begin at block `start`, or fails if it wouldn't fit.
fn make_plan(scan: Scan, geometry: Geometry, start: Size) -> Plan fails Problem {
  proved require scan.indexes.size > 0 and chain.numbers_ascend(scan.indexes)
  claim if succeeds { result.fits(geometry, start) }

  relocation = Relocation.new(kept_addresses(scan), start * blocks.payload_size(geometry))
  var indexes = List<Stored>(), newest: Index? = none
  for n, stored in scan.indexes {
    invariant indexes.size == n and are_placed(indexes, geometry, relocation.end)
    invariant every m in 0..n {
      index.number_of(indexes[m].bytes) == index.number_of(scan.indexes[m].bytes)
    }

    invariant if newest is some(Index { tree, .. }) {
      n > 0 and indexes[n - 1].bytes.size == 32 + tree.usage.listing
    }

    (placed, moved) = place(scan.decode(stored), relocation, geometry, indexes)
    indexes.push(placed)
    newest = moved
  }

  last = take newest else panic("a scan finds an index or fails")
  volume.check_front_room(geometry, index.encoded_size(last.tree.usage.listing), last.tree.usage)
  Plan { relocation, indexes, newest: last }
}

// Returns an index as the copy will have it after the earlier ones, both encoded and not.
fn place(
  original: Index,
  relocation: Relocation,
  geometry: Geometry,
  earlier: [Stored],
) -> (Stored, Index) fails Problem {
  proved require original.tree.is_within(1 << 56) and original.header.generation.number >= 1
  claim if succeeds {
    is_placed(result.0, geometry, relocation.end)
      and index.number_of(result.0.bytes) == original.header.generation.number
      and index.link_of(result.0.bytes) == (earlier.last()?.start else -1)
      and result.0.bytes.size == 32 + result.1.tree.usage.listing
      and if earlier.last() is some(previous) { previous.end(geometry) <= result.0.start }
  }

  generation = original.header.generation
  Relocated { tree, limit } = take relocation.move_tree(original.tree)

  // An index is only believed if it comes after all of its addresses, and after a block for each
  // lower number. Empty blocks make up for the bytes and indexes that were lost.
  var at = max(blocks.blocks_for(limit, geometry), generation.number - 1)
  if earlier.last() is some(previous) { at = max(at, previous.end(geometry)) }
  start = BlockCount.of(at) else fail :no_room(:data)

  header = Header { generation, previous: earlier.last()?.start, block_size: geometry.block_size }
  stored = Stored { start, bytes: index.encode(header, tree) }
  if stored.end(geometry) > geometry.data_blocks { fail :no_room(:data) }
  prove tree.is_within(blocks.address_of(start, geometry))
  (stored, Index { header, tree })
}

// Returns the addresses that some index uses and that can be read.
fn kept_addresses(scan: Scan) -> AddressSet fails Problem {
  var kept = List<Span>()
  for stored in scan.indexes {
    var used = List<Span>()
    scan.decode(stored).tree
      .each_file((_, file) => { used.append(file.extents.within(0, file.extents.size)) })

    for part in scan.readable.split(AddressSet.of(used).runs) {
      if part.run is not none { kept.push(part.span) }
    }
  }

  AddressSet.of(kept)
}

// Appends the kept bytes end to end, in one pass over the original and a block at a time.
fn copy_contents(edit original: Tape, source: Store, relocation: Relocation, edit cartridge: Tape)
    fails Problem {
  proved require relocation.start() == blocks.address_of(cartridge.end(:data), cartridge.geometry)
  proved require relocation.end
    <= blocks.address_of(cartridge.geometry.data_blocks, cartridge.geometry)
  claim original.is_same_as(old original) and chain.adds_only_contents(cartridge, old cartridge)
  claim succeeds or fails :interrupted
  claim if succeeds {
    cartridge.end(:data) == blocks.blocks_for(relocation.end, cartridge.geometry)
  }

  // Each kept byte is at its new address.
  claim every from: Int {
    every to: Int {
      if succeeds and relocation.moves(from, to) {
        blocks.byte_at(cartridge, to) is some(byte) and source.has_byte(old original, from, byte)
      }
    }
  }

  var target = Store.new(cartridge, Copies.of([]))
  for i, run in relocation.kept.runs {
    invariant original.is_same_as(old original)
      and chain.adds_only_contents(cartridge, old cartridge)
    invariant target.is_on(cartridge) and target.end == cartridge.end(:data)
    invariant target.appended() == (relocation.targets.get(i) else relocation.end)
    invariant every n in 0..i {
      has_copied(
        target,
        cartridge,
        relocation.targets[n],
        source,
        old original,
        relocation.kept.runs[n],
      )
    }

    copy_run(edit original, source, run, edit target, edit cartridge)
  }

  target.flush(edit cartridge)
}

// Whether the target has the source's bytes of that span, from address `to` on.
spec fn has_copied(
  target: Store,
  cartridge: Tape,
  to: Int,
  source: Store,
  original: Tape,
  span: Span,
) -> Bool {
  every address in to..to + span.size {
    target.byte_at(cartridge, address) is some(byte)
      and source.has_byte(original, span.address + address - to, byte)
  }
}

fn copy_run(edit original: Tape, source: Store, run: Span, edit target: Store, edit cartridge: Tape)
    fails Problem {
  proved require target.is_on(cartridge) and target.end == cartridge.end(:data)
  proved require target.appended() + run.size
    <= blocks.address_of(cartridge.geometry.data_blocks, cartridge.geometry)
  claim original.is_same_as(old original) and chain.adds_only_contents(cartridge, old cartridge)
  claim succeeds or fails :interrupted
  claim if succeeds {
    target.is_on(cartridge)
      and target.end == cartridge.end(:data)
      and target.appended() == (old target).appended() + run.size
      and target.keeps_bytes(cartridge, old target, old cartridge)
      and has_copied(target, cartridge, (old target).appended(), source, old original, run)
  }

  var done: Size = 0
  while done < run.size {
    invariant original.is_same_as(old original)
      and chain.adds_only_contents(cartridge, old cartridge)
    invariant target.is_on(cartridge) and target.end == cartridge.end(:data)
    invariant done <= run.size and target.appended() == (old target).appended() + done
    invariant target.keeps_bytes(cartridge, old target, old cartridge)
    invariant has_copied(target, cartridge, (old target).appended(), source, old original, Span {
      ..run,
      size: done,
    })

    bytes = read_some(edit original, source, run.address + done, run.size - done)
    target.append(edit cartridge, bytes)
    done += bytes.size
  }
}

// Reads at most `limit` bytes, stopping at the edge of a block or of a copy at the front. So they
// come from just where they would if each were read alone.
fn read_some(edit original: Tape, source: Store, address: Size, limit: Size) -> List<u8> {
  claim original.is_same_as(old original) and result.size <= limit
  claim every i in 0..result.size { source.has_byte(old original, address + i, result[i]) }

  payload_size = blocks.payload_size(source.geometry)
  size = source.copies.size_to_edge(address, min(limit, payload_size - address % payload_size))
  var extents = Extents.new()
  extents.push(size, address)
  source.read(edit original, extents, 0, size) catch _ {
    panic("the scan found that these bytes can be read")
  }
}

fn append_indexes(edit cartridge: Tape, indexes: [Stored], contents_end: ProofOnly<Int>)
    fails Problem {
  proved require front.is_unformatted(cartridge) and indexes.size > 0
  proved require are_placed(indexes, cartridge.geometry, contents_end)
  proved require cartridge.end(:data) <= indexes[0].start
  claim chain.keeps_indexes(cartridge, old cartridge) and cartridge.end(:index) == 0
  claim chain.is_in_order(cartridge) and (succeeds or fails :interrupted)
  claim if succeeds { has_just(cartridge, indexes) }

  // Wherever it's interrupted, the cartridge has the first few, each whole.
  claim any n in 0..=indexes.size { has_just(cartridge, indexes[..n]) }

  for n, stored in indexes {
    invariant chain.keeps_indexes(cartridge, old cartridge) and cartridge.end(:index) == 0
    invariant has_just(cartridge, indexes[..n]) and chain.is_in_order(cartridge)
    invariant every later in indexes[n..] { cartridge.end(:data) <= later.start }

    append_at(edit cartridge, stored, proof_only(copy indexes[..n]))
  }
}

fn append_at(edit cartridge: Tape, stored: Stored, earlier: ProofOnly<List<Stored>>) fails Problem {
  proved require has_just(cartridge, earlier) and chain.is_in_order(cartridge)
  proved require is_placed(stored, cartridge.geometry, 0) and cartridge.end(:data) <= stored.start
  proved require index.link_of(stored.bytes) < stored.start and every before in earlier {
    before.start <= index.link_of(stored.bytes)
      and index.number_of(before.bytes) < index.number_of(stored.bytes)
  }

  claim chain.keeps_indexes(cartridge, old cartridge)
    and cartridge.is_same_beside(old cartridge, :data)
  claim chain.is_in_order(cartridge) and (succeeds or fails :interrupted)
  claim has_just(cartridge, earlier + [stored]) or (fails and has_just(cartridge, earlier))
  claim if succeeds { cartridge.end(:data) == stored.end(cartridge.geometry) }

  pad(edit cartridge, stored.start)
  prove has_just(cartridge, earlier) and chain.is_in_order(cartridge)
  chain.append(edit cartridge, :index, stored.bytes)
}

// Appends empty blocks until the data partition ends at `end`.
fn pad(edit cartridge: Tape, end: BlockCount) fails Problem {
  proved require cartridge.end(:data) <= end <= cartridge.geometry.data_blocks
  claim chain.adds_only_contents(cartridge, old cartridge)
  claim if succeeds { cartridge.end(:data) == end } else { fails :interrupted }

  while cartridge.end(:data) < end { store.append_block(edit cartridge, [], []) }
}

// Writes the front, with the pinned files as the copy's own data partition has them.
fn close(edit cartridge: Tape, latest: Stored, take newest: Index) fails Problem {
  proved require front.is_consistent(cartridge)
    and chain.is_newest(cartridge, latest, cartridge.end(:data))
  proved require 24 + latest.bytes.size + newest.tree.usage.copies
    <= cartridge.geometry.index_blocks * (cartridge.geometry.block_size - 13)
  claim cartridge.is_same_beside(old cartridge, :index) and front.is_consistent(cartridge)
  claim if succeeds { front.is_closed(cartridge) } else { fails :interrupted }

  files = Files {
    committed: newest.header.generation,
    tree: take newest.tree,
    store: Store.new(cartridge, Copies.of([])),
  }

  pinned = files.copy_pinned(edit cartridge)
  front.write(edit cartridge, latest, pinned)
}
