// Copies every index of a tape, and all that can be read of its files, to another cartridge.
//
// The whole copy is planned first, so that nothing is written unless it all fits. Then come the
// guide, the contents in the original's order, the indexes oldest first, and last of all the front.
part planning, likeness

import ./addresses { AddressSet, covers }
import ./blank
import ./blocks
import ./chain { Stored }
import ./checking { Report }
import ./extents { Span }
import ./front
import ./front_copies { FrontCopies }
import ./index { Header, Index }
import ./problem { Problem }
import ./relocating { Relocated, Relocation }
import ./room
import ./scanning { Scan }
import ./store { Store }
import ./tape { BlockCount, Geometry, Tape }
import ./tree { Item, Tree, size_as_copies }

pub fn copy_tape(edit original: Tape, edit cartridge: Tape) -> Report fails Problem {
  claim original.is_same_as(old original) and chain.keeps_indexes(cartridge, old cartridge)
  claim if fails and not fails :interrupted { cartridge.is_same_as(old cartridge) }
  claim if front.is_unformatted(old cartridge) {
    front.is_consistent(cartridge) and if succeeds { front.is_closed(cartridge) }
  } else {
    fails and cartridge.is_same_as(old cartridge)
  }

  scan = scanning.scan(edit original)
  report = checking.report(scan)
  copy_scanned(edit original, scan, edit cartridge)
  report
}

fn copy_scanned(edit original: Tape, scan: Scan, edit cartridge: Tape) fails Problem {
  proved require scan.indexes.size > 0 and chain.numbers_ascend(scan.indexes)
  claim original.is_same_as(old original) and chain.keeps_indexes(cartridge, old cartridge)
  claim if fails and not fails :interrupted { cartridge.is_same_as(old cartridge) }
  claim if front.is_unformatted(old cartridge) {
    front.is_consistent(cartridge) and if succeeds { front.is_closed(cartridge) }
  } else {
    fails :not_blank and cartridge.is_same_as(old cartridge)
  }

  // It has each of the scan's indexes and no other, with the same files and the same bytes.
  claim if succeeds {
    any copies: List<Stored> {
      has_just(cartridge, copies) and are_copies(cartridge, copies, scan, old original)
    }
  }

  blank.check(edit cartridge)
  guide_end = blank.guide_end(cartridge)
  Plan { relocation, indexes, pinned } = take make_plan(scan, cartridge.geometry, guide_end)

  chain.append(edit cartridge, :guide, blank.guide)
  copy_contents(edit original, scan.store, relocation, edit cartridge)
  prove front.is_unformatted(cartridge)
  spec filled = cartridge
  append_indexes(edit cartridge, indexes, proof_only(relocation.end))
  close(edit cartridge, indexes[indexes.size - 1], pinned)
  prove cartridge.keeps_data_of(filled)
  prove blocks.has_no_bytes_from(cartridge, relocation.end)
  prove every n in 0..indexes.size {
    is_copy(cartridge, indexes[n].bytes, scan, old original, scan.indexes[n].bytes)
  } by {
    moving_copies(
      cartridge,
      indexes[n].bytes,
      scan,
      old original,
      scan.indexes[n].bytes,
      relocation,
    )
  }

  prove has_just(cartridge, indexes) and are_copies(cartridge, indexes, scan, old original)
}

// Appends the kept bytes end to end, in one pass over the original and a block at a time.
fn copy_contents(edit original: Tape, source: Store, relocation: Relocation, edit cartridge: Tape)
    fails Problem {
  proved require relocation.start() == blocks.address_of(cartridge.end(:data), cartridge.geometry)
  proved require relocation.end
    <= blocks.address_of(cartridge.geometry.data_blocks, cartridge.geometry)
  claim original.is_same_as(old original) and chain.adds_only_contents(cartridge, old cartridge)
  claim succeeds or fails :interrupted
  claim if succeeds {
    cartridge.end(:data) == blocks.blocks_for(relocation.end, cartridge.geometry)
      and blocks.has_no_bytes_from(cartridge, relocation.end)
  }

  claim if succeeds { has_moved(cartridge, relocation, source, old original) }

  var target = Store.new(cartridge, FrontCopies.of([]))
  for i, run in relocation.kept.runs {
    invariant original.is_same_as(old original)
      and chain.adds_only_contents(cartridge, old cartridge)
    invariant target.is_on(cartridge) and target.end == cartridge.end(:data)
    invariant target.appended() == (relocation.targets.get(i) else relocation.end)
    invariant every n in 0..i {
      has_copied(
        target,
        cartridge,
        relocation.targets[n],
        source,
        old original,
        relocation.kept.runs[n],
      )
    }

    copy_run(edit original, source, run, edit target, edit cartridge)
  }

  target.flush(edit cartridge)
}

// Whether each kept byte is at its new address.
spec fn has_moved(cartridge: Tape, relocation: Relocation, source: Store, original: Tape) -> Bool {
  every from: Int {
    every to: Int {
      if relocation.moves(from, to) {
        blocks.byte_at(cartridge, to) is some(byte) and source.has_byte(original, from, byte)
      }
    }
  }
}

// Whether the target has the source's bytes of that span, from address `to` on.
spec fn has_copied(
  target: Store,
  cartridge: Tape,
  to: Int,
  source: Store,
  original: Tape,
  span: Span,
) -> Bool {
  every address in to..to + span.size {
    target.byte_at(cartridge, address) is some(byte)
      and source.has_byte(original, span.address + address - to, byte)
  }
}

fn copy_run(edit original: Tape, source: Store, run: Span, edit target: Store, edit cartridge: Tape)
    fails Problem {
  proved require target.is_on(cartridge) and target.end == cartridge.end(:data)
  proved require target.appended() + run.size
    <= blocks.address_of(cartridge.geometry.data_blocks, cartridge.geometry)
  claim original.is_same_as(old original) and chain.adds_only_contents(cartridge, old cartridge)
  claim succeeds or fails :interrupted
  claim if succeeds {
    target.is_on(cartridge)
      and target.end == cartridge.end(:data)
      and target.appended() == (old target).appended() + run.size
      and target.keeps_bytes(cartridge, old target, old cartridge)
      and has_copied(target, cartridge, (old target).appended(), source, old original, run)
  }

  var done: Size = 0
  while done < run.size {
    invariant original.is_same_as(old original)
      and chain.adds_only_contents(cartridge, old cartridge)
    invariant target.is_on(cartridge) and target.end == cartridge.end(:data)
    invariant done <= run.size and target.appended() == (old target).appended() + done
    invariant has_copied(target, cartridge, (old target).appended(), source, old original, Span {
      ..run,
      size: done,
    })

    bytes = read_some(edit original, source, run.address + done, run.size - done)
    target.append(edit cartridge, bytes)
    done += bytes.size
  }
}

// Reads at most `limit` bytes, stopping at the edge of a block.
fn read_some(edit original: Tape, source: Store, address: Size, limit: Size) -> List<u8> {
  claim original.is_same_as(old original) and result.size <= limit
  claim every i in 0..result.size { source.has_byte(old original, address + i, result[i]) }

  payload_size = blocks.payload_size(source.geometry)
  size = min(limit, payload_size - address % payload_size)
  source.read_span(edit original, Span { address, size }) catch _ {
    panic("the scan found that these bytes can be read")
  }
}

fn append_indexes(edit cartridge: Tape, indexes: [Stored], contents_end: ProofOnly<Int>)
    fails Problem {
  proved require front.is_unformatted(cartridge) and indexes.size > 0
  proved require are_placed(indexes, cartridge.geometry, contents_end)
  proved require cartridge.end(:data) <= indexes[0].start
  claim chain.keeps_indexes(cartridge, old cartridge) and cartridge.end(:index) == 0
  claim chain.is_in_order(cartridge) and (succeeds or fails :interrupted)
  claim if succeeds {
    has_just(cartridge, indexes) and blocks.adds_no_bytes(cartridge, old cartridge)
  }

  // Wherever it's interrupted, the cartridge has the first few, each whole.
  claim any n in 0..=indexes.size { has_just(cartridge, indexes[..n]) }

  for n, stored in indexes {
    // The indexes so far are the only complete ones, whatever was left on the cartridge.
    invariant has_just(cartridge, indexes[..n]) and chain.is_in_order(cartridge)

    append_at(edit cartridge, stored, proof_only(copy indexes[..n]))
  }
}

fn append_at(edit cartridge: Tape, stored: Stored, earlier: ProofOnly<List<Stored>>) fails Problem {
  proved require has_just(cartridge, earlier) and chain.is_in_order(cartridge)
  proved require is_placed(stored, cartridge.geometry, 0) and cartridge.end(:data) <= stored.start
  proved require index.link_of(stored.bytes) < stored.start and every before in earlier {
    before.start <= index.link_of(stored.bytes)
      and index.number_of(before.bytes) < index.number_of(stored.bytes)
  }

  claim chain.keeps_indexes(cartridge, old cartridge)
    and cartridge.is_same_beside(old cartridge, :data)
  claim chain.is_in_order(cartridge) and (succeeds or fails :interrupted)
  claim has_just(cartridge, earlier + [stored]) or (fails and has_just(cartridge, earlier))
  claim if succeeds { cartridge.end(:data) == stored.end(cartridge.geometry) }
  claim if succeeds { blocks.adds_no_bytes(cartridge, old cartridge) }

  pad(edit cartridge, stored.start)
  prove has_just(cartridge, earlier) and chain.is_in_order(cartridge)
  chain.append(edit cartridge, :index, stored.bytes)
}

// Appends empty blocks until the data partition ends at `end`.
fn pad(edit cartridge: Tape, end: BlockCount) fails Problem {
  proved require cartridge.end(:data) <= end <= cartridge.geometry.data_blocks
  claim chain.adds_only_contents(cartridge, old cartridge)
  claim if succeeds { cartridge.end(:data) == end } else { fails :interrupted }
  claim if succeeds { blocks.adds_no_bytes(cartridge, old cartridge) }

  while cartridge.end(:data) < end { store.append_block(edit cartridge, [], []) }
}

// Writes the front, with the pinned files as the copy's own data partition has them.
fn close(edit cartridge: Tape, latest: Stored, pinned: [Span]) fails Problem {
  proved require front.is_consistent(cartridge)
    and chain.is_newest(cartridge, latest, cartridge.end(:data))
  proved require room.fits_at_front(cartridge.geometry, latest.bytes.size, size_as_copies(pinned))
  claim cartridge.is_same_beside(old cartridge, :index) and front.is_consistent(cartridge)
  claim if succeeds { front.is_closed(cartridge) } else { fails :interrupted }

  var written = Store.new(cartridge, FrontCopies.of([]))
  written.rewrite_front(edit cartridge, latest, pinned)
}
