// Appends file contents to the data partition, and reads them back by address.
//
// Contents are packed end to end, so many small writes share a block. The last, partly filled block
// waits in memory until it's full or an index is committed.
part reading, front_keeping

import ./addresses { AddressSet }
import ./blocks
import ./chain { Stored }
import ./condition { Condition }
import ./extents { Extents, Span, addresses_in }
import ./front
import ./front_copies { FrontCopies, FrontCopy, stored_size }
import ./problem { Problem }
import ./room
import ./tape { BlockCount, Geometry, Tape }
import ./tree { size_as_copies, span_size }

pub type Store {
  barcode: Text,
  pub readonly geometry: Geometry,
  // Where the data partition ended when this store last saw it, which is where `waiting` will go.
  pub readonly end: BlockCount,
  // That of the blocks before `end`, which tells this tape from a twin that was written
  // differently.
  fingerprint: u64,
  waiting: List<u8> = [],
  // The pinned files' bytes, which a read prefers to the tape. front_keeping.stet says which.
  pub readonly copies: FrontCopies,
} where waiting.size < blocks.payload_size(geometry)

pub fn Store.new(tape: Tape, take copies: FrontCopies) -> Store {
  end = tape.end(:data)
  fingerprint = tape.fingerprint(end)
  Store { barcode: tape.barcode, geometry: tape.geometry, end, fingerprint, copies }
}

// Returns the address that the next byte to be appended will have.
pub fn Store.next_address(self) -> Size { @end * blocks.payload_size(@geometry) + @waiting.size }

// Returns where the data partition would end if that many more bytes were appended and flushed.
pub fn Store.end_after(self, size: Size) -> Int {
  @end + blocks.blocks_for(@waiting.size + size, @geometry)
}

// Whether appending that many bytes would write to the tape.
pub fn Store.fills_block(self, size: Size) -> Bool {
  @waiting.size + size >= blocks.payload_size(@geometry)
}

// How many addresses have been used.
pub spec fn Store.appended(self) -> Int { blocks.address_of(@end, @geometry) + @waiting.size }

pub spec fn Store.flushed_end(self) -> Int {
  if @waiting.size > 0 { @end + 1 } else { @end }
}

// The byte that has an address, whether it's on the tape or still waiting, unless it's damaged.
pub spec fn Store.byte_at(self, tape: Tape, address: Int) -> u8? {
  start = blocks.address_of(@end, @geometry)
  if address < start { blocks.byte_at(tape, address) } else { @waiting.get(address - start) }
}

pub spec fn Store.holds(self, tape: Tape, addresses: [Int], bytes: [u8]) -> Bool {
  addresses.size == bytes.size
    and every i in 0..bytes.size { @byte_at(tape, addresses[i]) == bytes[i] }
}

// Whether an undamaged block or a pinned file's copy has the byte at an address.
pub spec fn Store.can_read(self, tape: Tape, address: Int) -> Bool {
  @byte_at(tape, address) is not none or @copies.has(address)
}

pub spec fn Store.has_all(self, tape: Tape, addresses: [Int]) -> Bool {
  every address in addresses { @can_read(tape, address) }
}

// Whether a byte is the one at an address, in an undamaged block or in a pinned file's copy.
pub spec fn Store.has_byte(self, tape: Tape, address: Int, byte: u8) -> Bool {
  @byte_at(tape, address) == byte or @copies.has_byte(address, byte)
}

// Whether the copies are all of blocks that have been written.
pub spec fn Store.copies_only_written(self) -> Bool {
  @copies.are_below(blocks.address_of(@end, @geometry))
}

pub spec fn Store.is_on(self, tape: Tape) -> Bool {
  @is_for(tape) and @copies.are_true_of(tape, @end)
}

pub spec fn Store.is_flushed_to(self, tape: Tape) -> Bool { is_written(tape, @end, @waiting) }

// Whether every byte that the earlier store had on the earlier tape is still at its address.
pub spec fn Store.keeps_bytes(self, tape: Tape, earlier: Store, earlier_tape: Tape) -> Bool {
  every address: Int {
    if earlier.byte_at(earlier_tape, address) is some(byte) { @byte_at(tape, address) == byte }
  }
}

// Whatever is appended to the tape, by this store or another, its bytes stay as they are.
pub proof fn Store.stays_on(self, tape: Tape, earlier: Tape) {
  require @is_on(earlier), tape.keeps_data_of(earlier)
  claim @is_on(tape) and @keeps_bytes(tape, self, earlier)
  claim if @is_flushed_to(earlier) { @is_flushed_to(tape) }
}

// If anything else has been appended, this store's addresses and its room are both out of date.
pub fn Store.check_at_end(self, tape: Tape) fails Problem {
  @check_tape(tape)
  if tape.end(:data) != @end { fail :stale }
}

// Whether it's this store's tape or a true copy, and still begins with the blocks that the store
// knew.
pub spec fn Store.is_for(self, tape: Tape) -> Bool {
  tape.barcode == @barcode
    and tape.geometry == @geometry
    and @end <= tape.end(:data)
    and tape.fingerprint(@end) == @fingerprint
}

fn Store.check_tape(self, tape: Tape) fails Problem {
  if tape.barcode != @barcode or tape.geometry != @geometry { fail :wrong_tape }
  if tape.end(:data) < @end or tape.fingerprint(@end) != @fingerprint { fail :wrong_tape }
}

// If this fails, the store is as it was.
pub fn Store.append(edit self, edit tape: Tape, bytes: [u8]) fails Problem {
  claim chain.adds_only_contents(tape, old tape)

  claim if fails {
    identical(self, old self)
  } else {
    @flushed_end() == (old self).end_after(bytes.size)
  }

  claim if succeeds {
    old @end == (old tape).end(:data) and @end == tape.end(:data)
  }

  claim if (old self).is_on(old tape) { @is_on(tape) and @keeps_bytes(tape, old self, old tape) }

  claim if succeeds {
    every i in 0..bytes.size { @byte_at(tape, (old self).next_address() + i) == bytes[i] }
  }

  claim if not (old self).is_for(old tape) { fails :wrong_tape and identical(tape, old tape) }
  claim if succeeds { @appended() == (old self).appended() + bytes.size }

  // Once it has begun to write, only an interruption stops it, if there's room.
  claim if fails
      and not fails :interrupted
      and (old self).end_after(bytes.size) <= @geometry.data_blocks {
    tape.is_same_as(old tape)
  }

  @check_at_end(tape)
  size = blocks.payload_size(@geometry)
  var done = size - @waiting.size
  if not @fills_block(bytes.size) {
    @waiting.extend(bytes)
    return
  }

  append_block(edit tape, @waiting, bytes[..done])
  while bytes.size - done >= size {
    invariant (tape.end(:data) - @end) * size == @waiting.size + done
    invariant is_written(tape, @end, @waiting + bytes[..done])

    append_block(edit tape, [], bytes[done..done + size])
    done += size
  }

  @waiting.clear()
  @waiting.extend(bytes[done..])
  @end = tape.end(:data)
  @fingerprint = tape.fingerprint(@end)
}

// Writes the waiting bytes, so that an index can follow them. Once it has, call `resume`.
pub fn Store.flush(self, edit tape: Tape) fails Problem {
  claim chain.adds_only_contents(tape, old tape)
  claim if succeeds {
    tape.end(:data) == @flushed_end() and tape.geometry == @geometry
  }

  claim if succeeds {
    @is_flushed_to(tape) and blocks.has_no_bytes_from(tape, @appended())
  }

  @check_at_end(tape)
  if not @waiting.is_empty() { append_block(edit tape, @waiting, []) }
}

// Carries on after the index that followed a flush.
pub fn Store.resume(edit self, tape: Tape) {
  claim if (old self).is_on(tape) and (old self).is_flushed_to(tape) {
    @is_on(tape) and @keeps_bytes(tape, old self, tape)
  }

  @waiting.clear()
  @end = tape.end(:data)
  @fingerprint = tape.fingerprint(@end)
}

pub fn append_block(edit tape: Tape, first: [u8], second: [u8]) fails Problem {
  claim chain.adds_only_contents(tape, old tape)
  claim if succeeds {
    tape.end(:data) == (old tape).end(:data) + 1
      and is_written(tape, (old tape).end(:data), first + second)
      and blocks.contents_in(tape.blocks(:data)[(old tape).end(:data)], (old tape).end(:data))
        == some(first + second)
  }

  at = tape.end(:data)
  tape.write(:data, at, blocks.seal(:contents, at, 0, first, second))
  prove every i in 0..first.size + second.size {
    blocks.byte_at(tape, blocks.address_of(at, tape.geometry) + i) == (first + second)[i]
  }
}

// Whether the data partition has these bytes, from the start of a block on.
spec fn is_written(tape: Tape, block: Int, bytes: [u8]) -> Bool {
  start = blocks.address_of(block, tape.geometry)
  start + bytes.size <= blocks.address_of(tape.end(:data), tape.geometry)
    and every address in start..start + bytes.size {
      blocks.byte_at(tape, address) == bytes[address - start]
    }
}
