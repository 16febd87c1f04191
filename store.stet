// Appends file contents to the data partition, and reads them back by address.
//
// Contents are packed end to end, so many small writes share a block. The last, partly filled block
// waits in memory until it's full or an index is committed.
import ./blocks
import ./chain
import ./copies { Copies }
import ./extents { Extents }
import ./problem { Problem }
import ./tape { BlockCount, Geometry, Tape }

pub type Store {
  barcode: Text,
  pub readonly geometry: Geometry,
  // Where the data partition ended when this store last saw it, which is where `waiting` will go.
  pub readonly end: BlockCount,
  waiting: List<u8> = [],
  pub copies: Copies,
} where waiting.size < blocks.payload_size(geometry)

// Part of a read: `size` bytes from `at` in a block's payload, which go to `to` in the result.
data Piece { block: BlockCount, at: Size, size: Size, to: Size }

pub fn Store.new(tape: Tape, take copies: Copies) -> Store {
  Store { barcode: tape.barcode, geometry: tape.geometry, end: tape.end(:data), copies }
}

// Returns the address that the next byte to be appended will have.
pub fn Store.next_address(self) -> Size { @end * blocks.payload_size(@geometry) + @waiting.size }

// Returns where the data partition would end if that many more bytes were appended and flushed.
pub fn Store.end_after(self, size: Size) -> Int {
  @end + blocks.blocks_for(@waiting.size + size, @geometry)
}

pub spec fn Store.flushed_end(self) -> Int {
  if @waiting.size > 0 { @end + 1 } else { @end }
}

// If anything else has been appended, this store's addresses and its room are both out of date.
pub fn Store.check_current(self, tape: Tape) fails Problem {
  @check_tape(tape)
  if tape.end(:data) != @end { fail :stale }
}

pub spec fn Store.is_for(self, tape: Tape) -> Bool {
  tape.barcode == @barcode and tape.geometry == @geometry
}

fn Store.check_tape(self, tape: Tape) fails Problem {
  if tape.barcode != @barcode or tape.geometry != @geometry { fail :wrong_tape }
}

// If this fails, the store is as it was.
pub fn Store.append(edit self, edit tape: Tape, bytes: [u8]) fails Problem {
  claim chain.adds_only_contents(tape, old tape)

  claim if fails {
    identical(self, old self)
  } else {
    @flushed_end() == (old self).end_after(bytes.size)
  }

  claim if succeeds {
    old @end == (old tape).end(:data) and @end == tape.end(:data)
  }

  // Once it has begun to write, only an interruption stops it, if there's room.
  claim if fails
      and not fails :interrupted
      and (old self).end_after(bytes.size) <= @geometry.data_blocks {
    tape.is_same_as(old tape)
  }

  @check_current(tape)
  size = blocks.payload_size(@geometry)
  var done = size - @waiting.size
  if bytes.size < done {
    @waiting.extend(bytes)
    return
  }

  append_block(edit tape, @waiting, bytes[..done])
  while bytes.size - done >= size {
    invariant (tape.end(:data) - @end) * size == @waiting.size + done
    invariant chain.adds_only_contents(tape, old tape)

    append_block(edit tape, [], bytes[done..done + size])
    done += size
  }

  @waiting.clear()
  @waiting.extend(bytes[done..])
  @end = tape.end(:data)
}

// Writes the waiting bytes, so that an index can follow them. Once it has, call `resume`.
pub fn Store.flush(self, edit tape: Tape) fails Problem {
  claim chain.adds_only_contents(tape, old tape)
  claim if succeeds {
    tape.end(:data) == @flushed_end() and tape.geometry == @geometry
  }

  @check_current(tape)
  if not @waiting.is_empty() { append_block(edit tape, @waiting, []) }
}

// Carries on after the index that followed a flush.
pub fn Store.resume(edit self, tape: Tape) {
  @waiting.clear()
  @end = tape.end(:data)
}

fn append_block(edit tape: Tape, first: [u8], second: [u8]) fails Problem {
  claim chain.adds_only_contents(tape, old tape)

  at = tape.end(:data)
  tape.write(:data, at, blocks.seal(:contents, at, 0, first, second))
}

// Returns a file's bytes in from..to. However it was overwritten, they're read in one pass forward.
pub fn Store.read(self, edit tape: Tape, file: Extents, from: Size, to: Size) -> List<u8>
    fails Problem {
  claim tape.is_same_as(old tape)
  claim if @is_for(tape) { succeeds or fails :damaged(_) } else { fails :wrong_tape }
  claim if succeeds { result.size == to - from }

  @check_tape(tape)

  var pieces = List<Piece>(), copied = List<([u8], Size)>(), done = 0
  for extent in file.within(from, to) {
    match @copies.get(extent.address, extent.size) {
      some(bytes) => copied.push((bytes, done))
      none => @add_pieces(edit pieces, extent.address, extent.size, done)
    }

    done += extent.size
  }

  // A forged index can state any size, so no memory is taken until the bytes are known to exist.
  pieces.sort_by_int(piece => piece.block)
  for Piece { block, at, size, .. } in pieces {
    if block != @end and not blocks.could_hold(tape, block, at + size) { fail :damaged(block) }
  }

  var out = List.filled(to - from, u8(0))
  for (bytes, at) in copied { out[at..at + bytes.size].copy_from(bytes) }
  for group in pieces.chunks_by(piece => piece.block) {
    block = group[0].block
    if block == @end {
      copy_pieces(@waiting, group, edit out)
    } else {
      tape.wind_past(:data, block)
      payload = blocks.contents_of(tape.block(:data, block), block) else fail :damaged(block)
      copy_pieces(payload, group, edit out)
    }
  }

  out
}

// Cuts an extent at the edges of blocks.
fn Store.add_pieces(self, edit pieces: List<Piece>, address: Size, size: Size, to: Size) {
  payload_size = blocks.payload_size(@geometry)
  var done = 0
  while done < size {
    block = (address + done) / payload_size
    at = (address + done) % payload_size
    part = min(size - done, payload_size - at)
    pieces.push(Piece { block, at, size: part, to: to + done })
    done += part
  }
}

fn copy_pieces(payload: [u8], pieces: [Piece], edit out: [u8]) fails Problem {
  for Piece { block, at, size, to } in pieces {
    out[to..to + size].copy_from(payload.slice(at, at + size) else fail :damaged(block))
  }
}
