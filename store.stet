// Appends file contents to the data partition, and reads them back by address.
//
// Contents are packed end to end, so many small writes share a block. The last, partly filled block
// waits in memory until it's full or an index is committed.
import ./blocks
import ./extents { Extents }
import ./problem { Problem }
import ./tape { BlockCount, Geometry, Tape }

pub type Store {
  barcode: Text,
  pub readonly geometry: Geometry,
  // Where the data partition ended when this store last saw it, which is where `waiting` will go.
  end: BlockCount,
  waiting: List<u8> = [],
} where waiting.size < blocks.payload_size(geometry)

// Part of a read: `size` bytes from `at` in a block's payload, which go to `to` in the result.
data Piece { block: BlockCount, at: Size, size: Size, to: Size }

pub fn Store.new(tape: Tape) -> Store {
  Store { barcode: tape.barcode, geometry: tape.geometry, end: tape.end(:data) }
}

// Returns the address that the next byte to be appended will have.
pub fn Store.next_address(self) -> Size { @end * blocks.payload_size(@geometry) + @waiting.size }

// Returns where the data partition would end if that many more bytes were appended and flushed.
pub fn Store.end_after(self, size: Size) -> Int {
  @end + blocks.blocks_for(@waiting.size + size, @geometry)
}

// If anything else has been appended, this store's addresses and its room are both out of date.
pub fn Store.check_current(self, tape: Tape) fails Problem {
  @check_tape(tape)
  if tape.end(:data) != @end { fail :stale }
}

fn Store.check_tape(self, tape: Tape) fails Problem {
  if tape.barcode != @barcode or tape.geometry != @geometry { fail :wrong_tape }
}

// If this fails, the store is as it was.
pub fn Store.append(edit self, edit tape: Tape, bytes: [u8]) fails Problem {
  @check_current(tape)
  size = blocks.payload_size(@geometry)
  var done = size - @waiting.size
  if bytes.size < done {
    @waiting.extend(bytes)
    return
  }

  append_block(edit tape, @waiting, bytes[..done])
  while bytes.size - done >= size {
    append_block(edit tape, [], bytes[done..done + size])
    done += size
  }

  @waiting.clear()
  @waiting.extend(bytes[done..])
  @end = tape.end(:data)
}

// Writes the waiting bytes, so that an index can follow them. Once it has, make a new store.
pub fn Store.flush(self, edit tape: Tape) fails Problem {
  @check_current(tape)
  if not @waiting.is_empty() { append_block(edit tape, @waiting, []) }
}

fn append_block(edit tape: Tape, first: [u8], second: [u8]) fails Problem {
  at = tape.end(:data)
  tape.write(:data, at, blocks.seal(:contents, at, 0, first, second))
}

// Returns a file's bytes in from..to. However it was overwritten, they're read in one pass forward.
pub fn Store.read(self, edit tape: Tape, file: Extents, from: Size, to: Size) -> List<u8>
    fails Problem {
  @check_tape(tape)

  var pieces = @pieces_of(file, from, to), out = List.filled(to - from, u8(0))
  pieces.sort_by_int(piece => piece.block)
  for group in pieces.chunks_by(piece => piece.block) {
    block = group[0].block
    if block == @end {
      copy_pieces(@waiting, group, edit out)
    } else {
      if block >= tape.end(:data) { fail :damaged(block) }
      tape.wind_past(:data, block)
      payload = blocks.contents_of(tape.block(:data, block), block) else fail :damaged(block)
      copy_pieces(payload, group, edit out)
    }
  }

  out
}

// Cuts the extents of from..to at the edges of blocks.
fn Store.pieces_of(self, file: Extents, from: Size, to: Size) -> List<Piece> {
  payload_size = blocks.payload_size(@geometry)
  var pieces = List<Piece>()
  file.each_within(from, to, extent => {
    var done = 0
    while done < extent.size {
      address = extent.address + done
      at = address % payload_size
      size = min(extent.size - done, payload_size - at)
      pieces.push(Piece {
        block: address / payload_size,
        at,
        size,
        to: extent.offset + done - from,
      })

      done += size
    }
  })

  pieces
}

fn copy_pieces(payload: [u8], pieces: [Piece], edit out: [u8]) fails Problem {
  for Piece { block, at, size, to } in pieces {
    out[to..to + size].copy_from(payload.slice(at, at + size) else fail :damaged(block))
  }
}
