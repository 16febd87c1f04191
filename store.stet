// Appends file contents to the data partition, and reads them back by address.
//
// Contents are packed end to end, so many small writes share a block. The last, partly filled block
// waits in memory until it's full or an index is committed.
import ./blocks
import ./chain
import ./copies { Copies }
import ./extents { Extents, Span, addresses_in }
import ./problem { Problem }
import ./tape { BlockCount, Geometry, Tape }

pub type Store {
  barcode: Text,
  pub readonly geometry: Geometry,
  // Where the data partition ended when this store last saw it, which is where `waiting` will go.
  pub readonly end: BlockCount,
  waiting: List<u8> = [],
  pub copies: Copies,
} where waiting.size < blocks.payload_size(geometry)

// Part of a read: `size` bytes from `at` in a block's payload, which go to `to` in the result.
data Piece { block: BlockCount, at: Size, size: Size, to: Size }

pub fn Store.new(tape: Tape, take copies: Copies) -> Store {
  Store { barcode: tape.barcode, geometry: tape.geometry, end: tape.end(:data), copies }
}

// Returns the address that the next byte to be appended will have.
pub fn Store.next_address(self) -> Size { @end * blocks.payload_size(@geometry) + @waiting.size }

// Returns where the data partition would end if that many more bytes were appended and flushed.
pub fn Store.end_after(self, size: Size) -> Int {
  @end + blocks.blocks_for(@waiting.size + size, @geometry)
}

// How many addresses have been used.
pub spec fn Store.appended(self) -> Int { blocks.address_of(@end, @geometry) + @waiting.size }

pub spec fn Store.flushed_end(self) -> Int {
  if @waiting.size > 0 { @end + 1 } else { @end }
}

// The byte that has an address, whether it's on the tape or still waiting, unless it's damaged.
pub spec fn Store.byte_at(self, tape: Tape, address: Int) -> u8? {
  start = blocks.address_of(@end, @geometry)
  if address < start { blocks.byte_at(tape, address) } else { @waiting.get(address - start) }
}

pub spec fn Store.holds(self, tape: Tape, addresses: [Int], bytes: [u8]) -> Bool {
  addresses.size == bytes.size
    and every i in 0..bytes.size { @byte_at(tape, addresses[i]) == bytes[i] }
}

pub spec fn Store.has_all(self, tape: Tape, addresses: [Int]) -> Bool {
  every address in addresses { @byte_at(tape, address) is not none }
}

// Whether a byte is the one at an address, in an undamaged block or in a pinned file's copy.
pub spec fn Store.has_byte(self, tape: Tape, address: Int, byte: u8) -> Bool {
  @byte_at(tape, address) == byte or @copies.has_byte(address, byte)
}

pub spec fn Store.is_on(self, tape: Tape) -> Bool {
  @is_for(tape) and @end <= tape.end(:data) and @copies.are_true_of(tape, @end)
}

pub spec fn Store.is_flushed_to(self, tape: Tape) -> Bool { is_written(tape, @end, @waiting) }

// Whether every byte that the earlier store had on the earlier tape is still at its address.
pub spec fn Store.keeps_bytes(self, tape: Tape, earlier: Store, earlier_tape: Tape) -> Bool {
  every address: Int {
    if earlier.byte_at(earlier_tape, address) is some(byte) { @byte_at(tape, address) == byte }
  }
}

// Whatever is appended to the tape, by this store or another, its bytes stay as they are.
pub proof fn Store.stays_on(self, tape: Tape, earlier: Tape) {
  require @is_on(earlier), tape.keeps_data_of(earlier)
  claim @is_on(tape) and @keeps_bytes(tape, self, earlier)
  claim if @is_flushed_to(earlier) { @is_flushed_to(tape) }

  prove blocks.address_of(@end, @geometry) <= blocks.address_of(earlier.end(:data), @geometry)
  prove blocks.address_of(earlier.end(:data), @geometry)
    <= blocks.address_of(tape.end(:data), @geometry)
}

// If anything else has been appended, this store's addresses and its room are both out of date.
pub fn Store.check_current(self, tape: Tape) fails Problem {
  @check_tape(tape)
  if tape.end(:data) != @end { fail :stale }
}

pub spec fn Store.is_for(self, tape: Tape) -> Bool {
  tape.barcode == @barcode and tape.geometry == @geometry
}

fn Store.check_tape(self, tape: Tape) fails Problem {
  if tape.barcode != @barcode or tape.geometry != @geometry { fail :wrong_tape }
}

// If this fails, the store is as it was.
pub fn Store.append(edit self, edit tape: Tape, bytes: [u8]) fails Problem {
  claim chain.adds_only_contents(tape, old tape)

  claim if fails {
    identical(self, old self)
  } else {
    @flushed_end() == (old self).end_after(bytes.size)
  }

  claim if succeeds {
    old @end == (old tape).end(:data) and @end == tape.end(:data)
  }

  claim if (old self).is_on(old tape) { @is_on(tape) and @keeps_bytes(tape, old self, old tape) }

  claim if succeeds {
    every i in 0..bytes.size { @byte_at(tape, (old self).next_address() + i) == bytes[i] }
  }

  claim if succeeds { @appended() == (old self).appended() + bytes.size }

  // Once it has begun to write, only an interruption stops it, if there's room.
  claim if fails
      and not fails :interrupted
      and (old self).end_after(bytes.size) <= @geometry.data_blocks {
    tape.is_same_as(old tape)
  }

  @check_current(tape)
  size = blocks.payload_size(@geometry)
  var done = size - @waiting.size
  if bytes.size < done {
    @waiting.extend(bytes)
    return
  }

  append_block(edit tape, @waiting, bytes[..done])
  while bytes.size - done >= size {
    invariant (tape.end(:data) - @end) * size == @waiting.size + done
    invariant chain.adds_only_contents(tape, old tape)
    invariant is_written(tape, @end, @waiting + bytes[..done])

    spec earlier = tape
    append_block(edit tape, [], bytes[done..done + size])
    proof joins_up(tape, earlier, @end, @waiting + bytes[..done], bytes[done..done + size])
    done += size
  }

  @waiting.clear()
  @waiting.extend(bytes[done..])
  @end = tape.end(:data)
}

// Writes the waiting bytes, so that an index can follow them. Once it has, call `resume`.
pub fn Store.flush(self, edit tape: Tape) fails Problem {
  claim chain.adds_only_contents(tape, old tape)
  claim if succeeds {
    tape.end(:data) == @flushed_end() and tape.geometry == @geometry
  }

  claim if succeeds { @is_flushed_to(tape) }

  @check_current(tape)
  if not @waiting.is_empty() { append_block(edit tape, @waiting, []) }
}

// Carries on after the index that followed a flush.
pub fn Store.resume(edit self, tape: Tape) {
  claim if (old self).is_on(tape) and (old self).is_flushed_to(tape) {
    @is_on(tape) and @keeps_bytes(tape, old self, tape)
  }

  @waiting.clear()
  @end = tape.end(:data)
}

fn append_block(edit tape: Tape, first: [u8], second: [u8]) fails Problem {
  claim chain.adds_only_contents(tape, old tape)
  claim if succeeds {
    tape.end(:data) == (old tape).end(:data) + 1
      and is_written(tape, (old tape).end(:data), first + second)
  }

  at = tape.end(:data)
  tape.write(:data, at, blocks.seal(:contents, at, 0, first, second))
  prove every i in 0..first.size + second.size {
    blocks.byte_at(tape, blocks.address_of(at, tape.geometry) + i) == (first + second)[i]
  } by {
    blocks.byte_is_in_block(tape, at, i)
  }
}

// Whether the data partition has these bytes, from the start of a block on.
spec fn is_written(tape: Tape, block: Int, bytes: [u8]) -> Bool {
  start = blocks.address_of(block, tape.geometry)
  start + bytes.size <= blocks.address_of(tape.end(:data), tape.geometry)
    and every address in start..start + bytes.size {
      blocks.byte_at(tape, address) == bytes[address - start]
    }
}

proof fn joins_up(tape: Tape, earlier: Tape, block: Int, first: [u8], second: [u8]) {
  require tape.keeps_data_of(earlier), is_written(earlier, block, first)
  require is_written(tape, earlier.end(:data), second)
  require first.size == (earlier.end(:data) - block) * (tape.geometry.block_size - 13)
  claim is_written(tape, block, first + second)
}

// Returns a file's bytes in from..to. However it was overwritten, they're read in one pass forward.
pub fn Store.read(self, edit tape: Tape, file: Extents, from: Size, to: Size) -> List<u8>
    fails Problem {
  require from <= to <= file.size
  spec addresses = file.addresses[from..to]
  claim tape.is_same_as(old tape)
  claim if @is_for(tape) { succeeds or fails :damaged(_) } else { fails :wrong_tape }
  claim if succeeds { result.size == to - from }
  claim if succeeds {
    every i in 0..result.size { @has_byte(old tape, addresses[i], result[i]) }
  }

  // It only fails if one of those bytes is lost.
  claim if @is_for(old tape) and @has_all(old tape, addresses) { succeeds }

  @check_tape(tape)
  var (pieces, copied) = @locate(file.within(from, to))

  // A forged index can state any size, so no memory is taken until the bytes are known to exist.
  pieces.sort_by_int(piece => piece.block)
  for piece in pieces {
    if not @could_have(tape, piece) {
      proof @piece_is_held(tape, addresses, piece)
      fail :damaged(piece.block)
    }
  }

  var out = List.filled(to - from, u8(0))
  fill_copied(copied, edit out)
  prove every i in 0..out.size {
    if not covers(pieces, i) { @has_byte(tape, addresses[i], out[i]) }
  }

  @fill_pieces(edit tape, pieces, edit out, proof_only(addresses))
  out
}

// Part of a read that a pinned file's copy has.
data Found { bytes: [u8], to: Size }

spec fn Found.covers(self, i: Int) -> Bool { @to <= i < @to + @bytes.size }

spec fn Piece.covers(self, i: Int) -> Bool { @to <= i < @to + @size }

spec fn covers(pieces: [Piece], i: Int) -> Bool {
  any piece in pieces { piece.covers(i) }
}

// Whether a piece is in the place that those addresses give for its part of the result.
spec fn Piece.is_part_of(self, addresses: [Int], geometry: Geometry) -> Bool {
  @size > 0
    and @at + @size <= geometry.block_size - 13
    and @to + @size <= addresses.size
    and every i in @to..@to + @size {
      addresses[i] == blocks.address_of(@block, geometry) + @at + i - @to
    }
}

spec fn Found.is_part_of(self, addresses: [Int], copies: Copies) -> Bool {
  @to + @bytes.size <= addresses.size
    and every i in @to..@to + @bytes.size { copies.has_byte(addresses[i], @bytes[i - @to]) }
}

// Says where each byte of a read comes from.
fn Store.locate(self, spans: [Span]) -> (List<Piece>, List<Found>) {
  from self
  spec addresses = addresses_in(spans)
  claim every piece in result.0 { piece.is_part_of(addresses, @geometry) }
  claim every found in result.1 { found.is_part_of(addresses, @copies) }
  claim every i in 0..addresses.size {
    covers(result.0, i) or any found in result.1 { found.covers(i) }
  }

  var pieces = List<Piece>(), copied = List<Found>(), done: Size = 0
  for n, span in spans {
    invariant done == addresses_in(spans[..n]).size
    invariant every piece in pieces { piece.is_part_of(addresses, @geometry) }
    invariant every found in copied { found.is_part_of(addresses, @copies) }
    invariant every i in 0..done {
      covers(pieces, i) or any found in copied { found.covers(i) }
    }

    prove addresses == addresses_in(spans[..n]) + span.addresses() + addresses_in(spans[n + 1..])
    prove every i in done..done + span.size { addresses[i] == span.address + i - done }
    match @copies.get(span.address, span.size) {
      some(bytes) => copied.push(Found { bytes, to: done })
      none => @add_pieces(edit pieces, span, done, proof_only(addresses))
    }

    done += span.size
  }

  (pieces, copied)
}

// Cuts a span at the edges of blocks.
fn Store.add_pieces(
  self,
  edit pieces: List<Piece>,
  span: Span,
  to: Size,
  addresses: ProofOnly<List<Int>>,
) {
  proved require to + span.size <= addresses.size
  proved require every i in to..to + span.size { addresses[i] == span.address + i - to }
  proved require every piece in pieces { piece.is_part_of(addresses, @geometry) }
  claim every piece in pieces { piece.is_part_of(addresses, @geometry) }
  claim every i: Int {
    if covers(old pieces, i) or to <= i < to + span.size { covers(pieces, i) }
  }

  payload_size = blocks.payload_size(@geometry)
  var done = 0
  while done < span.size {
    invariant 0 <= done <= span.size
    invariant every piece in pieces { piece.is_part_of(addresses, @geometry) }
    invariant every i: Int {
      if covers(old pieces, i) or to <= i < to + done { covers(pieces, i) }
    }

    block = (span.address + done) / payload_size
    at = (span.address + done) % payload_size
    part = min(span.size - done, payload_size - at)
    prove blocks.address_of(block, @geometry) + at == span.address + done
    pieces.push(Piece { block, at, size: part, to: to + done })
    done += part
  }
}

fn Store.could_have(self, tape: Tape, piece: Piece) -> Bool {
  if piece.block == @end { return piece.at + piece.size <= @waiting.size }
  piece.block < @end and blocks.could_hold(tape, piece.block, piece.at + piece.size)
}

fn fill_copied(copied: [Found], edit out: [u8]) {
  claim every i in 0..out.size {
    if any found in copied { found.covers(i) } {
      any found in copied { found.covers(i) and out[i] == found.bytes[i - found.to] }
    }
  }

  for n, found in copied {
    invariant every i in 0..out.size {
      if any done in copied[..n] { done.covers(i) } {
        any done in copied { done.covers(i) and out[i] == done.bytes[i - done.to] }
      }
    }

    out[found.to..found.to + found.bytes.size].copy_from(found.bytes)
  }
}

// Reads each block once, for all the pieces in a row that are in it.
fn Store.fill_pieces(
  self,
  edit tape: Tape,
  pieces: [Piece],
  edit out: [u8],
  addresses: ProofOnly<List<Int>>,
) fails Problem {
  proved require @is_for(tape) and addresses.size == out.size
  proved require every piece in pieces {
    piece.is_part_of(addresses, @geometry) and @could_have(tape, piece)
  }

  claim tape.is_same_as(old tape)
  claim succeeds or (fails :damaged(_) and not @has_all(old tape, addresses))
  claim if succeeds {
    every i in 0..out.size {
      if covers(pieces, i) {
        @has_byte(old tape, addresses[i], out[i])
      } else {
        out[i] == (old out)[i]
      }
    }
  }

  var next = 0
  while next < pieces.size {
    invariant 0 <= next <= pieces.size and tape.is_same_as(old tape)
    invariant every i in 0..out.size {
      if covers(pieces[..next], i) {
        @has_byte(old tape, addresses[i], out[i])
      } else {
        out[i] == (old out)[i]
      }
    }

    block = pieces[next].block
    proof @piece_is_held(old tape, addresses, pieces[next])
    if block != @end { tape.wind_past(:data, block) }
    payload = @payload_of(tape, block)
    while next < pieces.size and pieces[next].block == block {
      invariant 0 <= next <= pieces.size
      invariant every i in 0..out.size {
        if covers(pieces[..next], i) {
          @has_byte(old tape, addresses[i], out[i])
        } else {
          out[i] == (old out)[i]
        }
      }

      Piece { at, size, to, .. } = pieces[next]
      prove every i in to..to + size {
        @has_byte(old tape, addresses[i], payload[at + i - to])
      } by {
        @byte_is_in_block(old tape, block, at + i - to)
      }

      out[to..to + size].copy_from(payload[at..at + size])
      next += 1
    }
  }
}

fn Store.payload_of(self, tape: Tape, block: BlockCount) -> [u8] fails Problem {
  from self, tape
  claim if @payload_in(tape, block) is some(payload) {
    succeeds and result == payload
  } else {
    fails :damaged(_)
  }

  if block == @end { return @waiting }
  blocks.contents_of(tape.block(:data, block), block) else fail :damaged(block)
}

spec fn Store.payload_in(self, tape: Tape, block: Int) -> [u8]? {
  if block == @end { return @waiting }
  blocks.contents_in(try tape.blocks(:data).get(block), block)
}

proof fn Store.byte_is_in_block(self, tape: Tape, block: Int, at: Int) {
  require @is_for(tape), 0 <= block, 0 <= at < @geometry.block_size - 13

  spec address = blocks.address_of(block, @geometry) + at
  claim @byte_at(tape, address)
    == if block <= @end { @payload_in(tape, block)?.get(at) } else { none }
  claim (block < @end) == (address < blocks.address_of(@end, @geometry))

  if block < tape.end(:data) { blocks.byte_is_in_block(tape, block, at) }
}

proof fn Store.piece_is_held(self, tape: Tape, addresses: [Int], piece: Piece) {
  require @is_for(tape), piece.is_part_of(addresses, @geometry)
  claim if @has_all(tape, addresses) {
    @could_have(tape, piece) and @payload_in(tape, piece.block) is not none
  }

  @byte_is_in_block(tape, piece.block, piece.at + piece.size - 1)
  prove addresses[piece.to + piece.size - 1]
    == blocks.address_of(piece.block, @geometry) + piece.at + piece.size - 1
}
