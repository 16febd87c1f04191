// Reads file contents by their addresses, from the tape, the waiting bytes or the pinned copies.
part of store

// Part of a read: `size` bytes from `at` in a block's payload, which go to `to` in the result.
data Piece { block: BlockCount, at: Size, size: Size, to: Size }

// Returns a file's bytes in from..to. However it was overwritten, they're read in one pass forward.
pub fn Store.read(self, edit tape: Tape, file: Extents, from: Size, to: Size) -> List<u8>
    fails Problem {
  require from <= to <= file.size

  @read_spans(edit tape, file.within(from, to), to - from)
}

pub fn Store.read_span(self, edit tape: Tape, span: Span) -> List<u8> fails Problem {
  @read_spans(edit tape, [span], span.size)
}

fn Store.read_spans(self, edit tape: Tape, spans: [Span], size: Size) -> List<u8> fails Problem {
  spec addresses = addresses_in(spans)
  proved require size == addresses.size
  claim tape.is_same_as(old tape)
  claim if @is_for(tape) { succeeds or fails :damaged(_) } else { fails :wrong_tape }
  claim if not @is_for(old tape) { identical(tape, old tape) }
  claim if succeeds { result.size == size }
  claim if succeeds {
    every i in 0..result.size { @has_byte(old tape, addresses[i], result[i]) }
  }

  // It fails just if one of those bytes is lost, however many are read together.
  claim if @is_for(old tape) { succeeds == @has_all(old tape, addresses) }

  @check_tape(tape)
  var (pieces, copied) = @locate(spans)

  // A forged index can state any size, so no memory is taken until the bytes are known to exist.
  pieces.sort_by_int(piece => piece.block)
  for piece in pieces {
    if not @could_have(tape, piece) {
      proof @piece_is_held(tape, addresses, piece)
      fail :damaged(piece.block)
    }
  }

  var out = List.filled(size, u8(0))
  fill_copied(copied, edit out)

  @fill_pieces(edit tape, pieces, edit out, proof_only(addresses))
  out
}

// Winds forward over the blocks that have those addresses, to see what has decayed.
pub fn Store.examine(self, edit tape: Tape, wanted: AddressSet) -> Condition {
  proved require @is_for(tape)
  claim tape.is_same_as(old tape)

  size = blocks.payload_size(@geometry)
  var good = List<Span>(), next = 0
  for run in wanted.runs {
    first = max(next, run.address / size)
    next = run.end().ceil_div(size)
    for block in first..next {
      tape.wind_and_sum(block)
      payload = blocks.contents_of(tape, block) else continue
      good.push(Span { address: block * size, size: payload.size })
    }
  }

  Condition.of(good, @copies).within(wanted)
}

// Part of a read that a pinned file's copy has.
data Found { bytes: [u8], to: Size }

spec fn Found.covers(self, i: Int) -> Bool { @to <= i < @to + @bytes.size }

spec fn Piece.covers(self, i: Int) -> Bool { @to <= i < @to + @size }

spec fn covers(pieces: [Piece], i: Int) -> Bool {
  any piece in pieces { piece.covers(i) }
}

// Whether a piece is in the place that those addresses give for its part of the result, and no copy
// has any of it.
spec fn Piece.is_part_of(self, addresses: [Int], store: Store) -> Bool {
  @size > 0
    and @at + @size <= store.geometry.block_size - 13
    and @to + @size <= addresses.size
    and every i in @to..@to + @size {
      addresses[i] == blocks.address_of(@block, store.geometry) + @at + i - @to
        and not store.copies.has(addresses[i])
    }
}

spec fn Found.is_part_of(self, addresses: [Int], copies: FrontCopies) -> Bool {
  @to + @bytes.size <= addresses.size and every i in @to..@to + @bytes.size {
    copies.has(addresses[i]) and copies.has_byte(addresses[i], @bytes[i - @to])
  }
}

// Says where each byte of a read comes from, which is just where it would if it were read alone.
fn Store.locate(self, spans: [Span]) -> (List<Piece>, List<Found>) {
  from self
  spec addresses = addresses_in(spans)
  claim every piece in result.0 { piece.is_part_of(addresses, self) }
  claim every found in result.1 { found.is_part_of(addresses, @copies) }
  claim every i in 0..addresses.size {
    covers(result.0, i) or any found in result.1 { found.covers(i) }
  }

  var pieces = List<Piece>(), copied = List<Found>(), done: Size = 0
  for n, span in spans {
    invariant done == addresses_in(spans[..n]).size
    invariant every i in 0..done {
      covers(pieces, i) or any found in copied { found.covers(i) }
    }

    var rest = span
    while rest.size > 0 {
      invariant done + rest.size == addresses_in(spans[..n]).size + span.size
      invariant rest.end() == span.end() and rest.size <= span.size

      part = Span { ..rest, size: @copies.size_to_edge(rest.address, rest.size) }
      match @copies.get(part.address, part.size) {
        some(bytes) => copied.push(Found { bytes, to: done })
        none => @add_pieces(edit pieces, part, done, proof_only(addresses))
      }

      rest = Span { address: part.end(), size: rest.size - part.size }
      done += part.size
    }
  }

  (pieces, copied)
}

// Cuts a span at the edges of blocks.
fn Store.add_pieces(
  self,
  edit pieces: List<Piece>,
  span: Span,
  to: Size,
  addresses: ProofOnly<List<Int>>,
) {
  proved require to + span.size <= addresses.size
  proved require every i in to..to + span.size {
    addresses[i] == span.address + i - to and not @copies.has(addresses[i])
  }

  proved require every piece in pieces { piece.is_part_of(addresses, self) }
  claim every piece in pieces { piece.is_part_of(addresses, self) }
  claim every i: Int {
    if covers(old pieces, i) or to <= i < to + span.size { covers(pieces, i) }
  }

  payload_size = blocks.payload_size(@geometry)
  var done = 0
  while done < span.size {
    block = (span.address + done) / payload_size
    at = (span.address + done) % payload_size
    part = min(span.size - done, payload_size - at)
    pieces.push(Piece { block, at, size: part, to: to + done })
    done += part
  }
}

fn Store.could_have(self, tape: Tape, piece: Piece) -> Bool {
  if piece.block == @end { return piece.at + piece.size <= @waiting.size }
  piece.block < @end and blocks.could_hold(tape, piece.block, piece.at + piece.size)
}

fn fill_copied(copied: [Found], edit out: [u8]) {
  claim every i in 0..out.size {
    if any found in copied { found.covers(i) } {
      any found in copied { found.covers(i) and out[i] == found.bytes[i - found.to] }
    }
  }

  for found in copied {
    out[found.to..found.to + found.bytes.size].copy_from(found.bytes)
  }
}

// Reads each block once, for all the pieces in a row that are in it.
fn Store.fill_pieces(
  self,
  edit tape: Tape,
  pieces: [Piece],
  edit out: [u8],
  addresses: ProofOnly<List<Int>>,
) fails Problem {
  proved require @is_for(tape) and addresses.size == out.size
  proved require every piece in pieces {
    piece.is_part_of(addresses, self) and @could_have(tape, piece)
  }

  claim tape.is_same_as(old tape)
  claim succeeds or (fails :damaged(_) and not @has_all(old tape, addresses))
  claim if succeeds {
    every i in 0..out.size {
      if covers(pieces, i) {
        @byte_at(old tape, addresses[i]) == out[i]
      } else {
        out[i] == (old out)[i]
      }
    }
  }

  var next = 0
  while next < pieces.size {
    invariant every i in 0..out.size {
      if covers(pieces[..next], i) {
        @byte_at(old tape, addresses[i]) == out[i]
      } else {
        out[i] == (old out)[i]
      }
    }

    block = pieces[next].block
    proof @piece_is_held(old tape, addresses, pieces[next])
    if block != @end { tape.wind_and_sum(block) }
    payload = @payload_of(tape, block)
    while next < pieces.size and pieces[next].block == block {
      Piece { at, size, to, .. } = pieces[next]
      prove every i in to..to + size {
        @byte_at(old tape, addresses[i]) == payload[at + i - to]
      } by {
        @byte_is_in_block(old tape, block, at + i - to)
      }

      out[to..to + size].copy_from(payload[at..at + size])
      next += 1
    }
  }
}

fn Store.payload_of(self, tape: Tape, block: BlockCount) -> [u8] fails Problem {
  from self, tape
  claim if @payload_in(tape, block) is some(payload) {
    succeeds and result == payload
  } else {
    fails :damaged(_)
  }

  if block == @end { return @waiting }
  blocks.contents_of(tape, block) else fail :damaged(block)
}

spec fn Store.payload_in(self, tape: Tape, block: Int) -> [u8]? {
  if block == @end { return @waiting }
  blocks.contents_in(try tape.blocks(:data).get(block), block)
}

proof fn Store.byte_is_in_block(self, tape: Tape, block: Int, at: Int) {
  require @is_for(tape), 0 <= block, 0 <= at < @geometry.block_size - 13

  spec address = blocks.address_of(block, @geometry) + at
  claim @byte_at(tape, address)
    == if block <= @end { @payload_in(tape, block)?.get(at) } else { none }
  claim (block < @end) == (address < blocks.address_of(@end, @geometry))

  if block < tape.end(:data) { blocks.byte_is_in_block(tape, block, at) }
}

proof fn Store.piece_is_held(self, tape: Tape, addresses: [Int], piece: Piece) {
  require @is_for(tape), piece.is_part_of(addresses, self)
  claim if @has_all(tape, addresses) {
    @could_have(tape, piece) and @payload_in(tape, piece.block) is not none
  }
}
