// Chooses what the front keeps of the pinned files, and writes it.
//
// A store's copies change only here. It starts with those that were at the front when it was made.
// Rewriting the front leaves it with just the new front's, and a restore adds any that another
// volume has put there since.
part of store

// Replaces the front's record with `latest`, and all that can be read of its pinned files' spans.
// The store holds the new copies even if the write is interrupted, so that it can be tried again.
pub fn Store.rewrite_front(edit self, edit tape: Tape, latest: Stored, spans: [Span])
    fails Problem {
  proved require @is_for(tape) and @flushed_end() == @end and @end == tape.end(:data)
  proved require room.fits_at_front(tape.geometry, latest.bytes.size, size_as_copies(spans))
  claim tape.is_same_beside(old tape, :index)
  claim identical(self, Store { ..old self, copies: @copies })
  claim if succeeds { front.has_copy_of(tape, latest) } else { fails :interrupted }
  claim if (old self).copies_only_written() { @copies_only_written() }
  claim if (old self).is_on(old tape)
      and front.is_consistent(old tape)
      and chain.is_newest(old tape, latest, @end) {
    @is_on(tape) and front.is_consistent(tape) and if succeeds { front.is_closed(tape) }
  }

  spare = room.spare_at_front(tape.geometry, latest.bytes.size, room_for(spans))
  var pinned = @copy_pinned(edit tape, spans, spare)

  // Another volume may have put the only good copy at the front. To look there first would cost
  // every close a trip along the tape and back.
  if not pinned.is_whole
      and front.read_usable(edit tape) is some(found)
      and not @copies.has_all(found.copies.spans()) {
    @add_copies(found.copies)
    prove if (old self).is_on(old tape) and front.is_consistent(old tape) { @is_on(tape) }
    pinned = @copy_pinned(edit tape, spans, spare)
  }

  @copies = take pinned.copies
  front.write(edit tape, latest, @copies)
}

// Whether the front already has `latest`, and every copy that this store has. Since the store saw
// it, it may have been torn, damaged or written again by another volume.
pub fn Store.is_front_current(self, edit tape: Tape, latest: Stored) -> Bool {
  claim tape.is_same_as(old tape)
  claim if front.is_consistent(old tape) {
    front.is_consistent(tape)
      and if result { front.is_closed(tape) and front.has_copy_of(tape, latest) }
  }

  front.read_usable(edit tape) is some(found)
    and found.data_end == tape.end(:data)
    and found.latest == latest
    and found.copies.has_all(@copies.spans())
}

// Adds the parts of those copies that the store lacks.
pub fn Store.add_copies(edit self, others: FrontCopies) {
  claim every tape: Tape {
    if (old self).is_on(tape) and others.are_true_of(tape, @end) { @is_on(tape) }
  }

  @copies = @copies.joined(others)
}

// Takes on the copies of a store that a restore read from, which was given this one's too. The
// restored file may share bytes that survive only in those.
pub fn Store.adopt_copies(edit self, source: Store) { @copies = source.copies }

// `is_whole` is false if any byte of a pinned file couldn't be read.
data Pinned { copies: FrontCopies, is_whole: Bool }

// Fetches all that can be read of the pinned files, for a front that has `spare` bytes left over if
// they're whole. It reads from the far end, as the tape is on its way back.
fn Store.copy_pinned(self, edit tape: Tape, spans: [Span], spare: Size) -> Pinned {
  proved require @is_for(tape)
  claim tape.is_same_as(old tape)
  claim stored_size(result.copies.by_address) <= size_as_copies(spans) + spare
  claim if @is_on(old tape) and @flushed_end() == @end { result.copies.are_true_of(old tape, @end) }

  claim if @copies_only_written() { result.copies.are_below(@appended()) }

  // A damaged file mustn't stop the tape from being mounted or closed, or take another's place at
  // the front. What's left of its extents has the room that they would have had, and what's spare.
  var copies = List<FrontCopy>()
  damaged = @copy_spans(edit tape, spans, edit copies)
  if not damaged.is_empty() {
    condition = @examine(edit tape, AddressSet.of(damaged))
    pieces = pieces_to_keep(condition, room_for(damaged) + spare)
    if not @copy_spans(edit tape, pieces, edit copies).is_empty() {
      panic("these pieces were found to be readable")
    }
  }

  Pinned { copies: FrontCopies.of(copies), is_whole: damaged.is_empty() }
}

// Chooses what to copy of some damaged extents. Each piece needs an address and a size, so they may
// not all fit. Then the bytes that have no other copy come first, in the longest pieces.
fn pieces_to_keep(condition: Condition, limit: Size) -> List<Span> {
  claim size_as_copies(result) <= limit

  Condition { intact, readable } = condition
  if room_for(readable.runs) <= limit { return readable.runs }

  var kept = List<Span>(), left = limit
  for piece in condition.only_at_front().runs.sorted_by(run => -run.size) + intact.runs {
    if left <= span_size { break }
    size = min(piece.size, left - span_size)
    kept.push(Span { ..piece, size })
    left -= span_size + size
  }

  kept
}

fn room_for(spans: [Span]) -> Int {
  claim result == size_as_copies(spans)

  spans.sum(span => span_size + span.size)
}

// Adds a copy of each span that can be read whole, and returns the others.
fn Store.copy_spans(
  self,
  edit tape: Tape,
  take spans: List<Span>,
  edit copies: List<FrontCopy>,
) -> List<Span> {
  proved require @is_for(tape)
  claim tape.is_same_as(old tape)
  claim stored_size(copies) + size_as_copies(result)
    == stored_size(old copies) + size_as_copies(old spans)
  claim if @are_sound(old copies, old tape) { @are_sound(copies, old tape) }

  var damaged = List<Span>()
  spans.sort_by_int(span => span.address)
  for i, span in reverse spans {
    invariant tape.is_same_as(old tape)
    invariant stored_size(copies) + size_as_copies(damaged)
      == stored_size(old copies) + size_as_copies(spans[i..])
    invariant if @are_sound(old copies, old tape) { @are_sound(copies, old tape) }

    copied = @copy_span(edit tape, span) catch _ {
      damaged.push(span)
      continue
    }

    copies.push(copied)
  }

  damaged
}

// Whether these copies are as true as the store's own.
spec fn Store.are_sound(self, copies: [FrontCopy], tape: Tape) -> Bool {
  every copied in copies {
    (if @copies_only_written() { copied.is_below(@appended()) })
      and if @is_on(tape) and @flushed_end() == @end { copied.is_true_of(tape, @end) }
  }
}

fn Store.copy_span(self, edit tape: Tape, span: Span) -> FrontCopy fails Problem {
  proved require @is_for(tape)
  claim tape.is_same_as(old tape)
  claim succeeds or fails :damaged(_)
  claim if succeeds { result.bytes.size == span.size }
  claim if succeeds and @copies_only_written() { result.is_below(@appended()) }
  claim if succeeds and @is_on(old tape) and @flushed_end() == @end {
    result.is_true_of(old tape, @end)
  }

  FrontCopy { address: span.address, bytes: @read_span(edit tape, span) }
}
