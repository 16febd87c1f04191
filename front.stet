// The index partition holds one record, with a copy of the newest index and of the pinned files, so
// that a mount needn't wind to the end of the tape. Everything in it is in the data partition too,
// so it's safe to overwrite, unless that has been damaged (see README.md).
import cursor
import ./blocks
import ./chain { Stored }
import ./fields {
  Malformed, number_at, number_bytes, put_number, put_sized, read_number, read_size, read_sized,
  sized_bytes,
}
import ./front_copies { FrontCopies, FrontCopy, stored_size }
import ./index
import ./problem { Problem }
import ./tape { BlockCount, BlockSize, Tape }

const header_size = 3 * 8

// `data_end` is where the data partition ended when this was written. That partition only grows, so
// if it still ends there, no index is newer than `latest`.
pub data Front { data_end: BlockCount, latest: Stored, copies: FrontCopies }

// The newest complete index on a tape, and whether the index partition is up to date.
pub data Survey { latest: Stored, copies: FrontCopies, is_reconciled: Bool }

// Whether the tape is as the file system leaves one, even if it's interrupted: its indexes are in
// order, and the front's record is either incomplete or true.
pub spec fn is_consistent(tape: Tape) -> Bool {
  chain.is_in_order(tape)
    and if record_of(tape) is some(bytes) {
      any front: Front { bytes == front.bytes() and front.is_true_of(tape) }
    }
}

// Whether the front's record is complete and up to date.
pub spec fn is_closed(tape: Tape) -> Bool {
  any front: Front {
    record_of(tape) == some(front.bytes())
      and front.is_true_of(tape)
      and front.data_end == tape.end(:data)
  }
}

pub spec fn record_of(tape: Tape) -> [u8]? { blocks.record_at(tape.blocks(:index), 0, :front) }

pub spec fn Front.bytes(self) -> [u8] { front_bytes(@data_end, @latest, @copies.by_address) }

pub spec fn Front.is_true_of(self, tape: Tape) -> Bool {
  chain.is_newest(tape, @latest, @data_end) and @copies.are_true_of(tape, @data_end)
}

// Whether an index is complete in the data partition, or else in the front's record.
pub spec fn is_on_tape(tape: Tape, stored: Stored) -> Bool {
  chain.index_at(tape, stored.start) == some(stored.bytes) or any front: Front {
    record_of(tape) == some(front.bytes()) and front.latest == stored
  }
}

// Whether the front's record has that index, and was written when the data partition ended as now.
pub spec fn has_copy_of(tape: Tape, stored: Stored) -> Bool {
  any front: Front {
    record_of(tape) == some(front.bytes())
      and front.latest == stored
      and front.data_end == tape.end(:data)
  }
}

// Whether either partition has a complete index that starts after that block.
pub spec fn has_index_after(tape: Tape, start: Int) -> Bool {
  not chain.has_no_index(tape, start + 1, tape.end(:data)) or (newest_start(tape) else -1) > start
}

// The first block of the front's index, where FORMAT.txt puts it.
spec fn newest_start(tape: Tape) -> Int? { number_at(try record_of(tape), 8) }

pub spec fn has_any_index(tape: Tape) -> Bool {
  record_of(tape) is not none or not chain.has_no_index(tape, 0, tape.end(:data))
}

// Whether the tape is blank, or has no more than an interrupted format can leave before its index.
pub spec fn is_unformatted(tape: Tape) -> Bool {
  tape.end(:index) == 0 and chain.has_no_index(tape, 0, tape.end(:data))
}

// Whether a tape has an index, and every one in either partition records that block size. This
// depends only on the blocks, and not on the cartridge that they're on.
pub spec fn is_written_with(tape: Tape, block_size: BlockSize) -> Bool {
  has_any_index(tape)
    and (every start in 0..tape.end(:data) {
      if chain.index_at(tape, start) is some(bytes) { index.block_size_of(bytes) == block_size }
    })
    and if record_of(tape) is some(bytes) {
      any front: Front {
        bytes == front.bytes()
          and front.latest.start < front.data_end <= tape.end(:data)
          and index.block_size_of(front.latest.bytes) == block_size
      }
    }
}

// A tape stays consistent if records are lost from it, as they are when damage breaks a checksum.
pub proof fn losing_records_is_harmless(tape: Tape, earlier: Tape) {
  require is_consistent(earlier), tape.end(:data) == earlier.end(:data)
  require record_of(tape) is none or record_of(tape) == record_of(earlier)
  require every start in 0..tape.end(:data) {
    not chain.is_index(tape, start) or chain.index_at(tape, start) == chain.index_at(earlier, start)
  }

  require tape.geometry == earlier.geometry
  require every address: Int {
    blocks.byte_at(tape, address) is none
      or blocks.byte_at(tape, address) == blocks.byte_at(earlier, address)
  }

  claim is_consistent(tape)
}

// Finds the newest complete index in either partition.
pub fn survey(edit tape: Tape) -> Survey fails Problem {
  claim tape.is_same_as(old tape)
  claim if succeeds {
    result.copies.are_below(blocks.address_of(tape.end(:data), tape.geometry))
      and chain.suits(result.latest.bytes, tape.geometry)
  }

  claim every written: BlockSize {
    if is_written_with(old tape, written) and written != tape.geometry.block_size {
      fails :wrong_block_size(written, tape.geometry.block_size)
    }
  }

  claim if is_consistent(tape) {
    if succeeds {
      chain.is_newest(tape, result.latest, tape.end(:data))
        and is_on_tape(tape, result.latest)
        and result.copies.are_true_of(tape, tape.end(:data))
    } else {
      fails :no_index and not has_any_index(tape)
    }
  }

  claim if is_closed(old tape) {
    succeeds and result.is_reconciled and tape.stayed_at_front(old tape)
  }

  claim if is_consistent(tape) and succeeds and result.is_reconciled { is_closed(tape) }

  claim if succeeds {
    chain.is_index(tape, result.latest.start) or newest_start(tape) == result.latest.start
  }

  // With the front torn or damaged, the data partition decides.
  claim if not blocks.is_complete(tape.blocks(:index), 0, :front) {
    if succeeds {
      chain.is_index(tape, result.latest.start)
        and chain.has_no_index(tape, result.latest.start + 1, tape.end(:data))
    } else {
      chain.has_no_index(tape, 0, tape.end(:data)) or fails :wrong_block_size(_, _)
    }
  }

  front = read(edit tape)
  last = chain.newest_within(edit tape, first_unseen(front), tape.end(:data))
  Survey.of(front, last, tape)
}

// Chooses between the front's index and `last`, which is the data partition's last complete one.
// A caller needn't look for it before `first_unseen`, since the front's index is as new as any
// there.
pub fn Survey.of(take front: Front?, take last: Stored?, tape: Tape) -> Survey fails Problem {
  if take last is some(latest) and latest.start >= first_unseen(front) {
    latest.check_block_size(tape.geometry)
    copies = match take front {
      some(outdated) => take outdated.copies
      none => FrontCopies.of([])
    }

    return Survey { latest, copies, is_reconciled: false }
  }

  Front { data_end, latest, copies } = take front else fail :no_index
  Survey { latest, copies, is_reconciled: data_end == tape.end(:data) }
}

// Returns the first block of the data partition that was written after the front.
fn first_unseen(front: Front?) -> BlockCount { front?.data_end else 0 }

// Whether a mount would now find an index that starts after that block.
pub fn finds_index_after(edit tape: Tape, start: BlockCount) -> Bool {
  claim tape.is_same_as(old tape)
  claim if result { has_index_after(old tape, start) }

  found = survey(edit tape) catch _ { return false }
  found.latest.start > start
}

// Reads the front's record, whichever volume wrote it. Unlike `read`, it takes one with another
// block size for torn, since that isn't a copy of anything on this tape.
pub fn read_usable(edit tape: Tape) -> Front? {
  claim tape.is_same_as(old tape)
  claim if result is some(found) {
    found.copies.are_below(blocks.address_of(tape.end(:data), tape.geometry))
  }

  claim if is_consistent(old tape) {
    is_consistent(tape) and (result?.data_end == tape.end(:data)) == is_closed(tape)
  }

  claim if is_consistent(old tape) and result is some(found) {
    found.copies.are_true_of(tape, tape.end(:data))
      and if found.data_end == tape.end(:data) { has_copy_of(tape, found.latest) }
  }

  read(edit tape) catch _ { none }
}

pub fn encoded_size(index_size: Int, copies_size: Int) -> Int {
  header_size + index_size + copies_size
}

// Replaces the index partition's record. `latest` has to be the tape's newest complete index.
pub fn write(edit tape: Tape, latest: Stored, copies: FrontCopies) fails Problem {
  claim tape.is_same_beside(old tape, :index)
  claim if 24 + latest.bytes.size + stored_size(copies.by_address)
      <= tape.geometry.index_blocks * (tape.geometry.block_size - 13) {
    succeeds or fails :interrupted
  }

  claim if succeeds { has_copy_of(tape, latest) }
  claim if is_consistent(old tape)
      and chain.is_newest(old tape, latest, (old tape).end(:data))
      and copies.are_true_of(old tape, (old tape).end(:data)) {
    is_consistent(tape) and if succeeds { is_closed(tape) }
  }

  spec front = Front { data_end: tape.end(:data), latest, copies }
  prove front.bytes() == front_bytes(tape.end(:data), latest, copies.by_address)
  blocks.write_record(edit tape, :index, 0, :front, encode(tape.end(:data), latest, copies))
}

// Returns none unless the record is complete, and all that it speaks of is still on the tape. It
// only fails if the record's index was written with another block size.
pub fn read(edit tape: Tape) -> Front? fails Problem {
  claim tape.is_same_as(old tape)
  claim tape.stayed_at_front(old tape)
  claim if record_of(tape) is none { succeeds and result is none }
  claim if succeeds and result is some(found) {
    found.copies.are_below(blocks.address_of(tape.end(:data), tape.geometry))
      and chain.suits(found.latest.bytes, tape.geometry)
      and newest_start(tape) == found.latest.start
  }

  claim every front: Front {
    if record_of(tape) == some(front.bytes())
        and front.latest.start < front.data_end <= tape.end(:data)
        and index.block_size_of(front.latest.bytes) is some(written)
        and written != tape.geometry.block_size {
      fails :wrong_block_size(written, tape.geometry.block_size)
    }
  }

  claim every front: Front {
    if record_of(tape) == some(front.bytes()) and front.is_true_of(tape) {
      succeeds
        and result is some(found)
        and found.data_end == front.data_end
        and found.latest == front.latest
        and found.copies.are_true_of(tape, front.data_end)
    }
  }

  bytes = try blocks.read_record(edit tape, :index, 0, :front)
  front = decode(bytes) catch _ { return none }
  if not (front.latest.start < front.data_end <= tape.end(:data)) { return none }

  // This comes first, since smaller blocks could make good copies seem to be past the end.
  front.latest.check_block_size(tape.geometry)

  // A copy of bytes that hadn't been written would be read in place of a later file's.
  limit = front.data_end * blocks.payload_size(tape.geometry)
  prove every copied in front.copies.by_address {
    if copied.is_true_of(tape, front.data_end) { copied.is_below(limit) }
  } by {
    copied.is_below_if_true(tape, front.data_end)
  }

  if front.copies.by_address.all(copied => copied.is_below(limit)) { front } else { none }
}

// The front's record, as FORMAT.txt describes it.
pub spec fn front_bytes(data_end: Int, latest: Stored, copies: [FrontCopy]) -> [u8] {
  number_bytes(data_end)
    + number_bytes(latest.start)
    + sized_bytes(latest.bytes)
    + copies.flat_map(copy_bytes)
}

spec fn copy_bytes(copied: FrontCopy) -> [u8] {
  number_bytes(copied.address) + sized_bytes(copied.bytes)
}

fn encode(data_end: BlockCount, latest: Stored, copies: FrontCopies) -> List<u8> {
  claim result == front_bytes(data_end, latest, copies.by_address)
  claim result.size == 24 + latest.bytes.size + stored_size(copies.by_address)

  var out = List<u8>()
  put_number(edit out, data_end)
  put_number(edit out, latest.start)
  put_sized(edit out, latest.bytes)
  for i, copied in copies.by_address {
    invariant out == front_bytes(data_end, latest, copies.by_address[..i])

    put_number(edit out, copied.address)
    put_sized(edit out, copied.bytes)
  }

  out
}

fn decode(bytes: [u8]) -> Front fails Malformed {
  claim if succeeds { result.latest.start == number_at(bytes, 8) }
  claim every front: Front {
    if bytes == front_bytes(front.data_end, front.latest, front.copies.by_address) {
      succeeds
        and result.data_end == front.data_end
        and result.latest == front.latest
        and is_permutation(result.copies.by_address, front.copies.by_address)
    }
  }

  var input = cursor.new(bytes)
  data_end = BlockCount.of(read_number(edit input)) else fail Malformed {}
  start = BlockCount.of(read_number(edit input)) else fail Malformed {}
  latest = Stored { start, bytes: read_sized(edit input) }
  Front { data_end, latest, copies: FrontCopies.of(read_copies(edit input)) }
}

fn read_copies(edit input: cursor.Cursor) -> List<FrontCopy> fails Malformed {
  claim every copies: List<FrontCopy> {
    if old input.rest == copies.flat_map(copy_bytes) { succeeds and result == copies }
  }

  var found = List<FrontCopy>()
  while not input.is_at_end() {
    invariant every copies: List<FrontCopy> {
      if old input.rest == copies.flat_map(copy_bytes) {
        found.size <= copies.size
          and found == copies[..found.size]
          and input.rest == copies[found.size..].flat_map(copy_bytes)
      }
    }

    found.push(read_copy(edit input))
  }

  found
}

fn read_copy(edit input: cursor.Cursor) -> FrontCopy fails Malformed {
  claim every copied: FrontCopy {
    if (old input.rest).starts_with(copy_bytes(copied)) {
      succeeds and result == copied and old input.rest == copy_bytes(copied) + input.rest
    }
  }

  address = read_size(edit input)
  FrontCopy { address, bytes: read_sized(edit input) }
}
