// The index partition holds one record, with a copy of the newest index and of the pinned files, so
// that a mount needn't wind to the end of the tape. Everything in it is in the data partition too,
// so it's safe to overwrite.
import cursor
import ./blocks
import ./chain { Stored }
import ./copies { Copied, Copies }
import ./problem { Problem }
import ./tape { BlockCount, Tape }

const header_size = 3 * 8

// `data_end` is where the data partition ended when this was written. That partition only grows, so
// if it still ends there, no index is newer than `latest`.
pub data Front { data_end: BlockCount, latest: Stored, copies: Copies }

// The newest complete index on a tape, and whether the index partition is up to date.
pub data Survey { latest: Stored, copies: Copies, is_reconciled: Bool }

// Finds the newest complete index in either partition.
pub fn survey(edit tape: Tape) -> Survey fails Problem {
  // With the front torn or damaged, the data partition decides.
  claim if not blocks.is_complete(tape.blocks(:index), 0, :front) {
    if succeeds {
      chain.is_index(tape, result.latest.start)
        and chain.has_no_index(tape, result.latest.start + 1, tape.end(:data))
    } else {
      chain.has_no_index(tape, 0, tape.end(:data))
    }
  }

  end = tape.end(:data)
  front = read(edit tape)
  if chain.newest_within(edit tape, front?.data_end else 0, end) is some(latest) {
    copies = match take front {
      some(outdated) => take outdated.copies
      none => Copies.of([])
    }

    return Survey { latest, copies, is_reconciled: false }
  }

  Front { data_end, latest, copies } = take front else fail :no_index
  Survey { latest, copies, is_reconciled: data_end == end }
}

pub fn encoded_size(index_size: Int, copies_size: Int) -> Int {
  header_size + index_size + copies_size
}

// Replaces the index partition's record. `latest` has to be the tape's newest complete index.
pub fn write(edit tape: Tape, latest: Stored, copies: Copies) fails Problem {
  var out = List<u8>()
  out.put_le_i64(tape.end(:data))
  out.put_le_i64(latest.start)
  out.put_le_i64(latest.bytes.size)
  out.extend(latest.bytes)
  for Copied { address, bytes } in copies.by_address {
    out.put_le_i64(address)
    out.put_le_i64(bytes.size)
    out.extend(bytes)
  }

  blocks.write_record(edit tape, :index, 0, :front, out)
}

// Returns none unless the record is complete, and all that it speaks of is still on the tape.
fn read(edit tape: Tape) -> Front? {
  bytes = try blocks.read_record(edit tape, :index, 0, :front)
  front = try (decode(bytes) catch _ { none })
  if front.latest.start < front.data_end <= tape.end(:data) { front } else { none }
}

fn decode(bytes: [u8]) -> Front? fails cursor.Error {
  var input = cursor.new(bytes)
  data_end = try BlockCount.of(input.le64())
  start = try BlockCount.of(input.le64())
  latest = Stored { start, bytes: try read_sized(edit input) }

  var copies = List<Copied>()
  while not input.is_at_end() {
    address = try Size.of(input.le64())
    copies.push(Copied { address, bytes: try read_sized(edit input) })
  }

  Front { data_end, latest, copies: Copies.of(copies) }
}

fn read_sized(edit input: cursor.Cursor) -> [u8]? fails cursor.Error {
  size = try Size.of(input.le64())
  input.bytes(size)
}
