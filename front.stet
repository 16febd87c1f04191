// The index partition holds one record, with a copy of the newest index, so that a mount needn't
// wind to the end of the tape. Everything in it is in the data partition too, so it's safe to
// overwrite.
import cursor
import ./blocks
import ./chain { Stored }
import ./problem { Problem }
import ./tape { BlockCount, Tape }

const header_size = 3 * 8

// `data_end` is where the data partition ended when this was written. That partition only grows, so
// if it still ends there, no index is newer than `latest`.
pub data Front { data_end: BlockCount, latest: Stored }

// The newest complete index on a tape, and whether the index partition is up to date.
pub data Survey { latest: Stored, is_reconciled: Bool }

// Finds the newest complete index in either partition.
pub fn survey(edit tape: Tape) -> Survey fails Problem {
  end = tape.end(:data)
  front = read(edit tape)
  if chain.newest_within(edit tape, front?.data_end else 0, end) is some(latest) {
    return Survey { latest, is_reconciled: false }
  }

  Front { data_end, latest } = take front else fail :no_index
  Survey { latest, is_reconciled: data_end == end }
}

pub fn encoded_size(index_size: Int) -> Int { header_size + index_size }

// Replaces the index partition's record. `latest` has to be the tape's newest complete index.
pub fn write(edit tape: Tape, latest: Stored) fails Problem {
  var out = List<u8>()
  out.put_le_i64(tape.end(:data))
  out.put_le_i64(latest.start)
  out.put_le_i64(latest.bytes.size)
  out.extend(latest.bytes)
  blocks.write_record(edit tape, :index, 0, :front, out)
}

// Returns none unless the record is complete, and all that it speaks of is still on the tape.
fn read(edit tape: Tape) -> Front? {
  bytes = try blocks.read_record(edit tape, :index, 0, :front)
  front = try (decode(bytes) catch _ { none })
  if front.latest.start < front.data_end <= tape.end(:data) { front } else { none }
}

fn decode(bytes: [u8]) -> Front? fails cursor.Error {
  var input = cursor.new(bytes)
  data_end = try BlockCount.of(input.le64())
  start = try BlockCount.of(input.le64())
  size = try Size.of(input.le64())
  Front { data_end, latest: Stored { start, bytes: input.bytes(size) } }
}
