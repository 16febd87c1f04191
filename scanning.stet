// Reads a whole tape in one pass forward, and keeps all that a check or a copy needs to know of it.
//
// Following the chain of indexes back, as `history` does, would wind each block up to five times,
// and leave too little winding for a copy. So the indexes' bytes are kept as they go by.
import ./addresses { covers }
import ./blocks
import ./chain { Stored }
import ./condition { Condition }
import ./extents { Span }
import ./front { Survey }
import ./index { Index }
import ./problem { Problem }
import ./store { Store }
import ./tape { Partition, Tape }

pub data Scan {
  // It reads contents as any browsed index would.
  store: Store,
  bad_index_blocks: List<Int>,
  bad_data_blocks: List<Int>,
  // Those that can be browsed, oldest first, unless they turn out not to decode.
  indexes: List<Stored>,
  is_newest_only_at_front: Bool,
  condition: Condition,
}

// Whether these are just the partition's damaged or torn blocks before `end`, in order.
pub spec fn are_bad_blocks(listed: [Int], tape: Tape, partition: Partition, end: Int) -> Bool {
  (every i in 1..listed.size { listed[i - 1] < listed[i] }) and every at: Int {
    listed.has(at)
      == (0 <= at < end
        and tape.blocks(partition).get(at) is some(block)
        and not blocks.is_good(block, at))
  }
}

pub fn scan(edit tape: Tape) -> Scan fails Problem {
  claim tape.is_same_as(old tape)
  claim if succeeds {
    are_bad_blocks(result.bad_index_blocks, old tape, :index, tape.end(:index))
      and are_bad_blocks(result.bad_data_blocks, old tape, :data, tape.end(:data))
  }

  claim every address: Size {
    if succeeds {
      result.condition.intact.has(address) == (blocks.byte_at(old tape, address) is not none)
        and result.condition.readable.has(address)
          == (result.condition.intact.has(address)
            or result.store.copies.get(address, 1) is not none)
    }
  }

  claim if succeeds {
    result.store.is_for(tape)
      and result.store.end == tape.end(:data)
      and result.indexes.size > 0
      and chain.numbers_ascend(result.indexes)
  }

  record = front.read(edit tape)
  bad_index_blocks = scan_index_partition(edit tape)
  DataPartition { bad_blocks, complete, intact } = take scan_data_partition(edit tape)
  Survey { latest, copies, .. } = take Survey.of(record, complete.last(), tape)
  is_newest_only_at_front = not complete.has(latest)
  condition = Condition.of(intact, copies)
  Scan {
    store: Store.new(tape, copies),
    bad_index_blocks,
    bad_data_blocks: bad_blocks,
    indexes: chain.browsable(latest, complete, tape.geometry),
    is_newest_only_at_front,
    condition,
  }
}

// Indexes are decoded one at a time, since a tree takes many times the memory of its bytes.
pub fn Scan.decode(self, stored: Stored) -> Index fails Problem {
  stored.decode(blocks.payload_size(@store.geometry))
}

// Returns its bad blocks.
fn scan_index_partition(edit tape: Tape) -> List<Int> {
  claim tape.is_same_as(old tape) and are_bad_blocks(result, old tape, :index, tape.end(:index))

  var bad_blocks = List<Int>()
  for at in 0..tape.end(:index) {
    tape.wind_past(:index, at)
    if blocks.is_bad(tape.block(:index, at), at) { bad_blocks.push(at) }
  }

  bad_blocks
}

data DataPartition { bad_blocks: List<Int>, complete: List<Stored>, intact: List<Span> }

// An index's blocks pass the head three times, since each is looked at again after it's read.
fn scan_data_partition(edit tape: Tape) -> DataPartition {
  claim tape.is_same_as(old tape)
  claim are_bad_blocks(result.bad_blocks, old tape, :data, tape.end(:data))
  claim every address: Int {
    covers(result.intact, address) == (blocks.byte_at(old tape, address) is not none)
  }

  var bad_blocks = List<Int>(), complete = List<Stored>(), intact = List<Span>()
  for at in 0..tape.end(:data) {
    invariant tape.is_same_as(old tape) and are_bad_blocks(bad_blocks, old tape, :data, at)
    invariant every address: Int {
      covers(intact, address)
        == (address < blocks.address_of(at, tape.geometry)
          and blocks.byte_at(old tape, address) is not none)
    }

    tape.wind_past(:data, at)
    if blocks.contents_of(tape, at) is some(payload) {
      intact.push(Span { address: at * blocks.payload_size(tape.geometry), size: payload.size })
    } else if blocks.is_bad(tape.block(:data, at), at) {
      bad_blocks.push(at)
    } else if blocks.read_record(edit tape, :data, at, :index) is some(bytes) {
      complete.push(Stored { start: at, bytes })
    }
  }

  DataPartition { bad_blocks, complete, intact }
}
