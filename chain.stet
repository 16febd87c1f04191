// Finds indexes in the data partition, where each one links to the one before it.
import ./blocks
import ./index { Generation, Header, Index }
import ./problem { Problem }
import ./tape { BlockCount, Geometry, Tape }

// A complete index, and the block of the data partition at which it starts.
pub data Stored { start: BlockCount, bytes: List<u8> }

// Returns the last complete index that starts in from..to. It winds back only as far as that one.
pub fn newest_within(edit tape: Tape, from: BlockCount, to: BlockCount) -> Stored? {
  claim tape.is_same_as(old tape)

  claim if from >= to { identical(tape, old tape) }
  claim match result {
    some(found) => from <= found.start < to
      and index_at(tape, found.start) == some(found.bytes)
      and has_no_index(tape, found.start + 1, to)
    none => has_no_index(tape, from, to)
  }

  for start in reverse from..to {
    if blocks.read_record(edit tape, :data, start, :index) is some(bytes) {
      return Stored { start, bytes }
    }
  }

  none
}

// The bytes of the complete index that starts at a block of the data partition, if there is one.
pub spec fn index_at(tape: Tape, start: Int) -> [u8]? {
  blocks.record_at(tape.blocks(:data), start, :index)
}

pub spec fn is_index(tape: Tape, start: Int) -> Bool { index_at(tape, start) is not none }

pub spec fn has_no_index(tape: Tape, from: Int, to: Int) -> Bool {
  every start in from..to { not is_index(tape, start) }
}

// Whether the earlier tape's blocks are all in place, and so are its indexes: a complete one has
// the same bytes, and a torn one hasn't been completed by what came after it.
pub spec fn keeps_indexes(tape: Tape, earlier: Tape) -> Bool {
  tape.keeps_data_of(earlier)
    and every start in 0..earlier.end(:data) { index_at(tape, start) == index_at(earlier, start) }
}

// Whether a complete index with that number starts at block `from` or later.
pub spec fn has_number(tape: Tape, from: Int, number: Int) -> Bool {
  any start in from..tape.end(:data) {
    index_at(tape, start) is some(bytes) and index.number_of(bytes) == number
  }
}

// Whether an index with these bytes records that geometry's block size, or else none.
pub spec fn suits(bytes: [u8], geometry: Geometry) -> Bool {
  (index.block_size_of(bytes) else geometry.block_size) == geometry.block_size
}

// Whether an index with these bytes belongs at that block: it can be read, its number is higher
// than that of every complete index before it, and its link skips none of them.
pub spec fn follows_on(tape: Tape, start: Int, bytes: [u8]) -> Bool {
  index.has_header(bytes)
    and suits(bytes, tape.geometry)
    and index.is_readable(bytes, blocks.address_of(start, tape.geometry))
    and 1 <= index.number_of(bytes) <= start + 1
    and index.link_of(bytes) < start
    and every earlier in 0..start {
      if index_at(tape, earlier) is some(found) {
        earlier <= index.link_of(bytes) and index.number_of(found) < index.number_of(bytes)
      }
    }
}

pub spec fn is_in_order(tape: Tape) -> Bool {
  every start in 0..tape.end(:data) {
    if index_at(tape, start) is some(bytes) { follows_on(tape, start, bytes) }
  }
}

// Whether this is the newest index that starts before block `end`. The data partition's own copy of
// it may have been damaged, but if that's complete, it has the same bytes.
pub spec fn is_newest(tape: Tape, stored: Stored, end: Int) -> Bool {
  stored.start < end <= tape.end(:data)
    and has_no_index(tape, stored.start + 1, end)
    and (index_at(tape, stored.start) else stored.bytes) == stored.bytes
    and follows_on(tape, stored.start, stored.bytes)
}

// Whether nothing has been added but blocks of file contents, which may be torn.
pub spec fn adds_only_contents(tape: Tape, earlier: Tape) -> Bool {
  tape.keeps_data_of(earlier)
    and tape.is_same_beside(earlier, :data)
    and every at in earlier.end(:data)..tape.end(:data) {
      blocks.may_be(tape.blocks(:data)[at], 'D')
    }
}

pub proof fn contents_leave_indexes(tape: Tape, earlier: Tape) {
  about adds_only_contents(tape, earlier)

  require adds_only_contents(tape, earlier)

  claim keeps_indexes(tape, earlier) and has_no_index(tape, earlier.end(:data), tape.end(:data))
}

// Appends a record to the data partition. Only a `+` block could complete a torn index, and no
// record begins with one.
pub fn append(edit tape: Tape, kind: blocks.Kind, bytes: [u8]) fails Problem {
  require kind is :guide | :index, bytes.size > 0
  spec start = (old tape).end(:data)
  claim keeps_indexes(tape, old tape) and tape.is_same_beside(old tape, :data)
  claim has_no_index(tape, start + 1, tape.end(:data))
  claim if index_at(tape, start) is some(found) { kind is :index and found == bytes }
  claim if succeeds and kind is :index { is_index(tape, start) }
  claim every at in start..tape.end(:data) {
    blocks.contents_in(tape.blocks(:data)[at], at) is none
  }

  claim if succeeds {
    tape.end(:data) == start + blocks.blocks_for(bytes.size, tape.geometry)
  }

  claim if bytes.size <= (tape.geometry.data_blocks - start) * (tape.geometry.block_size - 13) {
    succeeds or fails :interrupted
  }

  blocks.write_record(edit tape, :data, tape.end(:data), kind, bytes)
}

// Lists the complete indexes from `newest` back, oldest first.
pub fn history(edit tape: Tape, take newest: Stored) -> List<Generation> fails Problem {
  claim tape.is_same_as(old tape)

  // It lists every complete index once, and no other.
  claim if is_in_order(tape) and is_newest(tape, old newest, tape.end(:data)) {
    succeeds
      and (every i in 1..result.size { result[i - 1].number < result[i].number })
      and every number: Int {
        result.any(listed => listed.number == number)
          == (number == index.number_of(old newest.bytes) or has_number(tape, 0, number))
      }
  }

  var generations = List<Generation>(), stored = newest
  loop {
    invariant stored == old newest or index_at(old tape, stored.start) == some(stored.bytes)
    invariant if is_in_order(old tape) and is_newest(old tape, old newest, (old tape).end(:data)) {
      (every i in 1..generations.size { generations[i - 1].number > generations[i].number })
        and (if generations.last() is some(last) {
          last.number > index.number_of(stored.bytes)
        } else {
          stored == old newest
        })
        and every number: Int {
          generations.any(listed => listed.number == number)
            == ((generations.size > 0 and number == index.number_of(old newest.bytes))
              or has_number(old tape, stored.start + 1, number))
        }
    }

    decreases stored.start

    generations.push(stored.header().generation)
    stored = before(edit tape, stored) else break
  }

  generations.reverse()
  generations
}

// Follows the chain back from `newest` to the index with that number.
pub fn find(edit tape: Tape, take newest: Stored, number: Int) -> Stored fails Problem {
  claim tape.is_same_as(old tape)
  claim if succeeds {
    index.number_of(result.bytes) == number
      and (result == old newest or index_at(tape, result.start) == some(result.bytes))
  }

  claim if succeeds and suits(old newest.bytes, tape.geometry) {
    suits(result.bytes, tape.geometry)
  }

  // It passes over no complete index with that number.
  claim if is_in_order(tape) and is_newest(tape, old newest, tape.end(:data)) {
    every start in 0..tape.end(:data) {
      if index_at(tape, start) is some(bytes) and index.number_of(bytes) == number {
        succeeds and result.bytes == bytes
      }
    }
  }

  claim if is_in_order(tape) and is_newest(tape, old newest, tape.end(:data)) {
    if succeeds { follows_on(tape, result.start, result.bytes) } else { fails :no_generation(_) }
  }

  var stored = newest
  while stored.header().generation.number > number {
    invariant stored == old newest or index_at(old tape, stored.start) == some(stored.bytes)
    invariant if is_in_order(old tape) and is_newest(old tape, old newest, (old tape).end(:data)) {
      every start in stored.start + 1..(old tape).end(:data) {
        if index_at(old tape, start) is some(bytes) { index.number_of(bytes) > number }
      }
    }

    decreases stored.start

    stored = before(edit tape, stored) else fail :no_generation(number)
  }

  if stored.header().generation.number != number { fail :no_generation(number) }
  stored
}

// If the index that this one links to is damaged, the search carries on back from there, so that
// one bad block doesn't hide all that came before it.
fn before(edit tape: Tape, stored: Stored) -> Stored? fails Problem {
  claim tape.is_same_as(old tape)
  claim succeeds or fails :unreadable_index(_) or fails :wrong_block_size(_, _)
  claim if succeeds and result is some(found) {
    found.start < stored.start
      and index_at(tape, found.start) == some(found.bytes)
      and suits(found.bytes, tape.geometry)
  }

  claim if is_in_order(tape) and follows_on(tape, stored.start, stored.bytes) {
    succeeds
      and has_no_index(tape, if result is some(found) { found.start + 1 } else { 0 }, stored.start)
  }

  link = try stored.link()
  earlier = try newest_within(edit tape, 0, link + 1)
  earlier.check_block_size(tape.geometry)
  earlier
}

// Returns the indexes that `find` would find from `newest`, oldest first, given all the complete
// ones in the tape's order. It fails as `history` would, or as `find` would for a listed number.
pub fn browsable(
  take newest: Stored,
  take complete: List<Stored>,
  geometry: Geometry,
) -> List<Stored> fails Problem {
  claim if succeeds { result.size > 0 and numbers_ascend(result) }

  var link = newest.link(), lowest = newest.header().generation.number
  var found: List<Stored> = [newest], numbers = Set.of([lowest]), hidden: Size? = none
  while link is some(last) and complete.pop() is some(stored) {
    invariant found.size > 0 and lowest == index.number_of(found[found.size - 1].bytes)
    invariant every j in 0..found.size {
      every i in 0..j {
        index.number_of(found[i].bytes) > index.number_of(found[j].bytes)
      }
    }

    if stored.start > last { continue }
    stored.check_block_size(geometry)
    link = stored.link()

    // `find` stops at the first number that's low enough, so it never reaches one that's out of
    // order.
    number = stored.header().generation.number
    if number < lowest {
      lowest = number
      numbers.add(number)
      found.push(stored)
    } else if not numbers.has(number) {
      hidden = number
    }
  }

  if hidden is some(number) { fail :no_generation(number) }
  found.reverse()
  found
}

pub spec fn numbers_ascend(indexes: [Stored]) -> Bool {
  every j in 0..indexes.size {
    every i in 0..j {
      index.number_of(indexes[i].bytes) < index.number_of(indexes[j].bytes)
    }
  }
}

// Returns the block at which the index before this one starts.
fn Stored.link(self) -> BlockCount? fails Problem {
  link = try @header().previous
  if link >= @start { fail :unreadable_index(@start) }
  link
}

// Returns the block after this index's last.
pub fn Stored.end(self, geometry: Geometry) -> Int {
  @start + blocks.blocks_for(@bytes.size, geometry)
}

// With another block size, an index's addresses would lead to other files' bytes.
pub fn Stored.check_block_size(self, geometry: Geometry) fails Problem {
  if index.recorded_block_size(@bytes) is some(written) and written != geometry.block_size {
    fail :wrong_block_size(written, geometry.block_size)
  }
}

fn Stored.header(self) -> Header fails Problem {
  index.decode_header(@bytes) catch _ { fail :unreadable_index(@start) }
}

// An index with good checksums was committed, so it's a failure if it can't be understood. To go on
// to an older one would hide files.
pub fn Stored.decode(self, payload_size: blocks.PayloadSize) -> Index fails Problem {
  decoded = index.decode(@bytes, @start * payload_size) catch _ { fail :unreadable_index(@start) }

  // Each earlier index took a block. A wilder number could overflow at the next commit.
  if not (1 <= decoded.header.generation.number <= @start + 1) { fail :unreadable_index(@start) }
  decoded
}
