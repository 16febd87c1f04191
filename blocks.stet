// Puts a header on each block, and spreads a long record over several.
//
// A block's kind is in its header, where no file's contents can reach. So a file that holds an
// index, such as a copy of another tape, is never mistaken for one.
import crc
import ./problem { Problem }
import ./tape { BlockCount, Geometry, Partition, Tape, checksum_of }

// A checksum, the kind, how many more blocks the record has, and the payload's size.
const header_size = 4 + 1 + 4 + 4

// A record's first block has the record's kind, and the others are `continued`.
pub table Kind | letter: u8 {
  guide        | 'G'
  contents     | 'D'
  index        | 'I'
  front        | 'F'
  continued    | '+'
}

pub type PayloadSize = Int where 0 < it < 1 << 24

// Returns how many bytes a block holds after its header.
pub fn payload_size(geometry: Geometry) -> PayloadSize { geometry.block_size - header_size }

pub fn blocks_for(size: Size, geometry: Geometry) -> Size { size.ceil_div(payload_size(geometry)) }

// Returns the block to write at `at`. Its payload is `first` and then `second`.
pub fn seal(
  kind: Kind,
  at: BlockCount,
  following: BlockCount,
  first: [u8],
  second: [u8] = [],
) -> List<u8> {
  require first.size + second.size < 1 << 24
  claim result.size == header_size + first.size + second.size
  claim is_sound(result, kind.letter, at, following) and payload_of(result) == first + second

  var block = List<u8>()
  block.reserve_exact(header_size + first.size + second.size)
  block.put_le32(0)
  block.push(kind.letter)
  block.put_le32(u32(following))
  block.put_le32(u32(first.size + second.size))
  block.extend(first)
  block.extend(second)
  block.store_le32(0, checksum_of(block, at))
  block
}

// Whether a block is of that kind, and as long as its header says.
fn is_whole(block: [u8], kind: Kind) -> Bool {
  block.size >= header_size
    and block[4] == kind.letter
    and block.load_le32(9) == block.size - header_size
}

// Returns how many blocks of its record follow this one, or none unless it's a whole and undamaged
// block of that kind.
fn verify(block: [u8], kind: Kind, at: BlockCount) -> BlockCount? {
  if not is_whole(block, kind) or block.load_le32(0) != checksum_of(block, at) { return none }
  Int(block.load_le32(5))
}

// Whether a block of any kind is torn or damaged.
pub fn is_bad(block: [u8], at: BlockCount) -> Bool {
  claim result == not is_good(block, at)

  block.size < header_size
    or block.load_le32(9) != block.size - header_size
    or block.load_le32(0) != checksum_of(block, at)
}

// Returns the payload of the block of file contents that has just passed the head, or none if it
// isn't one or is damaged.
pub fn contents_of(tape: Tape, at: BlockCount) -> [u8]? {
  require at < tape.end(:data), tape.is_just_past(:data, at)
  claim result == contents_in(tape.blocks(:data)[at], at)

  block = tape.block(:data, at)
  if not is_whole(block, :contents) or block.load_le32(0) != tape.checksum(at) { return none }
  block[header_size..]
}

// Whether the data partition has a block there that's long enough for that much payload.
pub fn could_hold(tape: Tape, at: BlockCount, size: Size) -> Bool {
  at < tape.end(:data) and header_size + size <= tape.size_of(:data, at)
}

// Writes a record from block `start` on.
pub fn write_record(
  edit tape: Tape,
  partition: Partition,
  start: BlockCount,
  kind: Kind,
  bytes: [u8],
) fails Problem {
  require start <= tape.end(partition), bytes.size > 0
  claim if partition is :index or start == (old tape).end(:data) { tape.keeps_data_of(old tape) }

  claim if bytes.size <= (tape.geometry.capacity(partition) - start) * payload_size(tape.geometry) {
    succeeds or fails :interrupted
  } else {
    fails :end_of_partition(_)
  }

  claim tape.is_same_beside(old tape, partition)
  claim if succeeds {
    record_at(tape.blocks(partition), start, kind) == some(bytes)
      and tape.end(partition) == start + blocks_for(bytes.size, tape.geometry)
  }

  // However it's torn, what it leaves is never taken for a record with other bytes.
  claim tape.blocks(partition) == (old tape).blocks(partition)
    or (ends_with_record(tape.blocks(partition), start, kind)
      and (record_at(tape.blocks(partition), start, kind) else bytes) == bytes)

  size = payload_size(tape.geometry)
  count = blocks_for(bytes.size, tape.geometry)
  if start + count > tape.geometry.capacity(partition) { fail :end_of_partition(partition) }
  for part in 0..count {
    invariant if partition is :index or start == (old tape).end(:data) {
      tape.keeps_data_of(old tape)
    }

    invariant if part == 0 {
      tape.is_same_as(old tape)
    } else {
      tape.end(partition) == start + part
    }

    invariant every at in start..start + part {
      is_sound(
        tape.blocks(partition)[at],
        if at == start { kind.letter } else { '+' },
        at,
        start + count - 1 - at,
      )
    }

    invariant payloads(tape.blocks(partition)[start..start + part])
      == bytes[..min(part * size, bytes.size)]

    payload = bytes[part * size..min((part + 1) * size, bytes.size)]
    block = seal(if part == 0 { kind } else { :continued }, start + part, count - part - 1, payload)
    tape.write(partition, start + part, block)
  }
}

// Returns the record that starts at a block, or none unless it's of that kind and complete.
pub fn read_record(
  edit tape: Tape,
  partition: Partition,
  start: BlockCount,
  kind: Kind,
) -> List<u8>? {
  claim tape.is_same_as(old tape)

  claim result == record_at(tape.blocks(partition), start, kind)
  claim if partition is :index and start == 0 { tape.stayed_at_front(old tape) }

  if start >= tape.end(partition) { return none }
  tape.wind_past(partition, start)
  following = try verify(tape.block(partition, start), kind, start)
  last = start + following
  if last >= tape.end(partition) { return none }

  var record = copy tape.block(partition, start)[header_size..]
  for at in start + 1..last + 1 {
    invariant if partition is :index and start == 0 and (old tape).position() == 0 {
      tape.position() == at and tape.winding == (old tape).winding + at
    }

    invariant record == payloads((old tape).blocks(partition)[start..at])

    tape.wind_past(partition, at)
    block = tape.block(partition, at)
    if verify(block, :continued, at) != last - at { return none }
    record.extend(block[header_size..])
  }

  record
}

// The bytes of the complete record of that kind which starts at a block, if there is one.
pub spec fn record_at(blocks: [List<u8>], start: Int, kind: Kind) -> [u8]? {
  if not is_complete(blocks, start, kind) { return none }
  payloads(blocks[start..start + blocks[start].load_le32(5) + 1])
}

// The payload of a block of file contents, if it's whole and undamaged.
pub spec fn contents_in(block: [u8], at: Int) -> [u8]? {
  if block.size >= 13 and is_sound(block, 'D', at, block.load_le32(5)) { block[13..] } else { none }
}

// The byte that has an address, if its block is whole and undamaged.
pub spec fn byte_at(tape: Tape, address: Int) -> u8? {
  opaque
  size = tape.geometry.block_size - 13
  if address < 0 or address / size >= tape.end(:data) { return none }
  payload = try contents_in(tape.blocks(:data)[address / size], address / size)
  payload.get(address % size)
}

// Whether no byte can be read at that address or a later one.
pub spec fn has_no_bytes_from(tape: Tape, first: Int) -> Bool {
  every address: Int { address < first or byte_at(tape, address) is none }
}

// Whether none of the blocks that have been appended holds any of a file.
pub spec fn adds_no_bytes(tape: Tape, earlier: Tape) -> Bool {
  every at in earlier.end(:data)..tape.end(:data) {
    (contents_in(tape.blocks(:data)[at], at)?.size else 0) == 0
  }
}

// The address that a block's first byte has.
pub spec fn address_of(block: Int, geometry: Geometry) -> Int { block * (geometry.block_size - 13) }

pub proof fn byte_is_in_block(tape: Tape, block: Int, at: Int) {
  require 0 <= block < tape.end(:data), 0 <= at < tape.geometry.block_size - 13
  claim byte_at(tape, address_of(block, tape.geometry) + at)
    == contents_in(tape.blocks(:data)[block], block)?.get(at)
}

pub proof fn appending_keeps_byte(tape: Tape, earlier: Tape, address: Int) {
  about byte_at(tape, address), tape.keeps_data_of(earlier)

  require tape.keeps_data_of(earlier), address < address_of(earlier.end(:data), earlier.geometry)

  claim byte_at(tape, address) == byte_at(earlier, address)
}

spec fn payloads(blocks: [List<u8>]) -> [u8] { blocks.flat_map(block => payload_of(block)) }

pub spec fn payload_of(block: [u8]) -> [u8] {
  if block.size < 13 { [] } else { block[13..] }
}

// Whether the blocks from `start` on are some or all of one record of that kind.
pub spec fn ends_with_record(blocks: [List<u8>], start: Int, kind: Kind) -> Bool {
  0 <= start < blocks.size
    and may_be(blocks[start], kind.letter)
    and every at in start + 1..blocks.size { may_be(blocks[at], '+') }
}

// Whether a block has that letter, or was torn before the end of its header.
pub spec fn may_be(block: [u8], letter: u8) -> Bool { block.size < 13 or block[4] == letter }

// Whether a complete record starts at a block, as FORMAT.txt defines that.
pub spec fn is_complete(blocks: [List<u8>], start: Int, kind: Kind) -> Bool {
  if start < 0 or start >= blocks.size or blocks[start].size < 13 { return false }
  last = start + blocks[start].load_le32(5)
  last < blocks.size
    and last < 1 << 32
    and is_sound(blocks[start], kind.letter, start, last - start)
    and every at in start + 1..last + 1 { is_sound(blocks[at], '+', at, last - at) }
}

// Whether a block has the size and the checksum that its header gives.
pub spec fn is_good(block: [u8], at: Int) -> Bool {
  block.size >= 13 and is_sound(block, block[4], at, block.load_le32(5))
}

pub spec fn is_sound(block: [u8], letter: u8, at: Int, following: Int) -> Bool {
  block.size >= 13
    and 0 <= at < 1 << 32
    and block.load_le32(0) == crc.crc32(u32(at), block[4..])
    and block[4] == letter
    and block.load_le32(5) == following
    and block.load_le32(9) == block.size - 13
}
