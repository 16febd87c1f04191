// A simulated tape in its drive. It knows nothing of files.
//
// The index partition comes first along the tape, and the data partition follows it. Each holds a
// run of blocks, and writing a block destroys all that follow it in that partition.
part image

import crc
import cursor
import ./fields { Malformed, put_sized, read_sized }
import ./problem { Problem }

pub type Partition = index | data

// 16 MiB is the largest block that LTO drives take. The smallest leaves room for a block's header.
pub type BlockSize = Int where 32 <= it <= 1 << 24
pub type BlockCount = Int where 0 <= it < 1 << 32

// A block takes one place on the tape, even if it's shorter than block_size.
pub data Geometry { block_size: BlockSize, index_blocks: BlockCount, data_blocks: BlockCount }

pub fn Geometry.capacity(self, partition: Partition) -> BlockCount {
  match partition {
    :index => @index_blocks
    :data => @data_blocks
  }
}

// What an interrupted write leaves. `untouched` is the tape as it was. `torn(n)` destroys what
// follows, and leaves the block's first n bytes, which may be all of them.
pub type Tear = untouched | torn(Size)

type Interruption { writes_left: Size, tear: Tear }

// A block of the data partition, and its checksum.
type Summed { at: BlockCount, checksum: u32 }

pub type Tape {
  pub readonly barcode: Text,
  pub readonly geometry: Geometry,
  index: List<List<u8>> = [],
  data: List<List<u8>> = [],
  // For each data block, the fingerprint of it and all before it, as they were written or loaded.
  fingerprints: List<u64> = [],
  // That of the index partition's blocks. The cartridge's memory chip has it too, so a volume can
  // tell without winding that the front hasn't been changed.
  internal readonly front_fingerprint: u64 = 0,
  head: Size = 0,
  // How many blocks have passed the head since the tape was loaded, in either direction.
  pub readonly winding: Int = 0,
  interruption: Interruption? = none,
  summed: Summed? = none,
}
  where index.size <= geometry.index_blocks
    and data.size <= geometry.data_blocks
    and fingerprints.size == data.size
  claim every block in @data { block.size <= @geometry.block_size }
  // The checksum that the drive remembers is never out of date, so it can't hide damage.
  claim if @summed is some(Summed { at, checksum }) {
    at < @data.size and checksum == checksum_of(@data[at], at)
  }

// Returns the CRC-32 of all but a block's first four bytes, which are for holding it. Starting from
// the block's number makes a block that's in the wrong place look damaged.
pub fn checksum_of(block: [u8], at: BlockCount) -> u32 {
  crc.crc32(u32(at), block[min(4, block.size)..])
}

// Adds a block to the fingerprint of those before it. A block's own CRC-32 wouldn't do, since
// that's the same for different contents that each end with their CRC-32.
fn fingerprint_with(before: u64, block: [u8]) -> u64 {
  crc.crc64(crc.crc64(before, u64(block.size).le_bytes()), block)
}

// Returns a blank tape.
pub fn Tape.new(barcode: Str, geometry: Geometry) -> Tape { Tape { barcode, geometry } }

// The blocks of a partition, for claims. Code has to wind to a block to see it.
pub spec fn Tape.blocks(self, partition: Partition) -> [List<u8>] {
  match partition {
    :index => @index
    :data => @data
  }
}

// Whether the two tapes hold the same, wherever their heads are.
pub spec fn Tape.is_same_as(self, other: Tape) -> Bool {
  @barcode == other.barcode
    and @geometry == other.geometry
    and @index == other.index
    and @data == other.data
    and @fingerprints == other.fingerprints
}

// Whether they hold the same outside one partition.
pub spec fn Tape.is_same_beside(self, other: Tape, partition: Partition) -> Bool {
  @barcode == other.barcode
    and @geometry == other.geometry
    and if partition is :index {
      @data == other.data and @fingerprints == other.fingerprints
    } else {
      @index == other.index
    }
}

// Whether this is the earlier tape, with every block of its data partition still in place.
pub spec fn Tape.keeps_data_of(self, earlier: Tape) -> Bool {
  @barcode == earlier.barcode
    and @geometry == earlier.geometry
    and @data.size >= earlier.data.size
    and every at in 0..earlier.data.size {
      @data[at] == earlier.data[at] and @fingerprints[at] == earlier.fingerprints[at]
    }
}

// How many blocks from the front of the tape the head is.
pub spec fn Tape.position(self) -> Int { @head }

// Whether a tape that was at its front has wound over no more than its index partition's blocks.
pub spec fn Tape.stayed_at_front(self, earlier: Tape) -> Bool {
  if earlier.head == 0 { @head <= @index.size and @winding == earlier.winding + @head }
}

// Returns how many blocks a partition holds. Like a real cartridge, which keeps this in a memory
// chip, it answers without winding.
pub fn Tape.end(self, partition: Partition) -> BlockCount {
  claim result == @blocks(partition).size

  match partition {
    :index => @index.size
    :data => @data.size
  }
}

// Returns how many bytes a block has, without winding, so that a reader can tell that what it wants
// isn't there before it sets memory aside for it.
pub fn Tape.size_of(self, partition: Partition, at: BlockCount) -> Size {
  require at < @end(partition)
  claim result == @blocks(partition)[at].size

  match partition {
    :index => @index[at].size
    :data => @data[at].size
  }
}

// Returns a fingerprint of the data partition's first `count` blocks as they were written, which
// decay doesn't change. It's in the cartridge's memory chip too, so it takes no winding.
internal fn Tape.fingerprint(self, count: BlockCount) -> u64 {
  require count <= @end(:data)

  if count == 0 { 0 } else { @fingerprints[count - 1] }
}

// Winds to a block and over it, so that `block` can return it. The drive remembers its latest
// block, so asking for that again doesn't move the tape.
pub fn Tape.wind_past(edit self, partition: Partition, at: BlockCount) {
  claim @is_same_as(old self) and @is_just_past(partition, at)

  // Going on to the index partition's next block winds over just that one.
  claim if partition is :index and at == (old self).position() {
    @position() == at + 1 and @winding == old @winding + 1
  }

  if @is_just_past(partition, at) { return }
  place = @place(partition, at)
  @winding += (place - @head).abs() + 1
  @head = place + 1
}

// Returns the block that has just passed the head. No block can be seen without winding to it.
pub fn Tape.block(self, partition: Partition, at: BlockCount) -> [u8] {
  require at < @end(partition), @is_just_past(partition, at)
  claim result == @blocks(partition)[at]

  match partition {
    :index => @index[at]
    :data => @data[at]
  }
}

// Winds past a block of the data partition, and remembers its checksum, so that many small reads of
// one large block only work that out once.
internal fn Tape.wind_and_sum(edit self, at: BlockCount) {
  require at < @end(:data)
  claim @is_same_as(old self) and @is_just_past(:data, at)

  @wind_past(:data, at)
  @summed = Summed { at, checksum: @checksum(at) }
}

// Returns the checksum of the data partition's block that has just passed the head.
internal fn Tape.checksum(self, at: BlockCount) -> u32 {
  require at < @end(:data), @is_just_past(:data, at)
  claim result == checksum_of(@blocks(:data)[at], at)

  if @summed is some(summed) and summed.at == at { return summed.checksum }
  checksum_of(@data[at], at)
}

pub fn Tape.is_just_past(self, partition: Partition, at: BlockCount) -> Bool {
  @head == @place(partition, at) + 1
}

// Winds to a place and writes a block there, which destroys the rest of that partition. The file
// system's promises don't cover a tape that you write to in this way.
pub fn Tape.write(edit self, partition: Partition, at: Int, take block: List<u8>) fails Problem {
  require 0 <= at <= @end(partition), block.size <= @geometry.block_size
  claim if succeeds {
    @blocks(partition) == (old self).blocks(partition)[..at] + [old block]
  }

  claim if partition is :index or at == (old self).end(:data) { @keeps_data_of(old self) }
  claim @is_same_beside(old self, partition)

  // The fingerprint covers all that's on the tape of this block, even if it's torn.
  claim if @blocks(:data) != (old self).blocks(:data) {
    @fingerprint(at + 1) == fingerprint_with((old self).fingerprint(at), @blocks(:data)[at])
  }

  // A write that fails leaves the partition as it was, or else ends it with the block's first
  // bytes.
  claim if fails and @blocks(partition) != (old self).blocks(partition) {
    @end(partition) == at + 1
      and @blocks(partition)[..at] == (old self).blocks(partition)[..at]
      and @blocks(partition)[at].is_prefix_of(old block)
  }

  if at == @geometry.capacity(partition) { fail :end_of_partition(partition) }
  tear = @count_write()
  if tear is some(:untouched) { fail :interrupted }
  if tear is some(:torn(size)) { block.truncate(size) }

  @wind_past(partition, at)
  @summed = none
  match partition {
    :index => {
      @front_fingerprint = fingerprint_with(if at == 0 { 0 } else { @front_fingerprint }, block)
      @index.truncate(at)
      @index.push(block)
    }
    :data => {
      fingerprint = fingerprint_with(@fingerprint(at), block)
      @data.truncate(at)
      @data.push(block)
      @fingerprints.truncate(at)
      @fingerprints.push(fingerprint)
    }
  }

  if tear is not none { fail :interrupted }
}

// Takes the tape out and loads it again, so that it's at the front and its winding is 0.
pub fn Tape.reload(edit self) {
  @head = 0
  @winding = 0
  @interruption = none
}

// Lets some more blocks be written, and then makes one write fail with `:interrupted`.
pub fn Tape.interrupt_after(edit self, writes: Size, tear: Tear) {
  @interruption = Interruption { writes_left: writes, tear }
}

// Flips the bits of one byte, as decay would. The blocks after it stay.
pub fn Tape.damage(edit self, partition: Partition, at: Int, byte: Int) {
  claim @fingerprints == old @fingerprints

  @summed = none
  match partition {
    :index => @index[at][byte] ^= 0xff
    :data => @data[at][byte] ^= 0xff
  }
}

// Returns how this write is torn, if it's the one to be interrupted.
fn Tape.count_write(edit self) -> Tear? {
  Interruption { writes_left, tear } = try @interruption
  if writes_left == 0 {
    @interruption = none
    return tear
  }

  @interruption = Interruption { writes_left: writes_left - 1, tear }
  none
}

// Returns how many blocks from the front of the tape a block is.
fn Tape.place(self, partition: Partition, at: BlockCount) -> Size {
  if partition is :data { @geometry.index_blocks + at } else { at }
}
