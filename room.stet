// The rules of room. A tape always has to have enough for a closing index, both after its contents
// in the data partition, and at the front with the pinned files.
import ./blocks
import ./front
import ./index
import ./problem { Problem }
import ./tape { Geometry }
import ./tree { Usage }

// Fails unless a closing index would fit after that many blocks of the data partition, and also at
// the front.
pub fn check(geometry: Geometry, blocks_used: Int, usage: Usage) fails Problem {
  claim fails == (not has_room(geometry, blocks_used, usage))

  if closing_end(geometry, blocks_used, usage) > geometry.data_blocks { fail :no_room(:data) }
  check_front(geometry, index.encoded_size(usage.listing), usage.copies)
}

// Returns where the data partition would end if a closing index followed that many blocks.
pub fn closing_end(geometry: Geometry, blocks_used: Int, usage: Usage) -> Int {
  blocks_used + blocks.blocks_for(index.encoded_size(usage.listing), geometry)
}

// Fails unless an index of that size would fit at the front, with its pinned files' copies.
pub fn check_front(geometry: Geometry, index_size: Int, copies_size: Int) fails Problem {
  size = front.encoded_size(index_size, copies_size)
  if blocks.blocks_for(size, geometry) > geometry.index_blocks { fail :no_room(:index) }
}

// Returns how many bytes of the index partition those would leave unused.
pub fn spare_at_front(geometry: Geometry, index_size: Int, copies_size: Int) -> Int {
  geometry.index_blocks * blocks.payload_size(geometry)
    - front.encoded_size(index_size, copies_size)
}

// The sizes are FORMAT.txt's: 13 bytes for a block's header, 32 for an index's and 24 for the
// front's.
pub spec fn has_room(geometry: Geometry, blocks_used: Int, usage: Usage) -> Bool {
  payload = geometry.block_size - 13
  32 + usage.listing <= (geometry.data_blocks - blocks_used) * payload
    and fits_at_front(geometry, 32 + usage.listing, usage.copies)
}

pub spec fn fits_at_front(geometry: Geometry, index_size: Int, copies_size: Int) -> Bool {
  24 + index_size + copies_size <= geometry.index_blocks * (geometry.block_size - 13)
}
