// Saves a tape as bytes, so that it can outlive the program.
//
// An image is "SIMTAPE2", the block size, the two capacities, the barcode, the CRC-32 of all those,
// and then each partition as a count and that many blocks. A number is 8 bytes, little-endian, and
// the barcode and each block come after their size.
//
// The header has a checksum because a wrong block size would send every read to the wrong bytes.
// The blocks get none here, since an image has to keep a damaged tape as it is.
part of tape

const magic = "SIMTAPE2"

// The first kind of image, which is still read. It differs only in having no checksum.
const unchecked_magic = "SIMTAPE1"

pub fn Tape.to_image(self) -> List<u8> {
  var out = copy magic.bytes
  out.put_le_i64(@geometry.block_size)
  out.put_le_i64(@geometry.index_blocks)
  out.put_le_i64(@geometry.data_blocks)
  put_sized(edit out, @barcode)
  out.put_le_i64(crc.crc32(0, out))
  put_blocks(edit out, @index)
  put_blocks(edit out, @data)
  out
}

// Returns the tape, newly loaded.
pub fn Tape.from_image(image: [u8]) -> Tape fails Problem {
  claim never panics

  read_image(image) catch _ { fail :bad_image }
}

fn put_blocks(edit out: List<u8>, blocks: [List<u8>]) {
  out.put_le_i64(blocks.size)
  for block in blocks { put_sized(edit out, block) }
}

fn read_image(image: [u8]) -> Tape {
  var input = cursor.new(image)
  kind = input.bytes(magic.size)
  if kind != magic.bytes and kind != unchecked_magic.bytes { fail Malformed {} }
  block_size = BlockSize.of(input.le64()) else fail Malformed {}
  index_blocks = BlockCount.of(input.le64()) else fail Malformed {}
  data_blocks = BlockCount.of(input.le64()) else fail Malformed {}
  barcode = read_sized(edit input).utf8() else fail Malformed {}
  header = image[..input.position()]
  if kind == magic.bytes and input.le64() != crc.crc32(0, header) { fail Malformed {} }

  index = read_blocks(edit input, block_size)
  data = read_blocks(edit input, block_size)
  if index.size > index_blocks or data.size > data_blocks or not input.is_at_end() {
    fail Malformed {}
  }

  var fingerprints = List<u64>()
  for block in data {
    fingerprints.push(fingerprint_with(fingerprints.last() else 0, block))
  }

  var front_fingerprint: u64 = 0
  for block in index {
    front_fingerprint = fingerprint_with(front_fingerprint, block)
  }

  geometry = Geometry { block_size, index_blocks, data_blocks }
  Tape { barcode, geometry, index, data, fingerprints, front_fingerprint }
}

fn read_blocks(edit input: cursor.Cursor, block_size: BlockSize) -> List<List<u8>> {
  var blocks = List<List<u8>>()
  count = BlockCount.of(input.le64()) else fail Malformed {}
  for _ in 0..count {
    block = read_sized(edit input)
    if block.size > block_size { fail Malformed {} }
    blocks.push(block)
  }

  blocks
}
