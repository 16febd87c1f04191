// Turns an index into bytes and back. Each index lists every file, so it can be read on its own.
part encoding, decoding, listing, proofs/index

import cursor { Cursor }
import ./extents { Extents, Span, addresses_in, counts_in_range }
import ./fields {
  Malformed, number_at, number_bytes, sized_bytes, put_number, put_sized, read_bytes, read_number,
  read_size, read_sized,
}
import ./tape { BlockCount, BlockSize }
import ./tree {
  File, Folder, Node, Tree, has_good_names, is_good_name, uses_by, uses_in, uses_in_all, child,
  item_of, node_of, is_name, is_tree, names_once,
}

const header_size = 4 * 8
const folder_kind = 'd'
const file_kind = 'f'
const pinned_kind = 'p'

// Indexes are numbered from 1, which is the empty one that formatting writes.
pub data Generation { number: Size, time: Moment }

// `previous` is the block of the data partition at which the index before this one starts.
// `block_size` is the one that its addresses were worked out with. Version 1 of the format doesn't
// record that, and differs in nothing else.
pub data Header { generation: Generation, previous: BlockCount?, block_size: BlockSize? }

pub data Index { header: Header, tree: Tree }

pub fn encoded_size(listing_size: Int) -> Int { header_size + listing_size }

// Returns the block size that an index records, or none unless it's of version 2.
pub fn recorded_block_size(bytes: [u8]) -> BlockSize? {
  claim result == block_size_of(bytes)

  var input = cursor.new(bytes)
  read_version(edit input) catch _ { none }
}

// The first eight bytes of an index hold its version, and then its block size or else 0.
pub spec fn block_size_of(bytes: [u8]) -> BlockSize? {
  first = number_at(bytes, 0)
  if first % (1 << 32) == 2 { BlockSize.of(first / (1 << 32)) } else { none }
}

// An index's generation and its link, where FORMAT.txt puts them.
pub spec fn number_of(bytes: [u8]) -> Int { number_at(bytes, 8) }
pub spec fn link_of(bytes: [u8]) -> Int { number_at(bytes, 24) }

pub spec fn has_header(bytes: [u8]) -> Bool {
  bytes.size >= 32
    and (number_at(bytes, 0) == 1 or block_size_of(bytes) is not none)
    and 0 <= number_of(bytes) <= 1 << 56
    and -(1 << 59) <= number_at(bytes, 16) <= 1 << 59
    and -1 <= link_of(bytes) < 1 << 32
}
