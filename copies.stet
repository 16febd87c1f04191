// The pinned files' contents, as they're kept beside the front index.
//
// A copy is known by its address in the data partition, and not by a file's name. What's at an
// address never changes, so a copy can't go out of date, and it serves earlier indexes too.

pub data Copied { address: Size, bytes: List<u8> }

pub type Copies { pub readonly by_address: List<Copied> }

// What copies take in the front's record, where each has an address and a size before its bytes.
pub spec fn stored_size(copies: [Copied]) -> Int { copies.sum(copied => 16 + copied.bytes.size) }

pub fn Copies.of(take copies: List<Copied>) -> Copies {
  claim is_permutation(result.by_address, old copies)
  claim stored_size(result.by_address) == stored_size(old copies)

  copies.sort_by_int(copied => copied.address)
  Copies { by_address: copies }
}

// Returns the bytes at an address, if one copy has all of them.
pub fn Copies.get(self, address: Size, size: Size) -> [u8]? {
  copied = try @by_address.get(@by_address.partition_point(copied => copied.address <= address) - 1)
  at = address - copied.address
  copied.bytes.slice(at, at + size)
}
