// The pinned files' contents, as they're kept beside the front index.
//
// A copy is known by its address in the data partition, and not by a file's name. What's at an
// address never changes, so a copy can't go out of date, and it serves earlier indexes too.
import ./addresses { AddressSet, covers }
import ./blocks
import ./extents { Span }
import ./tape { Tape }

pub data FrontCopy { address: Size, bytes: List<u8> }

pub fn FrontCopy.is_below(self, limit: Int) -> Bool {
  @bytes.is_empty() or @address + @bytes.size <= limit
}

// Whether a byte is the one at an address before block `end`, as far as the tape can still tell.
pub spec fn is_true_byte(tape: Tape, end: Int, address: Int, byte: u8) -> Bool {
  address < blocks.address_of(end, tape.geometry)
    and (blocks.byte_at(tape, address) else byte) == byte
}

pub spec fn FrontCopy.is_true_of(self, tape: Tape, end: Int) -> Bool {
  every i in 0..@bytes.size { is_true_byte(tape, end, @address + i, @bytes[i]) }
}

pub proof fn FrontCopy.is_below_if_true(self, tape: Tape, end: Int) {
  require @is_true_of(tape, end), 0 <= end < 1 << 32
  claim @is_below(blocks.address_of(end, tape.geometry))
}

pub spec fn FrontCopies.has_byte(self, address: Int, byte: u8) -> Bool {
  any copied in @by_address { copied.bytes.get(address - copied.address) == byte }
}

// Whether a read of just that address finds its byte here.
pub spec fn FrontCopies.has(self, address: Int) -> Bool {
  0 <= address <= 1 << 56 and @get(address, 1) is not none
}

pub spec fn FrontCopies.are_true_of(self, tape: Tape, end: Int) -> Bool {
  every copied in @by_address { copied.is_true_of(tape, end) }
}

// Whether every byte that's copied has an address below `limit`.
pub spec fn FrontCopies.are_below(self, limit: Int) -> Bool {
  claim every address: Int {
    every byte: u8 {
      if result and @has_byte(address, byte) { address < limit }
    }
  }

  every copied in @by_address { copied.is_below(limit) }
}

pub type FrontCopies { pub readonly by_address: List<FrontCopy> }
  claim every j in 0..@by_address.size {
    every i in 0..j { @by_address[i].address <= @by_address[j].address }
  }

// What copies take in the front's record, where each has an address and a size before its bytes.
pub spec fn stored_size(copies: [FrontCopy]) -> Int { copies.sum(copied => 16 + copied.bytes.size) }

pub fn FrontCopies.of(take copies: List<FrontCopy>) -> FrontCopies {
  claim is_permutation(result.by_address, old copies)
  claim stored_size(result.by_address) == stored_size(old copies)

  copies.sort_by_int(copied => copied.address)
  FrontCopies { by_address: copies }
}

// Returns the bytes at an address, if one copy has all of them.
pub fn FrontCopies.get(self, address: Size, size: Size) -> [u8]? {
  claim if result is some(bytes) {
    bytes.size == size and every i in 0..size { @has_byte(address + i, bytes[i]) }
  }

  copied = try @by_address.get(@by_address.partition_point(copied => copied.address <= address) - 1)
  at = address - copied.address
  copied.bytes.slice(at, at + size)
}

// Returns the addresses for which `get` finds a byte, in order, with a span for each copy. Where
// forged copies overlap, `get` only looks in the later one.
pub fn FrontCopies.spans(self) -> List<Span> {
  claim every address: Size { covers(result, address) == (@get(address, 1) is not none) }

  List.filled_by(@by_address.size, i => @span_of(i))
}

pub fn FrontCopies.addresses(self) -> AddressSet { AddressSet.of(@spans()) }

pub fn FrontCopies.has_all(self, spans: [Span]) -> Bool {
  @addresses().split(spans).all(part => part.run is not none)
}

// Returns these copies, and the parts of the others that these lack.
pub fn FrontCopies.joined(take self, others: FrontCopies) -> FrontCopies {
  claim every limit: Int {
    if (old self).are_below(limit) and others.are_below(limit) { result.are_below(limit) }
  }

  claim every tape: Tape {
    every end: Int {
      if (old self).are_true_of(tape, end) and others.are_true_of(tape, end) {
        result.are_true_of(tape, end)
      }
    }
  }

  var added = List<FrontCopy>()
  for part in @addresses().split(others.spans()) {
    invariant every copied in added { copied.is_part_of(others) }

    if part.run is not none { continue }
    Span { address, size } = part.span
    bytes = others.get(address, size) else panic("each span is within one copy")
    added.push(FrontCopy { address, bytes })
  }

  prove every limit: Int {
    every copied in added {
      if others.are_below(limit) { copied.is_below(limit) }
    }
  } by {
    prove copied.bytes.is_empty()
      or others.has_byte(
        copied.address + copied.bytes.size - 1,
        copied.bytes[copied.bytes.size - 1],
      )
  }

  FrontCopies.of(@by_address + added)
}

spec fn FrontCopy.is_part_of(self, copies: FrontCopies) -> Bool {
  every i in 0..@bytes.size { copies.has_byte(@address + i, @bytes[i]) }
}

fn FrontCopies.span_of(self, i: Size) -> Span {
  copied = @by_address[i]
  var size = copied.bytes.size
  if @by_address.get(i + 1) is some(next) { size = min(size, next.address - copied.address) }
  Span { address: copied.address, size }
}

// Returns how many of `limit` bytes from an address on are all in one copy, or all in none.
pub fn FrontCopies.size_to_edge(self, address: Size, limit: Size) -> Size {
  claim result <= limit and if limit > 0 { result > 0 }
  claim every other in address..min(address + result, (1 << 56) + 1) {
    @has(other) == (@get(address, result) is not none)
  }

  next = @by_address.partition_point(copied => copied.address <= address)
  var size = limit
  if @by_address.get(next) is some(later) { size = min(size, later.address - address) }
  if @by_address.get(next - 1) is some(copied) and address < copied.address + copied.bytes.size {
    size = min(size, copied.address + copied.bytes.size - address)
  }

  size
}

// What's at an address never changes, so copies stay true as the tape grows.
pub proof fn FrontCopies.stay_true(self, tape: Tape, end: Int, earlier: Tape, earlier_end: Int) {
  about @are_true_of(tape, end), @are_true_of(earlier, earlier_end)

  require @are_true_of(earlier, earlier_end), tape.keeps_data_of(earlier)
  require earlier_end <= end, earlier_end <= earlier.end(:data)

  claim @are_true_of(tape, end)
}
