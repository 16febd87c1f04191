// The numbers and runs of bytes that a record is made of.
//
// Each has a spec function that gives its bytes. Its writer claims to append those, and its reader
// claims that if they come next, it returns the same value and moves past them.
import cursor { Cursor }

// The bytes aren't what this version of the format writes.
pub data Malformed {}

// Eight bytes, little-endian, in two's complement.
pub spec fn number_bytes(n: Int) -> [u8] {
  opaque

  claim result.size == 8

  bits = u64.wrap(n)
  [
    u8.wrap(bits),
    u8.wrap(bits >> 8),
    u8.wrap(bits >> 16),
    u8.wrap(bits >> 24),
    u8.wrap(bits >> 32),
    u8.wrap(bits >> 40),
    u8.wrap(bits >> 48),
    u8.wrap(bits >> 56),
  ]
}

// The number that's at some place in a record.
pub spec fn number_at(bytes: [u8], at: Int) -> Int {
  opaque
  if 0 <= at <= bytes.size - 8 { Int.wrap(bytes.load_le64(at)) } else { 0 }
}

pub proof fn number_reads_back(bytes: [u8], at: Int, n: Int) {
  require -(1 << 63) <= n < 1 << 63, 0 <= at <= bytes.size - 8, bytes[at..at + 8] == number_bytes(n)
  claim number_at(bytes, at) == n
}

pub fn put_number(edit out: List<u8>, n: Int) {
  claim out == old out + number_bytes(n)

  out.put_le64(u64.wrap(n))
}

pub fn read_number(edit input: Cursor) -> Int fails Malformed {
  claim succeeds == (old input.rest.size >= 8)
  claim if succeeds {
    result == number_at(old input.rest, 0) and input.rest == (old input.rest)[8..]
  }

  claim every n: Int {
    if (old input.rest).starts_with(number_bytes(n)) {
      succeeds and result == n and old input.rest == number_bytes(n) + input.rest
    }
  }

  Int.wrap(read_bytes(edit input, 8).load_le64(0))
}

pub fn read_size(edit input: Cursor) -> Size fails Malformed {
  Size.of(read_number(edit input)) else fail Malformed {}
}

pub spec fn sized_bytes(bytes: [u8]) -> [u8] { number_bytes(bytes.size) + bytes }

pub fn put_sized(edit out: List<u8>, bytes: [u8]) {
  claim out == old out + sized_bytes(bytes)

  put_number(edit out, bytes.size)
  out.extend(bytes)
}

pub fn read_sized(edit input: Cursor) -> [u8] fails Malformed {
  claim every bytes: List<u8> {
    if (old input.rest).starts_with(sized_bytes(bytes)) {
      succeeds and result == bytes and old input.rest == sized_bytes(bytes) + input.rest
    }
  }

  read_bytes(edit input, read_size(edit input))
}

pub fn read_bytes(edit input: Cursor, size: Size) -> [u8] fails Malformed {
  input.bytes(size) catch _ { fail Malformed {} }
}
