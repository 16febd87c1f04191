// Says where on the tape each byte of a file is.
//
// An address counts payload bytes from the start of the data partition. What's at an address never
// changes, so an overwrite points part of the file at new addresses.
part proofs/extents

import sorted { Entry, SortedMap }

// Bytes that are next to each other on the tape.
pub data Span { address: Size, size: Size }

pub fn Span.end(self) -> Int { @address + @size }

pub spec fn Span.addresses(self) -> [Int] { range_list(@address, @address + @size) }

pub spec fn Span.has(self, address: Int) -> Bool { @address <= address < @address + @size }

pub spec fn addresses_in(spans: [Span]) -> [Int] { spans.flat_map(span => span.addresses()) }

type Shift = Int where -(1 << 56) <= it <= 1 << 56

// Each key is an offset at which an extent starts. From there to the next, a byte's address is its
// offset plus the shift.
pub type Extents {
  shifts: SortedMap<Int, Shift>,
  pub readonly size: Size = 0,
  // What the map stands for: the address of each byte in turn.
  pub readonly addresses: ProofOnly<List<Int>> = proof_only([]),
}
  claim @shifts.is_valid() and @addresses.size == @size
  claim every entry in @shifts.entries() {
    0 <= entry.key < @size and @addresses[entry.key] == entry.key + entry.value
  }
  claim every offset in 0..@size {
    @shifts.has(offset) or (offset > 0 and @addresses[offset] == @addresses[offset - 1] + 1)
  }

pub fn Extents.new() -> Extents {
  claim result.size == 0 and result.count() == 0

  Extents { shifts: SortedMap.new() }
}

pub fn Extents.count(self) -> Size { @shifts.size }

// Points `size` bytes from `offset` on at `address`. They may run past the end of the file.
pub fn Extents.overwrite(edit self, offset: Size, size: Size, address: Size) {
  require offset <= @size
  claim @addresses
    == old @addresses[..offset]
      + range_list(address, address + size)
      + old @addresses[min(offset + size, @size)..]
  claim @count() == (old self).planned_count(offset, size, address)

  if size == 0 { return }
  end = offset + size
  is_joined = @carries_on(offset, address)
  spec earlier = @shifts
  if end < @size { _ = @shifts.put(end, @shift_at(end)) }
  spec cut = @shifts
  remove_within(edit @shifts, offset, end)
  prove @shifts.size == count_outside(earlier, offset, end + 1) + Int(end < @size) by {
    prove count_outside(cut, offset, end + 1) == count_outside(earlier, offset, end + 1)
    counts_one_key(cut, offset, end)
  }

  if not is_joined { _ = @shifts.put(offset, address - offset) }
  @addresses = proof_only(
    @addresses[..offset] + range_list(address, address + size) + @addresses[min(end, @size)..]
  )
  @size = max(@size, end)
}

// Returns what `count` would be after that overwrite, so that room can be checked first.
pub fn Extents.count_after_overwrite(self, offset: Size, size: Size, address: Size) -> Size {
  require offset <= @size
  claim result == @planned_count(offset, size, address)

  if size == 0 { return @count() }
  end = offset + size
  replaced = @shifts.iter().at_least(offset).at_most(end).count()
  prove replaced + count_outside(@shifts, offset, end + 1) == @shifts.size by {
    counts_range(@shifts.entries(), offset, end)
  }

  @count() - replaced + Int(not @carries_on(offset, address)) + Int(end < @size)
}

pub spec fn Extents.planned_count(self, offset: Int, size: Int, address: Int) -> Int {
  if size == 0 { return @shifts.size }
  is_joined = 0 < offset <= @size and @addresses[offset - 1] + 1 == address
  count_outside(@shifts, offset, offset + size + 1)
    + Int(not is_joined)
    + Int(offset + size < @size)
}

// Adds an extent at the end.
pub fn Extents.push(edit self, size: Size, address: Size) {
  require size > 0
  claim @addresses == old @addresses + range_list(address, address + size)
  claim @count() == (old self).count() + 1

  _ = @shifts.put(@size, address - @size)
  @size += size
  @addresses = proof_only(@addresses + range_list(address, address + size))
}

// Keeps the first `size` bytes.
pub fn Extents.truncate(edit self, size: Size) {
  require size <= @size
  claim @addresses == (old @addresses)[..size] and @count() == (old self).starts_before(size)

  _ = @shifts.split_off(size)
  @size = size
  @addresses = proof_only(@addresses[..size])
}

// Returns how many extents start before an offset.
pub fn Extents.count_before(self, offset: Int) -> Size {
  claim result == @starts_before(offset)

  proof { counts_below(@shifts.entries(), offset) }

  @shifts.iter().less_than(offset).count()
}

pub spec fn Extents.starts_before(self, offset: Int) -> Int {
  claim if offset <= 0 { result == 0 }

  @shifts.entries().count(entry => entry.key < offset)
}

// Returns where all of the bytes are, in order. It reuses the memory of `spans`.
pub fn Extents.spans(self, take spans: List<Span> = []) -> List<Span> { @within(0, @size, spans) }

// Returns where the bytes in from..to are, in order. It reuses the memory of `spans`.
pub fn Extents.within(self, from: Size, to: Size, take spans: List<Span> = []) -> List<Span> {
  require from <= to <= @size
  claim addresses_in(result) == @addresses[from..to] and every span in result { span.size > 0 }
  claim if from == 0 and to == @size { result.size == @count() }
  claim result.sum(span => span.size) == to - from

  spans.clear()
  if from == to { return spans }
  var offset = from, shift = @shift_at(from)
  later = @shifts.iter().greater_than(from).less_than(to)
  prove if from == 0 and to == @size { later.entries().size + 1 == @shifts.size } by {
    @shifts.is_ascending_when_valid()
    counts_rest(@shifts.entries(), to)
  }

  for next in later {
    invariant from <= offset < to and @addresses[offset] == offset + shift
    invariant addresses_in(spans) == @addresses[from..offset]
      and every span in spans { span.size > 0 }
    invariant spans.sum(span => span.size) == offset - from
    invariant spans.size + _rest.entries().size == later.entries().size
    invariant every entry in _rest.entries() {
      offset < entry.key < to and @shifts.get(entry.key) == entry.value
    }

    invariant every key in offset + 1..to {
      if @shifts.has(key) {
        any entry in _rest.entries() { entry.key == key }
      }
    }

    proof @runs_on(offset, next.key)
    spans.push(Span { address: offset + shift, size: next.key - offset })
    (offset, shift) = (next.key, next.value)
  }

  proof @runs_on(offset, to)
  spans.push(Span { address: offset + shift, size: to - offset })
  spans
}

// Whether bytes at this offset and address would just lengthen the extent before them.
fn Extents.carries_on(self, offset: Size, address: Size) -> Bool {
  require offset <= @size
  claim result == (offset > 0 and @addresses[offset - 1] + 1 == address)

  offset > 0 and @shift_at(offset - 1) == address - offset
}

fn Extents.shift_at(self, offset: Size) -> Shift {
  require offset < @size
  claim result == @addresses[offset] - offset

  var earlier = @shifts.iter().at_most(offset).descending()
  start = earlier.next() else panic("a file's first extent starts at 0")
  proof @runs_on(start.key, offset + 1)
  start.value
}

// Where no extent starts, each address is one more than the last.
proof fn Extents.runs_on(self, from: Int, to: Int) {
  require 0 <= from < to <= @size, every key in from + 1..to { not @shifts.has(key) }
  claim @addresses[from..to] == range_list(@addresses[from], @addresses[from] + to - from)
  decreases to - from

  if from + 1 < to { @runs_on(from, to - 1) }
}

// SortedMap.remove_range would take time for each of the map's blocks.
fn remove_within(edit shifts: SortedMap<Int, Shift>, from: Int, to: Int) {
  proved require shifts.is_valid()
  claim shifts.is_valid()
  claim every key: Int {
    shifts.get(key) == if from <= key < to { none } else { (old shifts).get(key) }
  }

  claim shifts.size == count_outside(old shifts, from, to)

  while start_within(shifts, from, to) is some(start) {
    invariant shifts.is_valid()
    invariant every key: Int { from <= key < to or shifts.get(key) == (old shifts).get(key) }
    invariant count_outside(shifts, from, to) == count_outside(old shifts, from, to)

    _ = shifts.remove(start)
  }
}

fn start_within(shifts: SortedMap<Int, Shift>, from: Int, to: Int) -> Int? {
  var starts = shifts.iter().at_least(from).less_than(to)
  starts.next()?.key
}

spec fn count_outside(shifts: SortedMap<Int, Shift>, from: Int, to: Int) -> Int {
  shifts.entries().count(entry => entry.key < from or entry.key >= to)
}
