// Says where on the tape each byte of a file is.
//
// An address counts payload bytes from the start of the data partition. What's at an address never
// changes, so an overwrite points part of the file at new addresses.
import sorted { SortedMap }

// A stretch of a file whose bytes are next to each other on the tape.
pub data Extent { offset: Size, size: Size, address: Size }

type Shift = Int where -(1 << 56) <= it <= 1 << 56

// Each key is an offset at which an extent starts. From there to the next, a byte's address is its
// offset plus the shift.
pub type Extents { shifts: SortedMap<Int, Shift>, pub readonly size: Size = 0 }

pub fn Extents.new() -> Extents { Extents { shifts: SortedMap.new() } }

pub fn Extents.count(self) -> Size { @shifts.size }

// Points `size` bytes from `offset` on at `address`. They may run past the end of the file.
pub fn Extents.overwrite(edit self, offset: Size, size: Size, address: Size) {
  require offset <= @size

  if size == 0 { return }
  end = offset + size
  if end < @size { _ = @shifts.put(end, @shift_at(end)) }
  while @start_within(offset, end) is some(start) { _ = @shifts.remove(start) }
  if not @carries_on(offset, address) { _ = @shifts.put(offset, address - offset) }
  @size = max(@size, end)
}

// Returns what `count` would be after that overwrite, so that room can be checked first.
pub fn Extents.count_after_overwrite(self, offset: Size, size: Size, address: Size) -> Size {
  require offset <= @size

  if size == 0 { return @count() }
  end = offset + size
  replaced = @shifts.iter().at_least(offset).at_most(end).count()
  @count() - replaced + Int(not @carries_on(offset, address)) + Int(end < @size)
}

// Adds an extent at the end.
pub fn Extents.push(edit self, size: Size, address: Size) {
  require size > 0

  _ = @shifts.put(@size, address - @size)
  @size += size
}

// Keeps the first `size` bytes.
pub fn Extents.truncate(edit self, size: Size) {
  require size <= @size

  _ = @shifts.split_off(size)
  @size = size
}

// Returns how many extents start before an offset.
pub fn Extents.count_before(self, offset: Int) -> Size { @shifts.iter().less_than(offset).count() }

// Calls visit with the extents of the bytes in from..to, in order and cut to fit.
pub fn Extents.each_within(self, from: Size, to: Size, visit: fn(Extent)) {
  require from <= to <= @size

  if from == to { return }
  var offset = from, shift = @shift_at(from)
  for next in @shifts.iter().greater_than(from).less_than(to) {
    visit(Extent { offset, size: next.key - offset, address: offset + shift })
    (offset, shift) = (next.key, next.value)
  }

  visit(Extent { offset, size: to - offset, address: offset + shift })
}

// Whether bytes at this offset and address would just lengthen the extent before them.
fn Extents.carries_on(self, offset: Size, address: Size) -> Bool {
  offset > 0 and @shift_at(offset - 1) == address - offset
}

fn Extents.shift_at(self, offset: Size) -> Shift {
  var earlier = @shifts.iter().at_most(offset).descending()
  earlier.next()?.value else panic("a file's first extent starts at 0")
}

fn Extents.start_within(self, from: Int, to: Int) -> Int? {
  var starts = @shifts.iter().at_least(from).less_than(to)
  starts.next()?.key
}
