// Says where on the tape each byte of a file is.
//
// An address counts payload bytes from the start of the data partition. What's at an address never
// changes, so an overwrite points part of the file at new addresses.

// A stretch of a file whose bytes are next to each other on the tape.
pub data Extent { offset: Size, size: Size, address: Size }

// From `start` until the next run, a byte's address is its offset plus `shift`.
type Run { start: Size, shift: Int } where -(1 << 56) <= shift <= 1 << 56

pub type Extents { runs: List<Run> = [], pub readonly size: Size = 0 }

// An overwrite replaces the runs in from..to. It adds a run for the new bytes unless they carry on
// from the one before, and a run for the old bytes after them if there are any.
type Splice { from: Size, to: Size, new: Run?, rest: Run? }

pub fn Extents.new() -> Extents { Extents {} }

pub fn Extents.count(self) -> Size { @runs.size }

// Points `size` bytes from `offset` on at `address`. They may run past the end of the file.
pub fn Extents.overwrite(edit self, offset: Size, size: Size, address: Size) {
  require offset <= @size

  if size == 0 { return }
  Splice { from, to, new, rest } = @splice(offset, size, address)
  var replacement = List<Run>()
  if new is some(run) { replacement.push(run) }
  if rest is some(run) { replacement.push(run) }
  @runs.replace_range(from, to, replacement)
  @size = max(@size, offset + size)
}

// Returns what `count` would be after that overwrite, so that room can be checked first.
pub fn Extents.count_after_overwrite(self, offset: Size, size: Size, address: Size) -> Size {
  require offset <= @size

  if size == 0 { return @runs.size }
  Splice { from, to, new, rest } = @splice(offset, size, address)
  @runs.size - (to - from) + Int(new is not none) + Int(rest is not none)
}

// Adds an extent at the end.
pub fn Extents.push(edit self, size: Size, address: Size) {
  require size > 0

  @runs.push(Run { start: @size, shift: address - @size })
  @size += size
}

// Keeps the first `size` bytes.
pub fn Extents.truncate(edit self, size: Size) {
  require size <= @size

  @runs.truncate(@count_before(size))
  @size = size
}

// Returns how many extents start before an offset.
pub fn Extents.count_before(self, offset: Int) -> Size {
  @runs.partition_point(run => run.start < offset)
}

// Calls visit with the extents of the bytes in from..to, in order and cut to fit.
pub fn Extents.each_within(self, from: Size, to: Size, visit: fn(Extent)) {
  require from <= to <= @size

  if from == to { return }
  for at in @count_before(from + 1) - 1..@count_before(to) {
    offset = max(from, @runs[at].start)
    end = min(to, @end_of(at))
    visit(Extent { offset, size: end - offset, address: offset + @runs[at].shift })
  }
}

fn Extents.end_of(self, at: Size) -> Size {
  if at + 1 < @runs.size { @runs[at + 1].start } else { @size }
}

fn Extents.splice(self, offset: Size, size: Size, address: Size) -> Splice {
  require offset <= @size, size > 0

  end = offset + size
  from = @count_before(offset)
  to = @count_before(end + 1)
  shift = address - offset
  carries_on = from > 0 and @runs[from - 1].shift == shift
  Splice {
    from,
    to,
    new: if carries_on { none } else { Run { start: offset, shift } },
    rest: if end < @size { Run { start: end, shift: @runs[to - 1].shift } } else { none },
  }
}
