// Works out what decay has cost a tape, from a scan of it.
import ./addresses { AddressSet, size_before }
import ./extents { Extents }
import ./problem { Problem }
import ./scanning { Scan }
import ./tree { Tree }

// What a check found. Every list ascends, and files go by index and then by their paths' bytes. A
// tape with nothing to report gives `Report {}`.
pub data Report {
  // The blocks of each partition that are damaged or torn, even if they hurt no file.
  bad_index_blocks: List<Int> = [],
  bad_data_blocks: List<Int> = [],
  // The numbers below the newest index's that can't be browsed.
  lost_indexes: List<Int> = [],
  // These may be work that was never committed.
  blocks_after_newest: Int = 0,
  damaged_files: List<DamagedFile> = [],
  is_newest_only_at_front: Bool = false,
  // The files that have bytes which survive only at the front.
  files_only_at_front: List<FileInIndex> = [],
}

// A byte is lost if reading it alone fails. No two of the ranges touch.
pub data DamagedFile { generation: Int, path: Text, lost: List<ByteRange> }
pub data ByteRange { offset: Size, size: Size }
pub data FileInIndex { generation: Int, path: Text }

pub fn report(scan: Scan) -> Report fails Problem {
  var report = Report {
    bad_index_blocks: scan.bad_index_blocks,
    bad_data_blocks: scan.bad_data_blocks,
    is_newest_only_at_front: scan.is_newest_only_at_front,
  }

  var previous = 0
  for stored in scan.indexes {
    decoded = scan.decode(stored)
    number = decoded.header.generation.number
    for lost in previous + 1..number { report.lost_indexes.push(lost) }
    previous = number
    report.add_files(scan, number, decoded.tree)
  }

  // A forged front can have an index that's too long for the place that it gives. None follow that.
  newest = scan.indexes[scan.indexes.size - 1]
  report.blocks_after_newest = max(scan.store.end - newest.end(scan.store.geometry), 0)
  report
}

fn Report.add_files(edit self, scan: Scan, generation: Int, tree: Tree) {
  var damaged = List<DamagedFile>(), at_front = List<FileInIndex>()
  tree.each_file((path, file) => {
    decayed = ranges_outside(scan.condition.intact, file.extents)
    if decayed.is_empty() { return }
    lost = ranges_outside(scan.condition.readable, file.extents)
    if lost != decayed { at_front.push(FileInIndex { generation, path }) }
    if not lost.is_empty() { damaged.push(DamagedFile { generation, path, lost }) }
  })

  damaged.sort_by(file => file.path[..])
  at_front.sort_by(file => file.path[..])
  @damaged_files.append(damaged)
  @files_only_at_front.append(at_front)
}

// Returns the ranges of a file whose addresses aren't in the set.
fn ranges_outside(set: AddressSet, file: Extents) -> List<ByteRange> {
  claim every offset: Int {
    names(result, offset) == (0 <= offset < file.size and not set.has(file.addresses[offset]))
  }

  claim are_apart(result)

  var ranges = List<ByteRange>()
  parts = set.split(file.spans())
  for n, part in parts {
    invariant every range in ranges { range.offset + range.size <= size_before(parts, n) }
    invariant every offset: Int {
      names(ranges, offset)
        == (0 <= offset < size_before(parts, n) and not set.has(file.addresses[offset]))
    }

    if part.run is not none { continue }
    if ranges.last() is some(last) and last.offset + last.size == part.offset {
      ranges[ranges.size - 1].size += part.span.size
    } else {
      ranges.push(ByteRange { offset: part.offset, size: part.span.size })
    }
  }

  ranges
}

spec fn names(ranges: [ByteRange], offset: Int) -> Bool {
  any range in ranges { range.offset <= offset < range.offset + range.size }
}

// Whether the ranges ascend, and no two of them touch.
spec fn are_apart(ranges: [ByteRange]) -> Bool {
  every j in 0..ranges.size {
    ranges[j].size > 0 and every i in 0..j { ranges[i].offset + ranges[i].size < ranges[j].offset }
  }
}
