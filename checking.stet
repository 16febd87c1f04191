// Works out what decay has cost a tape, from a scan of it.
import ./blocks
import ./problem { Problem }
import ./scanning { Scan }

// What a check found. Every list ascends. A tape with nothing to report gives `Report {}`.
pub data Report {
  // The blocks of each partition that are damaged or torn, even if they hurt no file.
  bad_index_blocks: List<Int> = [],
  bad_data_blocks: List<Int> = [],
  // The numbers below the newest index's that can't be browsed.
  lost_indexes: List<Int> = [],
  // These may be work that was never committed.
  blocks_after_newest: Int = 0,
  is_newest_only_at_front: Bool = false,
}

pub fn report(scan: Scan) -> Report fails Problem {
  var report = Report {
    bad_index_blocks: scan.bad_index_blocks,
    bad_data_blocks: scan.bad_data_blocks,
    is_newest_only_at_front: scan.is_newest_only_at_front,
  }

  var previous = 0
  for stored in scan.indexes {
    decoded = stored.decode(blocks.payload_size(scan.geometry))
    number = decoded.header.generation.number
    for lost in previous + 1..number { report.lost_indexes.push(lost) }
    previous = number
  }

  // A forged front can have an index that's too long for the place that it gives. None follow that.
  newest = scan.indexes[scan.indexes.size - 1]
  report.blocks_after_newest = max(scan.data_end - newest.end(scan.geometry), 0)
  report
}
