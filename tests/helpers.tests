import tapefs { Files, Geometry, Tape }

// Each block holds 51 bytes after its header, so small files and indexes span several.
pub const payload = 51

pub fn blank_tape(
  data_blocks: tapefs.BlockCount = 1000,
  index_blocks: tapefs.BlockCount = 20,
) -> Tape {
  Tape.new("HYD001", Geometry { block_size: 64, index_blocks, data_blocks })
}

pub fn cartridge(block_size: tapefs.BlockSize = 256) -> Tape {
  Tape.new("HYD001", Geometry { block_size, index_blocks: 8, data_blocks: 200 })
}

pub fn day(n: Int) -> Moment { Moment.from_seconds(n * 86_400) }

pub fn names(files: Files, path: Str = "/") -> Text {
  files.list(path).map(entry => entry.name).join(" ")
}

// Returns a partition's blocks, without moving the tape.
pub fn blocks_of(tape: Tape, partition: tapefs.Partition) -> List<List<u8>> {
  var spare = copy tape
  List.filled_by(tape.end(partition), at => {
    spare.wind_past(partition, at)
    copy spare.block(partition, at)
  })
}

// Copies partitions block by block to a blank tape, and loads it.
pub fn copied_to(
  take blank: Tape,
  original: Tape,
  partitions: [tapefs.Partition] = tapefs.Partition.all,
) -> Tape {
  for partition in partitions {
    for at, block in blocks_of(original, partition) { blank.write(partition, at, block) }
  }

  blank.reload()
  blank
}

// Bytes that differ from those of any other seed, and from their own neighbors.
pub fn soundings(size: Size, seed: Int = 0) -> List<u8> {
  List.filled_by(size, i => u8.wrap(i * 7 + i / 256 + seed * 31))
}
