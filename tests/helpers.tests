import tapefs { Files, Geometry, Tape }

// Each block holds 51 bytes after its header, so small files and indexes span several.
pub const payload = 51

pub fn blank_tape(
  data_blocks: tapefs.BlockCount = 1000,
  index_blocks: tapefs.BlockCount = 20,
) -> Tape {
  Tape.new("HYD001", Geometry { block_size: 64, index_blocks, data_blocks })
}

pub fn day(n: Int) -> Moment { Moment.from_seconds(n * 86_400) }

pub fn names(files: Files, path: Str = "/") -> Text {
  files.list(path).map(entry => entry.name).join(" ")
}

// Returns a partition's blocks, without moving the tape.
pub fn blocks_of(tape: Tape, partition: tapefs.Partition) -> List<List<u8>> {
  var spare = copy tape
  List.filled_by(tape.end(partition), at => {
    spare.wind_past(partition, at)
    copy spare.block(partition, at)
  })
}

// Bytes that differ from those of any other seed, and from their own neighbors.
pub fn soundings(size: Size, seed: Int = 0) -> List<u8> {
  List.filled_by(size, i => u8.wrap(i * 7 + i / 256 + seed * 31))
}
