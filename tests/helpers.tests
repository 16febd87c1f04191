// Small helpers for any test. samples.tests has ready-made tapes, and slow_reads.tests reads a
// tape one byte at a time.
import tapefs { BlockCount, BlockSize, FileInfo, Files, Geometry, Tape, Volume }

pub fn cartridge(
  block_size: BlockSize = 256,
  index_blocks: BlockCount = 8,
  data_blocks: BlockCount = 200,
  barcode: Str = "HYD001",
) -> Tape {
  Tape.new(barcode, Geometry { block_size, index_blocks, data_blocks })
}

// Each of its blocks holds `payload` bytes, so small files and indexes span several.
pub fn blank_tape(data_blocks: BlockCount = 1000, index_blocks: BlockCount = 20) -> Tape {
  cartridge(64, index_blocks, data_blocks)
}

pub const payload = 51
pub const guide: [u8] = embed "../FORMAT.txt"
pub const guide_blocks = guide.size.ceil_div(payload)

pub fn formatted(take tape: Tape) -> (Tape, Volume) {
  volume = tapefs.format(edit tape, day(1))
  (tape, volume)
}

// Mounts a tape from a fresh load.
pub fn remount(edit tape: Tape) -> Volume {
  tape.reload()
  tapefs.mount(edit tape)
}

pub fn day(n: Int) -> Moment { Moment.from_seconds(n * 86_400) }

pub fn names(files: Files, path: Str = "/") -> Text {
  files.list(path).map(entry => entry.name).join(" ")
}

// Returns none unless there's a file at that path.
pub fn info_of(files: Files, path: Str) -> FileInfo? {
  if files.find(path)?.kind is some(:file(info)) { info } else { none }
}

// Reads a file of the index with that number.
pub fn text(edit tape: Tape, generation: Int, path: Str) -> Text {
  files = tapefs.browse(edit tape, generation)
  files.read(edit tape, path).utf8_lossy()
}

pub fn index_numbers(edit tape: Tape) -> List<Int> {
  tapefs.history(edit tape).map(generation => Int(generation.number))
}

// Returns a partition's blocks, without moving the tape.
pub fn blocks_of(tape: Tape, partition: tapefs.Partition) -> List<List<u8>> {
  var spare = copy tape
  List.filled_by(tape.end(partition), at => {
    spare.wind_past(partition, at)
    copy spare.block(partition, at)
  })
}

// Returns where the data partition's blocks with that letter are.
pub fn places_of(tape: Tape, letter: u8) -> List<Int> {
  data = blocks_of(tape, :data)
  List.filled_by(data.size, at => at).filter(at => data[at].get(4) == letter)
}

// Damages the nth block of contents.
pub fn damage_contents(edit tape: Tape, n: Int) { tape.damage(:data, places_of(tape, 'D')[n], 14) }

// Copies partitions block by block to a blank tape, and loads it.
pub fn copied_to(
  take blank: Tape,
  original: Tape,
  partitions: [tapefs.Partition] = tapefs.Partition.all,
) -> Tape {
  for partition in partitions {
    for at, block in blocks_of(original, partition) { blank.write(partition, at, block) }
  }

  blank.reload()
  blank
}

// Bytes that differ from those of any other seed, and from their own neighbors.
pub fn soundings(size: Size, seed: Int = 0) -> List<u8> {
  List.filled_by(size, i => u8.wrap(i * 7 + i / 256 + seed * 31))
}
