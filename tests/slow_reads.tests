// Helpers that find out what a tape holds by reading one byte at a time, to compare a check, a copy
// or a restore with.
import crc
import tapefs { ByteRange, DamagedFile, Files, Tape }
import ./helpers { blocks_of }

// A lost byte is none.
pub data Seen { generation: tapefs.Generation, path: Text, entry: tapefs.Entry, bytes: List<u8?> }

pub fn read_alone(files: Files, edit tape: Tape, path: Str, offset: Size) -> u8? {
  bytes = files.read_at(edit tape, path, offset, 1) catch :damaged(_) { return none }
  bytes[0]
}

// Returns every folder and file of every index, in a report's order, with a file's first bytes.
pub fn everything_on(take tape: Tape, most_bytes: Size = 1 << 56) -> List<Seen> {
  var seen = List<Seen>()
  for listed in tapefs.history(edit tape) {
    files = tapefs.browse(edit tape, listed.number)
    var waiting: List<Text> = [""]
    while waiting.pop() is some(path) {
      entry = files.find(path) else panic("it was listed")
      var bytes = List<u8?>()
      match entry.kind {
        :folder => waiting.append(files.list(path).map(inner => "{path}/{inner.name}"))
        :file(info) => bytes =
          List.filled_by(min(info.size, most_bytes), at => read_alone(files, edit tape, path, at))
      }

      seen.push(Seen { generation: files.generation(), path, entry, bytes })
    }
  }

  seen.sort_by(item => (item.generation.number, item.path[..]))
  seen.dedup()
  seen
}

pub fn damaged_among(seen: [Seen]) -> List<DamagedFile> {
  seen.filter(item => item.bytes.has(none)).map(item => {
    var lost = List<ByteRange>()
    for offset, byte in item.bytes {
      if byte is not none { continue }
      if offset == 0 or item.bytes[offset - 1] is not none {
        lost.push(ByteRange { offset, size: 0 })
      }

      lost[lost.size - 1].size += 1
    }

    DamagedFile { generation: item.generation.number, path: item.path, lost }
  })
}

pub fn bad_blocks(tape: Tape, partition: tapefs.Partition) -> List<Int> {
  var bad = List<Int>()
  for at, block in blocks_of(tape, partition) {
    if block.size < 13 or block.load_le32(0) != crc.crc32(u32(at), block[4..]) { bad.push(at) }
  }

  bad
}
