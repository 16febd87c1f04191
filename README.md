# tapefs
A self-describing file system for simulated tape. A tape has a small index partition at the front and
a large data partition, and writing a block destroys whatever follows it in that partition. So tapefs
only appends to the data partition: the ranges that changed, and then an index that lists every file
and links to the index before it. Any of those indexes can be mounted again.

Closing a tape copies its newest index to the front, with the small files that you've pinned. Mounting
it, listing it and reading those files then never wind past the index partition. Each tape begins with
[FORMAT.txt](FORMAT.txt), which says in plain text how to read the rest.

Add the package with `stet add PATH/TO/THIS/FOLDER survey/tapefs`, and then:

```stet
import survey/tapefs { Geometry, Tape }

fn main() {
  var tape = Tape.new("HYD001", Geometry { block_size: 4096, index_blocks: 16, data_blocks: 4000 })
  var volume = tapefs.format(edit tape, Clock.now())
  volume.make_folder("/lines")
  volume.write(edit tape, "/lines/north.xyz", "depth 41 m")
  volume.commit(edit tape, Clock.now())  // This is index 2. Formatting wrote index 1.

  volume.write_at(edit tape, "/lines/north.xyz", 6, "39")
  volume.close(edit tape, Clock.now())  // Changes are lost unless they're committed or closed.

  for generation in [2, 3] {
    files = tapefs.browse(edit tape, generation)
    Console.print(files.read(edit tape, "/lines/north.xyz").utf8_lossy())  // 41 m, and then 39 m
  }
}
```
[demo/main.stet](demo/main.stet) goes on to pinned files, an interruption and a saved tape. Build it
with `stet build demo/main.stet -o tmp/demo`, and run `tmp/demo`.

| Call | What it does |
|-|-|
| `format(edit tape, now)` | Prepares a blank tape, and returns its `Volume`. |
| `mount(edit tape)` | Returns a `Volume` for the newest complete index. If the tape wasn't closed, it reconciles the partitions and sets `volume.recovery`. |
| `browse(edit tape, generation)` | Returns the `Files` of an index, or of the newest if you give no number. It never writes. |
| `history(edit tape)` | Lists the indexes' numbers and times. |
| `Files`: `list`, `find`, `read`, `read_at`, `generation` | Look at files. `volume.files` shows a volume's own, with its uncommitted changes. |
| `Volume`: `write`, `write_at`, `append`, `truncate` | Change a file. Only `write` creates one. |
| `Volume`: `make_folder`, `rename`, `remove` | Change the tree. |
| `Volume`: `pin`, `unpin` | Choose the files that are kept at the front too. |
| `Volume`: `commit`, `close` | `commit` appends an index. `close` does that, and also winds back to update the front. |
| `Tape`: `to_image`, `from_image` | Save a tape as bytes, and load it. |
| `Tape`: `winding`, `reload`, `interrupt_after`, `damage` | Count the blocks that passed the head, and simulate faults. |

Every call fails with a `Problem` ([problem.stet](problem.stet)). After `:interrupted`, mount the tape
again. [NOTES.md](NOTES.md) has the smaller rules.

## Speed
A tape is held in memory. [bench/main.stet](bench/main.stet) fills one of 2 GB. On one core, it appends
about 3 GB a second, and a small file or an overwrite takes under 2 µs. With 200,000 files, a commit
takes 18 ms, and a mount takes 50 ms and winds 43 of the tape's 7,068 blocks. Every index lists every
file, so each commit costs about 33 bytes of tape for each file, plus its name.

## What's proved
- No call of the file system changes or destroys a block of the data partition, even if it fails or is
  interrupted. `browse`, `history` and reads change neither partition. `Tape.write` and `Tape.damage`
  are the raw drive, and aren't covered.
- While a volume has uncommitted changes, both partitions have room for the size that it has counted
  for its closing index, and `commit` never fails for lack of room. That an index really has the counted
  size is checked on every commit. That the front's pinned copies do is only tested.
- A change that fails leaves the volume as it was, and one that's refused for lack of room writes
  nothing to the tape.
- A record is accepted exactly when it's complete by FORMAT.txt's rule, and the search of the data
  partition finds the last complete index in the stretch that it's given. If the front's record is torn
  or damaged, that's the newest on the tape. Using a good front to shorten the search is only tested.
- No bytes can make `Tape.from_image` panic.

## What's only tested
- Files read back as they were written, each earlier index shows exactly its own files, and a mount after
  an interruption shows the newest complete index. These are compared with a plain map of paths over
  random changes and interruptions, and a close is interrupted at each of its writes.
- A change is refused only if the tape really couldn't be closed after it.
- How far each call winds.
- Damage fails a read, and doesn't give wrong bytes. That rests on a CRC-32, which catches accidents and
  not forgery.
- Indexes with forged bytes don't make a call panic.
- FORMAT.txt is enough to read a tape: a Python script that shares no code with the package reads a
  saved one.
