# tapefs
tapefs is a file system for simulated tape, as a package for Stet programs. It's for people who write archiving
software, such as a hydrographic office whose survey tapes have to be browsed decades later with no outside
catalog. Each tape lists its own files and folders, keeps every version that was committed, and carries a
description of its own format in plain text ([FORMAT.txt](FORMAT.txt)). The package doesn't drive real hardware.
A tape is held in memory, and you can save it as bytes and load it again.

Before you trust it with anything, read [Ways to lose data](#ways-to-lose-data) and [Other limits](#other-limits).
[What's proved](#whats-proved) and [What's only tested](#whats-only-tested) say how sure its promises are.

## A first tape
Make a program, and add this package to it.
```sh
stet new survey tool empty
cd survey
stet add PATH/TO/THIS/FOLDER survey/tapefs
```
Put this in src/main.stet. It formats a tape, writes a file, corrects it, and reads both versions.
```stet
import survey/tapefs { Geometry, Tape }

fn main() {
  var tape = Tape.new("HYD001", Geometry { block_size: 4096, index_blocks: 16, data_blocks: 4000 })
  var volume = tapefs.format(edit tape, Clock.now())
  volume.make_folder("/lines")
  volume.write(edit tape, "/lines/north.xyz", "depth 41 m")
  volume.commit(edit tape, Clock.now())  // This is index 2. Formatting wrote index 1.

  volume.write_at(edit tape, "/lines/north.xyz", 6, "39")
  volume.close(edit tape, Clock.now())  // Changes are lost unless they're committed or closed.

  for generation in [2, 3] {
    files = tapefs.browse(edit tape, generation)
    Console.print(files.read(edit tape, "/lines/north.xyz").utf8_lossy())
  }
}
```
Then `stet run` prints these lines.
```text
depth 41 m
depth 39 m
```
The other examples here are whole programs too, and run in the same way. [demo/main.stet](demo/main.stet) goes on
to pinned files, an interruption and a saved tape. To see it, run `stet run demo/main.stet` in this folder.

## How a tape is kept
A tape has a small *index partition*, which is also called the *front*, and a large *data partition*. Writing a
block destroys whatever follows it in that partition, so tapefs only ever appends to the data partition.

A *volume* is a tape that's mounted for writing. It appends the bytes that you change, and a *commit* then appends
an *index*, which lists every file and links to the index before it. Each index has a number, its *generation*, by
which you can browse it later.

A byte's *address* is its place in the data partition. An *extent* is a run of a file's bytes that lie next to each
other there, and an index lists each file as its extents. So overwriting the middle of a file appends just the new
bytes, and turns one extent into three.

Moving along the tape is called *winding*, and on a real drive it's slow. So *closing* a volume commits, and then
copies the newest index to the front, along with any small files that you've *pinned*. Mounting that tape, listing
it and reading those files never wind past the front. You can pin as much as fits there beside the index.

## The calls
| Call | What it does |
|-|-|
| `format(edit tape, now)` | Prepares a blank tape, or one whose formatting was cut off, and returns its `Volume`. It writes after any blocks that were left. |
| `mount(edit tape)` | Returns a `Volume` for the newest complete index. If the tape wasn't closed, it reconciles the partitions and sets `volume.recovery`. |
| `browse(edit tape, generation)` | Returns the `Files` of an index, or of the newest if you give no number. It never writes. |
| `history(edit tape)` | Lists the indexes' numbers and times. |
| `check(edit tape)` | Reads the whole tape, and returns a `Report` of what has decayed. It never writes. |
| `copy_tape(edit original, edit cartridge)` | Copies every index and all that can be read to a fresh cartridge, and returns the original's `Report`. |
| `Files`: `list`, `find`, `read`, `read_at`, `generation` | Look at files. `volume.files` shows a volume's own, with its uncommitted changes. |
| `Volume`: `write`, `write_at`, `append`, `truncate` | Change a file. Of these, only `write` creates one. |
| `Volume`: `restore(edit tape, generation, path, new_path)` | Brings a file back from an index, to the same path or another. |
| `Volume`: `make_folder`, `rename`, `remove` | Change the tree. |
| `Volume`: `pin`, `unpin` | Choose the files that are kept at the front too. |
| `Volume`: `commit`, `close` | `commit` appends an index. `close` does that, and also winds back to update the front. |
| `Tape`: `to_image`, `from_image` | Save a tape as bytes, and load it. |
| `Tape`: `winding`, `reload`, `interrupt_after`, `damage` | Count the blocks that passed the head, and simulate faults. |

Every call fails with a `Problem` ([problem.stet](problem.stet)). After `:interrupted`, mount the tape
again. If it was being formatted and has no index yet, format it again. An interrupted copy has to be
made again. [NOTES.md](NOTES.md) has the smaller rules.

## Restoring a file
This program undoes an overwrite, by bringing the file back from index 2.
```stet
import survey/tapefs { Geometry, Tape }

fn main() {
  var tape = Tape.new("HYD001", Geometry { block_size: 4096, index_blocks: 16, data_blocks: 4000 })
  var volume = tapefs.format(edit tape, Clock.now())
  volume.write(edit tape, "/north.xyz", "depth 41 m")
  volume.commit(edit tape, Clock.now())
  volume.write(edit tape, "/north.xyz", "a mistake")
  volume.commit(edit tape, Clock.now())

  volume.restore(edit tape, 2, "/north.xyz", "/north.xyz")
  volume.close(edit tape, Clock.now())
  Console.print(volume.files.read(edit tape, "/north.xyz").utf8_lossy())
}
```
```text
depth 41 m
```
The destination gets the bytes that the file had in that index, which can be any that `browse` finds. As with
`write`, it's created or replaced, its folder has to exist, and only a file that was pinned is pinned afterward.

The file points at its old bytes, so it usually costs only its entry in the next index. But no two files of one
index can share a byte, so any that another file still has are written again. Bytes that survive only at the
front are written again too, unless the destination is pinned, so what can be read of the file outlasts the
close. So are short extents, where that takes less tape than listing them, or the front has no room to list them.

A restore needn't find the very best way. But it never takes more blocks than it would by writing again some
first part of the file, and sharing all that it can of the rest, and it isn't refused if that would fit. So it
never takes more than a write would. It holds the bytes that it writes again in memory. It winds as `browse`
does, and then to read those, and to check the blocks of any that the front has a copy of.

These failures change nothing, and are tried in this order:
1. `:wrong_tape` or `:stale`.
2. It fails as `browse` would for that index, then as `read` would for the source's path, and then as `write`
   would for the destination's.
3. `:no_room`, as for any change.
4. `:damaged`, if it can't read the bytes that it has to write again. It shares lost bytes where it can, so a
   restored file can have some, and reading those fails.

## Checking and copying a tape
This program damages a tape as decay would, and then saves what's left of it on a cartridge with larger blocks.
```stet
import survey/tapefs { Geometry, Tape }

fn main() {
  var tape = Tape.new("HYD001", Geometry { block_size: 4096, index_blocks: 16, data_blocks: 4000 })
  var volume = tapefs.format(edit tape, Clock.now())
  volume.write(edit tape, "/north.xyz", "41.5 ".repeat(2000))
  volume.close(edit tape, Clock.now())
  tape.damage(:data, 3, 100)  // This spoils a byte of block 3, which has the middle of the file.

  var fresh = Tape.new("HYD002", Geometry { block_size: 65536, index_blocks: 4, data_blocks: 4000 })
  report = tapefs.copy_tape(edit tape, edit fresh)  // tapefs.check(edit tape) gives the same report.
  for file in report.damaged_files {
    for lost in file.lost {
      Console.print("In index {file.generation}, {file.path} lost {lost.size} bytes at {lost.offset}.")
    }
  }
}
```
```text
In index 2, /north.xyz lost 4083 bytes at 4083.
```
| A `Report`'s field | What it has |
|-|-|
| `bad_index_blocks`, `bad_data_blocks` | Each partition's damaged or torn blocks, even if they hurt no file. |
| `lost_indexes` | The numbers below the newest that can't be browsed. |
| `blocks_after_newest` | How many blocks follow the newest index. They may be work that was never committed. |
| `damaged_files` | For each index, each file with lost bytes, and the offset and size of each lost range. A byte is lost if reading it alone fails. |
| `is_newest_only_at_front`, `files_only_at_front` | Whether the newest index survives only at the front, and each index's files that have such bytes. |

Every list ascends, and files go by index and then by their paths' bytes. A tape with nothing to report
gives `Report {}`.

The copy is an ordinary closed tape in version 2, whatever its barcode and geometry. It has each index that
can be browsed, with the same number, time and files, and lost numbers stay unused. Bytes that indexes
share are stored once, and those that none uses are left behind. A damaged file keeps its size and its good
bytes, and its lost bytes still fail with `:damaged`. The copy has no bad block for them, so new decay
stands out.

Neither call writes to the original. From a fresh load, each winds it at most eight times its used length,
which is the index partition's capacity plus the data blocks written. They hold the indexes in memory, but
no contents beyond a few blocks and the pinned files.

These failures write nothing, and are tried in this order:
1. Both calls fail as `history` would on the original, or as `browse` would for one of its indexes.
2. `:not_blank`, if `format` would refuse the cartridge in that way. Anything else that's on it stays.
3. `:no_room(:data)`, and then `:no_room(:index)` if the newest index and its pinned files wouldn't fit.

## Copying block by block
A tape can also be copied block by block to any cartridge with the same block size. Every index records that
size, so on a cartridge with another one, `mount`, `browse` and `history` fail with
`:wrong_block_size(written, cartridge)` and write nothing. To change the block size, use `copy_tape`.
[Two kinds of copy](#two-kinds-of-block-by-block-copy-give-wrong-bytes) aren't caught, and can give wrong bytes.

A volume, or browsed files, can be given their own tape or a true copy with the same barcode and geometry.
It has to begin with the data blocks that they knew, as those were written, or the call fails with
`:wrong_tape` and writes nothing. The cartridge keeps a fingerprint of its blocks, so that takes no
winding, and works for version 1 too. Decay doesn't change the fingerprint, but an image doesn't keep it.
So a copy of a damaged tape may be refused, and then has to be mounted afresh.

## Ways to lose data
If a tape shows any damage, use `copy_tape`, which saves all that it can read, before you mount it.

### The front is no backup
The front is only a quick copy. If something decays in the data partition, the front's copy may still serve, and
a read fails as damaged only if one of its bytes is in neither place. A `close` or a `mount` carries all that can
be read of the pinned files over to the next front, whichever volume put it there. But they and `commit` never
write it back to the data partition. So these can be lost for good:
- **The newest index, if it survives only at the front.** After the next commit, it can't be browsed, so no
  file can be restored from it. If a `close` or a recovering `mount` is interrupted at the front before then,
  the tape goes back to an older index, or has none, and the changes since that one are lost.
- **A pinned file's bytes, if they survive only at the front.** The same interruption loses them. So does
  the next front after they're unpinned, overwritten or removed, even for the earlier indexes, and even if
  their file has just been restored. If a restore has written them again, only the restored file keeps them.
- **Pieces of a pinned file that the front can't hold.** Lost bytes split a file into pieces, and each takes 16
  bytes at the front besides its own. Room is only set aside for whole extents, so gaps of under 16 bytes can
  make the pieces too many. Then the front keeps what fits, with no warning, starting with the longest pieces
  that survive only there. They never take the place of an extent that can be read whole.
- **The newest index, if it's damaged and the front has no copy,** as on a tape that wasn't closed. That looks
  like an interruption, so a mount shows the index before it, and the next commit takes its number. Until
  something is appended, the volume that wrote it can bring it back with a `close`. A volume that was mounted
  in between is then `:stale`, and finds that out before it writes to the tape.

### An interrupted copy can pass for a whole one
An interrupted copy has none of the indexes, or the first few, each whole. Its front is written last, so
it never looks closed before it has them all, and its first mount reports a recovery. That mount closes it,
so don't take it for the whole copy afterward. A check doesn't tell it from a whole one. If it has no index,
the same cartridge can take a new copy, but only if it still has the room after the blocks that were left.

### Two kinds of block-by-block copy give wrong bytes
**A cartridge that mixes two tapes' partitions is no copy of either.** It isn't noticed, and can give wrong bytes.
So copy both partitions, or else copy to a blank cartridge.

**A version 1 tape isn't protected.** Its guide begins `TAPEFS, VERSION 1`. It can still be mounted,
browsed and changed, but it stays in version 1, which doesn't record the block size. On a cartridge with
another block size, it can give one file's bytes as another's, with no error. To protect its files, copy
it with `copy_tape`, from a cartridge with the block size that it was written with.

## Other limits
- A tape only fills up. Removing a file frees no room, since the earlier indexes still have it. A change is refused
  with `:no_room` if there wouldn't be room to close the tape after it.
- Every index lists every file, so each commit costs about 33 bytes of tape for each file, plus its name.
- No two files of one index can share a byte. So restoring an old version beside the current one costs the parts
  that they have in common, each time.
- A decayed tape may not fit a cartridge just like its own, since lost ranges take room on a copy.
- Checksums catch accidents, and not forgery.

Three jobs can take minutes:
- Restoring thousands of files is slow, since each restore reads a whole index and looks at every current file. To
  browse once and write them is quick, but takes tape.
- Browsing each of thousands of indexes is slow, since each `browse` starts from the newest.
- Reading many small files on very large blocks is slow if they're read in another order than they were written,
  since each read then checks a whole block.

## Speed
[bench/main.stet](bench/main.stet) fills a tape of 2 GB. On one core, it appends about 3 GB a second, and a small
file or an overwrite takes under 2 µs. With 200,000 files, a commit takes 18 ms, and a mount takes 50 ms and winds
43 of the tape's 7,068 blocks. Checking that tape, with its 50 such indexes, takes about 2 s, and copying it about
8 s. A restore takes about 30 ms there, and longer for an index that's far back.

## What's proved
Stet's prover has shown that the rules in this section hold for every input, and not just for those that a test
tries. The first ones hold for any tape, however it's been damaged.
- No call of the file system changes or destroys a block of the data partition, or completes an index
  that was torn, even if it fails or is interrupted. `browse`, `history`, `check` and reads change
  neither partition, and nor does `copy_tape` on the original.
- `commit` and `close` never fail for lack of room, for the index or for the pinned files. If they're given
  the volume's own tape, with nothing else appended and no newer index, they can only fail with `:interrupted`.
- A call on a volume that fails leaves the volume as it was, though a `close` may have committed first.
  Unless it was interrupted, it has written nothing to the tape.
- A change that succeeds does just what was asked to the tree, and every other path is left as it was.
  `list` and `find` show just what the tree holds.
- Each byte that `read` or `read_at` returns is the one at its address, in a block with a good checksum,
  in a pinned copy, or in a write that's still waiting in memory. A volume never holds a copy for an
  address that's yet to be written.
- A read fails as damaged just if one of its bytes would when it's read alone.
- A restore that succeeds changes only its destination, which is pinned just if it was before. Each of its
  bytes either points at the source's byte, or is a new copy of what was read there.
- No two bytes of a volume's files ever share an address.
- `format` records the cartridge's block size, and commits keep it. An index that records a block size is
  never mounted or browsed on a cartridge with another. There, `mount`, `browse` and `history` fail with both
  sizes and write nothing, if every index records that size and the front refers to no missing block.
- A volume or browsed files that are given a tape with another barcode or geometry, or without the
  fingerprint of the blocks that they knew, fail without winding it or writing to it.
- `format` fails with `:not_blank`, and writes nothing, just when the index partition has blocks or the
  data partition has a complete index. Otherwise, wherever it's interrupted, it leaves a tape that has an
  index or that it doesn't refuse in that way.
- `check` lists just the blocks whose size or checksum is wrong, in order. The ranges that it works out for
  a file ascend, don't touch, and have just the bytes that neither a good block nor the front supplies.
  That the report has those for every file, under the right path, is only tested.
- `copy_tape` writes nothing if it fails for any reason but an interruption, and never writes to a
  cartridge that `format` would refuse as not blank. A copy that succeeds is closed.
- A copy that succeeds has an index for each one that it found on the original, and no other, with the same
  number, paths, sizes and pins. Each byte that a good block or the front supplies is the same in the
  copy's data partition, and each other byte is missing there. Finding the indexes is only tested.
- No bytes can make `Tape.from_image` panic. Nor can they make `browse` or `history` panic, unless a
  count of bytes, entries or winding overflows.

The rest hold for a *consistent* tape: its complete indexes are readable and in order, and its front is
either incomplete or agrees with the data partition ([front.stet](front.stet)). It's proved that formatting
a tape or copying to it gives one, and that every call keeps it so, wherever it's interrupted and however
many volumes share the tape. It also stays consistent if decay breaks some of its checksums.
- `mount` and `browse` choose the newest complete index in either partition, whether the front is
  current, out of date or torn. A mount never shows an older index than a committed one that's intact in
  the data partition.
- `browse` finds any index that's complete in the data partition by its number. `history` lists all of
  those in order, and no other but the front's. An index shows exactly the paths, pins and bytes that were
  committed with it, whatever has been appended since.
- After `write`, `write_at`, `append` or `truncate`, `read` and `read_at` return the bytes that those
  calls describe. No other file's bytes change, and `commit` and `close` change none.
- After a `restore` that succeeds, the destination reads as the source did when its index was committed, if
  that index is complete in the data partition. No other file's bytes change.
- A `format`, a `mount` or a `close` that succeeds leaves the newest index at the front, and for a `close`
  that's its volume's own. Mounting such a tape once it's loaded, or browsing it with no index number, winds
  only over the index partition.

Decay leaves two gaps in those five rules:
- **They say nothing of the bytes of a file that has a damaged block,** even if the front's copy still lets you
  read it. What a `close`, a `mount` or a restore keeps of such a file is only tested.
- **They compare a tape with its earlier self only if nothing has decayed in between.** After decay, it's only
  tested that undamaged files still have their committed bytes, and that a volume mounted before it still works.

The proofs stop at `Tape.write` and `Tape.damage`, which are the raw drive. They assume that memory
doesn't run out, and rely on the claims of Stet's own libraries. `stet prove --list-claims` prints the
claims.

## What's checked as it runs
The count of each entry's size in an index is proved right. That the counts add up to the index that's
written, which needs every entry to be reachable from the top folder, is checked on every commit. A
wrong total would panic before the index was written.

A copy checks that each byte which it found to be readable can still be read, and would panic if not. So do
`close` and `mount`, for the pieces of a damaged pinned file.

## What's only tested
These rules have held in every test, but they aren't proved.
- A change that makes sense is accepted, and is refused for room only if the tape really couldn't be
  closed after it. `mount` doesn't refuse one of this package's tapes for lack of room at the front,
  unless it's an interrupted copy that stops at an earlier index which doesn't fit there.
  `format` accepts a blank or cut-off tape that has the room, and only an interruption gives
  `:interrupted`.
- A restore that makes sense is accepted if one of the ways to store it that it weighs has room, and always if a
  write of its bytes would be. It takes no more tape than is said above, its failures after the first come in that
  order, and it finds an index which survives only at the front. On a decayed tape, each byte that could be read of
  the source reads the same when it's restored, and after the close.
- A `close` or a `mount` loses no readable byte of a pinned file, within the front's limit.
- A volume that's behind an index at the front is stale. It only looks if the front's fingerprint has changed,
  which is a CRC-64 in the cartridge's memory chip.
- Pinned files are copied to the front, and reading one stays there. The other calls wind no further than they
  should, and small reads in one block don't each work through all of it.
- Damage breaks a checksum, so that it fails a read and doesn't give wrong bytes. That rests on a
  CRC-32, which catches accidents and not forgery. The same goes for damage to an image's header.
- A twin that was written differently has another fingerprint, and a true copy has the same one. That
  rests on a CRC-64 of the blocks, which also catches accidents and not forgery.
- A forged index doesn't make `mount`, a read or a change panic, or make a read take more memory than the
  bytes that are really on the tape.
- `check` and `copy_tape` find just the indexes that `browse` does, and fail as it does. A byte that they
  count as lost is one that `read_at` fails on. The rest of a report is right, they wind no further than is
  said above, and no forged tape makes them panic. Their memory was measured by hand.
- A copy is refused for room only if it wouldn't fit. It keeps its indexes' times, stores shared bytes once
  and writes no bad block. If it's interrupted, the indexes that it has show the original's files, and it
  isn't closed before it has them all.
- A listing is sorted and has no name twice, an index keeps its time, and an image keeps the whole tape.
- FORMAT.txt and the blocks are enough to read a tape: a Python script that shares no code with the
  package reads a new one, and copies with and without lost bytes. Given the block size, it also reads a
  version 1 tape that has been changed.
- The programs on this page print what's shown.

The whole package is also compared with a plain map of paths, over random changes, restores, interruptions,
damage and volumes that share a tape. Checks and copies of random decayed tapes are compared with reading
every byte of every index alone. Closes, mounts and restores are compared with such reads too, while several
volumes share a tape that's decaying.

## Working on the package
Run `stet test --scripts` for the tests, and `stet prove` for the proofs, which take a few minutes.
[AGENTS.md](AGENTS.md) says where tests go, and [NOTES.md](NOTES.md) has the rules that a change has to keep.

| To change | Start in |
|-|-|
| The public names | tapefs.stet |
| Mounting, changing, committing and closing | volume.stet, and formatting.stet for a new tape |
| Whether a change has room | room.stet |
| Restoring | restoring.stet, and layouts.stet for which bytes are written again |
| Listing and reading | files.stet, tree.stet and store.stet |
| The front | front.stet for its record, and front_keeping.stet for what it keeps |
| Checking and copying | scanning.stet, checking.stet and tape_copying.stet |
| The bytes of an index or a block | index.stet, chain.stet and blocks.stet |
| The simulated drive | tape.stet |
