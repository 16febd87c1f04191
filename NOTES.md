# Notes

## Open questions about the spec
1. Should a restored file outlast the close if it's unpinned in between? A restore to a pinned file shares the
   bytes that survive only at the front, since that keeps them for the earlier indexes too. `unpin` has no tape
   to write them to, so the next front drops them, as for any file that's unpinned. README.md says so.

## Rules that must always hold
1. Nothing that's committed to the data partition is ever overwritten.
2. Each earlier index still shows exactly its own files.
3. Mounting chooses the newest complete index, wherever an interruption fell.
4. A change is refused if it would leave no room for a closing index, and a refused change changes
   nothing.
5. A file reads back as it was written, or the read fails. Damage never gives wrong bytes, and nor does
   a copied or mistaken cartridge, within README.md's limits.
6. Mounting and listing a closed tape, and reading its chosen small files, never wind past the index
   partition.
7. No bytes on a tape make a call panic, or make a read take more memory than the tape holds.
8. A tape's own guide is true of all that's written to it, so a version 1 tape stays in version 1.
9. Wherever a format is interrupted, the tape can then be mounted or formatted, if it has the room.
10. Formatting destroys nothing in the data partition, and never takes a tape that has a complete index.
    The same goes for the cartridge that a copy is made on.
11. A check names every lost byte, and no other. A byte is lost if reading it alone fails.
12. In every index, a copy shows just the original's files. Each byte that can be read on the original
    reads the same on the copy, and each lost byte stays lost.
13. Neither a check nor a copy changes the original, and a refused copy leaves the cartridge as it was.
14. An interrupted copy holds none of the indexes, or the first few, each whole. It never looks closed
    before it has them all.
15. From a fresh load, a check or a copy winds the original at most eight times its used length. Neither
    holds file contents in memory, beyond a few blocks and the pinned files.
16. A restored file never reads differently from the one that it came from, until it's changed. But it may keep
    a byte that its source loses.
17. A restore changes no other file, and one that's refused, or fails as damaged, changes nothing.
18. A read fails as damaged only if one of its bytes fails when it's read alone.
19. Unless it's interrupted, a close or a mount loses no readable byte of a pinned file, as far as the front
    can hold the pieces. That holds whichever volume put the byte at the front.
20. A close that succeeds leaves the tape at that volume's index, and no volume that's behind can replace
    that index.
21. What can be read of a restored file outlasts the close, pinned or not, unless more decays or the close is
    interrupted. Rule 19's limit applies to a pinned one, and see question 1.
22. A restore takes no more blocks than it would by writing some first part of the file again, and sharing all
    that it can of the rest. It isn't refused if that would fit.

## Other rules
- A path's names are split at `/`, and extra slashes mean nothing. A name can't be `.` or `..`, or hold
  a zero byte. Names are compared and sorted by their bytes.
- A closing index has to fit at the front too.
- The blocks that an interruption leaves are never reused, so their room is lost.
- The drive knows where each partition ends, each block's length, and whether the front has been changed,
  without winding.
- The front is a quick copy and no backup. `mount`, `commit` and `close` don't save what survives only
  there, and README.md says what can be lost.
- A file has no holes, so a write, a read or a truncation can't start past its end.
- `rename` never replaces what's there, and `remove` takes a folder only if it's empty.
- Every change needs a new index, so a full tape refuses even `remove`.
- A file stays pinned when it's rewritten or renamed. "Small" means that the pinned files fit in the
  index partition with the index.
- One damaged block at the front loses all of its copies. Reading a pinned file's lost bytes fails, but
  mounting and closing don't.
- A copy at the front can be just the readable part of an extent. It's stored as FORMAT.txt gives any copy.
- If the pieces of damaged pinned files don't all fit at the front, extents that can be read whole keep their
  places, for rule 6. Then come the bytes that survive only there, longest piece first, and then the others.
- "Newest" means last written. An index's time is only a label.
- `format` takes any tape with an empty index partition and no complete index, whatever else is on it,
  and winds over the data partition to find that out. It always writes version 2, even after what's left
  of a version 1 format.
- A commit with no changes writes nothing.
- A damaged index is left out of the history, and the others can still be mounted. If it's the newest
  and the front has no copy, it counts as torn, and the next commit takes its number.
- An index with good checksums that can't be understood, such as one of a later version, fails the
  mount. It's never passed over for an older one.
- So does an index whose extents overlap, which FORMAT.txt rules out.
- A front that speaks of blocks which the data partition doesn't have, even in a copy, counts as torn.
- Once anything else has been appended to a tape, a volume that was mounted earlier fails with `:stale`
  in every call that's given the tape, even a `close` with no changes. Its files can still be read. Other
  changes are accepted, but can never be committed.
- A volume is also stale while the tape has a newer index than its own, as when another volume's close has
  brought back a damaged one. A write that only waits in memory doesn't notice that. If the volume at the
  older index appends first, it's the other that's stale.
- Browsed files know the whole data partition as it was when they were browsed, whichever index they
  show. So they refuse an older, shorter copy of the tape.
- A bad path, a place past a file's end or a lack of room is reported before `:wrong_tape` or `:stale`,
  except by `restore`, which reports those two first.
- A `close` with nothing new to put at the front reads it, and rewrites it only if it's torn or damaged, has
  an older index, or lacks a copy that the volume has.
- A tape whose newest index and pinned files wouldn't fit at the front can be browsed but not mounted.
  Only another program or an interrupted copy makes one.
- An image whose barcode or geometry is damaged is refused. Images that begin `SIMTAPE1` are still
  read, but have no checksum to show that, until they're loaded and saved again.
- A cartridge that mixes two tapes' partitions is no copy of either, and nothing need notice it.
- A block is bad if its own size or checksum is wrong. The other blocks of its record aren't, and nor is
  one that was never written.
- If several of a tape's indexes can't be browsed, a check or a copy fails as any one of them does.
- A copy's lost bytes have addresses at which nothing is stored. Reading one fails with `:damaged` and the
  number of a block that isn't bad.
- What's lost can still take room on a copy, as empty blocks. No index starts before there's an address
  for each of its lost bytes, or before there's a block for each lower number.
- On a copy, each lost range is an extent of its own, so a damaged file's entry can be larger. A pinned
  file's lost bytes count toward the room that it needs at the front.
- A copy needs room at the front only for its newest index, since an interrupted copy has to be made again.
- A restore shares the old file's bytes, but writes again those that another file has now, since an index's
  extents can't overlap. It doesn't look for the same contents at other addresses.
- Each extent takes room in the index and at the front, so a restore may write short runs again too. It weighs
  a few layouts, and every one that writes a first part again and shares all that it can of the rest. It takes
  the one that fits in the fewest blocks with a closing index. If none fits, it's refused as the one with the
  fewest blocks is.
- A restore is a change even if the destination has those bytes already, as a write is.
- A restore fails with `:damaged` only if some layout has room, and each that does would write a lost byte again.
- A restore can use a copy that its volume still has from an earlier front, so it may save bytes that
  browsing the source can't read.
