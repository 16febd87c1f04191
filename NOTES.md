# Notes

## Rules that must always hold
1. Nothing that's committed to the data partition is ever overwritten. A format, or a copy to a cartridge,
   destroys nothing there, and never takes a tape that has a complete index.
2. Each earlier index still shows exactly its own files.
3. Mounting chooses the newest complete index, wherever an interruption fell. A close that succeeds leaves the
   tape at that volume's index, and no volume that's behind can replace that index.
4. A change is refused if it would leave no room for a closing index, in either partition.
5. A change or a copy that's refused changes nothing, and nor does a restore that fails as damaged. Neither a
   check nor a copy ever changes the original.
6. A file reads back as it was written, or the read fails. Damage never gives wrong bytes, and nor does a copied
   or mistaken cartridge, within README.md's limits. A read fails as damaged only if one of its bytes is lost,
   which means that reading it alone fails.
7. Mounting and listing a closed tape, and reading its pinned files, never wind past the index partition.
8. No bytes on a tape make a call panic, or make a read take more memory than the tape holds.
9. A tape's own guide is true of all that's written to it, so a version 1 tape stays in version 1.
10. Wherever a format is interrupted, the tape can then be mounted or formatted, if it has the room.
11. A check names every lost byte, and no other.
12. In every index, a copy shows just the original's files. Each byte that can be read on the original reads the
    same on the copy, and each lost byte stays lost. An interrupted copy holds none of the indexes, or the first
    few, each whole, and never looks closed before it has them all.
13. From a fresh load, a check or a copy winds the original at most eight times its used length. Neither holds
    file contents in memory, beyond a few blocks and the pinned files.
14. Unless it's interrupted, a close or a mount loses no readable byte of a pinned file, as far as the front can
    hold the pieces. That holds whichever volume put the byte at the front.
15. A restore changes no other file. The restored file never reads differently from its source until it's
    changed, though it may keep a byte that the source loses. What can be read of it outlasts the close, pinned
    or not, unless more decays or the close is interrupted. Rule 14's limit applies to a pinned one, and one
    that's unpinned before the close loses what survives only at the front.
16. A restore takes no more blocks than it would by writing some first part of the file again, and sharing all
    that it can of the rest. It isn't refused if that would fit.

## Other rules
### Files and folders
- A path's names are split at `/`, and extra slashes mean nothing. A name can't be `.` or `..`, or hold a zero
  byte. Names are compared and sorted by their bytes.
- A file has no holes, so a write, a read or a truncation can't start past its end.
- `rename` never replaces what's there, and `remove` takes a folder only if it's empty.
- A file stays pinned when it's rewritten or renamed.
- Every change needs a new index, so a full tape refuses even `remove`. A commit with no changes writes nothing.

### Formatting and mounting
- The drive knows where each partition ends, each block's length, and whether the front has been changed,
  without winding.
- The blocks that an interruption leaves are never reused, so their room is lost.
- `format` takes any tape with an empty index partition and no complete index, whatever else is on it, and winds
  over the data partition to find that out. It always writes version 2, even after what's left of a version 1
  format.
- "Newest" means last written. An index's time is only a label.
- A damaged index is left out of the history, and the others can still be mounted.
- An index with good checksums that can't be understood fails the mount, and is never passed over for an older
  one. That includes one of a later version, and one whose extents overlap.
- A tape whose newest index and pinned files wouldn't fit at the front can be browsed but not mounted. Only
  another program or an interrupted copy makes one.
- An image whose barcode or geometry is damaged is refused. Images that begin `SIMTAPE1` are still read, but have
  no checksum to show that, until they're loaded and saved again.

### The front
- One damaged block at the front loses all of its copies. Reading a pinned file's lost bytes fails, but mounting
  and closing don't.
- A front that speaks of blocks which the data partition doesn't have, even in a copy, counts as torn.
- A `close` with nothing new to put at the front reads it, and rewrites it only if it's torn or damaged, has an
  older index, or lacks a copy that the volume has.

### Stale volumes and wrong tapes
- Once anything else has been appended to a tape, a volume that was mounted earlier fails with `:stale` in every
  call that's given the tape, even a `close` with no changes. Its files can still be read. Other changes are
  accepted, but can never be committed.
- A volume is also stale while the tape has a newer index than its own, as when another volume's close has
  brought back a damaged one. A write that only waits in memory doesn't notice that. If the volume at the older
  index appends first, it's the other that's stale.
- Browsed files know the whole data partition as it was when they were browsed, whichever index they show. So
  they refuse an older, shorter copy of the tape.
- Except in a restore, a bad path, a place past a file's end or a lack of room is reported before `:wrong_tape`
  or `:stale`.

### Checks and copies
- A block is bad if its own size or checksum is wrong. The other blocks of its record aren't, and nor is one
  that was never written.
- If several of a tape's indexes can't be browsed, a check or a copy fails as any one of them does.
- A copy's lost bytes have addresses at which nothing is stored. Reading one fails with `:damaged` and the number
  of a block that isn't bad.
- On a copy, no index starts before there's an address for each of its lost bytes, or before there's a block for
  each lower number. Empty blocks fill the gap.
- On a copy, each lost range is an extent of its own, so a damaged file's entry can be larger. A pinned file's
  lost bytes count toward the room that it needs at the front.

### Restores
- A restore shares only the old file's own addresses. It doesn't look for the same contents at others.
- It weighs a few layouts besides those of rule 16, and takes the one that fits in the fewest blocks with a
  closing index. If none fits, it's refused as the one with the fewest blocks is.
- It fails with `:damaged` only if some layout has room, and each that does would write a lost byte again.
- It's a change even if the destination has those bytes already, as a write is.
- It can use a copy that its volume still has from an earlier front, so it may save bytes that browsing the
  source can't read.
