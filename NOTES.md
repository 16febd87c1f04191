# Notes

## Open questions about the spec
- **Should a mount notice that the two partitions come from different tapes?** If one tape's data
  partition is copied over a used cartridge's, and the old front is left, that front can be believed, and
  its files read as the other tape's bytes with no error. Only `Tape.write` can make such a cartridge, and
  it's taken to be no copy of either tape. The front could hold the data's fingerprint, but a damaged
  tape's image would fail that check too. It would then no longer mount from the front, and would lose
  what survives only there.

## Rules that must always hold
1. Nothing that's committed to the data partition is ever overwritten.
2. Each earlier index still shows exactly its own files.
3. Mounting chooses the newest complete index, wherever an interruption fell.
4. A change is refused if it would leave no room for a closing index, and a refused change changes
   nothing.
5. A file reads back as it was written, or the read fails. Damage never gives wrong bytes, and nor does
   a copied or mistaken cartridge, within README.md's limits.
6. Mounting and listing a closed tape, and reading its chosen small files, never wind past the index
   partition.
7. No bytes on a tape make a call panic, or make a read take more memory than the tape holds.
8. A tape's own guide is true of all that's written to it, so a version 1 tape stays in version 1.
9. Wherever a format is interrupted, the tape can then be mounted or formatted, if it has the room.
10. Formatting destroys nothing in the data partition, and never takes a tape that has a complete index.

## Other rules
- A path's names are split at `/`, and extra slashes mean nothing. A name can't be `.` or `..`, or hold
  a zero byte. Names are compared and sorted by their bytes.
- A closing index has to fit at the front too.
- The blocks that an interruption leaves are never reused, so their room is lost.
- The drive knows where each partition ends, and each block's length, without winding.
- The front is a quick copy and no backup. `mount`, `commit` and `close` don't save what survives only
  there, and README.md says what can be lost.
- A file has no holes, so a write, a read or a truncation can't start past its end.
- `rename` never replaces what's there, and `remove` takes a folder only if it's empty.
- Every change needs a new index, so a full tape refuses even `remove`.
- A file stays pinned when it's rewritten or renamed. "Small" means that the pinned files fit in the
  index partition with the index.
- One damaged block at the front loses all of its copies. An extent of a pinned file that has no copy and
  is damaged anywhere is left out of the next front. Reading the damaged bytes fails, but mounting and
  closing don't.
- "Newest" means last written. An index's time is only a label.
- `format` takes any tape with an empty index partition and no complete index, whatever else is on it,
  and winds over the data partition to find that out. It always writes version 2, even after what's left
  of a version 1 format.
- A commit with no changes writes nothing.
- A damaged index is left out of the history, and the others can still be mounted. If it's the newest
  and the front has no copy, it counts as torn, and the next commit takes its number.
- An index with good checksums that can't be understood, such as one of a later version, fails the
  mount. It's never passed over for an older one.
- So does an index whose extents overlap, which FORMAT.txt rules out.
- A front that speaks of blocks which the data partition doesn't have, even in a copy, counts as torn.
- Once anything else has been appended to a tape, a volume that was mounted earlier fails with `:stale`
  in every call that's given the tape, even a `close` with no changes. Its files can still be read. Other
  changes are accepted, but can never be committed.
- Browsed files know the whole data partition as it was when they were browsed, whichever index they
  show. So they refuse an older, shorter copy of the tape.
- A bad path, a place past a file's end or a lack of room is reported before `:wrong_tape` or `:stale`.
- A `close` with nothing new to put at the front reads it, and rewrites it only if it's torn or damaged.
- Another program's tape whose pinned files wouldn't fit at the front can be browsed but not mounted.
- An image whose barcode or geometry is damaged is refused. Images that begin `SIMTAPE1` are still
  read, but have no checksum to show that, until they're loaded and saved again.
