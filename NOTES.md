# Notes

## Open questions about the spec
- **May the blocks that an interruption leaves behind be reused?** The spec protects only what's
  committed. But a torn index looks just like a committed one that has decayed, so they're left
  where they are, and their room is lost.
- **May a drive know where each partition ends without winding there?** A real cartridge keeps that
  in a memory chip, so the simulated one does too. It's how a mount knows that the front index is
  current.
- **Does the closing index have to fit in the index partition too?** Taken as yes, since a tape whose
  index didn't fit there could never be mounted quickly.

## Rules that must always hold
1. Nothing that's committed to the data partition is ever overwritten.
2. Each earlier index still shows exactly its own files.
3. Mounting chooses the newest complete index, wherever an interruption fell.
4. A change is refused if it would leave no room for a closing index, and a refused change changes
   nothing.
5. A file reads back as it was written, or the read fails. Damage never gives wrong bytes.
6. Mounting and listing a closed tape, and reading its chosen small files, never wind past the index
   partition.
