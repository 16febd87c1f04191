# Reviews

## 2027-01-09, at 96d99d9
I read the code, and called the built package from programs that aren't committed.
- 40,000 random runs against a model, half of them with restores. They mixed changes, torn writes, decay under an
  open volume, remounts, and copies to other block sizes. None gave a wrong byte or a panic. In 63 cases a close
  lost bytes of a pinned file, always in a run with restores (see bug 1).
- The smallest and largest geometries, odd names, empty files, extreme index numbers, a tape's image stored on a
  tape, and an image cut short at every byte. All were right.
- 80,000 indexes, and files of 400,000 extents. Each call took under a second.

Unless it says otherwise, a tape below has 256-byte blocks, 8 in its index partition and 200 in its data partition.

### Bug 1: restoring a pinned file can destroy bytes that the front had saved
**Input.** Format a tape. Write 729 A's to `/p`, pin it, and close (index 2). Write "x" at offset 500, and close
(index 3). Damage the first block of the A's, with `tape.damage(:data, 11, 20)`. Reload and mount. `/p` reads
whole, and a check finds no lost byte in any index. Now undo the "x" with `restore(2, "/p", "/p")`, and close.

**Right answer.** `/p` reads as 729 A's, and still does after the close. Every one of those bytes could be read,
and the first 243 were in a pinned file throughout. README.md has such bytes lost only by an interruption, or once
they're unpinned, overwritten or removed. If the tape is closed after `make_folder` instead, nothing is lost. If
the same file is restored to `/q`, that reads whole before and after the close.

**What it did.** The restore and the close both succeed, with no warning.
- After the restore, `read("/p")` fails with `:damaged(11)`, though each byte can still be read alone. So does a
  read of the whole of `/p` in index 2, even before the restore.
- A second restore before the close, to `/q`, fails with `:damaged(11)`. The ticket allows that only for a file
  that has lost bytes.
- After the close, bytes 0 to 242 of `/p` are gone for good, and a check lists them as lost in indexes 2, 3 and 4.

### Bug 2: a restore can spend far more tape than it has to, or be refused when it would fit
**Input.** Format a tape, and create `/a` and `/b` empty. Append 243 bytes to each in turn, 56 times, as two logs
would grow, and commit (index 2). Remove `/a`, write "x" to `/n0` and to `/n1`, and commit (index 3). Then
`restore(2, "/a", "/a")`, and close.

**Right answer.** The data partition grows by at most 11 blocks, since the ticket says "Spend no more tape on it
than you have to". These calls give the same four files in 11: remove `/n0` and `/n1`, restore `/a`, overwrite
its first 729 bytes with the same bytes, restore `/n0` and `/n1` from index 3, and close.

**What it did.** It takes 61 blocks. With 180 data blocks, 43 of them free, it's refused with `:no_room(:index)`.
The waste grows with the file. With 4,096-byte blocks, 16 at the front, and 2,038 appends of 64 KiB to each log,
it takes 32,721 blocks where 97 will do, and is refused with 14,548 free. NOTES.md says that only a few layouts
are weighed, but not that the best of them can be this far off.

### For the owner to decide
README.md or NOTES.md names each of these gaps. I tried them, and they could hurt a user.
1. **A restore can succeed, read well, and be gone after the close.** Pin `/p`, close, and damage its data block.
   Mount, remove `/p`, commit, and restore it. It reads rightly, but it's no longer pinned, so after the close it
   fails with `:damaged` for good. Should a restore write again what survives only at the front?
2. **A mistake can't be undone if the index before it survives only at the front.** Write `/b`, close (index 2), and
   damage that index in the data partition. The mount reports nothing. Remove `/b`, and commit. Restoring it fails
   with `:no_generation(2)`. This follows from "the front is no backup", which was settled before restores existed.
3. **Bringing back many files takes minutes.** On a tape of 200,000 files, restoring 10,000 removed ones took 262 s
   and wound 18.9 million blocks. Browsing once, and reading and writing them, took 0.04 s and wound 68,000. Should
   there be a way to restore a folder, or many files at once?
4. **A check doesn't tell an interrupted copy from a whole one.** A copy that was cut off between two indexes had 2
   of the original's 4, and its check gave `Report {}`, even before any mount. Should a report say that a tape
   isn't closed?

Two more gaps still give wrong bytes with no error, and the owner has already accepted both: a version 1 tape on a
cartridge with another block size, and a cartridge that mixes two tapes' partitions.
