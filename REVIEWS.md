# Reviews
Bugs 1 to 4 and question 1 below have since been fixed. The owner settled questions 2 to 10 as limits, which
README.md gives.

## 2027-01-09, at 96d99d9
I read the code, and called the built package from programs that aren't committed.
- 40,000 random runs against a model, half of them with restores. They mixed changes, torn writes, decay under an
  open volume, remounts, and copies to other block sizes. None gave a wrong byte or a panic. In 63 cases a close
  lost bytes of a pinned file, always in a run with restores (see bug 1).
- The smallest and largest geometries, odd names, empty files, extreme index numbers, a tape's image stored on a
  tape, and an image cut short at every byte. All were right.
- 80,000 indexes, and files of 400,000 extents. Each call took under a second.

Unless it says otherwise, a tape below has 256-byte blocks, 8 in its index partition and 200 in its data partition.

### Bug 1: restoring a pinned file can destroy bytes that the front had saved
**Input.** Format a tape. Write 729 A's to `/p`, pin it, and close (index 2). Write "x" at offset 500, and close
(index 3). Damage the first block of the A's, with `tape.damage(:data, 11, 20)`. Reload and mount. `/p` reads
whole, and a check finds no lost byte in any index. Now undo the "x" with `restore(2, "/p", "/p")`, and close.

**Right answer.** `/p` reads as 729 A's, and still does after the close. Every one of those bytes could be read,
and the first 243 were in a pinned file throughout. README.md has such bytes lost only by an interruption, or once
they're unpinned, overwritten or removed. If the tape is closed after `make_folder` instead, nothing is lost. If
the same file is restored to `/q`, that reads whole before and after the close.

**What it did.** The restore and the close both succeed, with no warning.
- After the restore, `read("/p")` fails with `:damaged(11)`, though each byte can still be read alone. So does a
  read of the whole of `/p` in index 2, even before the restore.
- A second restore before the close, to `/q`, fails with `:damaged(11)`. The ticket allows that only for a file
  that has lost bytes.
- After the close, bytes 0 to 242 of `/p` are gone for good, and a check lists them as lost in indexes 2, 3 and 4.

### Bug 2: a restore can spend far more tape than it has to, or be refused when it would fit
**Input.** Format a tape, and create `/a` and `/b` empty. Append 243 bytes to each in turn, 56 times, as two logs
would grow, and commit (index 2). Remove `/a`, write "x" to `/n0` and to `/n1`, and commit (index 3). Then
`restore(2, "/a", "/a")`, and close.

**Right answer.** The data partition grows by at most 11 blocks, since the ticket says "Spend no more tape on it
than you have to". These calls give the same four files in 11: remove `/n0` and `/n1`, restore `/a`, overwrite
its first 729 bytes with the same bytes, restore `/n0` and `/n1` from index 3, and close.

**What it did.** It takes 61 blocks. With 180 data blocks, 43 of them free, it's refused with `:no_room(:index)`.
The waste grows with the file. With 4,096-byte blocks, 16 at the front, and 2,038 appends of 64 KiB to each log,
it takes 32,721 blocks where 97 will do, and is refused with 14,548 free. NOTES.md says that only a few layouts
are weighed, but not that the best of them can be this far off.

### For the owner to decide
README.md or NOTES.md names each of these gaps. I tried them, and they could hurt a user.
1. **A restore can succeed, read well, and be gone after the close.** Pin `/p`, close, and damage its data block.
   Mount, remove `/p`, commit, and restore it. It reads rightly, but it's no longer pinned, so after the close it
   fails with `:damaged` for good. Should a restore write again what survives only at the front?
2. **A mistake can't be undone if the index before it survives only at the front.** Write `/b`, close (index 2), and
   damage that index in the data partition. The mount reports nothing. Remove `/b`, and commit. Restoring it fails
   with `:no_generation(2)`. This follows from "the front is no backup", which was settled before restores existed.
3. **Bringing back many files takes minutes.** On a tape of 200,000 files, restoring 10,000 removed ones took 262 s
   and wound 18.9 million blocks. Browsing once, and reading and writing them, took 0.04 s and wound 68,000. Should
   there be a way to restore a folder, or many files at once?
4. **A check doesn't tell an interrupted copy from a whole one.** A copy that was cut off between two indexes had 2
   of the original's 4, and its check gave `Report {}`, even before any mount. Should a report say that a tape
   isn't closed?

Two more gaps still give wrong bytes with no error, and the owner has already accepted both: a version 1 tape on a
cartridge with another block size, and a cartridge that mixes two tapes' partitions.

## 2027-01-09, at e97ffc0
I looked where the review above didn't, from programs that add the package with `stet add` and aren't committed.
No code has changed since then, so its bugs stand. The numbers carry on from it, and the tape is the same.
- 100,000 random runs against a model, with up to three volumes on one tape, and work that carried on on copies,
  on copies of copies and on the version 1 tape. No read gave a wrong byte, nothing panicked, and no restore took
  more blocks than a write. Of the 20,000 with both several volumes and decay, 18 replaced an index that could be
  browsed (see bug 3), and 7 lost a pinned file's bytes (see bug 4).
- The Python reader that follows the guide, on 3,000 random undamaged tapes with restores and copies. It agreed on
  all 28,155 indexes.
- Each bit of an image flipped in turn, the earliest and latest times, the demo and README.md's examples. All were
  right.
- Long loops of calls. Only those in questions 9 and 10 took minutes.

### Bug 3: a second volume can silently replace a closed index, and drop its files
**Input.** Format a tape, which gives the volume `one`. Write "hello" to `/a`, and commit (index 2). Damage that
index, with `tape.damage(:data, 12, 20)`. Mount the tape again as `two`, which gets index 1. Close `one`. The tape
is now closed at index 2, which the front has, and `/a` reads "hello". With `two`, write "x" to `/b`, and close.

**Right answer.** `two` is refused, as with `:stale`, or else `/a` is kept. `one`'s close succeeded, and nothing was
interrupted or decayed after it. SPEC.md says that "each earlier index still shows exactly its own files", and
NOTES.md lets a damaged index's number be taken only if "the front has no copy". If `two` is mounted after the
close instead, it writes index 3, with both files.

**What it did.** Every call succeeds. The tape has another index 2, with only `/b`, and `/a` is in no index. The
next mount reports no recovery, and a check gives bad block 12, but no lost index and no lost byte.

A close can also succeed and keep nothing. Write `/a` with `one`, and close. Damage both index 2 and the front,
mount the tape again, and close `one` again. The tape is left at index 1, with no `/a`. Without that mount, the
same close brings index 2 back.

### Bug 4: after another mount, a close can destroy a pinned file's only good copy
**Input.** Format a tape, which gives the volume `one`. Write "North Sound" to `/p`, pin it, and commit. Mount the
tape again, as someone might just to look at it, and drop that volume. That puts `/p` at the front. Damage its data
block, with `tape.damage(:data, 11, 20)`. Browsed, `/p` still reads "North Sound", and a check finds no lost byte.
Close `one`.

**Right answer.** `/p` still reads "North Sound", as it does if a newly mounted volume closes the tape instead. It
was pinned throughout, and nothing was interrupted, overwritten or removed, so it's none of the losses that "The
front is no backup" lists. Unlike bug 1, it takes no restore.

**What it did.** The close succeeds, with no changes to commit. Then `/p` fails with `:damaged(11)` for good, and a
check lists all 11 bytes as lost. README.md's "What's proved" admits that a close can lose such bytes, but its only
case for a file that's still pinned is bug 1.

### For the owner to decide
I tried these gaps too. README.md or NOTES.md names the first four, at least in part.

5. **One bad byte in the newest index of an unclosed tape drops a whole commit.** Write `/a`, commit, damage that
   index, and mount. It's reported just as an interruption is, as 2 abandoned blocks. After the next close, index 2
   has other files, and a check gives one bad block and no loss. Should a mount tell damage from a tear?
6. **A decayed tape may not fit a cartridge just like it.** Write 1,820 bytes to `/p`, pin it, commit, damage block
   13, and close. The close leaves all of `/p` out of the front, with no warning, and a copy to the same geometry
   fails with `:no_room(:index)`. Should a pinned file's lost bytes need room there?
7. **An interrupted copy can spoil its cartridge.** README.md says that one with no index "can take a new copy".
   Cut off a copy of 136 blocks after 100, and the next fails with `:no_room(:data)`. Should it start from block 0?
8. **Restoring beside the current file costs a whole file, each time.** Change one byte of 30,000, and restoring the
   old version to `/old` is refused, with 62 blocks free. Restoring an unchanged file of 10,000 bytes to `/old`
   takes 43 blocks, and 43 more at each repeat. Should two files of an index be able to share bytes?
9. **Looking through every index takes minutes.** That's how to find the one to restore from, and the demo does it.
   With 30,000 commits of 100 small files on 4,096-byte blocks, browsing each took 190 s and wound 4.5 billion
   blocks, of 60,002 in use. A check reads them all in 0.4 s. Should there be a way to browse them in turn?
10. **Reading small files in listed order is slow on large blocks.** 200,000 files of 1 KiB with random names took
    92 s on 16 MiB blocks, and 2 s on 256 KiB ones. Should there be a way to read files in the tape's order?
