TAPEFS, VERSION 2

This text comes before the first index, so that the tape can be read without
the program that wrote it. If a format or a copy was cut off, ignore all that
comes before the last such text.

BLOCKS. A tape has an index partition and a data partition, each with blocks
numbered from 0. All numbers are little-endian. A block has:
  4 bytes  the CRC-32 (as in zip) of the rest of the block, computed as if
           the CRC of earlier bytes had been the block's number
  1 byte   its kind: G, D, I, F or +
  4 bytes  how many more blocks its record has
  4 bytes  the size of its payload, which follows
P, the largest payload, is 13 less than the block size that each index gives.
That holds whatever cartridge the blocks have been copied to.

RECORDS. A record is the payloads of one block and of the + blocks after it.
It is complete if they are all there, count down to 0, and have the right
sizes and CRCs. Numbers inside a record are signed, and have 8 bytes.

THE DATA PARTITION is only appended to. It has this text (G), and then file
contents (D) and indexes (I). Byte n of the payload of D block b has the
address b * P + n. A byte is lost if no D block has its address. The last
complete index lists the current files. Later blocks were abandoned.

AN INDEX (I) lists every file that existed when it was written. It begins with
the version (2) and the tape's block size, which have only 4 bytes each. Then
it has three numbers: its generation (from 1), its time (microseconds since
1970, UTC), and the first block of the index before it (or -1). Then come
the folders: the top one, and the others in the order that they are named.
A folder is a count, and that many entries. An entry is the size of a name,
the name in UTF-8, and one byte: d for a folder, f for a file, or p for a
pinned file. A file goes on with a count, and that many extents, each an
address and a size. Its contents are those bytes, in that order.
No two extents of an index overlap.

THE INDEX PARTITION has one record (F), which only repeats what is in the
data partition. It has how many blocks that partition had at the time, the
first block of the newest index, that index's size, and the index. The rest
is copies of pinned files' extents, each an address, a size and the bytes.
If the data partition has grown since, look there for a newer index.
