// A self-describing file system for simulated tape.

pub module

import ./files
import ./index
import ./problem
import ./tape as drive
import ./tree
import ./volume

pub type Problem = problem.Problem

pub type Tape = drive.Tape
pub type Geometry = drive.Geometry
pub type BlockSize = drive.BlockSize
pub type BlockCount = drive.BlockCount
pub type Partition = drive.Partition
pub type Tear = drive.Tear

pub type Volume = volume.Volume
pub type Files = files.Files
pub type Entry = tree.Entry
pub type EntryKind = tree.EntryKind
pub type FileInfo = tree.FileInfo
pub type Generation = index.Generation

// Writes an empty index on a blank tape, and mounts it.
pub fn format(edit tape: Tape, now: Moment) -> Volume fails Problem {
  volume.format(edit tape, now)
}

// Mounts the newest complete index, for reading and writing.
pub fn mount(edit tape: Tape) -> Volume fails Problem { volume.mount(edit tape) }
