// A self-describing file system for simulated tape.

pub module

import ./chain
import ./files
import ./front
import ./index
import ./problem
import ./store { Store }
import ./tape as drive
import ./tree
import ./volume

pub type Problem = problem.Problem

pub type Tape = drive.Tape
pub type Geometry = drive.Geometry
pub type BlockSize = drive.BlockSize
pub type BlockCount = drive.BlockCount
pub type Partition = drive.Partition
pub type Tear = drive.Tear

pub type Volume = volume.Volume
pub type Recovery = volume.Recovery
pub type Files = files.Files
pub type Entry = tree.Entry
pub type EntryKind = tree.EntryKind
pub type FileInfo = tree.FileInfo
pub type Generation = index.Generation

// Writes a guide to the format and an empty index on a blank tape, and mounts it.
pub fn format(edit tape: Tape, now: Moment) -> Volume fails Problem {
  claim chain.keeps_indexes(tape, old tape)

  volume.format(edit tape, now)
}

// Mounts the newest complete index, for reading and writing. If the tape wasn't closed, this brings
// the index partition up to date, and sets the volume's `recovery`.
pub fn mount(edit tape: Tape) -> Volume fails Problem {
  claim chain.keeps_indexes(tape, old tape)

  volume.mount(edit tape)
}

// Mounts the index with that number, or else the newest, for reading. It never writes to the tape.
pub fn browse(edit tape: Tape, generation: Int? = none) -> Files fails Problem {
  claim tape.is_same_as(old tape)

  front.Survey { latest, copies, .. } = take front.survey(edit tape)
  var stored = latest
  if generation is some(number) { stored = chain.find(edit tape, stored, number) }
  Files.of(stored, Store.new(tape, copies))
}

// Lists the indexes that can be browsed, oldest first. It winds over the whole data partition.
pub fn history(edit tape: Tape) -> List<Generation> fails Problem {
  claim tape.is_same_as(old tape)

  stored = front.survey(edit tape).latest
  chain.history(edit tape, stored)
}
