// A self-describing file system for simulated tape.

pub module

import sorted
import ./chain
import ./checking
import ./files
import ./front
import ./index
import ./problem
import ./scanning
import ./tape as drive
import ./tape_copying
import ./tree
import ./volume

pub type Problem = problem.Problem

pub type Tape = drive.Tape
pub type Geometry = drive.Geometry
pub type BlockSize = drive.BlockSize
pub type BlockCount = drive.BlockCount
pub type Partition = drive.Partition
pub type Tear = drive.Tear

pub type Volume = volume.Volume
pub type Recovery = volume.Recovery
pub type Files = files.Files
pub type Entry = tree.Entry
pub type EntryKind = tree.EntryKind
pub type FileInfo = tree.FileInfo
pub type Generation = index.Generation

pub type Report = checking.Report
pub type DamagedFile = checking.DamagedFile
pub type ByteRange = checking.ByteRange
pub type FileInIndex = checking.FileInIndex

// Writes a guide to the format and an empty index, and mounts the tape. It has to be blank, apart
// from what an interrupted format has left, which stays where it is.
pub fn format(edit tape: Tape, now: Moment) -> Volume fails Problem {
  claim chain.keeps_indexes(tape, old tape)
  claim if succeeds { result.is_on(tape) and front.is_closed(tape) }
  claim if succeeds { front.is_written_with(tape, tape.geometry.block_size) }

  // Wherever it's interrupted, the tape is consistent, and has an index or can be formatted again.
  claim if front.is_unformatted(old tape) {
    (succeeds or fails :interrupted or fails :no_room(_))
      and front.is_consistent(tape)
      and (front.has_any_index(tape) or front.is_unformatted(tape))
  } else {
    fails :not_blank and tape.is_same_as(old tape)
  }

  // It never takes a tape that has a complete index, in either partition.
  claim if front.has_any_index(old tape) { fails :not_blank }
  claim if fails :no_room(_) { tape.is_same_as(old tape) }

  volume.format(edit tape, now)
}

// Mounts the newest complete index, for reading and writing. If the tape wasn't closed, this brings
// the index partition up to date, and sets the volume's `recovery`.
pub fn mount(edit tape: Tape) -> Volume fails Problem {
  claim chain.keeps_indexes(tape, old tape) and tape.is_same_beside(old tape, :index)
  claim if front.is_consistent(old tape) {
    front.is_consistent(tape)
      and (fails :no_index) == (not front.has_any_index(old tape))
      and (succeeds or fails :no_index or fails :interrupted or fails :no_room(:index))
      and if succeeds { result.files.is_newest_on(old tape) and result.is_on(tape) }
  }

  // A copy on a cartridge with another block size is refused.
  claim every written: BlockSize {
    if front.is_written_with(old tape, written) and written != tape.geometry.block_size {
      fails :wrong_block_size(written, tape.geometry.block_size) and tape.is_same_as(old tape)
    }
  }

  // A closed tape is mounted from the front alone, and a mount leaves any tape closed.
  claim if front.is_closed(old tape) {
    tape.is_same_as(old tape) and tape.stayed_at_front(old tape)
  }

  claim if succeeds and front.is_consistent(old tape) { front.is_closed(tape) }

  // Nothing that was committed is lost: a mount shows exactly those files, or else a later index.
  claim every saved: Files {
    every earlier: Tape {
      if succeeds
          and saved.is_saved_on(earlier)
          and chain.keeps_indexes(old tape, earlier)
          and front.is_consistent(old tape) {
        result.files.generation().number > saved.generation().number
          or result.files.shows(old tape, saved, earlier)
      }
    }
  }

  volume.mount(edit tape)
}

// Mounts the index with that number, or else the newest, for reading. It never writes to the tape.
pub fn browse(edit tape: Tape, generation: Int? = none) -> Files fails Problem {
  // Whatever is on the tape, it can only panic if a count of bytes, entries or winding overflows.
  claim never panics except [
    drive.Tape.wind_past,
    tree.Usage.plus,
    index.read_folder,
    sorted.SortedMap.count_one_more,
  ]
  claim tape.is_same_as(old tape)
  claim if generation is none and front.is_consistent(tape) and front.has_any_index(tape) {
    succeeds and result.is_newest_on(tape)
  }

  claim if succeeds and front.is_consistent(tape) { result.is_on(tape) }

  claim if generation is none and front.is_closed(old tape) { tape.stayed_at_front(old tape) }

  claim every written: BlockSize {
    if front.is_written_with(old tape, written) and written != tape.geometry.block_size {
      fails :wrong_block_size(written, tape.geometry.block_size)
    }
  }

  // Any complete index is found by its number.
  claim if succeeds and generation is some(number) { result.generation().number == number }
  claim every start in 0..tape.end(:data) {
    if front.is_consistent(tape)
        and chain.index_at(tape, start) is some(bytes)
        and generation is some(number)
        and number == index.number_of(bytes) {
      succeeds and result.is_of(tape, bytes)
    }
  }

  // Each index shows exactly the files that were committed with it, whatever has been done since.
  claim every saved: Files {
    every earlier: Tape {
      if saved.is_saved_on(earlier)
          and chain.keeps_indexes(tape, earlier)
          and front.is_consistent(tape)
          and generation is some(number)
          and number == saved.generation().number {
        succeeds and result.shows(tape, saved, earlier)
      }
    }
  }

  files.browse(edit tape, generation)
}

// Lists the indexes that can be browsed, oldest first. It winds over the whole data partition.
pub fn history(edit tape: Tape) -> List<Generation> fails Problem {
  claim never panics except [drive.Tape.wind_past]
  claim tape.is_same_as(old tape)
  claim if front.is_consistent(tape) and front.has_any_index(tape) {
    succeeds
      and (every i in 1..result.size { result[i - 1].number < result[i].number })
      and every number: Int {
        if chain.has_number(tape, 0, number) { result.any(listed => listed.number == number) }
      }
  }

  claim every written: BlockSize {
    if front.is_written_with(old tape, written) and written != tape.geometry.block_size {
      fails :wrong_block_size(written, tape.geometry.block_size)
    }
  }

  // It lists nothing else, except that the newest may be complete only at the front.
  claim if succeeds and front.is_consistent(tape) {
    any newest: chain.Stored {
      front.is_on_tape(tape, newest) and every listed in result {
        chain.has_number(tape, 0, listed.number) or listed.number == index.number_of(newest.bytes)
      }
    }
  }

  stored = front.survey(edit tape).latest
  chain.history(edit tape, stored)
}

// Reads the whole tape, and reports what has decayed. It never writes. It fails if `history` would,
// or if `browse` would for one of the indexes that it lists.
pub fn check(edit tape: Tape) -> Report fails Problem {
  claim tape.is_same_as(old tape)
  claim if succeeds {
    scanning.are_bad_blocks(result.bad_index_blocks, old tape, :index, tape.end(:index))
      and scanning.are_bad_blocks(result.bad_data_blocks, old tape, :data, tape.end(:data))
  }

  checking.report(scanning.scan(edit tape))
}

// Copies every index that can be browsed, and every byte of them that can be read, to a cartridge
// that `format` would take. Returns what `check` would for the original, which it never writes to.
pub fn copy_tape(edit original: Tape, edit cartridge: Tape) -> Report fails Problem {
  claim original.is_same_as(old original) and chain.keeps_indexes(cartridge, old cartridge)

  // A copy that's refused writes nothing, and only a cartridge that's blank enough is written to.
  claim if fails and not fails :interrupted { cartridge.is_same_as(old cartridge) }
  claim if front.is_unformatted(old cartridge) {
    front.is_consistent(cartridge) and if succeeds { front.is_closed(cartridge) }
  } else {
    fails and cartridge.is_same_as(old cartridge)
  }

  tape_copying.copy_tape(edit original, edit cartridge)
}
