// A self-describing file system for simulated tape.

pub module

import ./problem
import ./tape as drive

pub type BlockCount = drive.BlockCount

pub type BlockSize = drive.BlockSize

pub type Problem = problem.Problem
pub type Tape = drive.Tape
pub type Geometry = drive.Geometry
pub type Partition = drive.Partition
pub type Tear = drive.Tear
