// An archive outlives its cartridges, so its tapes are copied block by block to others.
import tapefs { Geometry, Problem, Tape }
import ./helpers { cartridge, copied_to, day }

fn closed_tape() -> Tape {
  var tape = cartridge()
  var volume = tapefs.format(edit tape, day(1))
  volume.write(edit tape, "/big", "B".repeat(4860))
  volume.write(edit tape, "/a", "hello")
  volume.close(edit tape, day(2))
  tape
}

fn expect_refused(edit tape: Tape, written: tapefs.BlockSize) {
  before = tape.to_image()
  problem = Problem.wrong_block_size(written, tape.geometry.block_size)
  expect tapefs.mount(edit tape) fails problem
  expect tapefs.browse(edit tape) fails problem
  expect tapefs.browse(edit tape, 1) fails problem
  expect tapefs.history(edit tape) fails problem
  expect tape.to_image() == before
}

test "a copy on a cartridge with another block size is refused" {
  var tape = copied_to(cartridge(each(257, 300, 512)), closed_tape())
  expect_refused(edit tape, 256)
}

expect "{Problem.wrong_block_size(256, 300)}"
  == "the tape was written with 256-byte blocks, but this cartridge has 300"

test "so is a copy of the data partition alone, even if its guide is damaged" {
  var tape = copied_to(cartridge(300), closed_tape(), [:data])
  expect_refused(edit tape, 256)
  tape.damage(:data, 0, 14)
  expect_refused(edit tape, 256)
  expect tape.end(:index) == 0
}

test "a copy with the same block size is mounted from the front, whatever else differs" {
  geometry = Geometry { block_size: 256, index_blocks: 16, data_blocks: 400 }
  var tape = copied_to(Tape.new("HYD002", geometry), closed_tape())
  volume = tapefs.mount(edit tape)
  expect volume.recovery is none and tape.winding == tape.end(:index)
  expect volume.files.read(edit tape, "/a") == "hello".bytes
}
