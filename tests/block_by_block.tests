// An archive outlives its cartridges, so its tapes are copied block by block to others.
import random
import tapefs { Geometry, Problem, Tape }
import ./helpers { blocks_of, cartridge, copied_to, day, soundings }

fn closed_with_two_files() -> Tape {
  var tape = cartridge()
  var volume = tapefs.format(edit tape, day(1))
  volume.write(edit tape, "/big", "B".repeat(4860))
  volume.write(edit tape, "/a", "hello")
  volume.close(edit tape, day(2))
  tape
}

fn expect_wrong_block_size(edit tape: Tape, written: tapefs.BlockSize) {
  before = tape.to_image()
  problem = Problem.wrong_block_size(written, tape.geometry.block_size)
  expect tapefs.mount(edit tape) fails problem
  expect tapefs.browse(edit tape) fails problem
  expect tapefs.browse(edit tape, 1) fails problem
  expect tapefs.history(edit tape) fails problem
  expect tape.to_image() == before
}

test "a copy on a cartridge with another block size is refused" {
  var tape = copied_to(cartridge(each(257, 300, 512)), closed_with_two_files())
  expect_wrong_block_size(edit tape, 256)
}

expect "{Problem.wrong_block_size(256, 300)}"
  == "the tape was written with 256-byte blocks, but this cartridge has 300"

test "so is a copy of the data partition alone, even if its guide is damaged" {
  var tape = copied_to(cartridge(300), closed_with_two_files(), [:data])
  expect_wrong_block_size(edit tape, 256)
  tape.damage(:data, 0, 14)
  expect_wrong_block_size(edit tape, 256)
  expect tape.end(:index) == 0
}

test "a copy with the same block size is mounted from the front, whatever else differs" {
  geometry = Geometry { block_size: 256, index_blocks: 16, data_blocks: 400 }
  var tape = copied_to(Tape.new("HYD002", geometry), closed_with_two_files())
  volume = tapefs.mount(edit tape)
  expect volume.recovery is none and tape.winding == tape.end(:index)
  expect volume.files.read(edit tape, "/a") == "hello".bytes
}

test "a copy with smaller blocks is refused even if only its front has an index" {
  var original = cartridge(1 << 20)
  var volume = tapefs.format(edit original, day(1))
  volume.write(edit original, "/a", "hello")
  volume.pin("/a")
  volume.close(edit original, day(2))
  for at in [1, 3] { original.damage(:data, at, 14) }

  var tape = copied_to(cartridge(4096), original)
  expect_wrong_block_size(edit tape, 1 << 20)
}

// Index n + 1 adds the file "/n". The last of them may be closed, committed or interrupted.
fn used_tape(edit rng: random.Rng, block_size: tapefs.BlockSize) -> Tape {
  var tape = cartridge(block_size)
  var volume = tapefs.format(edit tape, day(1))
  if rng.below(3) == 0 { tape.interrupt_after(rng.below(20), :torn(rng.below(300))) }
  for n in 1..=rng.below(4) {
    {
      volume.write(edit tape, "/{n}", soundings(100 * n, n))
      if rng.below(2) == 0 { volume.pin("/{n}") }
      if rng.below(2) == 0 {
        volume.close(edit tape, day(2))
      } else {
        volume.commit(edit tape, day(2))
      }
    } catch :interrupted {
      break
    }
  }

  tape
}

test "a copy gives its own files, or is refused for its block size, whatever it has lost" (
  seed: u32,
) {
  var rng = random.new(seed)
  for _ in 0..20 {
    // With large blocks, none is full, so they fit a cartridge with smaller ones too.
    written = if rng.below(2) == 0 { 200 + rng.below(200) } else { 5000 + rng.below(5000) }
    var original = used_tape(edit rng, written), longest = 0
    for partition in tapefs.Partition.all {
      for at, block in blocks_of(original, partition) {
        longest = max(longest, block.size)
        if block.size > 0 and rng.below(4) == 0 {
          original.damage(partition, at, rng.below(block.size))
        }
      }
    }

    other = longest + rng.below(3) * rng.below(written)
    var same = copied_to(cartridge(written), original), tape = copied_to(cartridge(other), original)
    files = tapefs.browse(edit same) catch :no_index {
      expect tapefs.mount(edit tape) fails :no_index
      continue
    }

    for n in 1..files.generation().number {
      bytes = files.read(edit same, "/{n}") catch :damaged(_) { continue }
      expect bytes == soundings(100 * n, n)
    }

    if other != written { expect_wrong_block_size(edit tape, written) }
  }
}
