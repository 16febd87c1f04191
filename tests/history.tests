import tapefs { Tape }
import ./helpers { blank_tape, day, index_numbers, names }

// Returns a tape with four indexes, and the last block of each.
fn revised_tape() -> (Tape, List<Int>) {
  var tape = blank_tape()
  var volume = tapefs.format(edit tape, day(1)), last_blocks: List<Int> = [tape.end(:data) - 1]
  volume.write(edit tape, "/log", "depth 41 m")
  volume.commit(edit tape, day(2))
  last_blocks.push(tape.end(:data) - 1)
  volume.write_at(edit tape, "/log", 6, "39")
  volume.rename("/log", "/final")
  volume.commit(edit tape, day(3))
  last_blocks.push(tape.end(:data) - 1)
  volume.remove("/final")
  volume.commit(edit tape, day(4))
  last_blocks.push(tape.end(:data) - 1)
  (tape, last_blocks)
}

test "each earlier index shows its own files" {
  var tape = revised_tape().0
  expect tapefs.history(edit tape).map(generation => (generation.number, generation.time))
    == [(1, day(1)), (2, day(2)), (3, day(3)), (4, day(4))]

  second = tapefs.browse(edit tape, 2)
  third = tapefs.browse(edit tape, 3)
  expect names(second) == "log" and second.read(edit tape, "/log") == "depth 41 m".bytes
  expect names(third) == "final" and third.read(edit tape, "/final") == "depth 39 m".bytes
  expect names(tapefs.browse(edit tape, 1)) == ""
  expect tapefs.browse(edit tape).generation().number == 4
}

test "a number that no index has is refused" {
  var tape = revised_tape().0
  number = each(-1, 0, 5)
  expect tapefs.browse(edit tape, number) fails :no_generation(number)
}

test "an earlier index can be browsed, and its file written again, while the tape is mounted" {
  var tape = revised_tape().0
  var volume = tapefs.mount(edit tape)
  earlier = tapefs.browse(edit tape, 2)
  bytes = earlier.read(edit tape, "/log")
  volume.write(edit tape, "/again", bytes)
  volume.commit(edit tape, day(5))
  expect tapefs.browse(edit tape).read(edit tape, "/again") == earlier.read(edit tape, "/log")
}

test "a damaged index hides no other" {
  (revised, last_blocks) = revised_tape()
  var tape = revised
  lost = each(1..=4)
  tape.damage(:data, last_blocks[lost - 1], 14)

  others = [1, 2, 3, 4].filter(number => number != lost)
  expect index_numbers(edit tape) == others
  expect tapefs.browse(edit tape, lost) fails :no_generation(lost)
  for number in others {
    expect tapefs.browse(edit tape, number).generation().number == number
  }
}
