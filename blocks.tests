// Each block holds 19 bytes after its header.
fn blank_tape() -> Tape {
  Tape.new("T1", Geometry { block_size: 32, index_blocks: 4, data_blocks: 40 })
}

fn counting(size: Size) -> List<u8> { List.filled_by(size, i => u8.wrap(i + 1)) }

test "a block, worked out with another program's CRC-32" {
  expect seal(:index, 7, 2, "a", "b") == [161, 168, 222, 121, 'I', 2, 0, 0, 0, 2, 0, 0, 0, 'a', 'b']
}

test "a record reads back, and takes the blocks that were predicted" {
  size = each(1..100)
  var tape = blank_tape()
  write_record(edit tape, :data, 0, :index, counting(size))
  expect tape.end(:data) == blocks_for(size, tape.geometry)
  expect read_record(edit tape, :data, 0, :index) == counting(size)
  expect read_record(edit tape, :data, 1, :index) is none
}

test "a record that doesn't fit destroys nothing" {
  var tape = blank_tape()
  write_record(edit tape, :index, 0, :index, counting(4 * 19))
  expect write_record(edit tape, :index, 0, :index, counting(4 * 19 + 1)) fails :end_of_partition(
    :index
  )
  expect read_record(edit tape, :index, 0, :index) == counting(4 * 19)
}

test "a torn record isn't completed by the one that's written after it" {
  var tape = blank_tape()
  tape.interrupt_after(each(0..3), :torn(each(0..32)))
  expect write_record(edit tape, :data, 0, :index, counting(57)) fails :interrupted
  expect read_record(edit tape, :data, 0, :index) is none

  next = tape.end(:data)
  write_record(edit tape, :data, next, :index, counting(57))
  expect read_record(edit tape, :data, 0, :index) is none
  expect read_record(edit tape, :data, next, :index) == counting(57)
}

test "damage to any byte of a record is noticed" {
  var tape = blank_tape()
  write_record(edit tape, :data, 0, :index, counting(57))
  tape.damage(:data, each(0..3), each(0..32))
  expect read_record(edit tape, :data, 0, :index) is none
}

fn read_contents(edit tape: Tape, at: BlockCount) -> List<u8>? {
  tape.wind_and_sum(at)
  contents_of(tape, at)
}

test "contents are only accepted in their own place, and from a block of their own kind" {
  var tape = blank_tape()
  for at in 0..2 { tape.write(:data, at, seal(:contents, 0, 0, "deep")) }
  tape.write(:data, 2, seal(:index, 2, 0, "deep"))
  expect read_contents(edit tape, 0) == "deep".bytes
  expect read_contents(edit tape, 1) is none
  expect read_contents(edit tape, 2) is none
}

test "a block that has just been read is checked again once it's rewritten or damaged" {
  var tape = blank_tape()
  for depth in ["41 m", "39 m"] {
    tape.write(:data, 0, seal(:contents, 0, 0, depth))
    expect read_contents(edit tape, 0) == depth.bytes
  }

  tape.damage(:data, 0, each(0..17))
  expect read_contents(edit tape, 0) is none
}
