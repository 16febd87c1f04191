// Each block holds 19 bytes after its header.
fn blank_tape() -> Tape {
  Tape.new("T1", Geometry { block_size: 32, index_blocks: 4, data_blocks: 40 })
}

fn counting(size: Size) -> List<u8> { List.filled_by(size, i => u8.wrap(i + 1)) }

test "a block, worked out with another program's CRC-32" {
  expect seal(:index, 7, 2, "a", "b") == [161, 168, 222, 121, 'I', 2, 0, 0, 0, 2, 0, 0, 0, 'a', 'b']
}

test "a record reads back, and takes the blocks that were predicted" {
  size = each(1..100)
  var tape = blank_tape()
  write_record(edit tape, :data, 0, :index, counting(size))
  expect tape.end(:data) == blocks_for(size, tape.geometry)
  expect read_record(edit tape, :data, 0, :index) == counting(size)
  expect read_record(edit tape, :data, 1, :index) is none
}

test "a record that doesn't fit destroys nothing" {
  var tape = blank_tape()
  write_record(edit tape, :index, 0, :index, counting(4 * 19))
  expect write_record(edit tape, :index, 0, :index, counting(4 * 19 + 1)) fails :end_of_partition(
    :index
  )
  expect read_record(edit tape, :index, 0, :index) == counting(4 * 19)
}

test "a torn record isn't completed by the one that's written after it" {
  var tape = blank_tape()
  tape.interrupt_after(each(0..3), :torn(each(0..32)))
  expect write_record(edit tape, :data, 0, :index, counting(57)) fails :interrupted
  expect read_record(edit tape, :data, 0, :index) is none

  next = tape.end(:data)
  write_record(edit tape, :data, next, :index, counting(57))
  expect read_record(edit tape, :data, 0, :index) is none
  expect read_record(edit tape, :data, next, :index) == counting(57)
}

test "damage to any byte of a record is noticed" {
  var tape = blank_tape()
  write_record(edit tape, :data, 0, :index, counting(57))
  tape.damage(:data, each(0..3), each(0..32))
  expect read_record(edit tape, :data, 0, :index) is none
}

test "contents are only accepted in their own place, and from a block of their own kind" {
  block = seal(:contents, 5, 0, "deep")
  expect contents_of(block, 5) == "deep".bytes
  expect contents_of(block, 6) is none
  expect contents_of(seal(:index, 5, 0, "deep"), 5) is none
}
