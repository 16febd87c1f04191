// A format can be cut off anywhere, and mustn't cost the cartridge, or anything that's on it.
import random
import tapefs { Tape, Tear }
import ./helpers { blank_tape, blocks_of, cartridge, copied_to, day, guide, guide_blocks, remount }

test "a format that was cut off is finished by another" {
  var tape = cartridge()
  tape.interrupt_after(3, :torn(5))
  expect tapefs.format(edit tape, day(1)) fails :interrupted
  left = blocks_of(tape, :data)
  expect left.size == 4
  expect tapefs.mount(edit tape) fails :no_index

  var volume = tapefs.format(edit tape, day(2))
  expect blocks_of(tape, :data).starts_with(left)
  expect tapefs.history(edit tape) == [tapefs.Generation { number: 1, time: day(2) }]
  volume.write(edit tape, "/a", "hello")
  volume.close(edit tape, day(3))
  expect remount(edit tape).files.read(edit tape, "/a") == "hello".bytes
}

test "a tape whose indexes have all decayed isn't formatted" {
  var tape = cartridge()
  var volume = tapefs.format(edit tape, day(1))
  first = tape.end(:data) - 1
  volume.write(edit tape, "/a", "hello")
  volume.close(edit tape, day(2))
  tape.damage(:index, 0, 14)
  for at in [first, tape.end(:data) - 1] { tape.damage(:data, at, 14) }

  before = tape.to_image()
  expect tapefs.mount(edit tape) fails :no_index
  expect tapefs.format(edit tape, day(3)) fails :not_blank
  expect tape.to_image() == before
}

// Formats until the tape has an index or too little room, and returns whether it has an index.
fn format_with_interruptions(edit tape: Tape, edit rng: random.Rng) -> Bool {
  loop {
    left = blocks_of(tape, :data)
    image = tape.to_image()

    // It writes the guide, one block of index and two at the front. Most cuts are near the end.
    writes = if rng.below(3) == 0 { rng.below(guide_blocks) } else { guide_blocks + rng.below(4) }
    tear: Tear = if rng.below(4) == 0 { :untouched } else { :torn(rng.below(70)) }
    tape.interrupt_after(writes, tear)
    if left.size + guide_blocks + 1 > tape.geometry.data_blocks {
      expect tapefs.format(edit tape, day(1)) fails :no_room(:data)
      expect tape.to_image() == image
      return false
    }

    _ = tapefs.format(edit tape, day(1)) catch :interrupted {}
    tape.reload()
    expect blocks_of(tape, :data).starts_with(left)
    _ = tapefs.browse(edit tape) catch :no_index { continue }
    written = blocks_of(tape, :data)[left.size..]
    expect written[..written.size - 1].flat_map(block => copy block[13..]) == guide
    return true
  }
}

test "wherever formats are cut off, a tape can be mounted or formatted if it has room" (seed: u32) {
  var rng = random.new(seed)
  for _ in 0..10 {
    var tape = blank_tape(data_blocks: guide_blocks + rng.below(4) * guide_blocks + rng.below(5))
    if not format_with_interruptions(edit tape, edit rng) { continue }

    before = tape.to_image()
    expect tapefs.format(edit tape, day(2)) fails :not_blank
    expect tape.to_image() == before
    expect tapefs.mount(edit tape).files.generation().number == 1
    expect tapefs.history(edit tape).size == 1
  }
}

test "one complete index anywhere stops a format, even one that this cartridge can't mount" {
  var original = cartridge()
  var volume = tapefs.format(edit original, day(1)), indexes: List<Int> = [original.end(:data) - 1]
  for n in 0..2 {
    volume.write(edit original, "/a", "hello")
    volume.commit(edit original, day(2 + n))
    indexes.push(original.end(:data) - 1)
  }

  kept = each(0..3)
  var tape = copied_to(cartridge(each(256, 300)), original, [:data])
  for i, at in indexes {
    if i != kept { tape.damage(:data, at, 14) }
  }

  before = tape.to_image()
  expect tapefs.format(edit tape, day(4)) fails :not_blank
  expect tape.to_image() == before
}
