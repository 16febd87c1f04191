// A format can be cut off anywhere, and mustn't cost the cartridge, or anything that's on it.
import tapefs
import ./helpers { blocks_of, cartridge, day }

test "a format that was cut off is finished by another" {
  var tape = cartridge()
  tape.interrupt_after(3, :torn(5))
  expect tapefs.format(edit tape, day(1)) fails :interrupted
  left = blocks_of(tape, :data)
  expect left.size == 4
  expect tapefs.mount(edit tape) fails :no_index

  var volume = tapefs.format(edit tape, day(2))
  expect blocks_of(tape, :data).starts_with(left)
  expect tapefs.history(edit tape) == [tapefs.Generation { number: 1, time: day(2) }]
  volume.write(edit tape, "/a", "hello")
  volume.close(edit tape, day(3))
  tape.reload()
  expect tapefs.mount(edit tape).files.read(edit tape, "/a") == "hello".bytes
}

test "a tape whose indexes have all decayed isn't formatted" {
  var tape = cartridge()
  var volume = tapefs.format(edit tape, day(1))
  first = tape.end(:data) - 1
  volume.write(edit tape, "/a", "hello")
  volume.close(edit tape, day(2))
  tape.damage(:index, 0, 14)
  for at in [first, tape.end(:data) - 1] { tape.damage(:data, at, 14) }

  before = tape.to_image()
  expect tapefs.mount(edit tape) fails :no_index
  expect tapefs.format(edit tape, day(3)) fails :not_blank
  expect tape.to_image() == before
}
