// version1.tape was written by the first version of the package, with one commit interrupted. Every
// later version has to read it, so never write it again.
import tapefs
import ./helpers { blocks_of, day, index_numbers, names }
import ./samples { version1_tape }

test "a tape from the first version can still be read" {
  var tape = version1_tape()
  newest = tapefs.browse(edit tape)
  expect names(newest) == "about lines" and names(newest, "/lines") == "øst"
  expect newest.read(edit tape, "/about") == "North Sound, revised".bytes
  expect tape.winding == tape.end(:index)
  expect newest.read(edit tape, "/lines/øst/1") == concat(["41.5 39.0 ", "41.5 ".repeat(58)])

  expect tapefs.history(edit tape).map(generation => generation.time) == [day(1), day(2), day(3)]
  second = tapefs.browse(edit tape, 2)
  expect second.read(edit tape, "/about") == "North Sound".bytes
  expect second.read(edit tape, "/lines/øst/1") == "41.5 ".repeat(60).bytes
}

test "a tape from the first version takes changes, and stays in that version" {
  var tape = version1_tape()
  var volume = tapefs.mount(edit tape)
  volume.write(edit tape, "/new", "hello")
  volume.close(edit tape, day(4))

  expect index_numbers(edit tape) == [1, 2, 3, 4]
  expect tapefs.browse(edit tape, 2).read(edit tape, "/about") == "North Sound".bytes
  expect tapefs.browse(edit tape).read(edit tape, "/new") == "hello".bytes
  expect blocks_of(tape, :data).all(block => block.get(4) != 'I' or block.le64(13) == 1)
}

test "a file is restored on a tape from the first version, which stays in that version" {
  var tape = version1_tape()
  var volume = tapefs.mount(edit tape)
  volume.restore(edit tape, 2, "/lines/øst/1", "/first")
  volume.close(edit tape, day(4))
  expect tapefs.browse(edit tape).read(edit tape, "/first") == "41.5 ".repeat(60).bytes
  expect blocks_of(tape, :data).all(block => block.get(4) != 'I' or block.le64(13) == 1)
}
