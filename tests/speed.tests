// Many small reads of one large block. They take about a second, but would run for minutes, and far
// past a test's time limit, if each did work for the whole block.
import tapefs { Geometry, Tape }
import ./helpers { day }

fn wide_tape() -> Tape {
  Tape.new("HYD001", Geometry { block_size: 1 << 24, index_blocks: 4, data_blocks: 20 })
}

test "many small pinned files in one large block are closed quickly" {
  var tape = wide_tape()
  var volume = tapefs.format(edit tape, day(1))
  for n in 0..150_000 {
    volume.write(edit tape, "/{n}", "{n} m")
    volume.pin("/{n}")
  }

  volume.write(edit tape, "/line", List.filled(1 << 24, u8(7)))
  volume.close(edit tape, day(2))
  tape.reload()
  expect tapefs.browse(edit tape).read(edit tape, "/41") == "41 m".bytes
  expect tape.winding == tape.end(:index)
}

test "small reads don't each pay for their whole block, whichever call makes them" {
  var tape = wide_tape()
  var volume = tapefs.format(edit tape, day(1))
  volume.write(edit tape, "/log", "41 m")
  volume.write(edit tape, "/line", "39 m".repeat(1 << 22))
  volume.close(edit tape, day(2))

  files = if each(true, false) { tapefs.browse(edit tape) } else { volume.files }
  for n in 0..100_000 {
    expect files.read(edit tape, "/log") == "41 m".bytes
    expect files.read_at(edit tape, "/line", 4 * n, 4) == "39 m".bytes
  }
}
