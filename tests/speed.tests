// Many small reads of one large block. They take about a second, but would run for minutes, and far
// past a test's time limit, if each did work for the whole block.
import tapefs { Geometry, Tape }
import ./helpers { day }

fn wide_tape() -> Tape {
  Tape.new("HYD001", Geometry { block_size: 1 << 24, index_blocks: 4, data_blocks: 20 })
}

test "many small pinned files in one large block are closed quickly" {
  var tape = wide_tape()
  var volume = tapefs.format(edit tape, day(1))
  for n in 0..150_000 {
    volume.write(edit tape, "/{n}", "{n} m")
    volume.pin("/{n}")
  }

  volume.write(edit tape, "/line", List.filled(1 << 24, u8(7)))
  volume.close(edit tape, day(2))
  tape.reload()
  expect tapefs.browse(edit tape).read(edit tape, "/41") == "41 m".bytes
  expect tape.winding == tape.end(:index)
}

test "small reads don't each pay for their whole block, whichever call makes them" {
  var tape = wide_tape()
  var volume = tapefs.format(edit tape, day(1))
  volume.write(edit tape, "/log", "41 m")
  volume.write(edit tape, "/line", "39 m".repeat(1 << 22))
  volume.close(edit tape, day(2))

  files = if each(true, false) { tapefs.browse(edit tape) } else { volume.files }
  for n in 0..100_000 {
    expect files.read(edit tape, "/log") == "41 m".bytes
    expect files.read_at(edit tape, "/line", 4 * n, 4) == "39 m".bytes
  }
}

test "nor do they in a copy, when there are unused bytes between them" {
  var tape = wide_tape(), next = wide_tape()
  var volume = tapefs.format(edit tape, day(1))
  for n in 0..50_000 {
    volume.write(edit tape, "/{n}", "{n} m")
    volume.write(edit tape, "/scratch", "x".repeat(300))
  }

  volume.close(edit tape, day(2))
  expect tapefs.copy_tape(edit tape, edit next) == tapefs.Report {}
  expect tapefs.browse(edit next).read(edit next, "/41") == "41 m".bytes
}

test "a check doesn't build the path of every folder above a deep file" {
  var tape = wide_tape()
  var volume = tapefs.format(edit tape, day(1))
  volume.write(edit tape, "/d", "41 m")
  for _ in 0..100_000 {
    volume.make_folder("/e")
    volume.rename("/d", "/e/d")
    volume.rename("/e", "/d")
  }

  volume.close(edit tape, day(2))
  tape.damage(:data, 2, 14)
  expect tapefs.check(edit tape).damaged_files.map(file => file.path) == ["/d".repeat(100_001)]
}
