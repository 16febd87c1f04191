// Twins are tapes that were loaded from one image, so they have the same barcode and geometry.
import tapefs { Files, Tape, Volume }
import ./helpers { cartridge, day }

fn formatted_image() -> List<u8> {
  var tape = cartridge()
  _ = tapefs.format(edit tape, day(1))
  tape.to_image()
}

// Loads and mounts a twin, and writes a file on it.
fn twin(path: Str, bytes: [u8]) -> (Tape, Volume) {
  var tape = Tape.from_image(formatted_image())
  var volume = tapefs.mount(edit tape)
  volume.write(edit tape, path, bytes)
  (tape, volume)
}

test "a volume refuses a twin that was written differently, and accepts a true copy" {
  var (x, volume) = twin("/a", "A".repeat(1000))
  var y = twin("/b", "B".repeat(each(1000, 2000, 0))).0
  image = y.to_image()
  winding = y.winding
  expect volume.files.read(edit y, "/a") fails :wrong_tape
  expect volume.write(edit y, "/c", "C") fails :wrong_tape
  expect volume.commit(edit y, day(2)) fails :wrong_tape
  expect volume.close(edit y, day(2)) fails :wrong_tape
  expect y.to_image() == image and y.winding == winding

  var saved = Tape.from_image(x.to_image())
  volume.close(edit saved, day(2))
  expect tapefs.mount(edit saved).files.read(edit saved, "/a") == "A".repeat(1000).bytes
}

test "browsed files refuse a twin, and accept their own tape after it has grown" {
  var (x, x_volume) = twin("/a", "A".repeat(1000))
  var (y, y_volume) = twin("/b", "B".repeat(1000))
  x_volume.close(edit x, day(2))
  y_volume.close(edit y, day(2))
  files = tapefs.browse(edit x)
  expect files.read(edit y, "/a") fails :wrong_tape

  x_volume.write(edit x, "/c", "C".repeat(1000))
  x_volume.commit(edit x, day(3))
  expect files.read(edit x, "/a") == "A".repeat(1000).bytes
}
