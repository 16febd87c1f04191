// An image is how a tape is kept, so it can decay anywhere, and not only inside a block.
import tapefs { Tape }
import ./helpers { blank_tape, day, soundings }

fn surveyed_tape() -> Tape {
  var tape = blank_tape()
  var volume = tapefs.format(edit tape, day(1))
  volume.write(edit tape, "/line", soundings(510))
  volume.write(edit tape, "/log", "41 m")
  volume.close(edit tape, day(2))
  tape
}

test "an image whose block size has decayed is refused" {
  var image = surveyed_tape().to_image()
  image[8] ^= 1
  expect Tape.from_image(image) fails :bad_image
}

test "no flipped bit of an image gives another tape or wrong bytes" {
  original = surveyed_tape()
  bit = each(0..8)
  for at in 0..original.to_image().size {
    var image = original.to_image()
    image[at] ^= u8(1 << bit)
    var tape = Tape.from_image(image) catch :bad_image { continue }
    expect tape.barcode == original.barcode and tape.geometry == original.geometry
    bytes = tapefs.browse(edit tape).read(edit tape, "/log") catch :damaged(_) { continue }
    expect bytes == "41 m".bytes
  }
}
