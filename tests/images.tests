// An image is how a tape is kept, so it can decay anywhere, and not only inside a block.
import tapefs { Tape }
import ./helpers { blank_tape, day, soundings }

test "an image whose block size has decayed is refused" {
  var tape = blank_tape()
  var volume = tapefs.format(edit tape, day(1))
  volume.write(edit tape, "/line", soundings(510))
  volume.write(edit tape, "/log", "41 m")
  volume.close(edit tape, day(2))

  var image = tape.to_image()
  image[8] ^= 1
  expect read_from(image, "/log") fails :bad_image
}

fn read_from(image: [u8], path: Str) -> List<u8> {
  var tape = Tape.from_image(image)
  tapefs.browse(edit tape).read(edit tape, path)
}
