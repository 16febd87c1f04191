fn small_tape() -> Tape {
  var tape = Tape.new("T1", Geometry { block_size: 32, index_blocks: 2, data_blocks: 10 })
  tape.write(:index, 0, [9])
  for at in 0..4 { tape.write(:data, at, [u8(at), 7, 7]) }
  tape.reload()
  tape
}

fn Tape.read(edit self, partition: Partition, at: BlockCount) -> List<u8> {
  @wind_past(partition, at)
  @block(partition, at)
}

test "a write destroys what follows in its own partition, and nothing in the other" {
  var tape = small_tape()
  tape.write(:data, 1, [5])
  expect tape.data == [[0, 7, 7], [5]] and tape.index == [[9]]
  tape.write(:index, 0, [8])
  expect tape.end(:data) == 2 and tape.read(:index, 0) == [8]
}

test "a full partition takes no more" {
  var tape = small_tape()
  tape.write(:index, 1, [1])
  expect tape.write(:index, 2, [2]) fails :end_of_partition(:index)
  expect tape.index == [[9], [1]]
}

test "winding counts each block that passes the head" {
  var tape = small_tape()
  expect tape.end(:data) == 4 and tape.winding == 0
  _ = tape.read(:data, 3)
  _ = tape.read(:data, 3)
  expect tape.winding == 2 + 4
  _ = tape.read(:index, 0)
  expect tape.winding == 6 + 6 + 1
}

test "an interruption tears one write" {
  var tape = small_tape()
  tape.interrupt_after(1, :torn(1))
  tape.write(:index, 1, [1])
  expect tape.write(:data, 1, [5, 6]) fails :interrupted
  expect tape.data == [[0, 7, 7], [5]]
  expect tape.write(:data, 2, [4]) succeeds
}

test "an interruption can come before anything is destroyed" {
  var tape = small_tape()
  tape.interrupt_after(0, :untouched)
  expect tape.write(:data, 0, [5]) fails :interrupted
  expect tape.data == small_tape().data
}

test "damage changes one byte" {
  var tape = small_tape()
  tape.damage(:data, 1, 2)
  expect tape.read(:data, 1) == [1, 7, 248] and tape.end(:data) == 4
}

test "a fingerprint follows the blocks as they're written again, and where each one ends" {
  var tape = small_tape()
  tape.write(:data, 2, [2, 7])
  tape.write(:data, 3, [7, 3, 7, 7])
  for count in 0..=4 {
    expect (tape.fingerprint(count) == small_tape().fingerprint(count)) == (count <= 2)
  }

  for at in 2..4 { tape.write(:data, at, [u8(at), 7, 7]) }
  expect tape.fingerprints == small_tape().fingerprints
}

test "an image keeps the whole tape" {
  tape = Tape.from_image(small_tape().to_image())
  expect tape.barcode == "T1" and tape.geometry == small_tape().geometry
  expect tape.index == small_tape().index and tape.data == small_tape().data
  expect tape.fingerprints == small_tape().fingerprints
  expect tape.front_fingerprint == small_tape().front_fingerprint
}

test "an image that's cut short or too long is refused" {
  image = small_tape().to_image()
  expect Tape.from_image(image[..each(0..image.size)]) fails :bad_image
  expect Tape.from_image(image + [0]) fails :bad_image
}

test "an image that holds more than its geometry allows is refused" {
  var tape = Tape.new("T1", Geometry { block_size: 40, index_blocks: 1, data_blocks: 1 })
  tape.write(:index, 0, [1])
  tape.write(:data, 0, List.filled(40, u8(1)))
  var image = tape.to_image()
  image[each(8, 16, 24)] -= 1
  image.store_le32(42, crc.crc32(0, image[..42]))  // This mends the header's checksum.
  expect Tape.from_image(image) fails :bad_image
}
