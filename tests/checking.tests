import tapefs { Report, Tape }
import ./helpers { cartridge, copied_to, day }
import ./samples {
  expect_little_winding, places_of, sample_saved_by_its_front, sample_tape, shuffled_survey,
  tape_with_lost_indexes, unclosed_tape,
}

// Checks a tape from a fresh load, and expects that to change nothing.
fn checked(take tape: Tape) -> Report {
  before = tape.to_image()
  tape.reload()
  report = tapefs.check(edit tape)
  expect tape.to_image() == before
  expect_little_winding(tape)
  report
}

expect checked(sample_tape()) == Report {}
expect checked(shuffled_survey()) == Report {}
expect checked(unclosed_tape()) == Report { blocks_after_newest: 41 }

test "bad blocks are reported even if they hurt no file, whichever byte is damaged" {
  var tape = sample_tape()
  byte = each(0..15)
  for at in [2, 7] { tape.damage(:data, at, byte) }
  tape.damage(:index, 0, byte)
  expect checked(tape) == Report { bad_index_blocks: [0], bad_data_blocks: [2, 7] }
}

test "a torn block is bad, and the whole blocks of its record aren't" {
  var tape = sample_tape()
  var volume = tapefs.mount(edit tape)
  end = tape.end(:data)
  volume.make_folder("x".repeat(500))
  tape.interrupt_after(1, :torn(each(0, 5, 13, 255)))
  expect volume.commit(edit tape, day(5)) fails :interrupted
  expect checked(tape) == Report { bad_data_blocks: [end + 1], blocks_after_newest: 2 }
}

test "the numbers of damaged indexes are lost" {
  tape = tape_with_lost_indexes()
  bad_data_blocks = copy places_of(tape, 'I')[1..40]
  expect checked(tape) == Report { bad_data_blocks, lost_indexes: List.filled_by(39, n => n + 2) }
}

test "the newest index can survive only at the front" {
  tape = sample_saved_by_its_front()
  expect checked(tape) == Report {
    bad_data_blocks: [places_of(tape, 'D')[3], places_of(tape, 'I')[3]],
    is_newest_only_at_front: true,
  }
}

test "an index that survived only at the front is lost once there's a newer one" {
  var tape = sample_tape()
  at = tape.end(:data) - 1
  tape.damage(:data, at, 14)
  var volume = tapefs.mount(edit tape)
  volume.make_folder("/tides")
  volume.commit(edit tape, day(5))
  expect checked(tape) == Report { bad_data_blocks: [at], lost_indexes: [4] }
}

test "a tape whose indexes can't be listed isn't checked" {
  var blank = cartridge(), moved = copied_to(cartridge(300), sample_tape())
  before = moved.to_image()
  expect tapefs.check(edit blank) fails :no_index
  expect tapefs.check(edit moved) fails :wrong_block_size(256, 300)
  expect blank.to_image() == cartridge().to_image() and moved.to_image() == before
}
