// Ready-made tapes, to check, copy and restore from. Index n of each was written on day n.
import random
import tapefs { Geometry, Tape, Volume }
import ./helpers { cartridge, damage_contents, day, formatted, places_of }

// The samples have a barcode of their own, so that a copy to a `cartridge` is to another.
pub fn new_sample() -> (Tape, Volume) { formatted(cartridge(barcode: "SAMPLE")) }

// Its first three blocks of contents have the A's, and the fourth has /about.
pub fn sample_tape() -> Tape {
  var (tape, volume) = new_sample()
  volume.make_folder("/lines")
  volume.write(edit tape, "/lines/a", "A".repeat(729))
  volume.write(edit tape, "/about", "North Sound")
  volume.pin("/about")
  volume.commit(edit tape, day(2))
  volume.write_at(edit tape, "/lines/a", 243, "B".repeat(243))
  volume.write(edit tape, "/b", "hello")
  volume.commit(edit tape, day(3))
  volume.remove("/b")
  volume.close(edit tape, day(4))
  tape
}

// The sample, with its nth blocks of contents damaged.
pub fn sample_without(contents: [Int]) -> Tape {
  var tape = sample_tape()
  for n in contents { damage_contents(edit tape, n) }
  tape
}

// The sample, with /about and index 4 damaged in the data partition.
pub fn sample_saved_by_its_front() -> Tape {
  var tape = sample_without([3])
  tape.damage(:data, tape.end(:data) - 1, 14)
  tape
}

// It had 41 indexes, and has lost all but the first and the last.
pub fn tape_with_lost_indexes() -> Tape {
  var (tape, volume) = new_sample()
  for n in 2..=41 {
    volume.write(edit tape, "/n", "{n}")
    volume.close(edit tape, day(n))
  }

  for at in places_of(tape, 'I')[1..40] { tape.damage(:data, at, 14) }
  tape
}

// Eleven indexes share most of /big, and /late was never committed.
pub fn unclosed_tape() -> Tape {
  var (tape, volume) = new_sample()
  volume.write(edit tape, "/big", "B".repeat(20_000))
  volume.commit(edit tape, day(2))
  for n in 0..10 {
    volume.write_at(edit tape, "/big", 0, "{n}")
    volume.commit(edit tape, day(3 + n))
  }

  volume.write(edit tape, "/late", "L".repeat(10_000))
  tape
}

const version1: [u8] = embed "version1.tape"

// archive.tests says what's on it.
pub fn version1_tape() -> Tape { Tape.from_image(version1) }

pub const survey_geometry = Geometry { block_size: 4096, index_blocks: 16, data_blocks: 2000 }

// Its files' listed order has nothing to do with their order on the tape.
pub fn shuffled_survey() -> Tape {
  var tape = Tape.new("HYD001", survey_geometry), rng = random.new(1)
  var volume = tapefs.format(edit tape, day(1)), order = List.filled_by(1000, n => n)
  rng.shuffle(edit order)
  for i, n in order {
    volume.write(edit tape, "/{n}", n.zero_pad(4).repeat(250))
    if i % 100 == 99 { volume.commit(edit tape, day(2 + i / 100)) }
  }

  volume.close(edit tape, day(12))
  tape.reload()
  tape
}

pub fn expect_little_winding(tape: Tape) {
  expect tape.winding <= 8 * (tape.geometry.index_blocks + tape.end(:data))
}
