// Twins are tapes that were loaded from one image, so they have the same barcode and geometry.
import crc
import random
import tapefs { Tape, Volume }
import ./helpers { blocks_of, cartridge, copied_to, day, formatted, soundings }

// Loads and mounts a twin, and writes a file on it.
fn twin(path: Str, bytes: [u8]) -> (Tape, Volume) {
  var tape = Tape.from_image(formatted(cartridge()).0.to_image())
  var volume = tapefs.mount(edit tape)
  volume.write(edit tape, path, bytes)
  (tape, volume)
}

test "a volume refuses a twin that was written differently, and accepts a true copy" {
  var (x, volume) = twin("/a", "A".repeat(1000))
  var y = twin("/b", "B".repeat(each(1000, 2000, 0))).0
  image = y.to_image()
  winding = y.winding
  expect volume.files.read(edit y, "/a") fails :wrong_tape
  expect volume.write(edit y, "/c", "C") fails :wrong_tape
  expect volume.commit(edit y, day(2)) fails :wrong_tape
  expect volume.close(edit y, day(2)) fails :wrong_tape
  expect y.to_image() == image and y.winding == winding

  var saved = Tape.from_image(x.to_image())
  volume.close(edit saved, day(2))
  expect tapefs.mount(edit saved).files.read(edit saved, "/a") == "A".repeat(1000).bytes
}

test "browsed files refuse a twin, and accept their own tape after it has grown" {
  var (x, x_volume) = twin("/a", "A".repeat(1000))
  var (y, y_volume) = twin("/b", "B".repeat(1000))
  x_volume.close(edit x, day(2))
  y_volume.close(edit y, day(2))
  files = tapefs.browse(edit x)
  expect files.read(edit y, "/a") fails :wrong_tape

  x_volume.write(edit x, "/c", "C".repeat(1000))
  x_volume.commit(edit x, day(3))
  expect files.read(edit x, "/a") == "A".repeat(1000).bytes
}

test "a tape that decays in place is still its volume's, though a saved copy has to be mounted" {
  var (x, volume) = twin("/a", "A".repeat(1000))
  volume.commit(edit x, day(2))
  x.damage(:data, 0, 14)
  volume.write(edit x, "/b", "B".repeat(1000))
  volume.close(edit x, day(3))
  expect volume.files.read(edit x, "/a") == "A".repeat(1000).bytes

  var saved = Tape.from_image(x.to_image())
  expect volume.files.read(edit saved, "/a") fails :wrong_tape
  expect tapefs.mount(edit saved).files.read(edit saved, "/a") == "A".repeat(1000).bytes
}

// Any two runs of one length that end with their own CRC have the same CRC, and survey data is
// often made of those.
test "twins are told apart even if their files hold their own checksums" {
  is_wide = each(false, true)
  datagrams = ["41 m", "39 m"].map(depth => if is_wide {
    concat([depth, crc.crc64(0, depth).le_bytes()])
  } else {
    concat([depth, crc.crc32(0, depth).le_bytes()])
  })

  var (x, volume) = twin("/a", datagrams[0])
  var (y, y_volume) = twin("/a", datagrams[1])
  volume.commit(edit x, day(2))
  y_volume.commit(edit y, day(2))
  expect volume.files.read(edit y, "/a") fails :wrong_tape
}

// A volume with one file, and the data blocks that it knew when it last succeeded in writing.
type User { volume: Volume, known: List<List<u8>>, bytes: List<u8> }

fn User.mount(edit tape: Tape) -> User {
  volume = tapefs.mount(edit tape)
  User { volume, known: blocks_of(tape, :data), bytes: volume.files.read(edit tape, "/a") }
}

// Makes one call that writes. There are few different changes, so twins often get the same ones.
fn User.write(edit self, edit tape: Tape, edit rng: random.Rng) {
  bytes = soundings([4, 243, 300][rng.below(3)], rng.below(2))
  match rng.below(5) {
    0 => @volume.commit(edit tape, day(2))
    1 => @volume.close(edit tape, day(2))
    2 => {
      @volume.write(edit tape, "/a", bytes)
      @bytes = bytes
    }
    3 => {
      @volume.write_at(edit tape, "/a", 0, bytes[..4])
      @bytes[..4].copy_from(bytes[..4])
    }
    else => {
      @volume.append(edit tape, "/a", bytes)
      @bytes.extend(bytes)
    }
  }

  @known = blocks_of(tape, :data)
}

// Gives a user any tape, and judges the answers by comparing whole blocks.
fn User.try_on(edit self, edit tape: Tape, edit rng: random.Rng) {
  before = copy tape
  data = blocks_of(tape, :data)
  if not data.starts_with(@known) {
    expect @volume.files.read(edit tape, "/a") fails :wrong_tape
    expect @volume.files.read_at(edit tape, "/a", 1, rng.below(3)) fails :wrong_tape
    expect @write(edit tape, edit rng) fails :wrong_tape
    expect tape.to_image() == before.to_image() and tape.winding == before.winding
    return
  }

  expect @volume.files.read(edit tape, "/a") == @bytes
  if data.size > @known.size {
    expect @write(edit tape, edit rng) fails :stale
  } else {
    if rng.below(8) == 0 { tape.interrupt_after(0, :torn(rng.below(300))) }
    _ = @write(edit tape, edit rng) catch :interrupted {}
    tape.reload()
  }
}

test "a tape is accepted exactly when it begins with the blocks that a volume knew" (seed: u32) {
  var rng = random.new(seed)
  var (first, volume) = twin("/a", "calm")
  if rng.below(2) == 0 { volume.pin("/a") }
  volume.close(edit first, day(2))
  var tapes = List.filled(3, first), users = List.filled(3, User.mount(edit first))
  for _ in 0..60 {
    at = rng.below(3)
    other = rng.below(3)
    match rng.below(12) {
      0 => tapes[at] = Tape.from_image(tapes[other].to_image())
      1 => tapes[at] = copied_to(cartridge(), tapes[other])
      2 | 3 => users[at] = User.mount(edit tapes[other])
      4..=7 => users[at].try_on(edit tapes[other], edit rng)
      else => users[at].try_on(edit tapes[at], edit rng)
    }
  }
}
