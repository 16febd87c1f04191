import random
import ./files { browse }
import ./tape { Geometry }
import ./tape_copying
import ./volume { Volume, format, mount }

test "no other choice of parts to share costs less" (drawn: List<(u8, Bool)>, number: u8) {
  price = Int(number % 40)
  var source = Extents.new(), spans = List<Span>()
  for (size, is_taken) in drawn.first_items(7) {
    span = Span { address: 2 * source.size, size: 1 + size % 50 }
    source.push(span.size, span.address)
    if is_taken { spans.push(span) }
  }

  taken = AddressSet.of(spans)
  parts = taken.split(source.spans())
  least = cost(source, taken, worth_sharing(parts, price), price)
  for bits in 0..1 << parts.size {
    other = List.filled_by(parts.size, n => parts[n].run is none and (bits >> n) % 2 == 1)
    expect least <= cost(source, taken, other, price)
  }
}

fn cost(source: Extents, taken: AddressSet, shared: [Bool], price: Int) -> Int {
  parts = taken.split(source.spans())
  for n, part in parts { expect part.run is none or not shared[n] }
  layout = lay_out(parts, shared, 1000, source.addresses, proof_only(taken))
  layout.rewritten.size + price * layout.extents.count()
}

// Returns a tape with little room at the front, where index 2 has an /a that grew in turn with /b.
// Since then, /a has been removed or cut short, and another file may have some of its bytes.
fn logged(edit rng: random.Rng) -> (Tape, Volume) {
  var tape = Tape.new("T1", Geometry { block_size: 64, index_blocks: 40, data_blocks: 1000 })
  var volume = format(edit tape, Moment.epoch())
  for path in ["/a", "/b"] { volume.write(edit tape, path, "") }
  shortest = 1 + rng.below(60)
  spread = if rng.below(2) == 0 { 1 } else { 60 }
  for _ in 0..rng.below(16) {
    volume.append(edit tape, "/a", "a".repeat(shortest + rng.below(spread)))
    volume.write(edit tape, "/b", "b".repeat(rng.below(4)))
  }

  volume.commit(edit tape, Moment.epoch())
  size = volume.files.tree.file("/a").extents.size
  for _ in 0..rng.below(8) {
    volume.write_at(edit tape, "/a", rng.below(size + 1), "c".repeat(rng.below(200)))
  }

  volume.truncate("/a", rng.below(size + 1))
  match rng.below(3) {
    0 => volume.remove("/a")
    1 => volume.rename("/a", "/c")
    else => if rng.below(2) == 0 { volume.pin("/a") }
  }

  // A copy leaves out unused bytes, so that a file's extents can touch.
  if rng.below(3) == 0 {
    volume.commit(edit tape, Moment.epoch())
    var next = Tape.new("T2", Geometry { ..tape.geometry, data_blocks: 1000 })
    _ = tape_copying.copy_tape(edit tape, edit next)
    tape = next
    volume = mount(edit tape)
  }

  usage = volume.files.tree.usage
  spare = room.spare_at_front(tape.geometry, 32 + usage.listing, usage.copies)
  wanted = rng.below(300) + if usage.copies > 0 { size + 32 - usage.copies } else { 0 }
  if spare - wanted > 17 and wanted >= 0 { volume.make_folder("x".repeat(spare - wanted - 17)) }
  (tape, volume)
}

fn addresses_of(spans: [Span]) -> List<Int> {
  spans.flat_map(span => List.filled_by(span.size, i => span.address + i))
}

// Works out, byte by byte, where the data partition would end if /a were restored by writing some
// first part of it again. It's none if no such way fits at the front.
fn least_end(edit tape: Tape, volume: Volume) -> Int? {
  source = browse(edit tape, 2).tree.file("/a").extents
  addresses = addresses_of(source.spans())
  taken = Set.of(addresses_of(volume.files.tree.spans_beside("/a")))
  emptied = volume.files.tree.plan("/a", :put(Span { address: 0, size: 0 })).usage
  is_pinned = volume.files.find("/a")?.kind is some(:file(info)) and info.is_pinned

  var ends = List<Int>()
  for first in 0..=addresses.size {
    var next: Int = volume.files.store.next_address(), last = -2, count = 0
    for offset, old_address in addresses {
      is_rewritten = offset < first or taken.has(old_address)
      address = if is_rewritten { next } else { old_address }
      next += Int(is_rewritten)
      count += Int(address != last + 1)
      last = address
    }

    index_size = 32 + emptied.listing + 16 * count
    copies = emptied.copies + if is_pinned { 16 * count + addresses.size } else { 0 }
    if 24 + index_size + copies <= 40 * 51 {
      ends.push(next.ceil_div(51) + index_size.ceil_div(51))
    }
  }

  ends.min()
}

test "a restore takes no more blocks than writing any first part again would" (seed: u32) {
  var rng = random.new(seed)
  var (tape, volume) = logged(edit rng)
  least = least_end(edit tape, volume) else return
  volume.restore(edit tape, 2, "/a", "/a")
  volume.close(edit tape, Moment.epoch())
  expect tape.end(:data) <= least
}
