// Gives addresses to a file that's brought back from an earlier index.
//
// What's at an address never changes, so the file can point at its old bytes. But no two extents of
// an index may overlap, so any that another file has now are written again. And each extent takes
// room in the index, so it can be cheaper to write a short run again than to point at it.
import ./addresses { AddressSet, Part }
import ./extents { Extents, Span }
import ./tree { span_size }

// `extents` are the restored file's. The bytes at `rewritten` have to be appended, in that order.
pub data Layout { extents: Extents, rewritten: Extents }

// Returns the layouts to choose from. The first takes the fewest bytes, but contents and indexes
// each fill whole blocks, and the front is small. So the others trade one for the other, from the
// fewest bytes of contents to a single extent.
// `taken` has the other files' addresses, and `next` is that of the next byte to be appended.
pub fn layouts(source: Extents, taken: AddressSet, next: Size) -> List<Layout> {
  parts = taken.split(source.within(0, source.size))
  var price = span_size, choices: List<List<Bool>> = [worth_sharing(parts, price)]
  choices.push_unique(worth_sharing(parts, 0))
  while price <= source.size {
    price *= 2
    choices.push_unique(worth_sharing(parts, price))
  }

  choices.map(shared => lay_out(parts, shared, next))
}

// Says which parts to share, for the least cost if each extent costs `price` bytes. Parts that are
// written again one after another make a single extent.
fn worth_sharing(parts: [Part], price: Int) -> List<Bool> {
  // How much less the parts from each one on cost if the part before them is written again.
  var savings = List.filled(parts.size + 1, 0)
  for n, part in reverse parts {
    gain = price + savings[n + 1] - part.span.size
    savings[n] = if part.run is none { gain.clamp(0, price) } else { price }
  }

  var shared = List<Bool>()
  for n, part in parts {
    new_extent = if shared.last() == false { 0 } else { price }
    shared.push(part.run is none and price + savings[n + 1] <= new_extent + part.span.size)
  }

  shared
}

fn lay_out(parts: [Part], shared: [Bool], next: Size) -> Layout {
  var extents = Extents.new(), rewritten = Extents.new()
  for n, part in parts {
    Span { address, size } = part.span
    if shared[n] {
      // Old extents aren't joined, since a read only uses a copy at the front that has a whole one.
      extents.push(size, address)
    } else {
      extents.overwrite(extents.size, size, next + rewritten.size)
      rewritten.push(size, address)
    }
  }

  Layout { extents, rewritten }
}
