// Gives addresses to a file that's brought back from an earlier index.
//
// What's at an address never changes, so the file can point at its old bytes. But no two extents of
// an index may overlap, so any that another file has now are written again.
import ./addresses { AddressSet }
import ./extents { Extents, Span }

// `extents` are the restored file's. The bytes at `rewritten` have to be appended, in that order.
pub data Layout { extents: Extents, rewritten: Extents }

// `taken` has the other files' addresses, and `next` is that of the next byte to be appended.
pub fn lay_out(source: Extents, taken: AddressSet, next: Size) -> Layout {
  var extents = Extents.new(), rewritten = Extents.new()
  for part in taken.split(source.within(0, source.size)) {
    Span { address, size } = part.span
    if part.run is none {
      // Old extents aren't joined, since a read only uses a copy at the front that has a whole one.
      extents.push(size, address)
    } else {
      extents.overwrite(extents.size, size, next + rewritten.size)
      rewritten.push(size, address)
    }
  }

  Layout { extents, rewritten }
}
