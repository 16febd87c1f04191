// Gives addresses to a file that's brought back from an earlier index.
//
// What's at an address never changes, so the file can point at its old bytes. But no two extents of
// an index may overlap, so any that another file has now are written again. And each extent takes
// room in the index, so it can be cheaper to write a short run again than to point at it.
import ./addresses { AddressSet, Part, are_parts_of, size_before }
import ./extents { Extents, Span, counts_in_range }
import ./tree { span_size }

// `extents` are the restored file's. The bytes at `rewritten` have to be appended, in that order.
pub data Layout { extents: Extents, rewritten: Extents }

// Whether each byte is at its old address, or else is appended from there. No address is used twice
// unless the source did that, and none is one that's taken.
pub spec fn Layout.restores(self, source: [Int], taken: AddressSet, next: Int) -> Bool {
  @has_bytes_of(source, next) and every address: Int {
    @extents.addresses.count_of(address)
      <= uses_allowed(source, taken, next, @rewritten.size, address)
  }
}

pub spec fn Layout.has_bytes_of(self, source: [Int], next: Int) -> Bool {
  leads_to(@extents.addresses, source, @rewritten.addresses, next)
}

spec fn leads_to(addresses: [Int], source: [Int], rewritten: [Int], next: Int) -> Bool {
  addresses.size == source.size
    and (every i in 0..source.size {
      addresses[i] == source[i] or rewritten.get(addresses[i] - next) == source[i]
    })
}

spec fn uses_allowed(source: [Int], taken: AddressSet, next: Int, added: Int, address: Int) -> Int {
  Int(next <= address < next + added)
    + if taken.has(address) { 0 } else { source.count_of(address) }
}

// Whether a restore would be refused for room, and where the data partition would end after a
// closing index. So the least is the shortest of those that fit, if any does.
pub type Cost = (Bool, Int)

// Returns the layouts to choose from. The first takes the fewest bytes, but contents and indexes
// each fill whole blocks, and the front is small. So the others trade one for the other, from the
// fewest bytes of contents to a single extent. Those treat parts of one size alike, so the last
// writes just enough of the file's start again.
//
// `taken` has the addresses that can't be shared, `lost` has any that are known to be unreadable,
// and `next` is that of the next byte to be appended. `cost` is given a count of extents, and one
// of the bytes that are written again.
pub fn layouts(
  source: Extents,
  taken: AddressSet,
  lost: AddressSet,
  next: Size,
  cost: fn(Size, Size) -> Cost,
) -> List<Layout> {
  claim every layout in result { layout.restores(source.addresses, taken, next) }

  parts = taken.split(source.within(0, source.size))
  var price = span_size, choices: List<List<Bool>> = [worth_sharing(parts, price)]
  choices.push_unique(worth_sharing(parts, 0))
  while price <= source.size {
    invariant every shared in choices { shares_nothing_taken(shared, parts) }

    price *= 2
    choices.push_unique(worth_sharing(parts, price))
  }

  start = cheapest_start(parts, lost, cost)
  choices.push_unique(List.filled_by(parts.size, n => n >= start and parts[n].run is none))

  set: ProofOnly<AddressSet> = proof_only(taken)
  choices.map(shared => lay_out(parts, shared, next, source.addresses, set))
}

spec fn shares_nothing_taken(shared: [Bool], parts: [Part]) -> Bool {
  shared.size == parts.size and every n in 0..parts.size { parts[n].run is none or not shared[n] }
}

// Says which parts to share, for the least cost if each extent costs `price` bytes. Parts that are
// written again one after another make a single extent.
fn worth_sharing(parts: [Part], price: Int) -> List<Bool> {
  claim shares_nothing_taken(result, parts)

  // How much less the parts from each one on cost if the part before them is written again.
  var savings = List.filled(parts.size + 1, 0)
  for n, part in reverse parts {
    gain = price + savings[n + 1] - part.span.size
    savings[n] = if part.run is none { gain.clamp(0, price) } else { price }
  }

  var shared = List<Bool>()
  for n, part in parts {
    new_extent = if shared.last() == false { 0 } else { price }
    shared.push(part.run is none and price + savings[n + 1] <= new_extent + part.span.size)
  }

  shared
}

// Returns how many of the first parts to write again, if all that can be of the rest are shared. To
// stop within a part would save no extent.
fn cheapest_start(parts: [Part], lost: AddressSet, cost: fn(Size, Size) -> Cost) -> Size {
  // Whether each part would begin an extent, if all were shared that can be.
  begins = List.filled_by(parts.size, n => n == 0 or not carries_on(parts[n - 1], parts[n]))
  var later = begins.count(is_new => is_new)
  var rewritten = parts.sum(part => if part.run is none { 0 } else { part.span.size })
  var costs: List<Cost> = [cost(later, rewritten)]
  for n, part in parts {
    if lost.has_any([part.span]) { break }
    if part.run is none { rewritten += part.span.size }
    later -= Int(begins[n])

    // The start is one extent. The next part joins that, and not this part, if it's taken.
    var count = 1 + later
    if parts.get(n + 1) is some(next) { count += Int(next.run is none) - Int(begins[n + 1]) }
    costs.push(cost(count, rewritten))
  }

  costs.find_min_by(each => each) else panic("the first cost is always there")
}

// Whether two parts in a row make one extent, if each is shared unless it's taken.
fn carries_on(part: Part, next: Part) -> Bool {
  if part.run is not none { return next.run is not none }
  next.run is none and next.span.address == part.span.end()
}

fn lay_out(
  parts: [Part],
  shared: [Bool],
  next: Size,
  source: ProofOnly<List<Int>>,
  taken: ProofOnly<AddressSet>,
) -> Layout {
  proved require are_parts_of(parts, source) and every part in parts { part.is_true_of(taken) }
  proved require shares_nothing_taken(shared, parts)
  claim result.restores(source, taken, next)

  var extents = Extents.new(), rewritten = Extents.new()
  for n, part in parts {
    invariant extents.size == size_before(parts, n) <= source.size
    invariant leads_to(extents.addresses, source[..extents.size], rewritten.addresses, next)
    invariant every used: Int {
      extents.addresses.count_of(used)
        <= uses_allowed(source[..extents.size], taken, next, rewritten.size, used)
    }

    Span { address, size } = part.span
    target = if shared[n] { address } else { next + rewritten.size }
    prove source[..extents.size + size] == source[..extents.size] + part.span.addresses()
    prove every used: Int {
      range_list(target, target + size).count_of(used) == Int(target <= used < target + size)
    } by {
      counts_in_range(target, target + size, used)
    }

    // Unlike `push`, this joins extents that touch.
    extents.overwrite(extents.size, size, target)
    if not shared[n] { rewritten.push(size, address) }
  }

  Layout { extents, rewritten }
}
