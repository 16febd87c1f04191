// Chooses the addresses of a file that's brought back from an earlier index.
//
// What's at an address never changes, so the file can point at its old bytes. But no two extents of
// an index may overlap, so any that another file has now are written again. And each extent takes
// room in the index, so it can be cheaper to write a short run again than to point at it.
import ./addresses { AddressSet, Part, are_parts_of, size_before }
import ./extents { Extents, Span, counts_in_range }
import ./files { Files }
import ./problem { Problem }
import ./room
import ./store { Store }
import ./tape { Tape }
import ./tree { Usage, span_size, uses_in_all }

// `extents` are the restored file's. The bytes at `rewritten` have to be appended, in that order.
pub data Layout { extents: Extents, rewritten: Extents }

// Whether each byte is at its old address, or else is appended from there. No address is used twice
// unless the source did that, and none is one that's taken.
spec fn Layout.restores(self, source: [Int], taken: AddressSet, next: Int) -> Bool {
  @has_bytes_of(source, next) and every address: Int {
    @extents.addresses.count_of(address)
      <= uses_allowed(source, taken, next, @rewritten.size, address)
  }
}

spec fn Layout.has_bytes_of(self, source: [Int], next: Int) -> Bool {
  leads_to(@extents.addresses, source, @rewritten.addresses, next)
}

spec fn leads_to(addresses: [Int], source: [Int], rewritten: [Int], next: Int) -> Bool {
  addresses.size == source.size
    and (every i in 0..source.size {
      addresses[i] == source[i] or rewritten.get(addresses[i] - next) == source[i]
    })
}

spec fn uses_allowed(source: [Int], taken: AddressSet, next: Int, added: Int, address: Int) -> Int {
  Int(next <= address < next + added)
    + if taken.has(address) { 0 } else { source.count_of(address) }
}

// Whether no two of a file's bytes share an address, and each has been appended.
spec fn could_list(files: Files, file: Extents) -> Bool {
  every address: Int {
    file.addresses.count_of(address) <= Int(0 <= address < files.store.appended())
  }
}

// Whether a layout has the source's bytes, and with it in place of the file at that path, no two
// bytes would share an address.
spec fn can_hold(files: Files, layout: Layout, source: Extents, path: Str) -> Bool {
  next = files.store.appended()
  layout.has_bytes_of(source.addresses, next) and every address: Int {
    uses_in_all(files.tree.folders, address)
        - files.tree.uses_at_path(path, address)
        + layout.extents.addresses.count_of(address)
      <= Int(0 <= address < next + layout.rewritten.size)
  }
}

// Costs are compared field by field. So the least is of a layout that fits if any does, then of one
// whose bytes can be read, and then of the one that takes the fewest blocks.
type Cost {
  is_refused: Bool,
  rewrites_lost_byte: Bool = false,
  // Where the data partition would end after a closing index.
  end: Int,
}

Cost is Ordered

// Prices a layout by just its count of extents and the size of what it writes again, so that one
// can be weighed without being laid out. `usage` is the tree's with the source's own extents at the
// destination.
type Pricing { store: read Store, usage: Usage, source_count: Size, is_pinned: Bool }

fn Pricing.usage_with(self, count: Size) -> Usage {
  @usage.with_extents(count - @source_count, @is_pinned)
}

fn Pricing.check_room(self, count: Size, size: Size) fails Problem {
  room.check(@store.geometry, @store.end_after(size), @usage_with(count))
}

fn Pricing.cost(self, count: Size, size: Size) -> Cost {
  end = room.closing_end(@store.geometry, @store.end_after(size), @usage_with(count))
  @check_room(count, size) catch _ { return Cost { is_refused: true, end } }
  Cost { is_refused: false, end }
}

// Chooses how a file with the source's bytes will be stored at that path among `files`, and reads
// from `store` those that have to be written again.
pub fn prepare(
  files: Files,
  edit tape: Tape,
  store: Store,
  source: Extents,
  path: Str,
) -> (Layout, List<u8>) fails Problem {
  proved require files.tree.is_within(files.store.appended())
  proved require store.is_for(tape) and could_list(files, source)
  claim tape.is_same_as(old tape)
  claim if succeeds {
    can_hold(files, result.0, source, path)
      and result.1.size == result.0.rewritten.size
      and every i in 0..result.1.size {
        store.has_byte(old tape, result.0.rewritten.addresses[i], result.1[i])
      }
  }

  // The next front only has pinned files, so no other file can rely on what survives only there.
  var unshared = files.tree.spans_beside(path)
  addresses = AddressSet.of(source.spans())
  if not files.tree.is_pinned(path) {
    copied = addresses.intersection(store.copies.addresses())
    unshared.extend(store.examine(edit tape, copied).only_at_front().runs)
  }

  // It takes winding to find the lost bytes, so that waits until a read has met one.
  taken = AddressSet.of(unshared)
  var layout = cheapest(files, source, path, taken, lost: AddressSet.of([]))
  contents = store.read(edit tape, layout.rewritten, 0, layout.rewritten.size) catch :damaged(_) {
    lost = addresses.difference(store.examine(edit tape, addresses).readable)
    layout = cheapest(files, source, path, taken, lost)
    store.read(edit tape, layout.rewritten, 0, layout.rewritten.size)
  }

  (layout, contents)
}

// Chooses among the layouts that share nothing that's taken, or fails if none has room. `lost` has
// any addresses that are known to be unreadable.
fn cheapest(files: Files, source: Extents, path: Str, taken: AddressSet, lost: AddressSet) -> Layout
    fails Problem {
  proved require files.tree.is_within(files.store.appended())
  proved require could_list(files, source) and every address: Int {
    taken.has(address)
      or uses_in_all(files.tree.folders, address) == files.tree.uses_at_path(path, address)
  }

  claim if succeeds { can_hold(files, result, source, path) }

  pricing = Pricing {
    store: files.store,
    usage: files.tree.plan(path, :put_extents(source)).usage,
    source_count: source.count(),
    is_pinned: files.tree.is_pinned(path),
  }

  var layouts = candidates(source, taken, lost, files.store.next_address(), pricing)
  costs = layouts.map(layout => Cost {
    ..pricing.cost(layout.extents.count(), layout.rewritten.size),
    rewrites_lost_byte: lost.has_any(layout.rewritten.spans()),
  })

  best = layouts.swap_remove(costs.find_min_by(cost => cost) else panic("a restore has a layout"))
  pricing.check_room(best.extents.count(), best.rewritten.size)
  best
}

// Returns the layouts to choose from. The first takes the fewest bytes, but contents and indexes
// each fill whole blocks, and the front is small. So the others trade one for the other, from the
// fewest bytes of contents to a single extent. Those treat parts of one size alike, so the last
// writes just enough of the file's start again.
//
// `next` is the address of the next byte to be appended.
fn candidates(
  source: Extents,
  taken: AddressSet,
  lost: AddressSet,
  next: Size,
  pricing: Pricing,
) -> List<Layout> {
  claim every layout in result { layout.restores(source.addresses, taken, next) }

  parts = taken.split(source.spans())
  var price = span_size, choices: List<List<Bool>> = [worth_sharing(parts, price)]
  choices.push_unique(worth_sharing(parts, 0))
  while price <= source.size {
    invariant every shared in choices { shares_nothing_taken(shared, parts) }

    price *= 2
    choices.push_unique(worth_sharing(parts, price))
  }

  start = cheapest_start(parts, lost, pricing)
  choices.push_unique(List.filled_by(parts.size, n => n >= start and parts[n].run is none))

  set: ProofOnly<AddressSet> = proof_only(taken)
  choices.map(shared => lay_out(parts, shared, next, source.addresses, set))
}

spec fn shares_nothing_taken(shared: [Bool], parts: [Part]) -> Bool {
  shared.size == parts.size and every n in 0..parts.size { parts[n].run is none or not shared[n] }
}

// Says which parts to share, for the least cost if each extent costs `price` bytes. Parts that are
// written again one after another make a single extent.
fn worth_sharing(parts: [Part], price: Int) -> List<Bool> {
  claim shares_nothing_taken(result, parts)

  // How much less the parts from each one on cost if the part before them is written again.
  var savings = List.filled(parts.size + 1, 0)
  for n, part in reverse parts {
    gain = price + savings[n + 1] - part.span.size
    savings[n] = if part.run is none { gain.clamp(0, price) } else { price }
  }

  var shared = List<Bool>()
  for n, part in parts {
    new_extent = if shared.last() == false { 0 } else { price }
    shared.push(part.run is none and price + savings[n + 1] <= new_extent + part.span.size)
  }

  shared
}

// Returns how many of the first parts to write again, if all that can be of the rest are shared. To
// stop within a part would save no extent.
fn cheapest_start(parts: [Part], lost: AddressSet, pricing: Pricing) -> Size {
  // Whether each part would begin an extent, if all were shared that can be.
  begins = List.filled_by(parts.size, n => n == 0 or not carries_on(parts[n - 1], parts[n]))
  var later = begins.count(is_new => is_new)
  var rewritten = parts.sum(part => if part.run is none { 0 } else { part.span.size })
  var costs: List<Cost> = [pricing.cost(later, rewritten)]
  for n, part in parts {
    if lost.has_any([part.span]) { break }
    if part.run is none { rewritten += part.span.size }
    later -= Int(begins[n])

    // The start is one extent. The next part joins that, and not this part, if it's taken.
    var count = 1 + later
    if parts.get(n + 1) is some(next) { count += Int(next.run is none) - Int(begins[n + 1]) }
    costs.push(pricing.cost(count, rewritten))
  }

  costs.find_min_by(each => each) else panic("the first cost is always there")
}

// Whether two parts in a row make one extent, if each is shared unless it's taken.
fn carries_on(part: Part, next: Part) -> Bool {
  if part.run is not none { return next.run is not none }
  next.run is none and next.span.address == part.span.end()
}

fn lay_out(
  parts: [Part],
  shared: [Bool],
  next: Size,
  source: ProofOnly<List<Int>>,
  taken: ProofOnly<AddressSet>,
) -> Layout {
  proved require are_parts_of(parts, source) and every part in parts { part.is_true_of(taken) }
  proved require shares_nothing_taken(shared, parts)
  claim result.restores(source, taken, next)

  var extents = Extents.new(), rewritten = Extents.new()
  for n, part in parts {
    invariant extents.size == size_before(parts, n) <= source.size
    invariant leads_to(extents.addresses, source[..extents.size], rewritten.addresses, next)
    invariant every used: Int {
      extents.addresses.count_of(used)
        <= uses_allowed(source[..extents.size], taken, next, rewritten.size, used)
    }

    Span { address, size } = part.span
    target = if shared[n] { address } else { next + rewritten.size }
    prove source[..extents.size + size] == source[..extents.size] + part.span.addresses()
    prove every used: Int {
      range_list(target, target + size).count_of(used) == Int(target <= used < target + size)
    } by {
      counts_in_range(target, target + size, used)
    }

    // Unlike `push`, this joins extents that touch.
    extents.overwrite(extents.size, size, target)
    if not shared[n] { rewritten.push(size, address) }
  }

  Layout { extents, rewritten }
}
