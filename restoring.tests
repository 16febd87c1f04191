test "no other choice of parts to share costs less" (drawn: List<(u8, Bool)>, number: u8) {
  price = Int(number % 40)
  var source = Extents.new(), spans = List<Span>()
  for (size, is_taken) in drawn.first_items(7) {
    span = Span { address: 2 * source.size, size: 1 + size % 50 }
    source.push(span.size, span.address)
    if is_taken { spans.push(span) }
  }

  taken = AddressSet.of(spans)
  parts = taken.split(source.within(0, source.size))
  least = cost(source, taken, worth_sharing(parts, price), price)
  for bits in 0..1 << parts.size {
    other = List.filled_by(parts.size, n => parts[n].run is none and (bits >> n) % 2 == 1)
    expect least <= cost(source, taken, other, price)
  }
}

fn cost(source: Extents, taken: AddressSet, shared: [Bool], price: Int) -> Int {
  parts = taken.split(source.within(0, source.size))
  for n, part in parts { expect part.run is none or not shared[n] }
  layout = lay_out(parts, shared, 1000, source.addresses, proof_only(taken))
  layout.rewritten.size + price * layout.extents.count()
}
