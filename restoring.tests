fn cost(layout: Layout, price: Int) -> Int {
  layout.rewritten.size + price * layout.extents.count()
}

test "no other choice of parts to share costs less" (drawn: List<(u8, Bool)>, price: u8) {
  var parts = List<Part>(), offset: Size = 0
  for (number, is_taken) in drawn.first_items(7) {
    span = Span { address: 2 * offset, size: 1 + number % 50 }
    parts.push(Part { offset, span, run: if is_taken { 0 } else { none } })
    offset += span.size
  }

  shared = worth_sharing(parts, price % 40)
  for n, part in parts { expect part.run is none or not shared[n] }
  least = cost(lay_out(parts, shared, 1000), price % 40)
  for bits in 0..1 << parts.size {
    other = List.filled_by(parts.size, n => parts[n].run is none and (bits >> n) % 2 == 1)
    expect least <= cost(lay_out(parts, other, 1000), price % 40)
  }
}
