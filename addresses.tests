fn spans_of(pairs: [(u8, u8)]) -> List<Span> {
  pairs.map(((address, size)) => Span { address, size: size % 20 })
}

fn listed(spans: [Span]) -> List<Int> {
  spans.flat_map(span => List.filled_by(span.size, i => span.address + i))
}

test "a set has its spans' addresses, in runs that don't touch" (pairs: List<(u8, u8)>) {
  runs = AddressSet.of(spans_of(pairs)).runs
  expect listed(runs) == Set.of(listed(spans_of(pairs))).keys().sorted()
  for i in 1..runs.size { expect runs[i - 1].end() < runs[i].address }
}

test "a file's parts say which of its bytes are in the set" (
  pairs: List<(u8, u8)>,
  file: List<(u8, u8)>,
) {
  members = listed(spans_of(pairs))
  parts = AddressSet.of(spans_of(pairs)).split(spans_of(file))
  expect listed(parts.map(part => part.span)) == listed(spans_of(file))
  var offset = 0
  for part in parts {
    expect part.offset == offset
    expect listed([part.span]).all(address => members.has(address) == (part.run is not none))
    offset += part.span.size
  }
}
