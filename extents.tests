test "an overwrite in the middle splits an extent" {
  var file = Extents.new()
  file.overwrite(0, 10, 100)
  file.overwrite(3, 2, 500)
  expect file.within(1, 9) == [
    Span { address: 101, size: 2 },
    Span { address: 500, size: 2 },
    Span { address: 105, size: 4 },
  ]
}

test "appends that are neighbors on the tape make one extent" {
  var file = Extents.new()
  for n in 0..5 { file.overwrite(n * 10, 10, 100 + n * 10) }
  expect file.within(0, 50) == [Span { address: 100, size: 50 }]
}

type Step = overwrite(u8, u8, Bool) | truncate(u8) | read(u8, u8)

test "it agrees with a list of every byte's address" (steps: List<Step>) {
  var file = Extents.new(), addresses = List<Int>(), next = 0
  for step in steps {
    match step {
      :overwrite(place, length, leaves_gap) => {
        offset = Int(place) % (addresses.size + 1)
        size = Int(length) % 16
        if leaves_gap { next += 3 }
        predicted = file.count_after_overwrite(offset, size, next)
        file.overwrite(offset, size, next)
        expect file.count() == predicted

        addresses.grow_to(offset + size, 0)
        for i in 0..size { addresses[offset + i] = next + i }
        next += size
      }
      :truncate(place) => {
        size = Int(place) % (addresses.size + 1)
        file.truncate(size)
        addresses.truncate(size)
      }
      :read(a, b) => {
        to = Int(a) % (addresses.size + 1)
        from = Int(b) % (to + 1)
        expect listed(file.within(from, to)) == addresses[from..to]
      }
    }

    expect listed(file.spans()) == addresses

    // The index holds no more extents than it needs.
    var breaks = 0
    for i, address in addresses { breaks += Int(i == 0 or address != addresses[i - 1] + 1) }
    expect file.count() == breaks
  }
}

fn listed(extents: [Span]) -> List<Int> {
  extents.flat_map(extent => List.filled_by(extent.size, i => extent.address + i))
}
