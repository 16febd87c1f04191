// Sets of addresses, such as those that can still be read.
import ./extents { Span, addresses_in }

pub type AddressSet { pub readonly runs: List<Span> }
  claim are_apart(@runs)

// Whether the runs ascend, and no two of them touch.
spec fn are_apart(runs: [Span]) -> Bool {
  every j in 0..runs.size {
    runs[j].size > 0 and every i in 0..j { runs[i].end() < runs[j].address }
  }
}

pub spec fn covers(spans: [Span], address: Int) -> Bool {
  any span in spans { span.has(address) }
}

pub spec fn AddressSet.has(self, address: Int) -> Bool { covers(@runs, address) }

// Bytes of a file that are next to each other on the tape, and are all in one of a set's runs, or
// else all outside the set.
pub data Part { offset: Size, span: Span, run: Size? }

pub spec fn Part.is_true_of(self, set: AddressSet) -> Bool {
  @span.size > 0
    and if @run is some(i) {
      i < set.runs.size
        and set.runs[i].address <= @span.address
        and @span.end() <= set.runs[i].end()
    } else {
      every run in set.runs { run.end() <= @span.address or @span.end() <= run.address }
    }
}

// How many of the file's bytes come before part n.
pub spec fn size_before(parts: [Part], n: Int) -> Int {
  if 0 < n <= parts.size { parts[n - 1].offset + parts[n - 1].span.size } else { 0 }
}

// Whether the parts follow one another, and have just those addresses.
pub spec fn are_parts_of(parts: [Part], addresses: [Int]) -> Bool {
  size_before(parts, parts.size) == addresses.size and every n in 0..parts.size {
    parts[n].offset == size_before(parts, n)
      and size_before(parts, n + 1) <= addresses.size
      and addresses[parts[n].offset..size_before(parts, n + 1)] == parts[n].span.addresses()
  }
}

// The spans can come in any order, and can overlap.
pub fn AddressSet.of(take spans: List<Span>) -> AddressSet {
  claim every address: Int { result.has(address) == covers(old spans, address) }

  spans.sort_by_int(span => span.address)
  var runs = List<Span>()
  for i, span in spans {
    invariant every address: Int { covers(runs, address) == covers(spans[..i], address) }

    add_span(edit runs, span)
  }

  AddressSet { runs }
}

fn add_span(edit runs: List<Span>, span: Span) {
  proved require are_apart(runs) and (runs.last()?.address else 0) <= span.address
  claim are_apart(runs) and (runs.last()?.address else 0) <= span.address
  claim every address: Int {
    covers(runs, address) == (covers(old runs, address) or span.has(address))
  }

  if span.size == 0 { return }
  if runs.last() is some(last) and span.address <= last.end() {
    runs[runs.size - 1].size = max(last.end(), span.end()) - last.address
  } else {
    runs.push(span)
  }
}

pub fn AddressSet.intersection(self, other: AddressSet) -> AddressSet {
  claim every address: Int {
    result.has(address) == (@has(address) and other.has(address))
  }

  var shared = List<Span>()
  parts = @split(other.runs)
  spec addresses = addresses_in(other.runs)
  for n, part in parts {
    invariant every address: Int {
      covers(shared, address) == (@has(address) and addresses[..size_before(parts, n)].has(address))
    }

    prove addresses[..size_before(parts, n + 1)]
      == addresses[..size_before(parts, n)] + part.span.addresses()
    if part.run is not none { shared.push(part.span) }
  }

  prove every address: Int { addresses.has(address) == other.has(address) } by {
    covers_its_addresses(other.runs, address)
  }

  AddressSet.of(shared)
}

pub fn AddressSet.difference(self, other: AddressSet) -> AddressSet {
  AddressSet.of(other.split(@runs).filter(part => part.run is none).map(part => part.span))
}

pub fn AddressSet.has_any(self, spans: [Span]) -> Bool {
  @split(spans).any(part => part.run is not none)
}

pub proof fn covers_its_addresses(spans: [Span], address: Int) {
  claim addresses_in(spans).has(address) == covers(spans, address)
  decreases spans.size

  if spans.last() is some(last) {
    earlier = spans[..spans.size - 1]
    covers_its_addresses(earlier, address)
    prove if last.has(address) { last.addresses()[address - last.address] == address }
  }
}

// Cuts a file's spans wherever they enter or leave the set.
pub fn AddressSet.split(self, spans: [Span]) -> List<Part> {
  claim are_parts_of(result, addresses_in(spans))
  claim every part in result { part.is_true_of(self) }

  var parts = List<Part>(), offset: Size = 0
  for n, span in spans {
    invariant offset == addresses_in(spans[..n]).size

    var done = 0
    while done < span.size {
      invariant 0 <= done <= span.size
      invariant are_parts_of(parts, addresses_in(spans[..n]) + span.addresses()[..done])

      rest = Span { address: span.address + done, size: span.size - done }
      part = @first_part(offset + done, rest)
      parts.push(part)
      done += part.span.size
    }

    offset += span.size
  }

  parts
}

fn AddressSet.first_part(self, offset: Size, span: Span) -> Part {
  proved require span.size > 0
  claim result.is_true_of(self) and result.offset == offset
  claim result.span.address == span.address and result.span.size <= span.size

  address = span.address
  next = @runs.partition_point(run => run.address <= address)
  if @runs.get(next - 1) is some(run) and address < run.end() {
    size = min(span.size, run.end() - address)
    return Part { offset, span: Span { address, size }, run: next - 1 }
  }

  size = if @runs.get(next) is some(run) {
    min(span.size, run.address - address)
  } else {
    span.size
  }

  Part { offset, span: Span { address, size }, run: none }
}
