// Sets of addresses, such as those that can still be read.
import ./extents { Span }

// The runs ascend, and no two of them touch.
pub type AddressSet { pub readonly runs: List<Span> }

// Bytes of a file that are next to each other on the tape, and are all in one of a set's runs, or
// else all outside the set.
pub data Part { offset: Size, span: Span, run: Size? }

// The spans can come in any order, and can overlap.
pub fn AddressSet.of(take spans: List<Span>) -> AddressSet {
  spans.sort_by_int(span => span.address)
  var runs = List<Span>()
  for span in spans { add_span(edit runs, span) }
  AddressSet { runs }
}

// Adds a span that starts no earlier than the last run does.
fn add_span(edit runs: List<Span>, span: Span) {
  if span.size == 0 { return }
  if runs.last() is some(last) and span.address <= last.end() {
    runs[runs.size - 1].size = max(last.end(), span.end()) - last.address
  } else {
    runs.push(span)
  }
}

// Cuts a file's spans wherever they enter or leave the set.
pub fn AddressSet.split(self, spans: [Span]) -> List<Part> {
  var parts = List<Part>(), offset: Size = 0
  for span in spans {
    var done = 0
    while done < span.size {
      part =
        @first_part(offset + done, Span { address: span.address + done, size: span.size - done })
      parts.push(part)
      done += part.span.size
    }

    offset += span.size
  }

  parts
}

fn AddressSet.first_part(self, offset: Size, span: Span) -> Part {
  address = span.address
  next = @runs.partition_point(run => run.address <= address)
  if @runs.get(next - 1) is some(run) and address < run.end() {
    size = min(span.size, run.end() - address)
    return Part { offset, span: Span { address, size }, run: next - 1 }
  }

  size = if @runs.get(next) is some(run) {
    min(span.size, run.address - address)
  } else {
    span.size
  }

  Part { offset, span: Span { address, size }, run: none }
}
