// The folders of an index, as FORMAT.txt describes them. Only claims use this.
part of index

// An entry's kind is `d`, `f` or `p`, and only a file has spans.
data Line { name: Text, kind: u8, spans: List<Span> } where every span in spans { span.size > 0 }
data Page { lines: List<Line> }

// An index has a page for each folder. `numbers` says which of a tree's folders each one is.
spec data Listing { pages: List<Page>, numbers: List<Size> }

// Whether an index with these bytes lists that tree.
pub spec fn lists(bytes: [u8], tree: Tree) -> Bool {
  opaque
  bytes.size >= 32 and any listing: Listing {
    bytes[32..] == listing.pages.flat_map(page_bytes)
      and is_listing_of(listing.pages, listing.numbers, tree.folders)
  }
}

// Whether these are an index of a tree whose addresses are all different, and below `limit`.
pub spec fn is_readable(bytes: [u8], limit: Int) -> Bool {
  opaque
  has_header(bytes) and any tree: Tree { lists(bytes, tree) and tree.is_within(limit) }
}

spec fn span_bytes(span: Span) -> [u8] { number_bytes(span.address) + number_bytes(span.size) }

spec fn spans_bytes(spans: [Span]) -> [u8] { number_bytes(spans.size) + spans.flat_map(span_bytes) }

spec fn line_bytes(line: Line) -> [u8] {
  sized_bytes(line.name) + [line.kind] + if line.kind == 'd' { [] } else { spans_bytes(line.spans) }
}

spec fn page_bytes(page: Page) -> [u8] {
  number_bytes(page.lines.size) + page.lines.flat_map(line_bytes)
}

spec fn is_line_of(line: Line, name: Str, node: Node) -> Bool {
  line.name == name and match node {
    :folder(_) => line.kind == 'd'
    :file(file) => line.kind == (if file.is_pinned { 'p' } else { 'f' })
      and addresses_in(line.spans) == file.extents.addresses
  }
}

spec fn are_lines_of(lines: [Line], entries: [MapEntry<Text, Node>]) -> Bool {
  lines.size == entries.size
    and every i in 0..lines.size { is_line_of(lines[i], entries[i].key, entries[i].value) }
}

spec fn are_pages_of(pages: [Page], numbers: [Size], folders: [Folder]) -> Bool {
  pages.size == numbers.size and every i in 0..pages.size {
    numbers[i] < folders.size and are_lines_of(pages[i].lines, folders[numbers[i]].entry_list())
  }
}

// The top folder comes first, and then the others in the order that they're named.
spec fn is_listing_of(pages: [Page], numbers: [Size], folders: [Folder]) -> Bool {
  are_pages_of(pages, numbers, folders)
    and numbers == [0] + named_by(numbers, folders)
    and are_named_first(numbers, folders)
}

spec fn are_named_first(numbers: [Size], folders: [Folder]) -> Bool {
  every i in 0..numbers.size { i <= named_by(numbers[..i], folders).size }
}

spec fn named_by(numbers: [Size], folders: [Folder]) -> [Size] {
  numbers.flat_map(number => if number < folders.size {
    named_in(folders[number].entry_list())
  } else {
    []
  })
}

spec fn named_in(entries: [MapEntry<Text, Node>]) -> [Size] {
  entries.flat_map(entry => named_at(entry.value))
}

spec fn named_at(node: Node) -> [Size] {
  if node is :folder(number) { [number] } else { [] }
}

// These say the same of folders that are numbered in the order of their pages, as decoded ones are.
spec fn are_pages_in_order(pages: [Page], folders: [Folder]) -> Bool {
  pages.size == folders.size
    and every i in 0..pages.size { are_lines_of(pages[i].lines, folders[i].entry_list()) }
}

spec fn all_named_in(folders: [Folder]) -> [Size] {
  folders.flat_map(folder => named_in(folder.entry_list()))
}

spec fn are_below(spans: [Span], limit: Int) -> Bool {
  every span in spans { span.size > 0 and span.address + span.size <= limit }
}

spec fn uses_of(spans: [Span], address: Int) -> Int { spans.sum(span => Int(span.has(address))) }

// These say what the decoder accepts.
spec fn are_good_spans(spans: [Span], limit: Int) -> Bool {
  are_below(spans, limit) and addresses_in(spans).size <= 1 << 56
}

spec fn is_good_line(line: Line, limit: Int) -> Bool {
  is_good_name(line.name)
    and (line.kind == 'd' or (line.kind is 'f' | 'p' and are_good_spans(line.spans, limit)))
}

spec fn is_good_page(page: Page, limit: Int) -> Bool {
  every i in 0..page.lines.size {
    is_good_line(page.lines[i], limit)
      and every j in 0..i { page.lines[j].name != page.lines[i].name }
  }
}

spec fn are_good_pages(pages: [Page], limit: Int) -> Bool {
  pages.size == 1 + folder_count(pages) and every i in 0..pages.size {
    is_good_page(pages[i], limit) and i <= folder_count(pages[..i])
  }
}

spec fn folder_count(pages: [Page]) -> Int {
  pages.sum(page => page.lines.count(line => line.kind == 'd'))
}

// Whether the folders inside this one have different numbers, all in from..to.
spec fn numbers_once(folder: Folder, from: Int, to: Int) -> Bool {
  from <= to and every name: Text {
    if folder.get(name) is some(:folder(inner)) {
      from <= inner < to and every other: Text {
        if folder.get(other) is some(:folder(same)) and same == inner { other == name }
      }
    }
  }
}
