// Turns bytes into an index, or refuses them. They may have been forged.
part of index

pub fn decode_header(bytes: [u8]) -> Header fails Malformed {
  claim succeeds == has_header(bytes)
  claim if succeeds {
    result.generation.number == number_of(bytes) and (result.previous else -1) == link_of(bytes)
  }

  var input = cursor.new(bytes)
  read_header(edit input)
}

// An index only refers to what was written before it, which is the addresses below `limit`.
pub fn decode(bytes: [u8], limit: Size) -> Index fails Malformed {
  claim if succeeds { result.header.generation.number == number_of(bytes) }

  claim if succeeds { result.tree.is_within(limit) }
  claim if is_readable(bytes, limit) { succeeds }

  // Every path leads to the same item as it did in the tree that was encoded.
  claim every tree: Tree {
    if succeeds and lists(bytes, tree) { result.tree.is_like(tree) }
  }

  var input = cursor.new(bytes)
  header = read_header(edit input)

  var spans = List<Span>()
  proof if is_readable(bytes, limit) { has_good_pages(bytes, limit) }
  folders = read_folders(edit input, limit, edit spans)
  prove every address: Int {
    if is_readable(bytes, limit) { uses_in_all(folders, address) <= 1 }
  } by {
    if is_readable(bytes, limit) { shares_no_address(folders, bytes, limit, address) }
  }

  if overlap(spans) { fail Malformed {} }
  decoded = Tree.of(folders)
  prove every tree: Tree {
    if lists(bytes, tree) { decoded.is_like(tree) }
  } by {
    decodes_alike(decoded, tree, bytes)
  }

  Index { header, tree: decoded }
}

fn read_folders(edit input: Cursor, limit: Size, edit spans: List<Span>) -> List<Folder>
    fails Malformed {
  proved require spans.is_empty()
  claim if succeeds {
    is_tree(result)
      and are_below(spans, limit)
      and every folder in result { has_good_names(folder) }
  }

  claim every address: Int {
    if succeeds { uses_of(spans, address) == uses_in_all(result, address) }
  }

  claim if succeeds { all_named_in(result) == range_list(1, result.size) }
  claim every listing: Listing {
    if succeeds and old input.rest == listing.pages.flat_map(page_bytes) {
      are_pages_in_order(listing.pages, result)
    }
  }

  claim every listing: Listing {
    if old input.rest == listing.pages.flat_map(page_bytes)
        and are_good_pages(listing.pages, limit) {
      succeeds
    }
  }

  var folders = List<Folder>(), named: Size = 1
  while folders.size < named {
    invariant every listing: Listing {
      if old input.rest == listing.pages.flat_map(page_bytes) {
        folders.size <= listing.pages.size
          and named == 1 + folder_count(listing.pages[..folders.size])
          and are_pages_in_order(listing.pages[..folders.size], folders)
          and input.rest == listing.pages[folders.size..].flat_map(page_bytes)
      }
    }

    folders.push(read_folder(edit input, edit named, limit, edit spans))
  }

  if not input.is_at_end() { fail Malformed {} }
  folders
}

// `named` counts the folders that have been named so far, which is the number of the next one.
fn read_folder(edit input: Cursor, edit named: Size, limit: Size, edit spans: List<Span>) -> Folder
    fails Malformed {
  claim if succeeds {
    numbers_once(result, old named, named) and old input.rest.size >= 8
  }

  claim if succeeds {
    has_good_names(result) and if are_below(old spans, limit) { are_below(spans, limit) }
  }

  claim every address: Int {
    if succeeds {
      uses_of(spans, address) == uses_of(old spans, address) + uses_in(result, address)
    }
  }

  claim if succeeds {
    named_in(result.entry_list()) == range_list(old named, named)
  }

  claim every page: Page {
    if succeeds and (old input.rest).starts_with(page_bytes(page)) {
      are_lines_of(page.lines, result.entry_list())
        and named == old named + page.lines.count(line => line.kind == 'd')
        and old input.rest == page_bytes(page) + input.rest
    }
  }

  claim every page: Page {
    if (old input.rest).starts_with(page_bytes(page)) and is_good_page(page, limit) { succeeds }
  }

  var folder = Folder()
  count = read_size(edit input)
  for i in 0..count {
    invariant numbers_once(folder, old named, named)
    invariant has_good_names(folder) and if are_below(old spans, limit) { are_below(spans, limit) }
    invariant every address: Int {
      uses_of(spans, address) == uses_of(old spans, address) + uses_in(folder, address)
    }

    invariant named_in(folder.entry_list()) == range_list(old named, named)
    invariant every page: Page {
      if (old input.rest).starts_with(page_bytes(page)) {
        count == page.lines.size
          and named == old named + page.lines[..i].count(line => line.kind == 'd')
          and are_lines_of(page.lines[..i], folder.entry_list())
          and old input.rest
            == number_bytes(count) + page.lines[..i].flat_map(line_bytes) + input.rest
      }
    }

    (name, node) = read_entry(edit input, named, limit, edit spans)
    if node is :folder(_) { named += 1 }
    if folder.put(name, node) is not none { fail Malformed {} }
  }

  folder
}

// If the entry is a folder, it gets that number.
fn read_entry(edit input: Cursor, number: Size, limit: Size, edit spans: List<Span>) -> (Text, Node)
    fails Malformed {
  claim if succeeds and result.1 is :folder(inner) { inner == number }
  claim if succeeds {
    is_good_name(result.0) and if are_below(old spans, limit) { are_below(spans, limit) }
  }

  claim every address: Int {
    if succeeds {
      uses_of(spans, address) == uses_of(old spans, address) + uses_by(result.1, address)
    }
  }

  claim every line: Line {
    if succeeds and (old input.rest).starts_with(line_bytes(line)) {
      is_line_of(line, result.0, result.1) and old input.rest == line_bytes(line) + input.rest
    }
  }

  claim every line: Line {
    if (old input.rest).starts_with(line_bytes(line)) and is_good_line(line, limit) { succeeds }
  }

  name = read_sized(edit input).utf8() else fail Malformed {}
  if not is_name(name) { fail Malformed {} }
  kind = read_bytes(edit input, 1)[0]
  if kind == folder_kind { return (name, :folder(number)) }
  if kind != file_kind and kind != pinned_kind { fail Malformed {} }
  extents = read_extents(edit input, limit, edit spans)
  (name, :file(File { extents, is_pinned: kind == pinned_kind }))
}

// An index that listed the same bytes many times could fill the memory of whoever reads its files.
fn overlap(take spans: List<Span>) -> Bool {
  proved require every span in spans { span.size > 0 }
  claim result == any address: Int { uses_of(old spans, address) > 1 }

  spec unsorted = spans
  spans.sort_by_int(span => span.address)
  for i in 1..spans.size {
    if spans[i - 1].address + spans[i - 1].size > spans[i].address {
      prove uses_of(unsorted, spans[i].address) > 1 by { neighbors_share(spans, unsorted, i) }
      return true
    }
  }

  prove every address: Int { uses_of(unsorted, address) <= 1 } by {
    apart_spans_share_nothing(spans, address)
  }

  false
}

fn read_header(edit input: Cursor) -> Header fails Malformed {
  claim succeeds == has_header(old input.rest)
  claim if succeeds {
    old input.rest.size >= 32 and input.rest == (old input.rest)[32..]
  }

  claim if succeeds {
    result.generation.number == number_of(old input.rest)
      and (result.previous else -1) == link_of(old input.rest)
  }

  block_size = read_version(edit input)
  number = read_size(edit input)
  time = Moment.checked_from_micros(read_number(edit input)) else fail Malformed {}
  link = read_number(edit input)
  previous = BlockCount.of(link)
  if previous is none and link != -1 { fail Malformed {} }
  Header { generation: Generation { number, time }, previous, block_size }
}

// Returns the block size that comes with version 2, or none for version 1.
fn read_version(edit input: Cursor) -> BlockSize? fails Malformed {
  number = read_number(edit input)
  if number == 1 { return none }
  if number % (1 << 32) != 2 { fail Malformed {} }
  block_size = BlockSize.of(number / (1 << 32)) else fail Malformed {}
  block_size
}

// Adds the file's extents to `spans` too.
fn read_extents(edit input: Cursor, limit: Size, edit spans: List<Span>) -> Extents
    fails Malformed {
  claim if are_below(old spans, limit) { are_below(spans, limit) }
  claim every address: Int {
    if succeeds {
      uses_of(spans, address) == uses_of(old spans, address) + result.addresses.count_of(address)
    }
  }

  claim every listed: List<Span> {
    if succeeds and (old input.rest).starts_with(spans_bytes(listed)) {
      result.addresses == addresses_in(listed)
        and old input.rest == spans_bytes(listed) + input.rest
    }
  }

  claim every listed: List<Span> {
    if (old input.rest).starts_with(spans_bytes(listed)) and are_good_spans(listed, limit) {
      succeeds
    }
  }

  var extents = Extents.new()
  count = read_size(edit input)
  for i in 0..count {
    invariant if are_below(old spans, limit) { are_below(spans, limit) }
    invariant every address: Int {
      uses_of(spans, address) == uses_of(old spans, address) + extents.addresses.count_of(address)
    }

    invariant every listed: List<Span> {
      if (old input.rest).starts_with(spans_bytes(listed)) {
        count == listed.size
          and extents.addresses == addresses_in(listed[..i])
          and old input.rest == number_bytes(count) + listed[..i].flat_map(span_bytes) + input.rest
      }
    }

    span = read_span(edit input)
    if span.size == 0
        or span.address + span.size > limit
        or Size.of(extents.size + span.size) is none {
      fail Malformed {}
    }

    extents.push(span.size, span.address)
    spans.push(span)
    prove every address: Int { span.addresses().count_of(address) == Int(span.has(address)) } by {
      counts_in_range(span.address, span.address + span.size, address)
    }
  }

  extents
}

fn read_span(edit input: Cursor) -> Span fails Malformed {
  claim every span: Span {
    if (old input.rest).starts_with(span_bytes(span)) {
      succeeds and result == span and old input.rest == span_bytes(span) + input.rest
    }
  }

  address = read_size(edit input)
  Span { address, size: read_size(edit input) }
}
