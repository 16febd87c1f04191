// Turns an index into bytes and back. Each index lists every file, so it can be read on its own.
part listing, proofs/index

import cursor { Cursor }
import ./extents { Extents, Span, addresses_in, counts_in_range }
import ./fields {
  Malformed, number_at, number_bytes, sized_bytes, put_number, put_sized, read_bytes, read_number,
  read_size, read_sized,
}
import ./tape { BlockCount }
import ./tree {
  File, Folder, Node, Tree, has_good_names, is_good_name, uses_by, uses_in, uses_in_all, child,
  item_of, node_of, is_name, is_tree, names_once,
}

const version = 1
const header_size = 4 * 8
const folder_kind = 'd'
const file_kind = 'f'
const pinned_kind = 'p'

// Indexes are numbered from 1, which is the empty one that formatting writes.
pub data Generation { number: Size, time: Moment }

// `previous` is the block of the data partition at which the index before this one starts.
pub data Header { generation: Generation, previous: BlockCount? }

pub data Index { header: Header, tree: Tree }

pub fn encoded_size(listing_size: Int) -> Int { header_size + listing_size }

// An index's generation and its link, where FORMAT.txt puts them.
pub spec fn number_of(bytes: [u8]) -> Int { number_at(bytes, 8) }
pub spec fn link_of(bytes: [u8]) -> Int { number_at(bytes, 24) }

pub spec fn has_header(bytes: [u8]) -> Bool {
  bytes.size >= 32
    and number_at(bytes, 0) == 1
    and 0 <= number_of(bytes) <= 1 << 56
    and -(1 << 59) <= number_at(bytes, 16) <= 1 << 59
    and -1 <= link_of(bytes) < 1 << 32
}

pub fn encode(header: Header, tree: Tree) -> List<u8> {
  claim result.size == encoded_size(tree.usage.listing)
  claim number_of(result) == header.generation.number
    and link_of(result) == (header.previous else -1)

  claim has_header(result) and lists(result, tree)

  // Room was set aside for this many bytes.
  size = encoded_size(tree.usage.listing)

  var out = List<u8>()
  out.reserve_exact(size)
  put_number(edit out, version)
  put_number(edit out, header.generation.number)
  put_number(edit out, header.generation.time.micros())
  put_number(edit out, header.previous else -1)

  listing = put_folders(edit out, tree)
  prove out[32..] == listing.pages.flat_map(page_bytes)
  if out.size != size {
    panic("an index is the size that its changes were planned to make it")
  }

  proof {
    fields.number_reads_back(out, 0, 1)
    fields.number_reads_back(out, 16, header.generation.time.micros())
    fields.number_reads_back(out, 8, header.generation.number)
    fields.number_reads_back(out, 24, header.previous else -1)
  }

  out
}

// Folders are written in the order in which they're named, so no entry needs to point at one.
fn put_folders(edit out: List<u8>, tree: Tree) -> ProofOnly<Listing> {
  claim out == old out + result.pages.flat_map(page_bytes)
  claim is_listing_of(result.pages, result.numbers, tree.folders)

  var waiting = Deque<Size>(), spans = List<Span>()
  spec var pages = List<Page>()
  spec var numbers = List<Size>()
  waiting.push_back(0)
  while waiting.pop_front() is some(number) {
    invariant out == old out + pages.flat_map(page_bytes)
      and are_pages_of(pages, numbers, tree.folders)
    invariant numbers + waiting.items() == [0] + named_by(numbers, tree.folders)
    invariant are_named_first(numbers, tree.folders)

    page = put_folder(edit out, tree.folders[number], edit waiting, edit spans)
    spec pages = pages + [page]
    spec numbers = numbers + [number]
  }

  proof_only(Listing { pages, numbers })
}

// `spans` is only scratch space, which saves an allocation for each file.
fn put_folder(
  edit out: List<u8>,
  folder: Folder,
  edit waiting: Deque<Size>,
  edit spans: List<Span>,
) -> ProofOnly<Page> {
  claim out == old out + page_bytes(result) and are_lines_of(result.lines, folder.entry_list())
  claim waiting.items() == (old waiting).items() + named_in(folder.entry_list())

  put_number(edit out, folder.size)
  spec var lines = List<Line>()
  for name, node in folder {
    invariant lines.size + _rest.size() == folder.size
    invariant out == old out + number_bytes(folder.size) + lines.flat_map(line_bytes)
    invariant are_lines_of(lines, folder.entry_list()[..lines.size])
    invariant waiting.items() == (old waiting).items() + named_in(folder.entry_list()[..lines.size])

    line = put_entry(edit out, name, node, edit spans)
    spec lines = lines + [line]
    if node is :folder(inner) { waiting.push_back(inner) }
  }

  proof_only(Page { lines })
}

fn put_entry(edit out: List<u8>, name: Str, node: Node, edit spans: List<Span>) -> ProofOnly<Line> {
  claim out == old out + line_bytes(result) and is_line_of(result, name, node)

  put_sized(edit out, name)
  :file(file) = node else {
    out.push(folder_kind)
    return proof_only(Line { name, kind: folder_kind, spans: [] })
  }

  kind: u8 = if file.is_pinned { pinned_kind } else { file_kind }
  out.push(kind)
  spans = file.extents.within(0, file.extents.size, replace(edit spans, []))
  put_spans(edit out, spans)
  proof_only(Line { name, kind, spans })
}

fn put_spans(edit out: List<u8>, spans: [Span]) {
  claim out == old out + spans_bytes(spans)

  put_number(edit out, spans.size)
  for i, span in spans {
    invariant out == old out + number_bytes(spans.size) + spans[..i].flat_map(span_bytes)

    put_number(edit out, span.address)
    put_number(edit out, span.size)
  }
}

pub fn decode_header(bytes: [u8]) -> Header fails Malformed {
  claim succeeds == has_header(bytes)
  claim if succeeds {
    result.generation.number == number_of(bytes) and (result.previous else -1) == link_of(bytes)
  }

  var input = cursor.new(bytes)
  read_header(edit input)
}

// An index only refers to what was written before it, which is the addresses below `limit`.
pub fn decode(bytes: [u8], limit: Size) -> Index fails Malformed {
  claim if succeeds { result.header.generation.number == number_of(bytes) }

  claim if succeeds { result.tree.is_within(limit) }
  claim if is_readable(bytes, limit) { succeeds }

  // Every path leads to the same item as it did in the tree that was encoded.
  claim every tree: Tree {
    if succeeds and lists(bytes, tree) { result.tree.is_like(tree) }
  }

  var input = cursor.new(bytes)
  header = read_header(edit input)

  var spans = List<Span>()
  proof if is_readable(bytes, limit) { has_good_pages(bytes, limit) }
  folders = read_folders(edit input, limit, edit spans)
  prove every address: Int {
    if is_readable(bytes, limit) { uses_in_all(folders, address) <= 1 }
  } by {
    if is_readable(bytes, limit) { shares_no_address(folders, bytes, limit, address) }
  }

  if overlap(spans) { fail Malformed {} }
  decoded = Tree.of(folders)
  prove every tree: Tree {
    if lists(bytes, tree) { decoded.is_like(tree) }
  } by {
    decodes_alike(decoded, tree, bytes)
  }

  Index { header, tree: decoded }
}

fn read_folders(edit input: Cursor, limit: Size, edit spans: List<Span>) -> List<Folder>
    fails Malformed {
  proved require spans.is_empty()
  claim if succeeds {
    is_tree(result)
      and are_below(spans, limit)
      and every folder in result { has_good_names(folder) }
  }

  claim every address: Int {
    if succeeds { uses_of(spans, address) == uses_in_all(result, address) }
  }

  claim if succeeds { all_named_in(result) == range_list(1, result.size) }
  claim every listing: Listing {
    if succeeds and old input.rest == listing.pages.flat_map(page_bytes) {
      are_pages_in_order(listing.pages, result)
    }
  }

  claim every listing: Listing {
    if old input.rest == listing.pages.flat_map(page_bytes)
        and are_good_pages(listing.pages, limit) {
      succeeds
    }
  }

  var folders = List<Folder>(), named: Size = 1
  while folders.size < named {
    invariant folders.size <= named and named > 0 and names_once(folders, named)
    invariant are_below(spans, limit) and every folder in folders { has_good_names(folder) }
    invariant every address: Int { uses_of(spans, address) == uses_in_all(folders, address) }
    invariant all_named_in(folders) == range_list(1, named)
    invariant every listing: Listing {
      if old input.rest == listing.pages.flat_map(page_bytes) {
        folders.size <= listing.pages.size
          and named == 1 + folder_count(listing.pages[..folders.size])
          and are_pages_in_order(listing.pages[..folders.size], folders)
          and input.rest == listing.pages[folders.size..].flat_map(page_bytes)
      }
    }

    folders.push(read_folder(edit input, edit named, limit, edit spans))
  }

  if not input.is_at_end() { fail Malformed {} }
  folders
}

// `named` counts the folders that have been named so far, which is the number of the next one.
fn read_folder(edit input: Cursor, edit named: Size, limit: Size, edit spans: List<Span>) -> Folder
    fails Malformed {
  claim if succeeds {
    numbers_once(result, old named, named) and old input.rest.size >= 8
  }

  claim if succeeds {
    has_good_names(result) and if are_below(old spans, limit) { are_below(spans, limit) }
  }

  claim every address: Int {
    if succeeds {
      uses_of(spans, address) == uses_of(old spans, address) + uses_in(result, address)
    }
  }

  claim if succeeds {
    named_in(result.entry_list()) == range_list(old named, named)
  }

  claim every page: Page {
    if succeeds and (old input.rest).starts_with(page_bytes(page)) {
      are_lines_of(page.lines, result.entry_list())
        and named == old named + page.lines.count(line => line.kind == 'd')
        and old input.rest == page_bytes(page) + input.rest
    }
  }

  claim every page: Page {
    if (old input.rest).starts_with(page_bytes(page)) and is_good_page(page, limit) { succeeds }
  }

  var folder = Folder()
  count = read_size(edit input)
  for i in 0..count {
    invariant numbers_once(folder, old named, named)
    invariant has_good_names(folder) and if are_below(old spans, limit) { are_below(spans, limit) }
    invariant every address: Int {
      uses_of(spans, address) == uses_of(old spans, address) + uses_in(folder, address)
    }

    invariant named_in(folder.entry_list()) == range_list(old named, named)
    invariant every page: Page {
      if (old input.rest).starts_with(page_bytes(page)) {
        count == page.lines.size
          and named == old named + page.lines[..i].count(line => line.kind == 'd')
          and are_lines_of(page.lines[..i], folder.entry_list())
          and old input.rest
            == number_bytes(count) + page.lines[..i].flat_map(line_bytes) + input.rest
      }
    }

    (name, node) = read_entry(edit input, named, limit, edit spans)
    if node is :folder(_) { named += 1 }
    if folder.put(name, node) is not none { fail Malformed {} }
  }

  folder
}

// If the entry is a folder, it gets that number.
fn read_entry(edit input: Cursor, number: Size, limit: Size, edit spans: List<Span>) -> (Text, Node)
    fails Malformed {
  claim if succeeds and result.1 is :folder(inner) { inner == number }
  claim if succeeds {
    is_good_name(result.0) and if are_below(old spans, limit) { are_below(spans, limit) }
  }

  claim every address: Int {
    if succeeds {
      uses_of(spans, address) == uses_of(old spans, address) + uses_by(result.1, address)
    }
  }

  claim every line: Line {
    if succeeds and (old input.rest).starts_with(line_bytes(line)) {
      is_line_of(line, result.0, result.1) and old input.rest == line_bytes(line) + input.rest
    }
  }

  claim every line: Line {
    if (old input.rest).starts_with(line_bytes(line)) and is_good_line(line, limit) { succeeds }
  }

  name = read_sized(edit input).utf8() else fail Malformed {}
  if not is_name(name) { fail Malformed {} }
  kind = read_bytes(edit input, 1)[0]
  if kind == folder_kind { return (name, :folder(number)) }
  if kind != file_kind and kind != pinned_kind { fail Malformed {} }
  extents = read_extents(edit input, limit, edit spans)
  (name, :file(File { extents, is_pinned: kind == pinned_kind }))
}

// Whether the folders inside this one have different numbers, all in from..to.
spec fn numbers_once(folder: Folder, from: Int, to: Int) -> Bool {
  from <= to and every name: Text {
    if folder.get(name) is some(:folder(inner)) {
      from <= inner < to and every other: Text {
        if folder.get(other) is some(:folder(same)) and same == inner { other == name }
      }
    }
  }
}

// An index that listed the same bytes many times could fill the memory of whoever reads its files.
fn overlap(take spans: List<Span>) -> Bool {
  proved require every span in spans { span.size > 0 }
  claim result == any address: Int { uses_of(old spans, address) > 1 }

  spec unsorted = spans
  spans.sort_by_int(span => span.address)
  for i in 1..spans.size {
    invariant every j in 1..i { spans[j - 1].address + spans[j - 1].size <= spans[j].address }

    if spans[i - 1].address + spans[i - 1].size > spans[i].address {
      prove uses_of(unsorted, spans[i].address) > 1 by { neighbors_share(spans, unsorted, i) }
      return true
    }
  }

  prove every address: Int { uses_of(unsorted, address) <= 1 } by {
    apart_spans_share_nothing(spans, address)
    permutation_sum(spans, unsorted, span => Int(span.has(address)))
  }

  false
}

fn read_header(edit input: Cursor) -> Header fails Malformed {
  claim succeeds == has_header(old input.rest)
  claim if succeeds {
    old input.rest.size >= 32 and input.rest == (old input.rest)[32..]
  }

  claim if succeeds {
    result.generation.number == number_of(old input.rest)
      and (result.previous else -1) == link_of(old input.rest)
  }

  if read_number(edit input) != version { fail Malformed {} }
  number = read_size(edit input)
  time = Moment.checked_from_micros(read_number(edit input)) else fail Malformed {}
  link = read_number(edit input)
  previous = BlockCount.of(link)
  if previous is none and link != -1 { fail Malformed {} }
  Header { generation: Generation { number, time }, previous }
}

// Adds the file's extents to `spans` too.
fn read_extents(edit input: Cursor, limit: Size, edit spans: List<Span>) -> Extents
    fails Malformed {
  claim if are_below(old spans, limit) { are_below(spans, limit) }
  claim every address: Int {
    if succeeds {
      uses_of(spans, address) == uses_of(old spans, address) + result.addresses.count_of(address)
    }
  }

  claim every listed: List<Span> {
    if succeeds and (old input.rest).starts_with(spans_bytes(listed)) {
      result.addresses == addresses_in(listed)
        and old input.rest == spans_bytes(listed) + input.rest
    }
  }

  claim every listed: List<Span> {
    if (old input.rest).starts_with(spans_bytes(listed)) and are_good_spans(listed, limit) {
      succeeds
    }
  }

  var extents = Extents.new()
  count = read_size(edit input)
  for i in 0..count {
    invariant if are_below(old spans, limit) { are_below(spans, limit) }
    invariant every address: Int {
      uses_of(spans, address) == uses_of(old spans, address) + extents.addresses.count_of(address)
    }

    invariant every listed: List<Span> {
      if (old input.rest).starts_with(spans_bytes(listed)) {
        count == listed.size
          and extents.addresses == addresses_in(listed[..i])
          and old input.rest == number_bytes(count) + listed[..i].flat_map(span_bytes) + input.rest
      }
    }

    span = read_span(edit input)
    if span.size == 0
        or span.address + span.size > limit
        or Size.of(extents.size + span.size) is none {
      fail Malformed {}
    }

    extents.push(span.size, span.address)
    spans.push(span)
    prove every address: Int { span.addresses().count_of(address) == Int(span.has(address)) } by {
      counts_in_range(span.address, span.address + span.size, address)
    }
  }

  extents
}

fn read_span(edit input: Cursor) -> Span fails Malformed {
  claim every span: Span {
    if (old input.rest).starts_with(span_bytes(span)) {
      succeeds and result == span and old input.rest == span_bytes(span) + input.rest
    }
  }

  address = read_size(edit input)
  Span { address, size: read_size(edit input) }
}
