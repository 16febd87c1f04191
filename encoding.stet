// Turns an index into bytes. Each writer returns, for proofs alone, the lines that it wrote.
part of index

pub fn encode(header: Header, tree: Tree) -> List<u8> {
  claim result.size == encoded_size(tree.usage.listing)
  claim number_of(result) == header.generation.number
    and link_of(result) == (header.previous else -1)
    and block_size_of(result) == header.block_size

  claim has_header(result) and lists(result, tree)

  // Room was set aside for this many bytes.
  size = encoded_size(tree.usage.listing)

  version = if header.block_size is some(block_size) { 2 + block_size * (1 << 32) } else { 1 }
  var out = List<u8>()
  out.reserve_exact(size)
  put_number(edit out, version)
  put_number(edit out, header.generation.number)
  put_number(edit out, header.generation.time.micros())
  put_number(edit out, header.previous else -1)

  listing = put_folders(edit out, tree)
  prove out[32..] == listing.pages.flat_map(page_bytes)
  if out.size != size {
    panic("an index is the size that its changes were planned to make it")
  }

  proof {
    fields.number_reads_back(out, 0, version)
    fields.number_reads_back(out, 16, header.generation.time.micros())
    fields.number_reads_back(out, 8, header.generation.number)
    fields.number_reads_back(out, 24, header.previous else -1)
  }

  out
}

// Folders are written in the order in which they're named, so no entry needs to point at one.
fn put_folders(edit out: List<u8>, tree: Tree) -> ProofOnly<Listing> {
  claim out == old out + result.pages.flat_map(page_bytes)
  claim is_listing_of(result.pages, result.numbers, tree.folders)

  var waiting = Deque<Size>(), spans = List<Span>()
  spec var pages = List<Page>()
  spec var numbers = List<Size>()
  waiting.push_back(0)
  while waiting.pop_front() is some(number) {
    invariant numbers + waiting.items() == [0] + named_by(numbers, tree.folders)
    invariant are_named_first(numbers, tree.folders)

    page = put_folder(edit out, tree.folders[number], edit waiting, edit spans)
    spec pages = pages + [page]
    spec numbers = numbers + [number]
  }

  proof_only(Listing { pages, numbers })
}

// `spans` is only scratch space, which saves an allocation for each file.
fn put_folder(
  edit out: List<u8>,
  folder: Folder,
  edit waiting: Deque<Size>,
  edit spans: List<Span>,
) -> ProofOnly<Page> {
  claim out == old out + page_bytes(result) and are_lines_of(result.lines, folder.entry_list())
  claim waiting.items() == (old waiting).items() + named_in(folder.entry_list())

  put_number(edit out, folder.size)
  spec var lines = List<Line>()
  for name, node in folder {
    invariant out == old out + number_bytes(folder.size) + lines.flat_map(line_bytes)

    // The folders that these lines name have joined the queue, in order.
    invariant waiting.items() == (old waiting).items() + named_in(folder.entry_list()[..lines.size])

    line = put_entry(edit out, name, node, edit spans)
    spec lines = lines + [line]
    if node is :folder(inner) { waiting.push_back(inner) }
  }

  proof_only(Page { lines })
}

fn put_entry(edit out: List<u8>, name: Str, node: Node, edit spans: List<Span>) -> ProofOnly<Line> {
  claim out == old out + line_bytes(result) and is_line_of(result, name, node)

  put_sized(edit out, name)
  :file(file) = node else {
    out.push(folder_kind)
    return proof_only(Line { name, kind: folder_kind, spans: [] })
  }

  kind: u8 = if file.is_pinned { pinned_kind } else { file_kind }
  out.push(kind)
  spans = file.extents.spans(replace(edit spans, []))
  put_spans(edit out, spans)
  proof_only(Line { name, kind, spans })
}

fn put_spans(edit out: List<u8>, spans: [Span]) {
  claim out == old out + spans_bytes(spans)

  put_number(edit out, spans.size)
  for i, span in spans {
    invariant out == old out + number_bytes(spans.size) + spans[..i].flat_map(span_bytes)

    put_number(edit out, span.address)
    put_number(edit out, span.size)
  }
}
