// Shows that two trees with the same pages are alike, although decoding renumbers the folders.
part of index

// Whether `decoded` has those pages in order, and its folders are numbered as they're named.
spec fn is_decoding(decoded: [Folder], listing: Listing, folders: [Folder]) -> Bool {
  is_listing_of(listing.pages, listing.numbers, folders)
    and are_pages_in_order(listing.pages, decoded)
    and all_named_in(decoded) == range_list(1, decoded.size)
}

spec fn is_counterpart(decoded: Node?, original: Node?, numbers: [Size]) -> Bool {
  item_of(decoded) == item_of(original)
    and if decoded is some(:folder(page)) and original is some(:folder(number)) {
      numbers.get(page) == number
    }
}

proof fn same_lines_name_as_many(
  lines: [Line],
  a: [MapEntry<Text, Node>],
  b: [MapEntry<Text, Node>],
  count: Int,
) {
  require are_lines_of(lines, a), are_lines_of(lines, b), 0 <= count <= lines.size
  claim named_in(a[..count]).size == named_in(b[..count]).size
  decreases count

  if count > 0 { same_lines_name_as_many(lines, a, b, count - 1) }
}

proof fn same_pages_name_as_many(
  decoded: [Folder],
  listing: Listing,
  folders: [Folder],
  count: Int,
) {
  require is_decoding(decoded, listing, folders), 0 <= count <= decoded.size
  claim all_named_in(decoded[..count]).size == named_by(listing.numbers[..count], folders).size
  decreases count

  if count > 0 {
    same_pages_name_as_many(decoded, listing, folders, count - 1)
    lines = listing.pages[count - 1].lines
    same_lines_name_as_many(
      lines,
      decoded[count - 1].entry_list(),
      folders[listing.numbers[count - 1]].entry_list(),
      lines.size,
    )
  }
}

proof fn entries_match(decoded: [Folder], listing: Listing, folders: [Folder], page: Int, at: Int) {
  require is_decoding(decoded, listing, folders),
    0 <= page < decoded.size,
    0 <= at < decoded[page].size

  spec a = decoded[page].entry_list()
  spec b = folders[listing.numbers[page]].entry_list()
  claim is_counterpart(a[at].value, b[at].value, listing.numbers)

  if a[at].value is :folder(inner) and b[at].value is :folder(number) {
    same_pages_name_as_many(decoded, listing, folders, page)
    same_lines_name_as_many(listing.pages[page].lines, a, b, at)
    place = all_named_in(decoded[..page]).size + named_in(a[..at]).size
    prove named_in(a) == named_in(a[..at]) + [inner] + named_in(a[at + 1..])
    prove named_in(b) == named_in(b[..at]) + [number] + named_in(b[at + 1..])
    prove all_named_in(decoded)
      == all_named_in(decoded[..page]) + named_in(a) + all_named_in(decoded[page + 1..])
    prove named_by(listing.numbers, folders)
      == named_by(listing.numbers[..page], folders)
        + named_in(b)
        + named_by(listing.numbers[page + 1..], folders)
    prove all_named_in(decoded).get(place) == inner
    prove named_by(listing.numbers, folders).get(place) == number
  }
}

proof fn children_match(
  decoded: [Folder],
  listing: Listing,
  folders: [Folder],
  page: Int,
  name: [u8],
) {
  require is_decoding(decoded, listing, folders), 0 <= page < decoded.size
  claim is_counterpart(
    child(decoded, page, name),
    child(folders, listing.numbers[page], name),
    listing.numbers,
  )

  if decoded[page].entry_list().find_where(entry => entry.key.bytes == name) is some(at) {
    entries_match(decoded, listing, folders, page, at)
  }
}

proof fn paths_match(decoded: [Folder], listing: Listing, folders: [Folder], names: [List<u8>]) {
  require is_decoding(decoded, listing, folders)
  claim is_counterpart(node_of(decoded, names), node_of(folders, names), listing.numbers)
  decreases names.size

  if names.last() is some(last) {
    paths_match(decoded, listing, folders, names[..names.size - 1])
    if node_of(decoded, names[..names.size - 1]) is some(:folder(page)) {
      children_match(decoded, listing, folders, page, last)
    }
  }
}

proof fn decodes_alike(decoded: Tree, tree: Tree, bytes: [u8]) {
  require lists(bytes, tree), all_named_in(decoded.folders) == range_list(1, decoded.folders.size)
  require every listing: Listing {
    if bytes.size >= 32 and bytes[32..] == listing.pages.flat_map(page_bytes) {
      are_pages_in_order(listing.pages, decoded.folders)
    }
  }

  claim decoded.is_like(tree)

  prove every listing: Listing {
    if is_decoding(decoded.folders, listing, tree.folders) { decoded.is_like(tree) }
  } by {
    prove every names: List<List<u8>> { decoded.item(names) == tree.item(names) } by {
      paths_match(decoded.folders, listing, tree.folders, names)
    }
  }

  unfold lists(bytes, tree)
}

proof fn neighbors_share(spans: [Span], unsorted: [Span], i: Int) {
  require is_permutation(spans, unsorted), 0 < i < spans.size
  require spans[i].size > 0, spans[i - 1].has(spans[i].address)
  claim uses_of(unsorted, spans[i].address) > 1

  address = spans[i].address
  permutation_sum(spans, unsorted, span => Int(span.has(address)))
  prove spans == spans[..i - 1] + [spans[i - 1], spans[i]] + spans[i + 1..]
}

proof fn apart_spans_share_nothing(spans: [Span], address: Int) {
  require every i in 1..spans.size { spans[i - 1].address + spans[i - 1].size <= spans[i].address }
  claim uses_of(spans, address)
    <= Int(spans.last() is some(last) and address < last.address + last.size)
  decreases spans.size

  if spans.size > 0 { apart_spans_share_nothing(spans[..spans.size - 1], address) }
}
