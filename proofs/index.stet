// Shows that two trees with the same pages are alike, although decoding renumbers the folders.
part of index

// Whether `decoded` has those pages in order, and its folders are numbered as they're named.
spec fn is_decoding(decoded: [Folder], listing: Listing, folders: [Folder]) -> Bool {
  is_listing_of(listing.pages, listing.numbers, folders)
    and are_pages_in_order(listing.pages, decoded)
    and all_named_in(decoded) == range_list(1, decoded.size)
}

spec fn is_counterpart(decoded: Node?, original: Node?, numbers: [Size]) -> Bool {
  item_of(decoded) == item_of(original)
    and if decoded is some(:folder(page)) and original is some(:folder(number)) {
      numbers.get(page) == number
    }
}

proof fn same_lines_name_as_many(
  lines: [Line],
  a: [MapEntry<Text, Node>],
  b: [MapEntry<Text, Node>],
  count: Int,
) {
  require are_lines_of(lines, a), are_lines_of(lines, b), 0 <= count <= lines.size
  claim named_in(a[..count]).size == named_in(b[..count]).size
  decreases count

  if count > 0 { same_lines_name_as_many(lines, a, b, count - 1) }
}

proof fn same_pages_name_as_many(
  decoded: [Folder],
  listing: Listing,
  folders: [Folder],
  count: Int,
) {
  require is_decoding(decoded, listing, folders), 0 <= count <= decoded.size
  claim all_named_in(decoded[..count]).size == named_by(listing.numbers[..count], folders).size
  decreases count

  if count > 0 {
    same_pages_name_as_many(decoded, listing, folders, count - 1)
    lines = listing.pages[count - 1].lines
    same_lines_name_as_many(
      lines,
      decoded[count - 1].entry_list(),
      folders[listing.numbers[count - 1]].entry_list(),
      lines.size,
    )
  }
}

proof fn entries_match(decoded: [Folder], listing: Listing, folders: [Folder], page: Int, at: Int) {
  require is_decoding(decoded, listing, folders),
    0 <= page < decoded.size,
    0 <= at < decoded[page].size

  spec a = decoded[page].entry_list()
  spec b = folders[listing.numbers[page]].entry_list()
  claim is_counterpart(a[at].value, b[at].value, listing.numbers)

  if a[at].value is :folder(inner) and b[at].value is :folder(number) {
    same_pages_name_as_many(decoded, listing, folders, page)
    same_lines_name_as_many(listing.pages[page].lines, a, b, at)
    place = all_named_in(decoded[..page]).size + named_in(a[..at]).size
    prove named_in(a) == named_in(a[..at]) + [inner] + named_in(a[at + 1..])
    prove named_in(b) == named_in(b[..at]) + [number] + named_in(b[at + 1..])
    prove all_named_in(decoded)
      == all_named_in(decoded[..page]) + named_in(a) + all_named_in(decoded[page + 1..])
    prove named_by(listing.numbers, folders)
      == named_by(listing.numbers[..page], folders)
        + named_in(b)
        + named_by(listing.numbers[page + 1..], folders)
    prove all_named_in(decoded).get(place) == inner
    prove named_by(listing.numbers, folders).get(place) == number
  }
}

proof fn children_match(
  decoded: [Folder],
  listing: Listing,
  folders: [Folder],
  page: Int,
  name: [u8],
) {
  require is_decoding(decoded, listing, folders), 0 <= page < decoded.size
  claim is_counterpart(
    child(decoded, page, name),
    child(folders, listing.numbers[page], name),
    listing.numbers,
  )

  if decoded[page].entry_list().find_where(entry => entry.key.bytes == name) is some(at) {
    entries_match(decoded, listing, folders, page, at)
  }
}

proof fn paths_match(decoded: [Folder], listing: Listing, folders: [Folder], names: [List<u8>]) {
  require is_decoding(decoded, listing, folders)
  claim is_counterpart(node_of(decoded, names), node_of(folders, names), listing.numbers)
  decreases names.size

  if names.last() is some(last) {
    paths_match(decoded, listing, folders, names[..names.size - 1])
    if node_of(decoded, names[..names.size - 1]) is some(:folder(page)) {
      children_match(decoded, listing, folders, page, last)
    }
  }
}

proof fn decodes_alike(decoded: Tree, tree: Tree, bytes: [u8]) {
  require lists(bytes, tree), all_named_in(decoded.folders) == range_list(1, decoded.folders.size)
  require every listing: Listing {
    if bytes.size >= 32 and bytes[32..] == listing.pages.flat_map(page_bytes) {
      are_pages_in_order(listing.pages, decoded.folders)
    }
  }

  claim decoded.is_like(tree)

  prove every listing: Listing {
    if is_decoding(decoded.folders, listing, tree.folders) { decoded.is_like(tree) }
  } by {
    prove every names: List<List<u8>> { decoded.item(names) == tree.item(names) } by {
      paths_match(decoded.folders, listing, tree.folders, names)
    }
  }
}

proof fn neighbors_share(spans: [Span], unsorted: [Span], i: Int) {
  require is_permutation(spans, unsorted), 0 < i < spans.size
  require spans[i].size > 0, spans[i - 1].has(spans[i].address)
  claim uses_of(unsorted, spans[i].address) > 1
}

proof fn apart_spans_share_nothing(spans: [Span], address: Int) {
  require every i in 1..spans.size { spans[i - 1].address + spans[i - 1].size <= spans[i].address }
  claim uses_of(spans, address)
    <= Int(spans.last() is some(last) and address < last.address + last.size)
  decreases spans.size

  if spans.size > 0 { apart_spans_share_nothing(spans[..spans.size - 1], address) }
}

proof fn counts_named(lines: [Line], entries: [MapEntry<Text, Node>]) {
  require are_lines_of(lines, entries)
  claim named_in(entries).size == lines.count(line => line.kind == 'd')
  decreases lines.size

  if lines.size > 0 {
    counts_named(lines[..lines.size - 1], entries[..lines.size - 1])
  }
}

proof fn counts_folders(listing: Listing, folders: [Folder], count: Int) {
  require are_pages_of(listing.pages, listing.numbers, folders), 0 <= count <= listing.pages.size
  claim named_by(listing.numbers[..count], folders).size == folder_count(listing.pages[..count])
  decreases count

  if count > 0 {
    counts_folders(listing, folders, count - 1)
    counts_named(listing.pages[count - 1].lines, folders[listing.numbers[count - 1]].entry_list())
  }
}

proof fn line_is_good(line: Line, tree: Tree, number: Int, at: Int, limit: Int) {
  require tree.is_within(limit),
    0 <= number < tree.folders.size,
    0 <= at < tree.folders[number].size

  spec entry = tree.folders[number].entry_list()[at]

  require is_line_of(line, entry.key, entry.value)

  claim is_good_line(line, limit)

  if entry.value is :file(file) {
    prove every span in line.spans { span.address + span.size <= limit } by {
      last = span.address + span.size - 1
      prove span.addresses()[span.size - 1] == last
      prove uses_by(entry.value, last) > 0
      prove uses_in_all(tree.folders, last) > 0
    }
  }
}

proof fn pages_are_good(listing: Listing, tree: Tree, limit: Int) {
  require is_listing_of(listing.pages, listing.numbers, tree.folders), tree.is_within(limit)
  claim are_good_pages(listing.pages, limit)

  counts_folders(listing, tree.folders, listing.pages.size)
  prove every i in 0..listing.pages.size { i <= folder_count(listing.pages[..i]) } by {
    counts_folders(listing, tree.folders, i)
  }

  prove every i in 0..listing.pages.size { is_good_page(listing.pages[i], limit) } by {
    lines = listing.pages[i].lines
    prove every at in 0..lines.size { is_good_line(lines[at], limit) } by {
      line_is_good(lines[at], tree, listing.numbers[i], at, limit)
    }
  }
}

proof fn has_good_pages(bytes: [u8], limit: Int) {
  require is_readable(bytes, limit)
  claim has_header(bytes)
  claim any listing: Listing {
    bytes[32..] == listing.pages.flat_map(page_bytes) and are_good_pages(listing.pages, limit)
  }

  prove every tree: Tree {
    every listing: Listing {
      if is_listing_of(listing.pages, listing.numbers, tree.folders) and tree.is_within(limit) {
        are_good_pages(listing.pages, limit)
      }
    }
  } by {
    pages_are_good(listing, tree, limit)
  }
}

proof fn names_each_once(numbers: [Size], folders: [Folder], number: Size) {
  require is_tree(folders), numbers.all_distinct(each => each)
  claim named_by(numbers, folders).count_of(number) <= Int(number > 0)
  decreases numbers.size

  if numbers.last() is some(last) {
    names_each_once(numbers[..numbers.size - 1], folders, number)
    if last < folders.size {
      entries = folders[last].entry_list()
      folder_names_once(folders, last, entries.size, number)
      if entries.first_where(entry => entry.value is :folder(inner) and inner == number)
          is some(entry) {
        prove every other in numbers[..numbers.size - 1] {
          other >= folders.size or not named_in(folders[other].entry_list()).has(number)
        } by {
          if other < folders.size {
            folder_names_once(folders, other, folders[other].size, number)
          }
        }

        prove not named_by(numbers[..numbers.size - 1], folders).has(number)
      }
    }
  }
}

proof fn folder_names_once(folders: [Folder], parent: Int, count: Int, number: Size) {
  require is_tree(folders), 0 <= parent < folders.size, 0 <= count <= folders[parent].size

  spec entries = folders[parent].entry_list()
  claim named_in(entries[..count]).count_of(number)
    == Int(any i in 0..count { entries[i].value is :folder(inner) and inner == number })

  decreases count

  if count > 0 {
    folder_names_once(folders, parent, count - 1, number)
    prove every i in 0..count {
      identical(folders[parent].get(entries[i].key), some(entries[i].value))
    }
  }
}

proof fn has_no_page_twice(listing: Listing, folders: [Folder], count: Int) {
  require is_tree(folders),
    is_listing_of(listing.pages, listing.numbers, folders),
    0 <= count <= listing.numbers.size
  claim listing.numbers[..count].all_distinct(each => each)
  decreases count

  if count > 0 {
    has_no_page_twice(listing, folders, count - 1)
    done = listing.numbers[..count - 1]
    next = listing.numbers[count - 1]
    names_each_once(done, folders, next)
    known = [0] + named_by(done, folders)
    prove listing.numbers == known + named_by(listing.numbers[count - 1..], folders)
    prove known == done + [next] + known[count..]
    prove done.count_of(next) == 0
  }
}

proof fn part_is_at_most_whole(numbers: [Size], weights: [Int]) {
  require numbers.all_distinct(each => each), every weight in weights { weight >= 0 }
  claim numbers.sum(number => weights.get(number) else 0) <= weights.sum()
  decreases numbers.size

  if numbers.last() is some(last) {
    rest = numbers[..numbers.size - 1]
    others = if last < weights.size { weights.with_item_at(last, 0) } else { weights }
    part_is_at_most_whole(rest, others)
  }
}

proof fn same_pages_use_as_many(
  decoded: [Folder],
  listing: Listing,
  folders: [Folder],
  address: Int,
  count: Int,
) {
  require is_decoding(decoded, listing, folders), 0 <= count <= decoded.size

  spec weights = folders.map(folder => uses_in(folder, address))
  claim uses_in_all(decoded[..count], address)
    == listing.numbers[..count].sum(number => weights.get(number) else 0)

  decreases count

  if count > 0 {
    same_pages_use_as_many(decoded, listing, folders, address, count - 1)
    a = decoded[count - 1].entry_list()
    b = folders[listing.numbers[count - 1]].entry_list()
    prove a.map(entry => uses_by(entry.value, address))
      == b.map(entry => uses_by(entry.value, address))
  }
}

proof fn shares_no_address(decoded: [Folder], bytes: [u8], limit: Int, address: Int) {
  require is_readable(bytes, limit),
    all_named_in(decoded) == range_list(1, decoded.size),
    -(1 << 63) <= address < 1 << 63
  require every listing: Listing {
    if bytes.size >= 32 and bytes[32..] == listing.pages.flat_map(page_bytes) {
      are_pages_in_order(listing.pages, decoded)
    }
  }

  claim uses_in_all(decoded, address) <= 1

  prove every tree: Tree {
    every listing: Listing {
      if is_decoding(decoded, listing, tree.folders) {
        uses_in_all(decoded, address) <= uses_in_all(tree.folders, address)
      }
    }
  } by {
    has_no_page_twice(listing, tree.folders, listing.numbers.size)
    same_pages_use_as_many(decoded, listing, tree.folders, address, decoded.size)
    part_is_at_most_whole(listing.numbers, tree.folders.map(folder => uses_in(folder, address)))
  }
}
