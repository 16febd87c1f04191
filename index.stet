// Turns an index into bytes and back. Each index lists every file, so it can be read on its own.
import cursor { Cursor }
import ./extents { Extents, Span }
import ./fields {
  Malformed, number_at, put_number, put_sized, read_bytes, read_number, read_size, read_sized,
}
import ./tape { BlockCount }
import ./tree { File, Folder, Tree, is_name, is_tree, names_once }

const version = 1
const header_size = 4 * 8
const folder_kind = 'd'
const file_kind = 'f'
const pinned_kind = 'p'

// Indexes are numbered from 1, which is the empty one that formatting writes.
pub data Generation { number: Size, time: Moment }

// `previous` is the block of the data partition at which the index before this one starts.
pub data Header { generation: Generation, previous: BlockCount? }

pub data Index { header: Header, tree: Tree }

pub fn encoded_size(listing_size: Int) -> Int { header_size + listing_size }

// An index's generation and its link, where FORMAT.txt puts them.
pub spec fn number_of(bytes: [u8]) -> Int { number_at(bytes, 8) }
pub spec fn link_of(bytes: [u8]) -> Int { number_at(bytes, 24) }

pub fn encode(header: Header, tree: Tree) -> List<u8> {
  claim result.size == encoded_size(tree.usage.listing)
  claim number_of(result) == header.generation.number
    and link_of(result) == (header.previous else -1)

  // Room was set aside for this many bytes.
  size = encoded_size(tree.usage.listing)

  var out = List<u8>()
  out.reserve_exact(size)
  put_number(edit out, version)
  put_number(edit out, header.generation.number)
  put_number(edit out, header.generation.time.micros())
  put_number(edit out, header.previous else -1)

  put_folders(edit out, tree)
  if out.size != size {
    panic("an index is the size that its changes were planned to make it")
  }

  proof {
    fields.number_reads_back(out, 8, header.generation.number)
    fields.number_reads_back(out, 24, header.previous else -1)
  }

  out
}

// Folders are written in the order in which they're named, so no entry needs to point at one.
fn put_folders(edit out: List<u8>, tree: Tree) {
  claim (old out).is_prefix_of(out)

  var waiting = Deque<Size>(), spans = List<Span>()
  waiting.push_back(0)
  while waiting.pop_front() is some(number) {
    put_number(edit out, tree.folders[number].size)
    for name, node in tree.folders[number] {
      put_sized(edit out, name)
      match node {
        :file(file) => put_file(edit out, file, edit spans)
        :folder(inner) => {
          out.push(folder_kind)
          waiting.push_back(inner)
        }
      }
    }
  }
}

// `spans` is only scratch space, which saves an allocation for each file.
fn put_file(edit out: List<u8>, file: File, edit spans: List<Span>) {
  out.push(if file.is_pinned { pinned_kind } else { file_kind })
  put_number(edit out, file.extents.count())
  spans = file.extents.within(0, file.extents.size, replace(edit spans, []))
  for extent in spans {
    put_number(edit out, extent.address)
    put_number(edit out, extent.size)
  }
}

pub fn decode_header(bytes: [u8]) -> Header fails Malformed {
  claim if succeeds {
    result.generation.number == number_of(bytes) and (result.previous else -1) == link_of(bytes)
  }

  var input = cursor.new(bytes)
  read_header(edit input)
}

// An index only refers to what was written before it, which is the addresses below `limit`.
pub fn decode(bytes: [u8], limit: Size) -> Index fails Malformed {
  claim if succeeds { result.header.generation.number == number_of(bytes) }

  var input = cursor.new(bytes)
  header = read_header(edit input)

  var spans = List<Span>()
  folders = read_folders(edit input, limit, edit spans)
  if overlap(spans) { fail Malformed {} }
  Index { header, tree: Tree.of(folders) }
}

fn read_folders(edit input: Cursor, limit: Size, edit spans: List<Span>) -> List<Folder>
    fails Malformed {
  claim if succeeds { is_tree(result) }

  var folders = List<Folder>(), named: Size = 1
  while folders.size < named {
    invariant folders.size <= named and named > 0 and names_once(folders, named)

    folders.push(read_folder(edit input, edit named, limit, edit spans))
  }

  if not input.is_at_end() { fail Malformed {} }
  folders
}

// `named` counts the folders that have been named so far, which is the number of the next one.
fn read_folder(edit input: Cursor, edit named: Size, limit: Size, edit spans: List<Span>) -> Folder
    fails Malformed {
  claim if succeeds { numbers_once(result, old named, named) }

  var folder = Folder()
  for _ in 0..read_size(edit input) {
    invariant numbers_once(folder, old named, named)

    name = read_sized(edit input).utf8() else fail Malformed {}
    if not is_name(name) or folder.has(name) { fail Malformed {} }
    kind = read_bytes(edit input, 1)[0]
    if kind == folder_kind {
      folder[name] = :folder(named)
      named += 1
    } else {
      folder[name] = :file(read_file(edit input, kind, limit, edit spans))
    }
  }

  folder
}

// Whether the folders inside this one have different numbers, all in from..to.
spec fn numbers_once(folder: Folder, from: Int, to: Int) -> Bool {
  from <= to and every name: Text {
    if folder.get(name) is some(:folder(inner)) {
      from <= inner < to and every other: Text {
        if folder.get(other) is some(:folder(same)) and same == inner { other == name }
      }
    }
  }
}

// An index that listed the same bytes many times could fill the memory of whoever reads its files.
fn overlap(take spans: List<Span>) -> Bool {
  spans.sort_by_int(span => span.address)
  any i in 1..spans.size { spans[i - 1].address + spans[i - 1].size > spans[i].address }
}

fn read_header(edit input: Cursor) -> Header fails Malformed {
  claim if succeeds {
    result.generation.number == number_of(old input.rest)
      and (result.previous else -1) == link_of(old input.rest)
  }

  if read_number(edit input) != version { fail Malformed {} }
  number = read_size(edit input)
  time = Moment.checked_from_micros(read_number(edit input)) else fail Malformed {}
  link = read_number(edit input)
  previous = BlockCount.of(link)
  if previous is none and link != -1 { fail Malformed {} }
  Header { generation: Generation { number, time }, previous }
}

// Adds the file's extents to `spans` too.
fn read_file(edit input: Cursor, kind: u8, limit: Size, edit spans: List<Span>) -> File
    fails Malformed {
  if kind != file_kind and kind != pinned_kind { fail Malformed {} }

  var extents = Extents.new()
  for _ in 0..read_size(edit input) {
    address = read_size(edit input)
    size = read_size(edit input)
    if size == 0 or address + size > limit or extents.size + size > limit { fail Malformed {} }
    extents.push(size, address)
    spans.push(Span { address, size })
  }

  File { extents, is_pinned: kind == pinned_kind }
}
