import ./tree { Change }

fn header() -> Header {
  Header {
    generation: Generation { number: 2, time: Moment.from_seconds(3) },
    previous: 4,
    block_size: none,
  }
}

fn tree_of(changes: [(Str, Change)]) -> Tree {
  var tree = Tree.new()
  for (path, change) in changes { tree.apply(tree.plan(path, change)) }
  tree
}

fn number(n: Int) -> List<u8> { copy u64.wrap(n).le_bytes()[..] }

fn named(name: [u8]) -> List<u8> { concat([number(name.size), name]) }

fn with_header(listing: [List<u8>]) -> List<u8> {
  concat([number(1), number(2), number(3_000_000), number(4), listing.flatten()])
}

fn empty_file(name: [u8]) -> List<u8> { concat([named(name), "f", number(0)]) }

fn sample() -> List<u8> {
  with_header([
    concat([number(1), named("lines"), "d"]),
    concat([number(1), named("a"), "f", number(1), number(70), number(30)]),
  ])
}

test "the format, worked by hand" {
  tree = tree_of([("/lines", :make_folder), ("/lines/a", :put(Span { address: 70, size: 30 }))])
  expect encode(header(), tree) == sample()

  decoded = decode(sample(), 100)
  expect decoded.header == header() and decode_header(sample()) == header()
  expect decoded.tree.usage == tree.usage
  expect decoded.tree.list("/lines") == tree.list("/lines")
}

test "version 2 differs only in having the block size beside the version" {
  block_size = each(32, 256, 1 << 24)
  second = Header { ..header(), block_size }
  bytes = concat([u32(2).le_bytes(), u32(block_size).le_bytes(), with_header([number(0)])[8..]])
  expect encode(second, Tree.new()) == bytes
  expect decode_header(bytes) == second and recorded_block_size(bytes) == block_size
}

test "a block size that no tape has, or that comes with another version, is refused" {
  (version, block_size) =
    each((2, 0), (2, 31), (2, (1 << 24) + 1), (2, 1 << 31), (1, 256), (3, 256))
  bytes = concat([u32(version).le_bytes(), u32(block_size).le_bytes(), sample()[8..]])
  expect decode(bytes, 100) fails Malformed {}
  expect recorded_block_size(bytes) is none
}

test "folders keep their own entries after others are moved and removed" {
  tree = tree_of([
    ("/gone", :make_folder),
    ("/a", :make_folder),
    ("/a/x", :put(Span { address: 0, size: 1 })),
    ("/b", :make_folder),
    ("/b/é", :put(Span { address: 1, size: 2 })),
    ("/gone", :remove),
    ("/a", :move_to("/b/a")),
  ])

  decoded = decode(encode(Header { ..header(), previous: none }, tree), 3)
  path = each("/", "/b", "/b/a")
  expect decoded.tree.list(path) == tree.list(path) and decoded.header.previous is none
}

test "an index that's cut short, is too long or has another version is refused" {
  expect decode(sample()[..each(0..sample().size)], 100) fails Malformed {}
  expect decode(sample() + [0], 100) fails Malformed {}
  expect decode(concat([number(each(2, 3)), sample()[8..]]), 100) fails Malformed {}
}

test "an index can't refer to what comes after it" {
  expect decode(sample(), 99) fails Malformed {}
}

fn file_at(name: Str, addresses: [Int]) -> List<u8> {
  extents = addresses.flat_map(address => number(address) + number(60))
  concat([named(name), "f", number(addresses.size), extents])
}

test "a file can't be larger than what was written before its index" {
  bytes = with_header([number(1), file_at("a", [60, 0])])
  expect decode(bytes, 120) succeeds
  expect decode(bytes, 119) fails Malformed {}
}

test "extents can touch but not overlap, in one file or in two" {
  address = each(0..300)
  bytes = if each(true, false) {
    with_header([number(1), file_at("a", [100, 500, address])])
  } else {
    with_header([number(2), file_at("a", [100, 500]), file_at("b", [address])])
  }

  if 40 < address < 160 {
    expect decode(bytes, 1000) fails Malformed {}
  } else {
    expect decode(bytes, 1000) succeeds
  }
}

test "a name that could lead out of its folder, or is used twice, is refused" {
  expect decode(with_header([number(2), empty_file("a"), empty_file("b")]), 0) succeeds
  name = each("", ".", "..", "x/y", "a")
  expect decode(with_header([number(2), empty_file("a"), empty_file(name)]), 0) fails Malformed {}
}

test "a huge count is refused without using memory" {
  expect decode(with_header([number(1 << 50)]), 0) fails Malformed {}
}

test "files can't add up to more than was written before their index" {
  rest = concat(["p", number(1), number(0), number(1 << 55)])
  bytes = with_header([number(3), named("a"), rest, named("b"), rest, named("c"), rest])
  expect decode(bytes, 1 << 56) fails Malformed {}
}
