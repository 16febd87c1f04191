fn span(address: Size, size: Size) -> Span { Span { address, size } }

fn spans_of(tree: Tree, path: Str) -> List<Span> { tree.file(path).extents.spans() }

fn sample() -> Tree {
  var tree = Tree.new()
  tree.apply(tree.plan("/lines", :make_folder))
  tree.apply(tree.plan("/lines/a", :put(span(100, 30))))
  tree.apply(tree.plan("/lines/a", :set_pinned(true)))
  tree.apply(tree.plan("/b", :put(span(50, 10))))
  tree.apply(tree.plan("/empty", :put(span(0, 0))))
  tree
}

test "kept bytes are packed in their old order, and the files look the same" {
  moved = Relocation.new(AddressSet.of([span(100, 30), span(40, 20)]), 1000).move_tree(sample())
  expect spans_of(moved.tree, "/b") == [span(1010, 10)]
  expect spans_of(moved.tree, "/lines/a") == [span(1020, 30)] and moved.limit == 1050
  for path in ["/", "/lines"] { expect moved.tree.list(path) == sample().list(path) }
}

test "lost bytes get addresses of their own, after all the kept ones" {
  moved = Relocation.new(AddressSet.of([span(100, 10), span(125, 5)]), 1000).move_tree(sample())
  expect spans_of(moved.tree, "/b") == [span(1015, 10)]
  expect spans_of(moved.tree, "/lines/a") == [span(1000, 10), span(1025, 15), span(1010, 5)]
  expect moved.limit == 1040
}
