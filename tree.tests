fn Tree.change(edit self, path: Str, change: Change) fails Problem {
  @apply(@plan(path, change))
  expect @usage == Tree.of(@folders).usage
}

fn span(size: Size) -> Span { Span { address: 1000 * size, size } }

fn survey() -> Tree {
  var tree = Tree.new()
  tree.change("/lines", :make_folder)
  tree.change("/lines/b", :put(span(5)))
  tree.change("/lines/a", :put(span(0)))
  tree.change("/lines/old", :make_folder)
  tree
}

fn Tree.describe(self, path: Str) -> Text {
  @list(path)
    .map(entry => match entry.kind {
      :file(info) => "{entry.name}={info.size}"
      :folder => "{entry.name}/"
    })
    .join(" ")
}

test "a listing is sorted, and extra slashes mean nothing" {
  expect survey().describe(each("/lines", "lines", "//lines/")) == "a=0 b=5 old/"
  expect survey().describe(each("", "/")) == "lines/"
}

test "find gives none for what isn't there" {
  expect survey().find("/lines/b")?.name == "b"
  expect survey().find("/")?.kind == :folder
  expect survey().find(each("/x", "/x/y", "/lines/b/y")) is none
}

test "a file grows, shrinks and is replaced" {
  var tree = survey()
  tree.change("/lines/b", :overwrite(3, span(4)))
  expect tree.describe("/lines") == "a=0 b=7 old/"
  tree.change("/lines/b", :truncate(2))
  tree.change("/lines/a", :put(span(9)))
  expect tree.describe("/lines") == "a=9 b=2 old/"
}

test "a file is given whole extents, and keeps its pin" {
  var tree = survey(), extents = Extents.new()
  extents.push(2, 70)
  extents.push(4, 30)
  tree.change("/lines/b", :set_pinned(true))
  tree.change("/lines/b", :put_extents(extents))
  tree.change("/lines/c", :put_extents(Extents.new()))
  expect tree.describe("/lines") == "a=0 b=6 c=0 old/"
  expect tree.pinned_spans() == extents.within(0, 6)
  expect tree.plan("/lines", :put_extents(extents)) fails :not_a_file("/lines")
}

test "the spans beside a path leave out just that file, and not its namesake" {
  var tree = survey()
  tree.change("/b", :put(span(3)))
  expect tree.spans_beside("/b") == [span(5)] and tree.spans_beside("lines//b") == [span(3)]
  expect tree.spans_beside("/c") == [span(3), span(5)]
}

test "a folder moves with all that it holds" {
  var tree = survey()
  tree.change("/lines/old", :remove)
  tree.change("/2026", :make_folder)
  tree.change("/lines", :move_to("/2026/soundings"))
  expect tree.describe("/") == "2026/" and tree.describe("/2026/soundings") == "a=0 b=5"
}

test "each impossible change has its own refusal" {
  tree = survey()
  expect tree.plan(each("/", "/lines/..", "/./a", "/a\u{0}"), :put(span(1))) fails :bad_path(_)
  expect tree.plan("/x/y", :make_folder) fails :missing("/x/y")
  expect tree.plan("/x", each(Change.remove, :truncate(0), :move_to("/y"))) fails :missing("/x")
  expect tree.plan("/lines/a", :make_folder) fails :exists("/lines/a")
  expect tree.plan("/lines/a", :move_to("/lines/b")) fails :exists("/lines/b")
  expect tree.plan("/lines/a/x", :make_folder) fails :not_a_folder("/lines/a/x")
  expect tree.plan("/lines", :put(span(1))) fails :not_a_file("/lines")
  expect tree.plan("/lines", :overwrite(0, span(1))) fails :not_a_file("/lines")
  expect tree.plan("/lines", :remove) fails :not_empty("/lines")
  expect tree.plan("/lines", :move_to("lines//old/x")) fails :inside_itself("/lines")
  expect tree.plan("/lines/b", :overwrite(6, span(1))) fails :past_end("/lines/b")
  expect tree.plan("/lines/b", :truncate(6)) fails :past_end("/lines/b")
  expect tree.list("/lines/b") fails :not_a_folder("/lines/b")
}
