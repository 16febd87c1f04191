// Gives files the addresses that they'll have on a copy.
//
// The bytes that are kept are packed end to end in their old order, so what indexes shared is still
// shared. A lost byte gets an address after all of those. A copy stores nothing there, so reading
// it fails as it did on the original, with no bad block and nothing new in the format.
import ./addresses { AddressSet, size_before }
import ./extents { Extents, Span, counts_in_range }
import ./tree { File, Folder, Item, Node, Tree, item_of, node_of, uses_by, uses_in, uses_in_all }

pub type Relocation {
  pub readonly kept: AddressSet,
  // The new address of each of its runs, and the one after the last.
  pub readonly targets: List<Size>,
  pub readonly end: Size,
}
  claim are_packed(@kept.runs, @targets, @end)

spec fn are_packed(runs: [Span], targets: [Size], end: Int) -> Bool {
  targets.size == runs.size and every i in 0..runs.size {
    targets[i] + runs[i].size == (targets.get(i + 1) else end)
      and targets[i] + runs[i].size <= end
      and every j in i + 1..runs.size { targets[i] + runs[i].size <= targets[j] }
  }
}

pub spec fn Relocation.start(self) -> Int { @targets.first() else @end }

// Whether the original's byte at `from` is kept, and goes to `to`.
pub spec fn Relocation.moves(self, from: Int, to: Int) -> Bool {
  any i in 0..@targets.size {
    @kept.runs[i].has(from) and to - @targets[i] == from - @kept.runs[i].address
  }
}

// Whether each kept byte of a file has its new address, and each other byte has one that's unused.
pub spec fn Relocation.moves_all(self, from: [Int], to: [Int]) -> Bool {
  from.size == to.size and every i in 0..from.size {
    if @kept.has(from[i]) { @moves(from[i], to[i]) } else { to[i] >= @end }
  }
}

pub spec fn Relocation.moves_item(self, from: Item?, to: Item?) -> Bool {
  if from is some(:file(was)) and to is some(:file(now)) {
    now.is_pinned == was.is_pinned and @moves_all(was.addresses, now.addresses)
  } else {
    from == to
  }
}

spec fn Relocation.moves_node(self, from: Node?, to: Node?) -> Bool {
  @moves_item(item_of(from), item_of(to))
    and if from is some(:folder(was)) and to is some(:folder(now)) { now == was }
}

spec fn Relocation.moves_folder(self, from: Folder, to: Folder) -> Bool {
  every name: Text { @moves_node(from.get(name), to.get(name)) }
}

// The original's address of the byte that goes to `to`, or else -1.
spec fn Relocation.source(self, to: Int) -> Int {
  opaque

  claim every i in 0..@targets.size {
    if @targets[i] <= to < @targets[i] + @kept.runs[i].size {
      result == @kept.runs[i].address + to - @targets[i]
    }
  }

  next = @targets.partition_point(target => target <= to)
  if next == 0 { -1 } else { @kept.runs[next - 1].address + to - @targets[next - 1] }
}

// How many bytes can have a new address, if `uses` had its source, and lost ones got first..limit.
spec fn Relocation.uses_of(self, to: Int, uses: Int, first: Int, limit: Int) -> Int {
  if 0 <= to < @end { uses } else { Int(first <= to < limit) }
}

// All of the tree's addresses, lost ones included, are below `limit`.
pub data Relocated { tree: Tree, limit: Size }

pub fn Relocation.new(take kept: AddressSet, start: Size) -> Relocation {
  claim identical(result.kept, old kept) and result.start() == start

  var targets = List<Size>(), end = start
  for run in kept.runs {
    targets.push(end)
    end += run.size
  }

  Relocation { kept, targets, end }
}

// Each index uses the same addresses for its lost bytes, so only the worst one's loss takes room.
pub fn Relocation.move_tree(self, tree: Tree) -> Relocated {
  // Every path leads to the same folder, or to a file with the same size, pin and bytes.
  claim every names: List<List<u8>> { @moves_item(tree.item(names), result.tree.item(names)) }
  claim result.limit >= @end
  claim if tree.is_within(1 << 56) { result.tree.is_within(result.limit) }

  var folders = List<Folder>(), limit = @end
  for i, folder in tree.folders {
    invariant folders.size == i and limit >= @end
    invariant every n in 0..i { @moves_folder(tree.folders[n], folders[n]) }
    invariant every to: Int {
      uses_in_all(folders, to)
        <= @uses_of(to, uses_in_all(tree.folders[..i], @source(to)), @end, limit)
    }

    folders.push(@move_folder(folder, edit limit))
  }

  prove every names: List<List<u8>> {
    @moves_node(node_of(tree.folders, names), node_of(folders, names))
  } by {
    @moves_path(tree.folders, folders, names)
  }

  Relocated { tree: Tree.of(folders), limit }
}

proof fn Relocation.moves_path(self, from: [Folder], to: [Folder], names: [List<u8>]) {
  require from.size == to.size, every n in 0..from.size { @moves_folder(from[n], to[n]) }
  claim @moves_node(node_of(from, names), node_of(to, names))
  decreases names.size

  if names.size > 0 { @moves_path(from, to, names[..names.size - 1]) }
}

fn Relocation.move_folder(self, folder: Folder, edit limit: Size) -> Folder {
  proved require limit >= @end
  claim limit >= old limit and @moves_folder(folder, result)
  claim every to: Int {
    uses_in(result, to) <= @uses_of(to, uses_in(folder, @source(to)), old limit, limit)
  }

  var moved = Folder()
  for name, node in folder {
    invariant limit >= old limit and moved.size + _rest.size() == folder.size
    invariant every other: Text {
      if _rest.has(other) {
        not moved.has(other)
      } else {
        @moves_node(folder.get(other), moved.get(other))
      }
    }

    invariant every to: Int {
      uses_in(moved, to) <= @uses_of(
        to,
        folder.entry_list()[..moved.size].sum(entry => uses_by(entry.value, @source(to))),
        old limit,
        limit,
      )
    }

    moved[name] = @move_node(node, edit limit)
  }

  moved
}

fn Relocation.move_node(self, node: Node, edit limit: Size) -> Node {
  proved require limit >= @end
  claim limit >= old limit and @moves_node(node, result)
  claim every to: Int {
    uses_by(result, to) <= @uses_of(to, uses_by(node, @source(to)), old limit, limit)
  }

  :file(File { extents, is_pinned }) = node else return node
  :file(File { extents: @move_file(extents, edit limit), is_pinned })
}

// Good and lost bytes never share an extent, so the front has room for all that's left of a pinned
// file.
fn Relocation.move_file(self, file: Extents, edit limit: Size) -> Extents {
  proved require limit >= @end
  claim limit >= old limit and @moves_all(file.addresses, result.addresses)
  claim every to: Int {
    result.addresses.count_of(to)
      <= @uses_of(to, file.addresses.count_of(@source(to)), old limit, limit)
  }

  var moved = Extents.new()
  parts = @kept.split(file.spans())
  for n, part in parts {
    invariant limit >= old limit and moved.size == size_before(parts, n) <= file.size
    invariant @moves_all(file.addresses[..moved.size], moved.addresses)
    invariant every to: Int {
      moved.addresses.count_of(to)
        <= @uses_of(to, file.addresses[..moved.size].count_of(@source(to)), old limit, limit)
    }

    Span { address, size } = part.span
    prove file.addresses[..moved.size + size]
      == file.addresses[..moved.size] + part.span.addresses()
    prove every to: Int {
      part.span.addresses().count_of(@source(to)) == Int(part.span.has(@source(to)))
    } by {
      counts_in_range(address, address + size, @source(to))
    }

    target = if part.run is some(run) {
      @targets[run] + address - @kept.runs[run].address
    } else {
      limit
    }

    prove every to: Int {
      range_list(target, target + size).count_of(to) == Int(target <= to < target + size)
    } by {
      counts_in_range(target, target + size, to)
    }

    moved.push(size, target)
    if part.run is none { limit += size }
  }

  moved
}
