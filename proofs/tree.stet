// Shows that a change at one place in a tree is a change at one path.
part of tree

// A folder has only one path.
proof fn has_one_path(folders: [Folder], a: [List<u8>], b: [List<u8>]) {
  require is_tree(folders)
  claim if node_of(folders, a) is some(:folder(m))
      and node_of(folders, b) is some(:folder(n))
      and m == n {
    a == b
  }

  decreases a.size

  if a.size > 0 and b.size > 0 { has_one_path(folders, a[..a.size - 1], b[..b.size - 1]) }
}

// Nothing is inside what's missing, or inside a file.
proof fn ends_early(folders: [Folder], names: [List<u8>], size: Int) {
  require 0 <= size < names.size, node_of(folders, names[..size]) is not some(:folder(_))
  claim node_of(folders, names) is none
  decreases names.size

  if size < names.size - 1 { ends_early(folders, names[..names.size - 1], size) }
}

spec fn is_leaf(folders: [Folder], node: Node?) -> Bool {
  if node is some(:folder(number)) {
    number < folders.size and folders[number].is_empty()
  } else {
    true
  }
}

spec fn is_place(place: Place, number: Int, name: [u8]) -> Bool {
  number == place.folder and name == place.name.bytes
}

spec fn differ_only_at(folders: [Folder], earlier: [Folder], a: Place, b: Place) -> Bool {
  every number: Size {
    every name: Text {
      is_place(a, number, name)
        or is_place(b, number, name)
        or identical(child(folders, number, name), child(earlier, number, name))
    }
  }
}

proof fn changing_a_leaf(
  folders: [Folder],
  earlier: [Folder],
  names: [List<u8>],
  place: Place,
  other: [List<u8>],
) {
  require is_tree(earlier),
    leads_to(earlier, names, place),
    differ_only_at(folders, earlier, place, place)
  require is_leaf(earlier, child(earlier, place.folder, place.name))
  require is_leaf(folders, child(folders, place.folder, place.name))
  claim identical(
    node_of(folders, other),
    if other == names { child(folders, place.folder, place.name) } else { node_of(earlier, other) },
  )
  decreases other.size

  if other.size > 0 {
    changing_a_leaf(folders, earlier, names, place, other[..other.size - 1])
    has_one_path(earlier, other[..other.size - 1], names[..names.size - 1])
  }
}

proof fn moving(
  folders: [Folder],
  earlier: [Folder],
  names: [List<u8>],
  place: Place,
  new_names: [List<u8>],
  target: Place,
  other: [List<u8>],
) {
  require is_tree(earlier), leads_to(earlier, names, place), leads_to(earlier, new_names, target)
  require not names.is_prefix_of(new_names), differ_only_at(folders, earlier, place, target)
  require child(earlier, target.folder, target.name) is none,
    child(folders, place.folder, place.name) is none
  require child(earlier, place.folder, place.name) is not none
  require identical(
    child(folders, target.folder, target.name),
    child(earlier, place.folder, place.name),
  )
  claim if new_names.is_prefix_of(other) {
    identical(node_of(folders, other), node_of(earlier, names + other[new_names.size..]))
  } else if names.is_prefix_of(other) {
    node_of(folders, other) is none
  } else {
    identical(node_of(folders, other), node_of(earlier, other))
  }

  decreases other.size

  if other.size > 0 {
    parent = other[..other.size - 1]
    moving(folders, earlier, names, place, new_names, target, parent)
    if new_names.is_prefix_of(parent) {
      source = names + parent[new_names.size..]
      has_one_path(earlier, source, names[..names.size - 1])
      has_one_path(earlier, source, new_names[..new_names.size - 1])
      prove names + other[new_names.size..] == source + [other[other.size - 1]]
    } else {
      has_one_path(earlier, parent, names[..names.size - 1])
      has_one_path(earlier, parent, new_names[..new_names.size - 1])
    }
  }
}

spec fn is_changed_at_place(folders: [Folder], earlier: [Folder], plan: Plan) -> Bool {
  now = child(folders, plan.place.folder, plan.place.name)
  was = child(earlier, plan.place.folder, plan.place.name)
  if plan.change is :move_to(_) {
    now is none
      and differ_only_at(folders, earlier, plan.place, plan.target)
      and identical(child(folders, plan.target.folder, plan.target.name), was)
  } else {
    differ_only_at(folders, earlier, plan.place, plan.place)
      and is_leaf(folders, now)
      and is_leaf(earlier, was)
      and is_changed_item(item_of(now), item_of(was), plan.change)
  }
}

proof fn Tree.changes_one_path(self, earlier: Tree, plan: Plan) {
  require earlier.can_apply(plan), is_changed_at_place(@folders, earlier.folders, plan)
  claim @is_changed_from(earlier, plan.path, plan.change)

  if plan.change is :move_to(new_path) {
    @moves_one_path(earlier, plan, new_path)
  } else {
    names = names_of(plan.path)
    changing_a_leaf(@folders, earlier.folders, names, plan.place, names)
  }
}

proof fn Tree.moves_one_path(self, earlier: Tree, plan: Plan, new_path: Str) {
  require earlier.can_apply(plan), is_changed_at_place(@folders, earlier.folders, plan)
  require plan.change is :move_to(given) and given == new_path
  claim @is_moved_from(earlier, names_of(plan.path), names_of(new_path))

  names = names_of(plan.path)
  new_names = names_of(new_path)
  prove every other: List<List<u8>> {
    @item(other) == earlier.item_after_move(names, new_names, other)
  } by {
    moving(@folders, earlier.folders, names, plan.place, new_names, plan.target, other)
  }
}

spec fn uses_at(folders: [Folder], place: Place, address: Int) -> Int {
  if child(folders, place.folder, place.name) is some(node) { uses_by(node, address) } else { 0 }
}

proof fn adds_only_its_span(folders: [Folder], earlier: [Folder], plan: Plan, address: Int) {
  require is_changed_at_place(folders, earlier, plan)
  claim plan.change is :move_to(_)
    or uses_at(folders, plan.place, address)
      <= uses_at(earlier, plan.place, address) + uses_added(plan.change, address)

  if plan.change is :put(span) | :overwrite(_, span) {
    extents.counts_in_range(span.address, span.address + span.size, address)
  }

  if plan.change is :overwrite(offset, span)
      and child(earlier, plan.place.folder, plan.place.name) is some(:file(file)) {
    all = file.extents.addresses
    end = min(offset + span.size, all.size)
    prove all == all[..offset] + all[offset..end] + all[end..]
  }
}

proof fn Tree.lists_children(self, entries: [Entry], names: [List<u8>], folder: Int) {
  require 0 <= folder < @folders.size,
    node_of(@folders, names) is some(:folder(number)) and number == folder

  spec pairs = @folders[folder].entry_list()

  require entries.size == pairs.size
  require every i in 0..pairs.size {
    entries[i].name == pairs[i].key and describes(entries[i], item_of(pairs[i].value))
  }

  claim @is_listed_by(entries, names)

  prove every name: Text {
    identical(node_of(@folders, names + [name.bytes]), @folders[folder].get(name))
  }
}

pub proof fn Tree.has_uses_of(self, path: Str, address: Int) {
  claim @uses_at_path(path, address) <= uses_in_all(@folders, address)
}
