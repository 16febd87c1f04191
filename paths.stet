// What a tree means to a user: the item that each path leads to, and what a change does to those.
// Only claims use this.
part of tree

// A file's `addresses` say where each of its bytes is.
pub spec data Listed { addresses: List<Int>, is_pinned: Bool }
pub spec type Item = file(Listed) | folder

pub spec fn names_of(path: Str) -> [List<u8>] {
  path.bytes.parts('/').filter(name => name.size > 0)
}

pub spec fn is_path(path: Str) -> Bool {
  every name in names_of(path) { is_good_name(name) }
}

// The item that some names lead to, from the top folder.
pub spec fn Tree.item(self, names: [List<u8>]) -> Item? { item_of(node_of(@folders, names)) }

pub spec fn Tree.file_of(self, path: Str) -> Listed? {
  if is_path(path) and @item(names_of(path)) is some(:file(listed)) { listed } else { none }
}

pub spec fn describes(entry: Entry, item: Item?) -> Bool {
  match entry.kind {
    :file(info) => item is some(:file(file))
      and info.size == file.addresses.size
      and info.is_pinned == file.is_pinned
    :folder => item is some(:folder)
  }
}

// Whether the entries are just what the folder at those names holds.
pub spec fn Tree.is_listed_by(self, entries: [Entry], names: [List<u8>]) -> Bool {
  (every entry in entries { describes(entry, @item(names + [entry.name.bytes])) })
    and every name: Text {
      if @item(names + [name.bytes]) is not none { entries.any(entry => entry.name == name) }
    }
}

// Whether every path leads to the same item in both, however their folders are numbered.
pub spec fn Tree.is_like(self, other: Tree) -> Bool {
  every names: List<List<u8>> { @item(names) == other.item(names) }
}

// Whether this is the earlier tree with that one change, and no other.
pub spec fn Tree.is_changed_from(self, earlier: Tree, path: Str, change: Change) -> Bool {
  names = names_of(path)
  if not is_path(path) { return false }
  if change is :move_to(new_path) {
    return is_path(new_path) and @is_moved_from(earlier, names, names_of(new_path))
  }

  is_changed_item(@item(names), earlier.item(names), change)
    and every other: List<List<u8>> { other == names or @item(other) == earlier.item(other) }
}

pub spec fn Tree.is_moved_from(
  self,
  earlier: Tree,
  names: [List<u8>],
  new_names: [List<u8>],
) -> Bool {
  earlier.item(names) is not none
    and earlier.item(new_names) is none
    and every other: List<List<u8>> {
      @item(other) == earlier.item_after_move(names, new_names, other)
    }
}

// A folder moves with all that's in it.
pub spec fn Tree.item_after_move(
  self,
  names: [List<u8>],
  new_names: [List<u8>],
  other: [List<u8>],
) -> Item? {
  if new_names.is_prefix_of(other) { return @item(names + other[new_names.size..]) }
  if names.is_prefix_of(other) { none } else { @item(other) }
}

pub spec fn is_changed_item(item: Item?, earlier: Item?, change: Change) -> Bool {
  match change {
    :make_folder => earlier is none and item is some(:folder)
    :remove | :move_to(_) => earlier is not none and item is none
    :put(span) => earlier is not some(:folder)
      and item is some(:file(now))
      and now.addresses == span.addresses()
      and now.is_pinned == (earlier is some(:file(was)) and was.is_pinned)
    :put_extents(extents) => earlier is not some(:folder)
      and item is some(:file(now))
      and now.addresses == extents.addresses
      and now.is_pinned == (earlier is some(:file(was)) and was.is_pinned)
    :overwrite(offset, span) => earlier is some(:file(was))
      and item is some(:file(now))
      and offset <= was.addresses.size
      and now.addresses
        == was.addresses[..offset]
          + span.addresses()
          + was.addresses[min(offset + span.size, was.addresses.size)..]
      and now.is_pinned == was.is_pinned
    :truncate(size) => earlier is some(:file(was))
      and item is some(:file(now))
      and size <= was.addresses.size
      and now.addresses == was.addresses[..size]
      and now.is_pinned == was.is_pinned
    :set_pinned(is_pinned) => earlier is some(:file(was))
      and item is some(:file(now))
      and now.addresses == was.addresses
      and now.is_pinned == is_pinned
  }
}

pub spec fn item_of(node: Node?) -> Item? {
  match try node {
    :file(file) => :file(Listed { addresses: file.extents.addresses, is_pinned: file.is_pinned })
    :folder(_) => :folder
  }
}

pub spec fn node_of(folders: [Folder], names: [List<u8>]) -> Node? {
  last = names.last() else return :folder(0)
  if node_of(folders, names[..names.size - 1]) is some(:folder(number)) {
    child(folders, number, last)
  } else {
    none
  }
}

pub spec fn child(folders: [Folder], number: Int, name: [u8]) -> Node? {
  if 0 <= number < folders.size and is_utf8(name) and name.size <= 1 << 48 {
    folders[number].get(name)
  } else {
    none
  }
}

// Whether no folder is named twice, and the top one isn't named at all.
pub spec fn is_tree(folders: [Folder]) -> Bool {
  folders.size > 0 and names_once(folders, folders.size)
}

pub spec fn names_once(folders: [Folder], count: Int) -> Bool {
  every number in 0..folders.size {
    every name: Text {
      if folders[number].get(name) is some(:folder(inner)) {
        0 < inner < count and every other in 0..folders.size {
          every other_name: Text {
            if folders[other].get(other_name) is some(:folder(same)) and same == inner {
              other == number and other_name == name
            }
          }
        }
      }
    }
  }
}

spec fn leads_to(folders: [Folder], names: [List<u8>], place: Place) -> Bool {
  names.size > 0
    and place.folder < folders.size
    and names[names.size - 1] == place.name.bytes
    and node_of(folders, names[..names.size - 1]) is some(:folder(number))
    and number == place.folder
}

pub spec fn is_good_name(name: [u8]) -> Bool {
  name.size > 0 and name != ['.'] and name != ['.', '.'] and not name.has('/') and not name.has(0)
}

pub spec fn has_good_names(folder: Folder) -> Bool {
  every name, _ in folder { is_good_name(name) }
}

// Whether no two of the files' bytes have the same address, and all the addresses are below
// `limit`.
pub spec fn Tree.is_within(self, limit: Int) -> Bool {
  every address: Int { uses_in_all(@folders, address) <= Int(0 <= address < limit) }
}

// These count the bytes that have an address.
pub spec fn uses_in_all(folders: [Folder], address: Int) -> Int {
  claim result >= 0

  folders.sum(folder => uses_in(folder, address))
}

pub spec fn uses_in(folder: Folder, address: Int) -> Int {
  claim result >= 0

  folder.entry_list().sum(entry => uses_by(entry.value, address))
}

pub spec fn uses_by(node: Node, address: Int) -> Int {
  claim result >= 0

  if node is :file(file) { file.extents.addresses.count_of(address) } else { 0 }
}

pub spec fn Tree.uses_at_path(self, path: Str, address: Int) -> Int {
  if @file_of(path) is some(file) { file.addresses.count_of(address) } else { 0 }
}

pub spec fn uses_added(change: Change, address: Int) -> Int {
  match change {
    :put(span) | :overwrite(_, span) => Int(span.has(address))
    :put_extents(extents) => extents.addresses.count_of(address)
    else => 0
  }
}
