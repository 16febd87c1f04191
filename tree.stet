// The folders and files that an index lists, and how many bytes it takes to list them.
//
// A change is planned and then applied. Planning finds every reason to refuse it, and what the
// index would then need, so that nothing has changed if there turns out to be no room.
part paths, proofs/tree

import ./addresses { covers, covers_its_addresses }
import ./extents { Extents, Span }
import ./problem { Problem }

// A pinned file's contents are kept beside the front index too.
pub data File { extents: Extents, is_pinned: Bool = false }

// A folder is its number in Tree.folders.
pub type Node = file(File) | folder(Size)
pub type Folder = Map<Text, Node>

const root = 0

// Folders are numbered and not nested, so that no depth of them can overflow the stack.
pub type Tree { pub readonly folders: List<Folder>, pub readonly usage: Usage }
  claim is_tree(@folders)
  claim every folder in @folders { has_good_names(folder) }
  // The running counts are right.
  claim @usage.listing == 8 + @folders.sum(folder => listing_in(folder))
  claim @usage.copies == @folders.sum(folder => copies_in(folder))

// What a folder's entries take in an index, by FORMAT.txt. An entry has its name's size, its name,
// its kind and a count, and a file has 16 bytes for each extent.
spec fn listing_in(folder: Folder) -> Int {
  folder.entry_list().sum(entry => listing_for(entry.key, entry.value))
}

spec fn listing_for(name: Str, node: Node) -> Int {
  8 + name.size + 1 + 8 + if node is :file(file) { 16 * file.extents.count() } else { 0 }
}

// What the copies of a folder's pinned files take at the front, where each extent has an address
// and a size before its bytes.
spec fn copies_in(folder: Folder) -> Int {
  folder.entry_list().sum(entry => copies_for(entry.value))
}

spec fn copies_for(node: Node) -> Int {
  if node is :file(file) and file.is_pinned {
    16 * file.extents.count() + file.extents.size
  } else {
    0
  }
}

pub spec fn size_as_copies(spans: [Span]) -> Int { spans.sum(span => 16 + span.size) }

// `listing` is the exact size of the folders in an index, and `copies` is that of the pinned files'
// contents at the front.
pub data Usage { listing: Size, copies: Int = 0 }

// What a caller sees of a file or a folder.
pub data Entry { name: Text, kind: EntryKind }
pub type EntryKind = file(FileInfo) | folder
pub data FileInfo { size: Size, is_pinned: Bool }

pub type Change =
  | make_folder
  | put(Span)
  | put_extents(read Extents)
  | overwrite(Size, Span)
  | truncate(Size)
  | set_pinned(Bool)
  | remove
  | move_to(Str)

// It's only good for the tree that made it, until that changes.
// `target` is where the node ends up, which is `place` unless it's moved.
pub type Plan {
  pub readonly path: Str,
  place: Place,
  target: Place,
  pub readonly change: Change,
  pub readonly usage: Usage,
}

// A name in a folder, which may not be in use yet.
type Place { folder: Size, name: Str }

pub fn Tree.new() -> Tree { Tree.of([Folder()]) }

pub fn Tree.of(take folders: List<Folder>) -> Tree {
  proved require is_tree(folders), every folder in folders { has_good_names(folder) }
  claim identical(result.folders, old folders)

  var usage = Usage { listing: count_size }
  for folder in folders { usage = usage.plus(usage_in(folder)) }

  Tree { folders, usage }
}

// A name that broke this rule could lead out of the folder that a tape is copied into.
pub fn is_name(name: Str) -> Bool {
  claim result == is_good_name(name)

  not name.is_empty() and name != "." and name != ".." and not name.has('/') and not name.has(0)
}

// Returns a folder's entries in the order of their names' bytes.
pub fn Tree.list(self, path: Str) -> List<Entry> fails Problem {
  claim succeeds == (is_path(path) and @item(names_of(path)) is some(:folder))
  claim if succeeds { @is_listed_by(result, names_of(path)) }

  folder = @folder_at(names_in(path), path)
  entries = @folders[folder].map((name, node) => entry_of(name, node))
  prove @is_listed_by(entries, names_of(path)) by {
    @lists_children(entries, names_of(path), folder)
  }

  entries.sorted_by(entry => entry.name[..])
}

// Returns none if nothing has that path. The top folder's name is empty.
pub fn Tree.find(self, path: Str) -> Entry? fails Problem {
  claim succeeds == is_path(path)
  claim if succeeds {
    if result is some(entry) {
      describes(entry, @item(names_of(path)))
    } else {
      @item(names_of(path)) is none
    }
  }

  claim if succeeds and result is some(entry) {
    entry.name.bytes == (names_of(path).last() else [])
  }

  if names_in(path).is_empty() { return Entry { name: "", kind: :folder } }
  place = @locate(path) catch :missing(_) | :not_a_folder(_) { return none }
  entry_of(place.name, try @folders[place.folder].get(place.name))
}

pub fn Tree.file(self, path: Str) -> read File fails Problem {
  claim if @file_of(path) is some(listed) {
    succeeds and result.extents.addresses == listed.addresses
  } else {
    fails
  }

  @file_at(@locate(path), path)
}

// Whether a file that's put at that path would be pinned.
pub fn Tree.is_pinned(self, path: Str) -> Bool fails Problem { @pin_at(@locate(path), path) }

// Visits every file with its whole path, in no useful order. They all share one buffer, since the
// paths of deep folders could add up to far more than their index.
pub fn Tree.each_file(self, visit: fn(Str, File)) {
  // A folder waits with its name, and the size of its parent's path.
  var path = "", waiting: List<(Size, Str, Size)> = [(root, "", 0)]
  while waiting.pop() is some((folder, folder_name, parent_size)) {
    path.truncate(parent_size)
    path.add("{folder_name}/")
    size = path.size
    for name, node in @folders[folder] {
      match node {
        :folder(inner) => waiting.push((inner, name, size))
        :file(file) => {
          path.add(name)
          visit(path, file)
          path.truncate(size)
        }
      }
    }
  }
}

// Returns where all of the files' contents are in the data partition.
pub fn Tree.spans(self) -> List<Span> {
  claim every names: List<List<u8>> {
    if @item(names) is some(:file(file)) {
      every address in file.addresses { covers(result, address) }
    }
  }

  var spans = List<Span>()
  for i, folder in @folders {
    invariant every done in @folders[..i] { has_spans_of(spans, done) }

    add_spans(edit spans, folder)
  }

  spans
}

// Returns the same for all but the file at that path, if there is one. Its folder has to exist.
pub fn Tree.spans_beside(self, path: Str) -> List<Span> fails Problem {
  claim every address: Int {
    if succeeds and not covers(result, address) {
      uses_in_all(@folders, address) == @uses_at_path(path, address)
    }
  }

  place = @locate(path)
  var spans = List<Span>()
  for i, folder in @folders {
    invariant every address: Int {
      covers(spans, address)
        or uses_in_all(@folders[..i], address)
          == if i > place.folder { uses_at(@folders, place, address) } else { 0 }
    }

    add_spans(edit spans, folder, if i == place.folder { place.name } else { none })
  }

  spans
}

spec fn has_spans_of(spans: [Span], folder: Folder) -> Bool {
  every _, node in folder {
    if node is :file(file) {
      every address in file.extents.addresses { covers(spans, address) }
    }
  }
}

fn add_spans(edit spans: List<Span>, folder: Folder, skipped: Str? = none) {
  claim if skipped is none { has_spans_of(spans, folder) }
  claim every address: Int {
    covers(spans, address)
      or uses_in(folder, address)
        == if skipped is some(name) and folder.get(name) is some(node) {
          uses_by(node, address)
        } else {
          0
        }
  }

  claim every address: Int {
    if covers(old spans, address) { covers(spans, address) }
  }

  for name, node in folder {
    invariant every address: Int {
      covers(spans, address)
        or folder.entry_list()[..folder.size - _rest.size()]
            .sum(entry => uses_by(entry.value, address))
          == if skipped is some(left) and not _rest.has(left) and folder.get(left) is some(found) {
            uses_by(found, address)
          } else {
            0
          }
    }

    if skipped == name { continue }
    :file(File { extents, .. }) = node else continue
    found = extents.spans()
    prove every address in extents.addresses { covers(found, address) }

    spans.append(found)
  }
}

// Returns where the pinned files' contents are in the data partition.
pub fn Tree.pinned_spans(self) -> List<Span> {
  claim size_as_copies(result) == @usage.copies

  var spans = List<Span>()
  for i, folder in @folders {
    invariant size_as_copies(spans) == @folders[..i].sum(done => copies_in(done))

    add_pinned(edit spans, folder)
  }

  spans
}

fn add_pinned(edit spans: List<Span>, folder: Folder) {
  claim size_as_copies(spans) == size_as_copies(old spans) + copies_in(folder)

  for _, node in folder {
    if node is :file(File { extents, is_pinned: true }) { spans.append(extents.spans()) }
  }
}

pub fn Tree.plan(self, path: Str, change: Change) -> Plan fails Problem {
  from path, change
  claim if succeeds {
    @can_apply(result) and result.path == path and result.change == change
  }

  place = @locate(path)
  var target = place
  name = place.name
  before = @folders[place.folder].get(name)
  after = match change {
    :make_folder => if before is none { folder_usage(name) } else { fail :exists(path) }
    :put(span) => file_usage(name, Int(span.size > 0), span.size, @pin_at(place, path))
    :put_extents(extents) => file_usage(name, extents.count(), extents.size, @pin_at(place, path))
    :overwrite(offset, span) => {
      File { extents, is_pinned } = @file_at(place, path)
      if offset > extents.size { fail :past_end(path) }
      count = extents.count_after_overwrite(offset, span.size, span.address)
      file_usage(name, count, max(extents.size, offset + span.size), is_pinned)
    }
    :truncate(size) => {
      File { extents, is_pinned } = @file_at(place, path)
      if size > extents.size { fail :past_end(path) }
      file_usage(name, extents.count_before(size), size, is_pinned)
    }
    :set_pinned(is_pinned) => {
      extents = @file_at(place, path).extents
      file_usage(name, extents.count(), extents.size, is_pinned)
    }
    :remove => {
      node = before else fail :missing(path)
      if node is :folder(number) and not @folders[number].is_empty() { fail :not_empty(path) }
      no_usage
    }
    :move_to(new_path) => {
      node = before else fail :missing(path)
      target = @locate(new_path)
      if @folders[target.folder].has(target.name) { fail :exists(new_path) }
      if names_in(new_path).starts_with(names_in(path)) { fail :inside_itself(path) }
      usage_of(target.name, node)
    }
  }

  freed = if before is some(node) { usage_of(name, node) } else { no_usage }
  Plan { path, place, target, change, usage: @usage.minus(freed).plus(after) }
}

// Whether a plan's places are where its paths lead, and it has the counts that its change leaves.
pub spec fn Tree.can_apply(self, plan: Plan) -> Bool {
  @has_counts_for(plan)
    and is_good_name(plan.target.name)
    and is_path(plan.path)
    and leads_to(@folders, names_of(plan.path), plan.place)
    and if plan.change is :move_to(new_path) {
      is_path(new_path)
        and leads_to(@folders, names_of(new_path), plan.target)
        and not names_of(plan.path).is_prefix_of(names_of(new_path))
    }
}

spec fn Tree.has_counts_for(self, plan: Plan) -> Bool {
  Place { folder, name } = plan.place
  if folder >= @folders.size or plan.target.folder >= @folders.size { return false }
  before = @folders[folder].get(name)
  listing = plan.usage.listing
    - @usage.listing
    + if before is some(node) { listing_for(name, node) } else { 0 }
  copies = plan.usage.copies
    - @usage.copies
    + if before is some(node) { copies_for(node) } else { 0 }
  match plan.change {
    :make_folder => before is none and listing == 17 + name.size and copies == 0
    :put(span) => before is not some(:folder(_))
      and is_file_usage(
        listing,
        copies,
        name,
        Int(span.size > 0),
        span.size,
        before is some(:file(file)) and file.is_pinned,
      )
    :put_extents(extents) => before is not some(:folder(_))
      and is_file_usage(
        listing,
        copies,
        name,
        extents.count(),
        extents.size,
        before is some(:file(file)) and file.is_pinned,
      )
    :overwrite(offset, span) => before is some(:file(file))
      and offset <= file.extents.size
      and is_file_usage(
        listing,
        copies,
        name,
        file.extents.planned_count(offset, span.size, span.address),
        max(file.extents.size, offset + span.size),
        file.is_pinned,
      )
    :truncate(size) => before is some(:file(file))
      and size <= file.extents.size
      and is_file_usage(
        listing,
        copies,
        name,
        file.extents.starts_before(size),
        size,
        file.is_pinned,
      )
    :set_pinned(is_pinned) => before is some(:file(file))
      and is_file_usage(listing, copies, name, file.extents.count(), file.extents.size, is_pinned)
    :remove => before is not none and is_leaf(@folders, before) and listing == 0 and copies == 0
    :move_to(_) => before is some(node)
      and not @folders[plan.target.folder].has(plan.target.name)
      and listing == listing_for(plan.target.name, node)
      and copies == copies_for(node)
  }
}

spec fn is_file_usage(
  listing: Int,
  copies: Int,
  name: Str,
  count: Int,
  size: Int,
  is_pinned: Bool,
) -> Bool {
  listing == 17 + name.size + 16 * count and copies == if is_pinned { 16 * count + size } else { 0 }
}

pub fn Tree.apply(edit self, plan: Plan) {
  proved require @can_apply(plan)
  claim @usage == plan.usage
  claim @is_changed_from(old self, plan.path, plan.change)
  claim every address: Int {
    uses_in_all(@folders, address)
      <= uses_in_all(old @folders, address)
        + uses_added(plan.change, address)
        - if plan.change is :put_extents(_) {
          (old self).uses_at_path(plan.path, address)
        } else {
          0
        }
  }

  spec earlier = self
  @change_place(plan)
  proof @changes_one_path(earlier, plan)
  prove every address: Int {
    plan.change is :move_to(_)
      or uses_at(@folders, plan.place, address)
        <= uses_at(earlier.folders, plan.place, address) + uses_added(plan.change, address)
  } by {
    adds_only_its_span(@folders, earlier.folders, plan, address)
  }
}

fn Tree.change_place(edit self, plan: Plan) {
  proved require @has_counts_for(plan),
    is_good_name(plan.place.name),
    is_good_name(plan.target.name)
  claim @usage == plan.usage
  claim is_changed_at_place(@folders, old @folders, plan)
  claim every address: Int {
    uses_in_all(@folders, address) - uses_in_all(old @folders, address)
      == if plan.change is :move_to(_) {
        0
      } else {
        uses_at(@folders, plan.place, address) - uses_at(old @folders, plan.place, address)
      }
  }

  Place { folder, name } = plan.place
  match plan.change {
    :make_folder => {
      @folders[folder][name] = :folder(@folders.size)
      @folders.push(Folder())
    }
    :put(span) => {
      edit node = @folders[folder].get_or_insert(name, :file(File { extents: Extents.new() }))
      :file(file) = edit node else stale_plan()
      file.extents.truncate(0)
      if span.size > 0 { file.extents.push(span.size, span.address) }
    }
    :put_extents(extents) => {
      edit node = @folders[folder].get_or_insert(name, :file(File { extents: Extents.new() }))
      :file(file) = edit node else stale_plan()
      file.extents = extents
    }
    :overwrite(offset, span) =>
      @planned_file(plan.place).extents.overwrite(offset, span.size, span.address)
    :truncate(size) => @planned_file(plan.place).extents.truncate(size)
    :set_pinned(is_pinned) => @planned_file(plan.place).is_pinned = is_pinned
    :remove => _ = @folders[folder].swap_remove(name)
    :move_to(_) => {
      node = @folders[folder].swap_remove(name) else stale_plan()
      @folders[plan.target.folder][plan.target.name] = node
    }
  }

  @usage = plan.usage
}

fn stale_plan() -> never { panic("a plan is applied to the tree that made it") }

fn Tree.planned_file(self, place: Place) -> edit File {
  some(:file(file)) = edit @folders[place.folder].get(place.name) else stale_plan()
  file
}

fn Tree.file_at(self, place: Place, path: Str) -> read File fails Problem {
  node = @folders[place.folder].get(place.name) else fail :missing(path)
  :file(file) = node else fail :not_a_file(path)
  file
}

// Whether a file that's put in that place is pinned. A folder can't be replaced.
fn Tree.pin_at(self, place: Place, path: Str) -> Bool fails Problem {
  node = @folders[place.folder].get(place.name) else return false
  :file(file) = node else fail :not_a_file(path)
  file.is_pinned
}

fn Tree.locate(self, path: Str) -> Place fails Problem {
  from path
  claim if succeeds {
    is_path(path) and leads_to(@folders, names_of(path), result)
  } else {
    @file_of(path) is none
  }

  claim if fails and is_path(path) and names_of(path).size > 0 {
    (fails :missing(_) or fails :not_a_folder(_)) and @item(names_of(path)) is none
  }

  claim if not is_path(path) { fails :bad_path(_) }

  names = names_in(path)
  name = names.last() else fail :bad_path(path)
  Place { folder: @folder_at(names[..names.size - 1], path), name }
}

fn Tree.folder_at(self, names: [Str], path: Str) -> Size fails Problem {
  spec spelled = names.map(name => name.bytes)
  claim if node_of(@folders, spelled) is some(:folder(number)) {
    succeeds and result == number and result < @folders.size
  } else {
    fails
  }

  claim succeeds or fails :missing(_) or fails :not_a_folder(_)

  var folder: Size = root
  for i, name in names {
    invariant folder < @folders.size
      and node_of(@folders, spelled[..i]) is some(:folder(number))
      and number == folder

    proof if i + 1 < names.size and node_of(@folders, spelled[..i + 1]) is not some(:folder(_)) {
      ends_early(@folders, spelled, i + 1)
    }

    node = @folders[folder].get(name) else fail :missing(path)
    :folder(inner) = node else fail :not_a_folder(path)
    folder = inner
  }

  folder
}

fn names_in(path: Str) -> List<Str> fails Problem {
  claim if is_path(path) { succeeds } else { fails :bad_path(_) }
  claim if succeeds { result.map(name => name.bytes) == names_of(path) }

  names = path.split('/').filter(name => not name.is_empty())
  if not names.all(is_name) { fail :bad_path(path) }
  names
}

fn entry_of(name: Str, node: Node) -> Entry {
  match node {
    :file(file) => Entry {
      name,
      kind: :file(FileInfo { size: file.extents.size, is_pinned: file.is_pinned }),
    }
    :folder(_) => Entry { name, kind: :folder }
  }
}

// These sizes follow the encodings in index.stet and front.stet.
const count_size = 8
pub const span_size = 16
const no_usage = Usage { listing: 0 }

fn usage_in(folder: Folder) -> Usage {
  claim result.listing == listing_in(folder) and result.copies == copies_in(folder)

  var usage = no_usage
  for name, node in folder { usage = usage.plus(usage_of(name, node)) }
  usage
}

fn usage_of(name: Str, node: Node) -> Usage {
  claim result.listing == listing_for(name, node) and result.copies == copies_for(node)

  match node {
    :file(file) => file_usage(name, file.extents.count(), file.extents.size, file.is_pinned)
    :folder(_) => folder_usage(name)
  }
}

// An entry has its kind, its name's size, its name, and a count of extents or of entries.
fn entry_size(name: Str) -> Int { 1 + count_size + name.size + count_size }

fn folder_usage(name: Str) -> Usage { Usage { listing: entry_size(name) } }

fn file_usage(name: Str, extent_count: Size, size: Int, is_pinned: Bool) -> Usage {
  spans = extent_count * span_size
  Usage { listing: entry_size(name) + spans, copies: if is_pinned { spans + size } else { 0 } }
}

// Returns the usage if a file had that many more extents, or fewer, for the same bytes.
pub fn Usage.with_extents(self, added: Int, is_pinned: Bool) -> Usage {
  spans = added * span_size
  Usage { listing: @listing + spans, copies: @copies + if is_pinned { spans } else { 0 } }
}

fn Usage.plus(self, other: Usage) -> Usage {
  Usage { listing: @listing + other.listing, copies: @copies + other.copies }
}

fn Usage.minus(self, other: Usage) -> Usage {
  Usage { listing: @listing - other.listing, copies: @copies - other.copies }
}
