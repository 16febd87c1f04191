// Gives files the addresses that they'll have on a copy.
//
// The bytes that are kept are packed end to end in their old order, so what indexes shared is still
// shared. A lost byte gets an address after all of those. A copy stores nothing there, so reading
// it fails as it did on the original, with no bad block and nothing new in the format.
import ./addresses { AddressSet }
import ./extents { Extents, Span }
import ./tree { File, Folder, Tree }

pub type Relocation {
  pub readonly kept: AddressSet,
  // The new address of each of its runs, and the one after the last.
  targets: List<Size>,
  pub readonly end: Size,
}

// All of the tree's addresses, lost ones included, are below `limit`.
pub data Relocated { tree: Tree, limit: Size }

pub fn Relocation.new(take kept: AddressSet, start: Size) -> Relocation {
  var targets = List<Size>(), end = start
  for run in kept.runs {
    targets.push(end)
    end += run.size
  }

  Relocation { kept, targets, end }
}

// Each index uses the same addresses for its lost bytes, so only the worst one's loss takes room.
pub fn Relocation.move_tree(self, tree: Tree) -> Relocated {
  var folders = List<Folder>(), limit = @end
  for folder in tree.folders { folders.push(@move_folder(folder, edit limit)) }
  Relocated { tree: Tree.of(folders), limit }
}

fn Relocation.move_folder(self, folder: Folder, edit limit: Size) -> Folder {
  var moved = Folder()
  for name, node in folder {
    moved[name] = match node {
      :file(File { extents, is_pinned }) =>
        :file(File { extents: @move_file(extents, edit limit), is_pinned })
      :folder(number) => :folder(number)
    }
  }

  moved
}

// Good and lost bytes never share an extent, so the front can have all that's left of a pinned
// file.
fn Relocation.move_file(self, file: Extents, edit limit: Size) -> Extents {
  var moved = Extents.new()
  for part in @kept.split(file.within(0, file.size)) {
    Span { address, size } = part.span
    if part.run is some(run) {
      moved.push(size, @targets[run] + address - @kept.runs[run].address)
    } else {
      moved.push(size, limit)
      limit += size
    }
  }

  moved
}
