// The files and folders of one index, to list and read.
import ./index { Generation }
import ./problem { Problem }
import ./tree { Entry, Tree }

pub type Files {
  // The index that these came from. A volume's files also show its changes since then.
  internal committed: Generation,
  internal tree: Tree,
}

pub fn Files.generation(self) -> Generation { @committed }

// Returns a folder's entries in the order of their names' bytes. It doesn't need the tape.
pub fn Files.list(self, path: Str) -> List<Entry> fails Problem { @tree.list(path) }

// Returns none if nothing has that path. It doesn't need the tape.
pub fn Files.find(self, path: Str) -> Entry? fails Problem { @tree.find(path) }
