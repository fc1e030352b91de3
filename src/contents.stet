// What a folder holds. There are no timestamps here, so no decision can rest on one.
import json { Json }

// The SHA-256 of a file's bytes, in hex.
pub type Digest = Text

// Paths are relative to the folder, as in 2026/vat.csv.
pub data Contents { files: Map<Text, Digest> = Map(), folders: Set<Text> = Set() }

pub Contents is Json { is_saved = true }

// A copy's versions of some of its files. It's none for one that the copy doesn't have.
pub data Work { versions: Map<Text, Digest?> = Map() }

pub Work is Json { is_saved = true }

pub fn Contents.put(edit self, path: Str, version: Digest?) {
  claim every other: Text {
    @files.get(other) == if other == path { version } else { (old @files).get(other) }
  }

  if version is some(digest) { @files[path] = digest } else { _ = @files.swap_remove(path) }
}

pub fn Contents.apply(edit self, work: Work) {
  claim every path: Text {
    @files.get(path)
      == if work.versions.has(path) { work.versions[path] } else { (old @files).get(path) }
  }

  for path, version in work.versions { @put(path, version) }
}

// a/b/c is below a and a/b, but not below itself, and ab isn't below a.
pub spec fn is_below(path: [u8], folder: [u8]) -> Bool {
  folder.size < path.size and path[folder.size] == '/' and path[..folder.size] == folder
}

// No file is where another needs a folder, as is true of any folder on a disk.
pub spec fn Contents.has_room_for_all(self) -> Bool {
  every path, _ in @files {
    every other, _ in @files { not is_below(path, other) }
  }
}

// Returns the folders that a path is in, outermost first.
pub fn parents(path: Str) -> List<Text> {
  claim every folder: Text { result.has(folder) == is_below(path, folder) }

  var found = List<Text>()
  for at, byte in path.bytes {
    if byte == '/' { found.push(path[..at]) }
  }

  found
}

expect parents("a/b/c.txt") == ["a", "a/b"]
expect parents("c.txt").is_empty()
