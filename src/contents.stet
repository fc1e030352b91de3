// What a folder holds. There are no timestamps here, so no decision can rest on one.
import json { Json }

// The SHA-256 of a file's bytes, in hex.
pub type Digest = Text

// Paths are relative to the folder, as in 2026/vat.csv.
pub data Contents { files: Map<Text, Digest> = Map(), folders: Set<Text> = Set() }

pub Contents is Json { is_saved = true }

// Returns the folders that a path is in, outermost first.
pub fn parents(path: Str) -> List<Text> {
  var found = List<Text>()
  for at, byte in path.bytes {
    if byte == '/' { found.push(path[..at]) }
  }

  found
}

expect parents("a/b/c.txt") == ["a", "a/b"]
expect parents("c.txt").is_empty()
