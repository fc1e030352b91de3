// What a review leaves to be decided. It's saved in the review, so the two are published together.
import json { Json }
import ./claims { Number }
import ./compare { Comparison }
import ./contents { Digest, Work }

pub const manifest_name = ".books-review.json"

pub data OpenFile {
  compared: Digest?,  // the office's version when the review was made
  is_conflicting: Bool,
  is_deleted: Bool,  // in the returned copy
}

// The number and the token are those of the claim whose work this is.
pub data Manifest {
  client: Text,
  number: Number,
  token: Text,
  files: Map<Text, OpenFile>,
  newest_claim: Int = 0,  // the client's, when the review was made
  work: Work = Work {},   // as the copy had it, whatever people have merged into the review since
}

pub Manifest is Json { is_saved = true }

// Returns the conflicts, and the safe changes that the office hasn't got. It has them all if they
// `are_applied` by the check-in that makes the review.
pub fn open_files(comparison: Comparison, are_applied: Bool) -> Map<Text, OpenFile> {
  claim every path: Text {
    file = comparison.sides.versions(path)
    result.has(path) == match comparison.verdict(path) {
      :untouched => false
      :safe_to_adopt => not are_applied and file.office != file.returned
      :conflicting => true
    }
  }

  claim every path, file in result {
    file.compared == comparison.sides.office.files.get(path)
      and file.is_conflicting == comparison.sides.is_in_conflict(path)
      and file.is_deleted == not comparison.sides.returned.files.has(path)
  }

  sides = comparison.sides
  waiting = if are_applied { [] } else { comparison.paths(:safe_to_adopt) }
  lacking = waiting.filter(path => sides.office.files.get(path) != sides.returned.files.get(path))
  var files = Map<Text, OpenFile>()
  prove every path: Text {
    lacking.has(path)
      == (waiting.has(path) and sides.office.files.get(path) != sides.returned.files.get(path))
  }

  paths = comparison.paths(:conflicting) + lacking
  for at, path in paths {
    invariant every other: Text { files.has(other) == paths[..at].has(other) }

    files[path] = OpenFile {
      compared: sides.office.files.get(path),
      is_conflicting: comparison.verdict(path) is :conflicting,
      is_deleted: not sides.returned.files.has(path),
    }
  }

  files
}

// Returns the copy's version of each change, except those that `are_applied` by its check-in.
pub fn waiting_work(comparison: Comparison, are_applied: Bool) -> Work {
  safe = if are_applied { [] } else { comparison.paths(:safe_to_adopt) }
  paths = comparison.paths(:conflicting) + safe
  Work { versions: Map.of(paths, path => (path, copy comparison.sides.returned.files.get(path))) }
}
