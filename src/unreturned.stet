// Decides whether an old copy has work that would be lost with it.
import ./contents { Contents }

// The versions that the office has had of an ended claim's files. A deletion counts as a version.
pub data Known {
  recorded: Contents,          // what the claim checked in, or if it was revoked, what it took
  reviewed: Contents? = none,  // the copy that last went to a review, after the claim had ended
  office: Contents? = none,    // the office copy, if that's been looked at
}

fn Known.has_version(self, held: Contents, path: Str) -> Bool {
  version = held.files.get(path)
  @recorded.files.get(path) == version
    or (@reviewed is some(reviewed) and reviewed.files.get(path) == version)
    or (@office is some(office) and office.files.get(path) == version)
}

// Returns the files that a copy has added, changed or deleted, and that the office hasn't seen so.
pub fn Known.unreturned(self, held: Contents) -> List<Text> {
  deleted = @recorded.files.keys().filter(path => not held.files.has(path))
  (held.files.keys() + deleted).filter(path => not @has_version(held, path))
}
