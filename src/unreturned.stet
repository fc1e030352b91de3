// Decides whether an old copy has work that would be lost with it.
import ./compare { Comparison, Sides }
import ./contents { Contents }

// The versions that the office has had of an ended claim's files. A deletion counts as a version.
pub data Known {
  recorded: Contents,          // what the claim checked in, or if it was revoked, what it took
  reviewed: Contents? = none,  // the copy that last went to a review, after the claim had ended
  office: Contents? = none,    // the office copy, if that's been looked at
}

fn Known.has_version(self, held: Contents, path: Str) -> Bool {
  version = held.files.get(path)
  @recorded.files.get(path) == version
    or (@reviewed is some(reviewed) and reviewed.files.get(path) == version)
    or (@office is some(office) and office.files.get(path) == version)
}

// Returns the files that a copy has added, changed or deleted, and that the office hasn't seen so.
pub fn Known.unreturned(self, held: Contents) -> List<Text> {
  claim every path: Text {
    version = held.files.get(path)
    result.has(path)
      == (version != @recorded.files.get(path)
        and (if @reviewed is some(reviewed) { version != reviewed.files.get(path) })
        and (if @office is some(office) { version != office.files.get(path) }))
  }

  deleted = @recorded.files.keys().filter(path => not held.files.has(path))
  (held.files.keys() + deleted).filter(path => not @has_version(held, path))
}

// If a revoked copy that's never been back can be replaced, checking it in would have found no
// change that the office hasn't got. If it can't, a check-in lists each file that's in the way.
pub proof fn revoked_work_is_kept(sides: Sides, path: Text) {
  spec found = Known { recorded: sides.base, office: sides.office }.unreturned(sides.returned)
  spec comparison = Comparison.new(sides)
  claim found.has(path)
    == ((comparison.paths(:conflicting).has(path) or comparison.paths(:safe_to_adopt).has(path))
      and sides.office.files.get(path) != sides.returned.files.get(path))
}

// Checking a copy in again lists each file that's in the way too. Once a copy has been checked in
// or reviewed as it is, none is.
pub proof fn checking_in_is_enough(sides: Sides, known: Known, path: Text) {
  spec found = known.unreturned(sides.returned)
  spec comparison = Comparison.new(sides.after_check_in(known.recorded))
  claim if found.has(path) and known.office is some(office) and office.files == sides.office.files {
    comparison.paths(:conflicting).has(path) or comparison.paths(:safe_to_adopt).has(path)
  }

  claim if known.recorded.files == sides.returned.files { not found.has(path) }
  claim if known.reviewed is some(reviewed) and reviewed.files == sides.returned.files {
    not found.has(path)
  }
}
