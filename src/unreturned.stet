// Decides whether an old copy has work that would be lost with it.
import ./compare { Comparison, Sides }
import ./contents { Contents, Work }

// The versions that the office has had of a copy's files. A deletion counts as a version.
pub data Known {
  // what the claim checked in, or else what it took, and any work adopted since
  handed_in: Contents,
  reviewed: Contents? = none,  // the copy that last went to a review, after the claim had ended
  office: Contents? = none,    // the office copy, if that's been looked at
}

// Counts adopted work as checked in. A review says nothing about a file that it finds as it was
// handed in, so it doesn't excuse a copy that has that version again.
pub fn Known.after(take self, work: Work) -> Known {
  claim identical(result.office, old @office)
    and (result.reviewed is none) == (old @reviewed is none)
  claim every path: Text {
    result.handed_in.files.get(path)
      == if work.versions.has(path) {
        work.versions[path]
      } else {
        (old @handed_in).files.get(path)
      }
  }

  claim if result.reviewed is some(now) and old @reviewed is some(was) {
    every path: Text {
      was_listed = was.files.get(path) != (old @handed_in).files.get(path)
      now.files.get(path)
        == if was_listed { was.files.get(path) } else { result.handed_in.files.get(path) }
    }
  }

  if edit @reviewed is some(reviewed) {
    unlisted =
      work.versions.filter((path, _) => reviewed.files.get(path) == @handed_in.files.get(path))
    reviewed.apply(Work { versions: unlisted })
  }

  @handed_in.apply(work)
  self
}

fn Known.has_version(self, held: Contents, path: Str) -> Bool {
  version = held.files.get(path)
  @handed_in.files.get(path) == version
    or (@reviewed is some(reviewed) and reviewed.files.get(path) == version)
    or (@office is some(office) and office.files.get(path) == version)
}

// Returns the files that a copy has added, changed or deleted, and that the office hasn't seen so.
pub fn Known.unreturned(self, held: Contents) -> List<Text> {
  claim every path: Text {
    version = held.files.get(path)
    result.has(path)
      == (version != @handed_in.files.get(path)
        and (if @reviewed is some(reviewed) { version != reviewed.files.get(path) })
        and (if @office is some(office) { version != office.files.get(path) }))
  }

  deleted = @handed_in.files.keys().filter(path => not held.files.has(path))
  (held.files.keys() + deleted).filter(path => not @has_version(held, path))
}

// If a revoked copy that's never been back can be replaced, checking it in would have found no
// change that the office hasn't got. If it can't, a check-in lists each file that's in the way.
pub proof fn revoked_work_is_kept(sides: Sides, path: Text) {
  spec found = Known { handed_in: sides.base, office: sides.office }.unreturned(sides.returned)
  spec comparison = Comparison.new(sides)
  claim found.has(path)
    == ((comparison.paths(:conflicting).has(path) or comparison.paths(:safe_to_adopt).has(path))
      and sides.office.files.get(path) != sides.returned.files.get(path))
}

// Checking a copy in again lists each file that's in the way too. Once a copy has been checked in
// or reviewed as it is, none is.
pub proof fn checking_in_is_enough(sides: Sides, known: Known, path: Text) {
  spec found = known.unreturned(sides.returned)
  spec comparison = Comparison.new(sides.after_check_in(known.handed_in))
  claim if found.has(path) and known.office is some(office) and office.files == sides.office.files {
    comparison.paths(:conflicting).has(path) or comparison.paths(:safe_to_adopt).has(path)
  }

  claim if known.handed_in.files == sides.returned.files { not found.has(path) }
  claim if known.reviewed is some(reviewed) and reviewed.files == sides.returned.files {
    not found.has(path)
  }
}

// Whatever was handed in before, adopted work that the office has undone isn't offered again. If
// the copy has undone it, that conflicts, and stops a replacement unless a review has listed it.
pub proof fn corrections_stand(sides: Sides, before: Known, work: Work, path: Text) {
  require work.versions.has(path) and work.versions[path] != sides.base.files.get(path)

  spec file = sides.versions(path)
  spec known = before.after(work)
  spec comparison = Comparison.new(sides.after_check_in(known.handed_in))
  claim if file.office == file.base and file.returned == work.versions[path] {
    comparison.verdict(path) is :untouched
  }

  claim if file.returned == file.base and file.office != file.base {
    comparison.paths(:conflicting).has(path)
  }

  claim if file.returned == before.handed_in.files.get(path)
      and file.returned != work.versions[path]
      and (if before.office is some(office) { office.files.get(path) != file.returned })
      and (if before.reviewed is some(reviewed) {
        reviewed.files.get(path) == file.returned or reviewed.files.get(path) == work.versions[path]
      }) {
    known.unreturned(sides.returned).has(path)
  }
}
