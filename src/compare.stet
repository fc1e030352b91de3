// Compares a returned copy with the office copy, by what each has changed since the checkout.
import ./contents { Contents, Digest, is_below, parents }

// What becomes of the returned copy's version of a file. Deleting a file is a change like any
// other.
pub table Verdict | label: Str {
  untouched       | "untouched"
  safe_to_adopt   | "safe to adopt"
  conflicting     | "conflicting"
}

// One file's three versions. Each is none if that side has no such file.
pub data Versions { base: Digest?, office: Digest?, returned: Digest? }

pub table change(before: Digest?, after: Digest?) -> Str {
  none | _    => "added"
  _    | none => "deleted"
  _    | _    => "changed"
}

fn Versions.has_a_side_at_base(self) -> Bool { @office == @base or @returned == @base }

pub data Sides {
  base: Contents,  // what the copy held when it left the office, or else a `base_after_check_in`
  office: Contents,
  returned: Contents,
  closed: Set<Text> = Set(),        // the office copy's closed subfolders
  changed_back: Set<Text> = Set(),  // as `after_check_in` finds
}

pub spec fn Sides.is_closed_off(self, path: Str) -> Bool {
  any folder in @closed { is_below(path, folder) }
}

pub fn Sides.is_in_closed_folder(self, path: Str) -> Bool {
  claim result == @is_closed_off(path)

  parents(path).any(folder => @closed.has(folder))
}

// A file of this name would take the place of a closed folder, or of a folder above one.
spec fn Sides.displaces_closed(self, path: Str) -> Bool {
  any folder in @closed { folder == path or is_below(folder, path) }
}

pub fn Sides.versions(self, path: Str) -> Versions {
  claim result.base == @base.files.get(path)
  claim result.office == @office.files.get(path)
  claim result.returned == @returned.files.get(path)

  Versions {
    base: @base.files.get(path),
    office: @office.files.get(path),
    returned: @returned.files.get(path),
  }
}

// Returns the verdict on a file, supposing that there's room for it.
fn Sides.verdict(self, path: Str) -> Verdict {
  file = @versions(path)
  if file.returned == file.base { return :untouched }
  if file.office == file.returned { return :safe_to_adopt }
  is_contested = file.office != file.base or @changed_back.has(path) or @is_in_closed_folder(path)
  if is_contested { :conflicting } else { :safe_to_adopt }
}

// Returns the sides for a claim that has already `handed_in` a copy. A file that's as it was at the
// checkout may be a correction, or a duplicate's from before the check-in, so a person has to
// decide.
pub fn Sides.after_check_in(take self, handed_in: Contents) -> Sides {
  claim identical(result, Sides {
    ..old self,
    base: result.base,
    changed_back: result.changed_back,
  })

  claim every path: Text {
    file = (old self).versions(path)
    result.base.files.get(path)
      == if file.has_a_side_at_base() { handed_in.files.get(path) } else { file.base }
  }

  claim every path: Text {
    file = (old self).versions(path)
    result.changed_back.has(path)
      == (file.returned == file.base
        and handed_in.files.get(path) != file.base
        and file.office != file.base)
  }

  changed_back = Set.of((@base.files.keys() + handed_in.files.keys()).filter(path => {
    file = @versions(path)
    file.returned == file.base
      and handed_in.files.get(path) != file.base
      and file.office != file.base
  }))

  base = @base_after_check_in(handed_in)
  Sides { ..self, base, changed_back }
}

// Where either side has the checkout's version again, someone has undone the work that was handed
// in, so it's measured from that. Elsewhere the base stays, since this may be a duplicate that was
// made before the check-in.
fn Sides.base_after_check_in(self, handed_in: Contents) -> Contents {
  claim every path: Text {
    file = @versions(path)
    result.files.get(path)
      == if file.has_a_side_at_base() { handed_in.files.get(path) } else { file.base }
  }

  var files = Map<Text, Digest>()
  paths = @base.files.keys() + handed_in.files.keys()
  for at, path in paths {
    invariant every other: Text {
      side = if @versions(other).has_a_side_at_base() { handed_in } else { @base }
      files.get(other) == if paths[..at].has(other) { side.files.get(other) } else { none }
    }

    is_undone = @versions(path).has_a_side_at_base()
    version = if is_undone { handed_in.files.get(path) } else { @base.files.get(path) }
    if version is some(digest) { files[path] = digest }
  }

  Contents { files, folders: copy @base.folders }
}

// The copy's version of this file can't simply take the place of the office's.
spec fn Sides.is_contested(self, path: Str) -> Bool {
  @office.files.get(path) != @base.files.get(path)
    or @changed_back.has(path)
    or @is_closed_off(path)
}

// An office file stays unless the copy deleted it, and that's uncontested.
spec fn Sides.stays(self, path: Str) -> Bool {
  @office.files.has(path) and (@returned.files.has(path) or @is_contested(path))
}

// The copy has this file, and one that stays in the office is above or below it, or a closed
// folder is in its way.
pub spec fn Sides.has_no_room(self, path: Str) -> Bool {
  @returned.files.has(path)
    and (@displaces_closed(path) or any other, _ in @office.files {
      @stays(other) and (is_below(path, other) or is_below(other, path))
    })
}

// The rule for a verdict, from the three sides alone.
pub spec fn Sides.is_in_conflict(self, path: Str) -> Bool {
  file = @versions(path)
  file.returned != file.base
    and ((@is_contested(path) and file.office != file.returned) or @has_no_room(path))
}

// The version of a file that a check-in has to leave in the office.
pub spec fn Sides.merged_version(self, path: Str) -> Digest? {
  file = @versions(path)
  if file.returned == file.base or @is_in_conflict(path) { file.office } else { file.returned }
}

fn Sides.closed_or_above(self) -> Set<Text> {
  claim every path: Text { result.has(path) == @displaces_closed(path) }

  var found = Set<Text>()
  for folder in @closed {
    invariant every path: Text {
      found.has(path) == any done in @closed {
        not _rest.has(done) and (done == path or is_below(done, path))
      }
    }

    found.add(folder)
    found.extend(parents(folder))
  }

  found
}

// Returns the returned copy's files that have no room in the office, because one side has a file
// where the other needs a folder.
fn Sides.clashes(self) -> Set<Text> {
  claim every path: Text { result.has(path) == @has_no_room(path) }

  var staying = Set<Text>(), needed_folders = Set<Text>()
  for path, _ in @office.files {
    invariant every other: Text {
      staying.has(other) == (@stays(other) and not _rest.has(other))
    }

    invariant every folder: Text {
      needed_folders.has(folder) == any other in staying { is_below(other, folder) }
    }

    if not @returned.files.has(path) and @verdict(path) is :safe_to_adopt { continue }
    staying.add(path)
    needed_folders.extend(parents(path))
  }

  closed_or_above = @closed_or_above()
  var found = Set<Text>()
  for path, _ in @returned.files {
    invariant every other: Text {
      found.has(other) == (@has_no_room(other) and not _rest.has(other))
    }

    is_below_a_file = parents(path).any(parent => staying.has(parent))
    prove is_below_a_file == any other in staying { is_below(path, other) }
    is_a_folder = needed_folders.has(path) or closed_or_above.has(path)
    prove (is_a_folder or is_below_a_file) == @has_no_room(path)
    if is_a_folder or is_below_a_file { found.add(path) }
  }

  found
}

pub type Comparison { pub readonly sides: Sides, pub readonly clashes: Set<Text> }
  claim every path: Text { @clashes.has(path) == @sides.has_no_room(path) }

pub fn Comparison.new(take sides: Sides) -> Comparison {
  claim identical(result.sides, old sides)

  clashes = sides.clashes()
  Comparison { sides, clashes }
}

pub fn Comparison.verdict(self, path: Str) -> Verdict {
  spec file = @sides.versions(path)
  spec changed_on_both_sides = file.returned != file.base and file.office != file.base
  claim (result is :untouched) == (file.returned == file.base)
  claim if changed_on_both_sides and file.office != file.returned { result is :conflicting }
  claim (result is :conflicting) == @sides.is_in_conflict(path)

  match @sides.verdict(path) {
    :safe_to_adopt if @clashes.has(path) => :conflicting
    verdict => verdict
  }
}

// Returns the files with this verdict, sorted, among those that the copy has now or left with.
pub fn Comparison.paths(self, wanted: Verdict) -> List<Text> {
  claim every path: Text {
    result.has(path)
      == ((@sides.base.files.has(path) or @sides.returned.files.has(path))
        and @verdict(path) == wanted)
  }

  deleted = @sides.base.files.keys().filter(path => not @sides.returned.files.has(path))
  all = (@sides.returned.files.keys() + deleted).sorted()
  prove every path: Text {
    all.has(path) == (@sides.base.files.has(path) or @sides.returned.files.has(path))
  }

  all.filter(path => @verdict(path) == wanted)
}

// Returns the office's files, with every change that's safe to adopt.
pub fn Comparison.merged_files(self) -> Map<Text, Digest> {
  claim every path: Text {
    file = @sides.versions(path)
    result.get(path) == if @verdict(path) is :safe_to_adopt { file.returned } else { file.office }
  }

  var files = copy @sides.office.files
  adopted = @paths(:safe_to_adopt)
  for at, path in adopted {
    invariant every other: Text {
      side = if adopted[..at].has(other) { @sides.returned } else { @sides.office }
      files.get(other) == side.files.get(other)
    }

    if @sides.returned.files.get(path) is some(digest) {
      files[path] = digest
    } else {
      _ = files.swap_remove(path)
    }
  }

  files
}

// Returns what the office copy holds after a check-in. A folder stays unless one side removed it
// and nothing is left in it, or a file has taken its place. A closed folder, and those in it, stay
// as the office has them.
pub fn Comparison.merged(self) -> Contents {
  claim every path: Text { result.files.get(path) == @sides.merged_version(path) }
  claim every path, _ in result.files {
    every folder: Text {
      if is_below(path, folder) { result.folders.has(folder) }
    }
  }

  claim every path in @sides.office.folders {
    if @sides.closed.has(path) or @sides.is_closed_off(path) { result.folders.has(path) }
  }

  files = @merged_files()
  (base, office, returned) = (@sides.base.folders, @sides.office.folders, @sides.returned.folders)
  var folders = Set<Text>()
  for path, _ in files { folders.extend(parents(path)) }
  either = office.union(returned)
  for path in either {
    invariant every done in office {
      if not _rest.has(done) and (@sides.closed.has(done) or @sides.is_closed_off(done)) {
        folders.has(done)
      }
    }

    was_removed = base.has(path) and not (office.has(path) and returned.has(path))
    chain = parents(path) + [path]
    is_wanted = if @sides.closed.has(path) or @sides.is_in_closed_folder(path) {
      office.has(path)
    } else {
      not was_removed and not chain.any(folder => files.has(folder))
    }

    if is_wanted { folders.extend(chain) }
  }

  Contents { files, folders }
}

// Whatever the verdicts are, a merge undoes nothing that was done in the office, and every change
// in the returned copy either reaches the office or is listed as conflicting.
pub proof fn no_work_is_lost(comparison: Comparison, path: Text) {
  spec file = comparison.sides.versions(path)
  claim if file.office != file.base { comparison.merged().files.get(path) == file.office }
  claim if file.returned != file.base {
    comparison.merged().files.get(path) == file.returned or comparison.paths(:conflicting).has(path)
  }
}

// If the office's files didn't change, and the bookkeeper left its closed folders alone, her work
// goes in whole, with nothing to review.
pub proof fn undisturbed_work_is_adopted(comparison: Comparison, path: Text) {
  spec sides = comparison.sides

  require sides.office.files == sides.base.files and sides.returned.has_room_for_all()
  require sides.changed_back.is_empty()
  require every other: Text {
    if sides.is_closed_off(other) {
      sides.returned.files.get(other) == sides.base.files.get(other)
    }
  }

  require every other, _ in sides.returned.files { not sides.displaces_closed(other) }

  claim comparison.verdict(path) is not :conflicting
  claim comparison.merged().files.get(path) == sides.returned.files.get(path)
}

// After a check-in, a change is only safe over an office file that's as it was both at the checkout
// and in the copy that was checked in. So adopting it can't undo anybody's later work.
pub proof fn afterthoughts_undo_nothing(sides: Sides, handed_in: Contents, path: Text) {
  spec file = sides.versions(path)
  spec comparison = Comparison.new(sides.after_check_in(handed_in))
  claim if comparison.verdict(path) is :safe_to_adopt {
    file.office == file.returned
      or (file.office == file.base and file.office == handed_in.files.get(path))
  }
}

// Nothing that's done to a copy after its check-in goes unreported, and going back to the
// checkout's version is never taken for safe unless the office has too.
pub proof fn afterthoughts_are_listed(sides: Sides, handed_in: Contents, path: Text) {
  spec file = sides.versions(path)
  spec comparison = Comparison.new(sides.after_check_in(handed_in))
  claim if file.returned != handed_in.files.get(path) and file.returned != file.office {
    comparison.paths(:conflicting).has(path) or comparison.paths(:safe_to_adopt).has(path)
  }

  claim if file.returned == file.base
      and handed_in.files.get(path) != file.base
      and file.office != file.base {
    comparison.paths(:conflicting).has(path)
  }
}

// Whatever the copy holds, a merge adds, changes and deletes no file in a closed folder. It keeps
// that folder and those in it, and puts no file in its place.
pub proof fn closed_folders_stay(comparison: Comparison, path: Text) {
  spec sides = comparison.sides
  spec merged = comparison.merged()
  claim if sides.is_closed_off(path) { merged.files.get(path) == sides.office.files.get(path) }
  claim if sides.office.folders.has(path)
      and (sides.closed.has(path) or sides.is_closed_off(path)) {
    merged.folders.has(path)
  }

  claim if sides.displaces_closed(path) and merged.files.has(path) { sides.office.files.has(path) }
}

// A merge of two real folders never puts one file below another, which no disk could hold.
pub proof fn merged_files_fit(comparison: Comparison) {
  require comparison.sides.office.has_room_for_all()
  require comparison.sides.returned.has_room_for_all()
  claim comparison.merged().has_room_for_all()
}
