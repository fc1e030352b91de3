// Decides what becomes of each of a review's open files. Nothing here touches a disk.
import ./compare { Comparison, Sides, change }
import ./contents { Contents, Digest, Work, is_below, parents }
import ./manifest { OpenFile, open_files }
import ./messages { shown }

pub table Fate  | label: Str    | reason: Str = "" {
  adopted       | "adopted"
  already_there | "already there"
  kept          | "kept"
  closed_off    | "conflicting" | "in a closed folder"
  stale         | "conflicting" | "changed in the office since the review"
  undecided     | "conflicting" | "not decided"
  no_room       | "conflicting" | "one side has a file where the other has a folder"
}

pub fn Fate.is_conflict(self) -> Bool { self is not :adopted | :already_there | :kept }

pub data Facts {
  open: Map<Text, OpenFile>,
  returned: Map<Text, Digest>,  // as they now stand in the review, which has none for a deletion
  work: Work = Work {},         // as the copy had them
  office: Contents,
  overtaken: Set<Text> = Set(),  // changed in the office by adopting another review of this copy
  closed: Set<Text> = Set(),
  to_take: Set<Text> = Set(),
  to_keep: Set<Text> = Set(),
}

spec fn Facts.is_closed_off(self, path: Str) -> Bool {
  any folder in @closed { is_below(path, folder) }
}

// Nothing stands against adopting this file, unless it has no room.
spec fn Facts.allows(self, path: Str) -> Bool {
  @open.get(path) is some(file)
    and @office.files.get(path) != @returned.get(path)
    and @office.files.get(path) == file.compared
    and not @overtaken.has(path)
    and not @to_keep.has(path)
    and not @is_closed_off(path)
    and (@to_take.has(path) or not file.is_conflicting)
}

spec fn Facts.offered_version(self, path: Str) -> Digest? {
  if @allows(path) { @returned.get(path) } else { @office.files.get(path) }
}

// Returns the copy's own version of a file. An earlier release's review has no record of that, so
// there it's the version in the review.
fn Facts.version_in_copy(self, path: Str) -> Digest? {
  if @work.versions.has(path) { @work.versions[path] } else { @returned.get(path) }
}

pub fn Facts.work_in(self, paths: [Text]) -> Work {
  Work { versions: Map.of(paths, path => (path, @version_in_copy(path))) }
}

// Returns an open file's fate, supposing that there's room for it.
fn Facts.fate(self, path: Str) -> Fate {
  file = @open[path]
  in_office = @office.files.get(path)
  if in_office == @returned.get(path) { return :already_there }
  if @to_keep.has(path) { return :kept }
  if parents(path).any(folder => @closed.has(folder)) { return :closed_off }
  if in_office != file.compared or @overtaken.has(path) { return :stale }
  if file.is_conflicting and not @to_take.has(path) { :undecided } else { :adopted }
}

// Returns what a copy would hold if it were taken now, and given the versions that may be adopted.
fn Facts.offered(self) -> Contents {
  claim every path: Text { result.files.get(path) == @offered_version(path) }

  var offered = copy @office
  for path, _ in @open {
    invariant every other: Text {
      offered.files.get(other)
        == if _rest.has(other) { @office.files.get(other) } else { @offered_version(other) }
    }

    if @fate(path) is not :adopted { continue }
    offered.put(path, @returned.get(path))
  }

  offered
}

// `comparison` is the check-in of that copy, which finds whether there's room for each file.
pub type Adoption { pub readonly facts: Facts, pub readonly comparison: Comparison }
  claim identical(@comparison.sides.base, @facts.office)
  claim identical(@comparison.sides.office, @facts.office)
  claim identical(@comparison.sides.closed, @facts.closed)
  claim @comparison.sides.changed_back.is_empty()
  claim every path: Text {
    @comparison.sides.returned.files.get(path) == @facts.offered_version(path)
  }

pub fn Adoption.new(take facts: Facts) -> Adoption {
  claim identical(result.facts, old facts)

  (office, closed) = (facts.office, facts.closed)
  comparison = Comparison.new(Sides { base: office, office, returned: facts.offered(), closed })
  Adoption { facts, comparison }
}

pub fn Adoption.fate(self, path: Str) -> Fate {
  require @facts.open.has(path)

  spec in_office = @facts.office.files.get(path)
  claim result
    == if in_office == @facts.returned.get(path) {
      Fate.already_there
    } else if @facts.to_keep.has(path) {
      Fate.kept
    } else if @facts.is_closed_off(path) {
      Fate.closed_off
    } else if in_office != @facts.open[path].compared or @facts.overtaken.has(path) {
      Fate.stale
    } else if @facts.open[path].is_conflicting and not @facts.to_take.has(path) {
      Fate.undecided
    } else if @comparison.sides.has_no_room(path) {
      Fate.no_room
    } else {
      Fate.adopted
    }

  match @facts.fate(path) {
    :adopted if @comparison.clashes.has(path) => :no_room
    fate => fate
  }
}

// Returns the copy's changes that this adoption leaves in the office, whoever put them there.
pub fn Adoption.accepted_work(self) -> Work {
  claim every path: Text {
    result.versions.has(path)
      == if @facts.open.has(path) {
        @fate(path) is :adopted | :already_there
      } else {
        @facts.work.versions.has(path)
          and @facts.work.versions[path] == @facts.office.files.get(path)
      }
  }

  claim every path, version in result.versions { version == @facts.version_in_copy(path) }

  decided = @facts.open.keys().filter(path => @fate(path) is :adopted | :already_there)
  alike = @facts.work.versions.keys().filter(path => {
    not @facts.open.has(path) and @facts.work.versions[path] == @facts.office.files.get(path)
  })

  @facts.work_in(decided + alike)
}

// Returns the open files of the review that's left, which is as of the office's present versions.
pub fn Adoption.left(self) -> Map<Text, OpenFile> {
  claim every path: Text {
    result.has(path) == (@facts.open.has(path) and @fate(path).is_conflict())
  }

  claim every path, file in result {
    file.is_conflicting
      and file.compared == @facts.office.files.get(path)
      and file.is_deleted == not @facts.returned.has(path)
  }

  var files = Map<Text, OpenFile>()
  for path, _ in @facts.open {
    if not @fate(path).is_conflict() { continue }
    files[path] = OpenFile {
      compared: @facts.office.files.get(path),
      is_conflicting: true,
      is_deleted: not @facts.returned.has(path),
    }
  }

  files
}

// Returns a line for each open file, and then the counts.
pub fn Adoption.listing(self) -> List<Text> {
  fates = @facts.open.keys().sorted().map(path => (path, @fate(path)))
  counts = [Fate.adopted, :already_there, :kept].map(wanted => {
    "{fates.count(((_, fate)) => fate == wanted)} {wanted.label}"
  })

  tally = "{counts.join(", ")}, {fates.count(((_, fate)) => fate.is_conflict())} conflicting"
  fates.map(((path, fate)) => @line(path, fate)) + [tally]
}

fn Adoption.line(self, path: Str, fate: Fate) -> Text {
  effect = change(@facts.office.files.get(path), @facts.returned.get(path))
  reason = if fate is :adopted { effect } else { fate.reason }
  "{fate.label.pad_end(14)} {shown(path)}{if reason.is_empty() { "" } else { " ({reason})" }}"
}

// The merge has the returned version of just the files that are called adopted, and the office's
// version of every other.
pub proof fn fates_come_true(adoption: Adoption, path: Text) {
  spec facts = adoption.facts
  claim adoption.comparison.merged().files.get(path)
    == if facts.open.has(path) and adoption.fate(path) is :adopted {
      facts.returned.get(path)
    } else {
      facts.office.files.get(path)
    }
}

// Whatever is taken, and whatever has happened since, an office file only changes if it's the very
// version that the review was compared with. Nor does it change against anyone's word.
pub proof fn later_work_is_safe(reviewed: Comparison, are_applied: Bool, facts: Facts, path: Text) {
  require facts.open == open_files(reviewed, are_applied)

  spec now = facts.office.files.get(path)
  claim if Adoption.new(facts).comparison.merged().files.get(path) != now {
    now == reviewed.sides.office.files.get(path)
      and not facts.overtaken.has(path)
      and not facts.to_keep.has(path)
      and not facts.is_closed_off(path)
      and (facts.to_take.has(path) or reviewed.verdict(path) is :safe_to_adopt)
  }
}

// No returned version is dropped unless someone chose the office's.
pub proof fn no_open_file_is_forgotten(adoption: Adoption, path: Text) {
  spec facts = adoption.facts
  claim if facts.open.has(path) and not facts.to_keep.has(path) {
    adoption.comparison.merged().files.get(path) == facts.returned.get(path)
      or adoption.left().has(path)
  }
}
