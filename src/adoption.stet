// Decides what becomes of each of a review's open files. Nothing here touches a disk.
import ./compare { Comparison, Sides, change }
import ./contents { Contents, Digest, parents }
import ./manifest { OpenFile }
import ./messages { shown }

pub table Fate  | label: Str    | reason: Str = "" {
  adopted       | "adopted"
  already_there | "already there"
  kept          | "kept"
  closed_off    | "conflicting" | "in a closed folder"
  stale         | "conflicting" | "changed in the office since the review"
  undecided     | "conflicting" | "not decided"
  no_room       | "conflicting" | "one side has a file where the other has a folder"
}

pub fn Fate.is_conflict(self) -> Bool { self is not :adopted | :already_there | :kept }

pub data Facts {
  open: Map<Text, OpenFile>,
  returned: Map<Text, Digest>,  // as they now stand in the review, which has none for a deletion
  office: Contents,
  closed: Set<Text> = Set(),
  to_take: Set<Text> = Set(),
  to_keep: Set<Text> = Set(),
}

// Returns an open file's fate, supposing that there's room for it.
fn Facts.fate(self, path: Str) -> Fate {
  file = @open[path]
  in_office = @office.files.get(path)
  if in_office == @returned.get(path) { return :already_there }
  if @to_keep.has(path) { return :kept }
  if parents(path).any(folder => @closed.has(folder)) { return :closed_off }
  if in_office != file.compared { return :stale }
  if file.is_conflicting and not @to_take.has(path) { :undecided } else { :adopted }
}

// Returns what a copy would hold if it were taken now, and given the versions that may be adopted.
fn Facts.offered(self) -> Contents {
  var offered = copy @office
  for path, _ in @open {
    if @fate(path) is not :adopted { continue }
    if @returned.get(path) is some(digest) {
      offered.files[path] = digest
    } else {
      _ = offered.files.swap_remove(path)
    }
  }

  offered
}

// `comparison` is the check-in of that copy, which finds whether there's room for each file.
pub type Adoption { pub readonly facts: Facts, pub readonly comparison: Comparison }

pub fn Adoption.new(take facts: Facts) -> Adoption {
  (office, closed) = (facts.office, facts.closed)
  comparison = Comparison.new(Sides { base: office, office, returned: facts.offered(), closed })
  Adoption { facts, comparison }
}

pub fn Adoption.fate(self, path: Str) -> Fate {
  require @facts.open.has(path)

  match @facts.fate(path) {
    :adopted if @comparison.clashes.has(path) => :no_room
    fate => fate
  }
}

// Returns the open files of the review that's left, which is as of the office's present versions.
pub fn Adoption.left(self) -> Map<Text, OpenFile> {
  var files = Map<Text, OpenFile>()
  for path, _ in @facts.open {
    if not @fate(path).is_conflict() { continue }
    files[path] = OpenFile {
      compared: @facts.office.files.get(path),
      is_conflicting: true,
      is_deleted: not @facts.returned.has(path),
    }
  }

  files
}

// Returns a line for each open file, and then the counts.
pub fn Adoption.listing(self) -> List<Text> {
  fates = @facts.open.keys().sorted().map(path => (path, @fate(path)))
  counts = [Fate.adopted, :already_there, :kept].map(wanted => {
    "{fates.count(((_, fate)) => fate == wanted)} {wanted.label}"
  })

  tally = "{counts.join(", ")}, {fates.count(((_, fate)) => fate.is_conflict())} conflicting"
  fates.map(((path, fate)) => @line(path, fate)) + [tally]
}

fn Adoption.line(self, path: Str, fate: Fate) -> Text {
  effect = change(@facts.office.files.get(path), @facts.returned.get(path))
  reason = if fate is :adopted { effect } else { fate.reason }
  "{fate.label.pad_end(14)} {shown(path)}{if reason.is_empty() { "" } else { " ({reason})" }}"
}
