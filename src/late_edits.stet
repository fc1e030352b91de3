// The client's lock doesn't stop someone from editing the office copy while a check-in replaces it.
// So the outgoing office copy is looked over once more, to see which of its files still matter.
import io
import ./contents { Contents, Digest }
import ./trees

// What's left in an outgoing office copy once it's been sifted.
pub data Remains {
  replaced: List<Text> = [],      // the files that are as the check-in found them
  has_late_edits: Bool = false,   // or anything else that a person has to look at
  has_spare_files: Bool = false,  // that this user wasn't allowed to remove
}

pub fn Remains.is_empty(self) -> Bool { @replaced.is_empty() and not @has_late_edits }

// `held` is what the check-in found in the outgoing office copy. `office_copy` and `kept` are the
// paths in `office` of the new one and of the replaced files.
pub data Sieve { held: read Contents, office: read io.Folder, office_copy: Str, kept: Str }

// A spare file is one that the office has elsewhere.
type Fate = spare | replaced | late_edit

// Removes the spare files from `outgoing`, unless nothing else is there.
pub fn Sieve.sift(self, outgoing: io.Folder) -> Remains {
  var remains = Remains {}, spare = List<Text>(), folders = List<Text>()
  {
    for entry in outgoing.walk(enter: _ => true) {
      if entry.stat.kind is :folder {
        folders.push(entry.name)
        continue
      }

      match @fate(outgoing, entry) {
        :spare => spare.push(entry.name)
        :replaced => remains.replaced.push(entry.name)
        :late_edit => remains.has_late_edits = true
      }
    }
  } catch io.Error { reason: :denied, .. } {
    return Remains { has_late_edits: true }  // This user can't look through it, so it stays whole.
  }

  if remains.is_empty() { return remains }
  trees.make_writable(outgoing)
  for path in spare {
    outgoing.remove(path, durable: false) catch io.Error { reason: :denied, .. } {
      remains.has_spare_files = true
    }
  }

  for path in reverse folders {
    _ = outgoing.remove_folder_if_empty(
      path,
      durable: false,
    ) catch io.Error { reason: :denied, .. } {}
  }

  remains
}

fn Sieve.fate(self, outgoing: io.Folder, entry: io.Entry) -> Fate {
  if entry.stat.kind is not :file { return :late_edit }
  if @stat(@office_copy, entry)?.is_same_file(entry.stat) == true { return :spare }
  if @stat(@kept, entry)?.is_same_file(entry.stat) == true { return :spare }

  // What a program writes next would go to this file, and not to the one that replaced it.
  is_open = outgoing.is_open_for_writing(entry.name)
  if is_open == true { return :late_edit }
  digest = trees.digest_of(outgoing, entry.name) catch io.Error { reason: :changed | :busy, .. } {
    return :late_edit
  }

  // A file that couldn't be linked to was replaced by a copy, even if it didn't change. Linux won't
  // say whether a colleague's is open.
  may_be_open = is_open is none and not trees.is_read_only(outgoing, entry.name)
  if not may_be_open and @was_copied(entry, digest) { return :spare }
  if @held.files.get(entry.name) == digest { :replaced } else { :late_edit }
}

fn Sieve.was_copied(self, entry: io.Entry, digest: Digest) -> Bool {
  found = @stat(@office_copy, entry) else return false

  // A copy has its original's size and time, so most changed files needn't be read again.
  if (found.kind, found.size, found.modified) != (:file, entry.stat.size, entry.stat.modified) {
    return false
  }

  path = "{@office_copy}/{entry.name}"
  (trees.digest_of(@office, path) == digest) catch io.Error { reason: :changed | :busy, .. } {
    false
  }
}

// Describes the file that has this entry's name in one of the office's folders.
fn Sieve.stat(self, folder: Str, entry: io.Entry) -> io.Stat? {
  @office.stat("{folder}/{entry.name}") catch io.Error { reason: :denied | :link, .. } { none }
}
