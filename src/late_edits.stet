// The client's lock doesn't stop someone from editing the office copy while a check-in replaces it.
// So the old copy is looked over once more before it's thrown away.
import io
import ./contents { Contents }
import ./trees

// Returns false if `replaced` has only what the check-in `expected` of it. Otherwise it removes
// those files, so that what's left is the late edits.
pub fn sift(replaced: io.Folder, expected: Contents, office_copy: io.Folder) -> Bool {
  // A copy that this user can't look through or thin out is kept as it is.
  {
    entries = replaced.walk(enter: _ => true)
    spare = entries.filter(entry => is_spare(replaced, entry, expected, office_copy))
    folders = entries.filter(entry => entry.stat.kind is :folder)
    if spare.size + folders.size == entries.size { return false }

    trees.make_writable(replaced)
    for entry in spare { replaced.remove(entry.name, durable: false) }
    for entry in reverse folders {
      _ = replaced.remove_folder_if_empty(entry.name, durable: false)
    }
  } catch io.Error { reason: :denied, .. } {}

  true
}

fn is_spare(
  replaced: io.Folder,
  entry: io.Entry,
  expected: Contents,
  office_copy: io.Folder,
) -> Bool {
  if entry.stat.kind is not :file { return false }
  if office_copy.stat(entry.name) is some(kept) and kept.is_same_file(entry.stat) { return true }

  // What a program writes next would go to this file, and not to the one that replaced it.
  if replaced.is_open_for_writing(entry.name) == true { return false }
  digest = trees.digest_of(replaced, entry.name) catch io.Error { reason: :changed | :busy, .. } {
    return false
  }

  expected.files.get(entry.name) == digest
}
