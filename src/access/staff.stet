// Makes things in the office with the group of the folder that they're in, as the setgid bit does.
// Without that bit they would get this user's own. They only get their names once they have that
// group, so no crash leaves one in a colleague's way.
import codec
import file_details
import io
import unix { Process }
import ../contents { parents }

// Returns the group that something new at `path` should have, unless it gets that by itself.
fn group_for(top: io.Folder, path: Str) -> Int? {
  parent = if path.cut_last('/') is (folder, some(_)) {
    try file_details.metadata_in(top, folder)
  } else {
    file_details.metadata_of(top)
  }

  if parent.mode & 0o2000 != 0 or parent.group == Process.group() { none } else { parent.group }
}

// Gives something that was just made its folder's group, if this user is in that.
pub fn share(top: io.Folder, path: Str) {
  group = group_for(top, path) else return
  _ = file_details.set_metadata(top, path, group: group) catch io.Error {
    reason: :denied | :unsupported,
    ..,
  } {}
}

// Returns a new, hidden name in the same folder.
pub fn draft_for(path: Str) -> Text {
  claim result.ends_with(".draft")

  beside = if path.cut_last('/') is (parent, some(_)) { "{parent}/" } else { "" }
  "{beside}.{codec.hex(Random.bytes(16))}.draft"
}

pub fn make_folders(top: io.Folder, path: Str, durable: Bool = true) {
  for folder in parents(path) + [path] {
    if top.exists(folder) { continue }
    if group_for(top, folder) is none { break }
    draft = draft_for(folder)
    top.make_folders(draft, durable: false)
    share(top, draft)
    if durable { top.sync(draft) }
    top.rename_new(draft, folder, durable: durable) catch io.Error { reason: :exists, .. } {
      _ = top.remove_folder_if_empty(draft)
    }
  }

  top.make_folders(path, durable: durable)
}

pub fn save(top: io.Folder, path: Str, text: Str, durable: Bool = true) {
  if group_for(top, path) is none { return top.save(path, text, durable: durable) }
  top.rename(draft_file(top, path, text), path, durable: durable)
}

// Opens a file to write in place, and makes it if it's missing.
pub fn open_to_write(top: io.Folder, path: Str) -> io.File {
  if not top.exists(path) and group_for(top, path) is not none {
    draft = draft_file(top, path, "")
    top.rename_new(draft, path) catch io.Error { reason: :exists, .. } { top.remove(draft) }
  }

  top.open_to_write(path)
}

fn draft_file(top: io.Folder, path: Str, text: Str) -> Text {
  draft = draft_for(path)
  top.save(draft, text, durable: false)
  share(top, draft)
  draft
}
