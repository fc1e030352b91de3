// Builds the next office copy beside the present one.
import file_details
import io
import ./access/permissions
import ./access/privacy { Privacy }
import ./closing { Orders }
import ./compare { Comparison }
import ./desk { Desk }
import ./incoming { Incoming }
import ./root { Root }
import ./trees { Source }

// Makes the folder `tree` among the records, with the two copies' merge in it. It isn't synced.
pub fn build(
  desk: Desk,
  comparison: Comparison,
  incoming: Incoming,
  privacy: Privacy,
  orders: Orders,
  tree: Str,
) {
  (records, office_copy) = (desk.office.records, desk.office_copy())
  (before, merged) = (comparison.sides.office, comparison.merged())
  permissions.make_folder_like(office_copy, records, tree)
  next = records.subfolder(tree)

  folders = merged.folders.keys().sorted()
  for path in folders { privacy.make_office_folder(next, path) }

  unchanged = Source { folder: office_copy }
  for path, version in merged.files {
    if before.files.get(path) != version {
      privacy.copy_to_office(path, version, next)
    } else if not try_to_link(desk.office.root, "{desk.client}/{path}", "{tree}/{path}") {
      privacy.copy_as_in_office(unchanged, path, version, next)
    }
  }

  // A ticket isn't one of the client's files, but nothing may leave a closed folder, and an
  // adoption changes nothing but open files.
  for path in folders.map(folder => "{folder}/{trees.ticket_name}") + [Text(trees.ticket_name)] {
    stays = incoming.is_adoption() or comparison.sides.is_in_closed_folder(path)
    if not stays or office_copy.stat(path)?.kind != :file { continue }
    if not try_to_link(desk.office.root, "{desk.client}/{path}", "{tree}/{path}") {
      privacy.copy_as_in_office(unchanged, path, trees.digest_of(office_copy, path), next)
    }
  }

  // A read-only folder, such as a closed year's, could only be filled while it was writable.
  top_mode = file_details.metadata_of(office_copy).mode & 0o7777
  for path in reverse folders {
    if not before.folders.has(path) { continue }
    found = file_details.metadata_of(office_copy.subfolder(path)).mode & 0o7777
    mode = orders.mode_for(path, found, top_mode)
    was_just_closed = mode & 0o222 == 0 and not comparison.sides.closed.has(path)
    if was_just_closed { fail office_copy.error(path, :changed) }
    if mode != found | 0o700 { file_details.set_metadata(next, path, mode: mode) }
  }

  // The top folder has to be writable for the exchange. But if nobody may write to the old one,
  // only root can exchange it anyway.
  if top_mode & 0o222 == 0 { file_details.set_metadata(next, mode: top_mode) }
}

// With a hard link, a file that stays is still the same file, even to a program that has it open.
// Some disks have no links, and Linux may refuse one to a colleague's file.
fn try_to_link(root: Root, from: Str, at: Str) -> Bool {
  root.link(from, at) catch io.Error { reason: :denied | :unsupported, .. } { return false }
  true
}
