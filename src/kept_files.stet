// Keeps, in _replaced, the office's files that a check-in or an adoption replaced or deleted.
// They're moved or linked, and never copied, so a program that has one open goes on writing to it.
import file_details
import io
import ./access/permissions
import ./claims { Number }
import ./contents { parents }
import ./desk { Desk }
import ./late_edits { Remains }

// Takes the replaced files out of the outgoing office copy, which has been sifted, and is at `path`
// among the records. If it has nothing else, it goes as it is, and so its folders shut out the same
// people as before.
pub fn keep(edit desk: Desk, number: Number, path: Str, remains: Remains) {
  records = desk.office.records
  outgoing = records.subfolder(path)
  is_mixed = remains.has_late_edits or remains.has_spare_files
  drafted = if is_mixed { Draft.of(desk, path, remains.replaced) } else { none }

  // Keeping some spare files is better than leaving a replaced one behind.
  if drafted is some(draft) and (draft.unlinked.is_empty() or remains.has_late_edits) {
    kept = records.subfolder(draft.path)
    if not desk.keep_replaced(draft.path, number) { return }
    for file in draft.unlinked {
      outgoing.rename_new(file, file, into: kept) catch io.Error { reason: :denied, .. } {}
    }
  } else if not remains.has_late_edits {
    outgoing.sync_tree()
    _ = desk.keep_replaced(path, number)
  }
}

// A scratch folder with a link to each of some files, and just an empty place for the `unlinked`.
data Draft { path: Text, unlinked: List<Text> }

// Returns none if this user can't give its folders the permissions of the outgoing copy's.
fn Draft.of(desk: Desk, outgoing: Str, files: [Text]) -> Draft? {
  records = desk.office.records
  var unlinked = List<Text>()
  path = desk.fill_scratch(scratch => {
    folders = Set.of(files.flat_map(file => parents(file)))
    for folder in folders {
      model = records.subfolder("{outgoing}/{folder}")
      permissions.make_folder_like(model, records, "{scratch}/{folder}")
    }

    for file in files {
      (from, at) = ("{outgoing}/{file}", "{scratch}/{file}")
      file_details.make_hard_link_in(records, from, at) catch io.Error {
        reason: :denied | :unsupported,
        ..,
      } {
        unlinked.push(file)
      }
    }
  }) catch io.Error { reason: :denied, .. } {
    return none
  }

  Draft { path, unlinked }
}
