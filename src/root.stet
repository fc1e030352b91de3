// Holds the only handle that can change a client's office copy, and never lends it out. No path can
// lead out of an open folder, so the two subfolders that it does lend can't reach an office copy.
import file_details
import io
import ./access/permissions
import ./access/staff

pub const records_name = ".books"
pub const reviews_name = "_reviews"
pub const replaced_name = "_replaced"

pub type Root { folder: io.Folder }

// Colleagues take turns with the same records, so whatever this run makes has to be as open as the
// office's own folder is, and no more, whatever this user's umask says.
pub fn Root.open(path: Path) -> Root {
  folder = io.Folder.open_to_edit(path)
  _ = ProcessControl.umask(~file_details.metadata_of(folder).mode & 0o077)
  Root { folder }
}

pub fn Root.make_records(self) { staff.make_folders(@folder, records_name) }
pub fn Root.records(self) -> io.Folder { @folder.subfolder(records_name) }

pub fn Root.make_reviews(self) { staff.make_folders(@folder, reviews_name) }
pub fn Root.reviews(self) -> io.Folder { @folder.subfolder(reviews_name) }

pub fn Root.sync(self, path: Str = "") { @folder.sync(path) }

// Returns where, in the office, the files are kept that this claim's check-in replaced.
pub fn replaced_folder(client: Str, number: Int) -> Text {
  "{replaced_name}/{client}/claim-{number}"
}

// Moves a synced folder from the records to a claim's `replaced_folder`. It returns false if that's
// taken or shut off. That folder isn't lent out, so no later command can remove what's in it.
pub fn Root.keep_replaced(self, draft: Str, client: Str, number: Int) -> Bool {
  claim never uses files except [staff.make_folders, io.Folder.rename_new]

  has_way(() => {
    staff.make_folders(@folder, "{replaced_name}/{client}")
    @folder.rename_new("{records_name}/{draft}", replaced_folder(client, number))
  })
}

// Does the same for the review that this claim adopted, which stays as private as it was.
pub fn Root.keep_review(self, name: Str, client: Str, number: Int) -> Bool {
  claim never uses files except [
    files.read,
    staff.make_folders,
    io.Folder.rename_new,
    file_details.set_metadata,
  ]

  has_way(() => {
    staff.make_folders(@folder, "{replaced_name}/{client}")
    above = permissions.barriers(@folder, "{replaced_name}/{client}")
    permissions.restrict(@reviews(), name, above, permissions.barriers(@folder, reviews_name))
    @folder.rename_new("{reviews_name}/{name}", "{replaced_folder(client, number)}-review")
  })
}

fn has_way(move: fn() fails io.Error) -> Bool {
  move() catch io.Error { reason: :exists | :not_folder | :link | :denied, .. } { return false }
  true
}

pub fn Root.sync_replaced(self, client: Str, number: Int) {
  {
    if not @folder.exists("{replaced_name}/{client}") { return }
    kept = replaced_folder(client, number)
    if @folder.exists(kept) { @folder.sync_tree(kept) }
    @folder.sync("{replaced_name}/{client}")
  } catch io.Error { reason: :not_folder | :link | :denied, .. } {}
}

// Sets the mode of a folder in an office copy. It returns false if that's a colleague's.
pub fn Root.set_mode(self, folder: Str, mode: Int) -> Bool {
  file_details.set_metadata(@folder, folder, mode: mode) catch io.Error { reason: :denied, .. } {
    return false
  }

  @folder.sync(folder)
  true
}

// Gives an office file a second name, among the records.
pub fn Root.link(self, file: Str, at: Str) {
  file_details.make_hard_link_in(@folder, file, "{records_name}/{at}")
}

pub fn Root.has_file(self, path: Str) -> Bool { @folder.stat(path)?.kind == :file }

// Creates a file in `to` with an office file's permissions, or a new file's if there's no such
// file.
pub fn Root.create_like(self, model: Str, to: io.Folder, path: Str) -> io.File {
  if @has_file(model) { return to.create_new(path, model, replacing_in: @folder) }
  file = to.create_new(path, none)
  staff.share(to, path)
  file
}

// Makes the folder `tree` in `pending`, which is among the records, the client's office copy.
pub fn Root.exchange(self, client: Str, pending: Str) {
  next = "{records_name}/{pending}/tree"
  if @folder.swap(next, client) { return }

  // Some disks, such as NFS, can't exchange. A crash between these two is undone by `put_back`.
  @folder.rename_new(client, displaced(pending))
  @folder.rename_new(next, client)
}

// Undoes half an exchange, if the client's place is still empty.
pub fn Root.put_back(self, client: Str, pending: Str) {
  claim never uses files except [files.read, io.Folder.rename_new]

  if @folder.exists(displaced(pending)) and not @folder.exists(client) {
    @folder.rename_new(displaced(pending), client)
  }
}

fn displaced(pending: Str) -> Text { "{records_name}/{pending}/displaced" }
