// Decides who may read a client's file or folder, wherever this program copies it.
//
// In the office, a file gets the permissions of the office's version, and a folder those of the
// office's folder. What's new there is as open as the office is: Root.open sets the umask, and
// staff.stet the group.
//
// That isn't enough for something private, since by the time that a copy comes back, the office may
// have moved it, deleted it or opened it up. So a checkout lists what's private, and that list
// keeps rule 15 of NOTES.md: a file is no more readable in a review, or once it's adopted, than
// when it was lent.
//
// What's in _replaced isn't copied, but moved or linked there, and so keeps its permissions.
import file_details
import io
import json { Json }
import unix { Process }
import ../contents { Contents, Digest, parents }
import ../incoming { Incoming }
import ../root { Root }
import ../trees { Source }
import ./permissions { Permissions }
import ./staff

// The files and folders that shut someone out, by their paths. The client's own folder is "".
pub data PrivateList { private: Map<Text, Permissions> = Map() }

pub PrivateList is Json { is_saved = true }

// Copies a client into an empty folder, and returns what it wrote there and which of it is private.
// What only shuts out those whom the office's folder does isn't.
pub fn copy_out(office: io.Folder, client: Str, to: io.Folder) -> (Contents, PrivateList) {
  office_copy = office.subfolder(client)
  (outer, top) = (Permissions.at(office, ""), Permissions.at(office_copy, ""))
  above = [outer, top]
  var list = PrivateList {}
  if not outer.covers(top) { list.private[""] = top }
  taken = trees.copy_all(office_copy, to, (path, original, mode) => {
    list.note(path, Permissions.of(original.handle, office_copy, path), above)
    to.create_new(path, none, mode & 0o777)
  })

  for path in taken.folders { list.note(path, Permissions.at(office_copy, path), above) }
  (taken, list)
}

fn PrivateList.note(edit self, path: Str, found: Permissions, above: [Permissions]) {
  if not above.any(barrier => barrier.covers(found)) { @private[path] = found }
}

// Copies a client into an empty folder, as files that nobody may write to.
pub fn copy_read_only(office_copy: io.Folder, to: io.Folder) -> Contents {
  trees.copy_all(office_copy, to, (path, _, mode) => to.create_new(path, none, mode & 0o555))
}

// Makes the files and folders of the next office copy, and of a review, for some incoming work.
pub type Privacy {
  root: read Root,
  client: Text,
  office_copy: io.Folder,
  office: read Contents,  // what a scan found there
  incoming: read Incoming,
  private: Map<Text, Permissions>,  // when the work's copy was lent
  staff_group: Int,                 // the group of the client's folder
}

// Leaves out what the client's folder now sees to, since a review's folder is like that one.
pub fn Privacy.new(
  root: Root,
  client: Str,
  take office_copy: io.Folder,
  office: Contents,
  incoming: Incoming,
  take list: PrivateList,
) -> Privacy {
  top = Permissions.at(office_copy, "")
  list.private.retain((_, former) => not stands_in_for(top, former, top.group))
  Privacy {
    root,
    client,
    office_copy,
    office,
    incoming,
    private: list.private,
    staff_group: top.group,
  }
}

// An owner always gets in. What root makes is given to whoever now has it in the office, and that
// may be anyone on the staff.
fn stands_in_for(now: Permissions, former: Permissions, staff_group: Int) -> Bool {
  now.covers(former)
    and (now.user == former.user or now.user == Process.user() or former.lets_in(staff_group))
}

pub fn Privacy.make_office_folder(self, next: io.Folder, path: Str) {
  if @office.folders.has(path) {
    permissions.make_folder_like(@office_copy.subfolder(path), next, path)
  } else {
    staff.make_folders(next, path, durable: false)
    @restore_folder(next, path)
  }
}

// Copies an incoming file into the next office copy. A check-in leaves it as open as the office now
// has it, but an adoption comes under rule 15.
pub fn Privacy.copy_to_office(self, path: Str, version: Digest, next: io.Folder) {
  if @incoming.is_adoption() {
    @copy_as_private(@incoming.source, path, version, next)
  } else {
    @copy_as_in_office(@incoming.source, path, version, next)
  }
}

// Copies either side's version of a file into one of a review's subfolders.
pub fn Privacy.copy_to_review(self, from: Source, path: Str, version: Digest, to: io.Folder) {
  for folder in parents(path) {
    if not to.exists(folder) { @make_review_folder(to, folder) }
  }

  @copy_as_private(from, path, version, to)
}

// A file may be private only because of a folder above it, so a review's folders shut out whoever
// the office's do. But a read-only one mustn't stop colleagues from removing the review.
fn Privacy.make_review_folder(self, to: io.Folder, path: Str) {
  if @office.folders.has(path) {
    model = @office_copy.subfolder(path)
    permissions.make_folder_like(model, to, path) catch io.Error { reason: :denied, .. } {
      // This user isn't in the folder's group, so others get only what everyone has in the office.
      bits = file_details.metadata_of(model).mode
      everyone = bits & (bits >> 3) & 0o7
      file_details.set_metadata(to, path, mode: 0o700 | (everyone << 3) | everyone)
    }
  } else {
    staff.make_folders(to, path, durable: false)

    // In the review that an adoption leaves, the files are narrowed instead.
    if not @incoming.is_adoption() { @restore_folder(to, path) }
  }

  mode = file_details.metadata_of(to.subfolder(path)).mode & 0o7777
  if mode & 0o050 == 0o050 {
    file_details.set_metadata(to, path, mode: mode | (file_details.metadata_of(to).mode & 0o020))
  }
}

// An adopted review may be more private than the office now is. So this narrows the returned
// versions in the subfolder `part` of the review that's left, to match it.
pub fn Privacy.match_adopted_review(self, left: io.Folder, part: Str, paths: [Text]) {
  if not @incoming.is_adoption() { return }
  adopted = @incoming.source
  for path in paths {
    if not @incoming.versions.has(path) { continue }
    place = "{part}/{path}"
    above = permissions.barriers(left, place.cut_last('/').0)
    former = permissions.barriers(adopted.folder, adopted.places[path])
    permissions.restrict(left, place, above, former)
  }
}

// Copies a file, with the permissions of the office's version, or a new file's if there's none.
pub fn Privacy.copy_as_in_office(self, from: Source, path: Str, version: Digest, to: io.Folder) {
  from.copy_version(path, version, to, () => @root.create_like("{@client}/{path}", to, path))
}

// Does the same, and also shuts out whoever was shut out when the file was lent. That's done while
// it's still empty.
fn Privacy.copy_as_private(self, from: Source, path: Str, version: Digest, to: io.Folder) {
  from.copy_version(path, version, to, () => {
    in_office = "{@client}/{path}"
    file = @root.create_like(in_office, to, path)
    if @private.get(path) is some(former) and former.is_file and not @root.has_file(in_office) {
      former.give_to(file.handle, to, path, former.mode & 0o777)
    }

    @narrow(file, to, path)
    file
  })
}

// Gives a new, empty folder the permissions that it was lent with, if it was private.
fn Privacy.restore_folder(self, top: io.Folder, path: Str) {
  if @private.get(path) is some(former) and not former.is_file {
    former.give_to(top.subfolder(path).handle, top, path, former.mode | 0o700)
  }
}

// Narrows a file's mode, so that with its folders it shuts out whoever it did when it was lent.
fn Privacy.narrow(self, file: io.File, top: io.Folder, path: Str) {
  if @private.is_empty() { return }
  former = ([Text("")] + parents(path) + [path]).filter_map(step => copy @private.get(step))
  if former.is_empty() { return }

  own = Permissions.of(file.handle, top, path)
  present = parents(path).map(folder => Permissions.at(top, folder)) + [own]
  lost = former.filter(was => not present.any(now => stands_in_for(now, was, @staff_group)))
  innermost = lost.last() else return
  file_details.set_metadata(file, mode: own.narrowed_for(lost))
  innermost.give_owner_to(file)
}
