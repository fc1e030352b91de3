// Remembers what was private when a client was lent. By the time that the copy comes back, the
// office may have moved it, deleted it or opened it up.
import file_details
import io
import json { Json }
import unix { Process }
import ../contents { Contents, Digest, parents }
import ../root { Root }
import ../trees { Source }
import ./permissions { Permissions }

// Has the files and folders that shut someone out, by their paths. The client's own folder is "".
pub data PrivateList { private: Map<Text, Permissions> = Map() }

pub PrivateList is Json { is_saved = true }

// Copies a client into an empty folder, and returns what it wrote there and which of it is private.
// What only shuts out those whom the office's folder does isn't.
pub fn copy_out(office: io.Folder, client: Str, to: io.Folder) -> (Contents, PrivateList) {
  office_copy = office.subfolder(client)
  (outer, top) = (Permissions.at(office, ""), Permissions.at(office_copy, ""))
  above = [outer, top]
  var list = PrivateList {}
  if not outer.covers(top) { list.private[""] = top }
  taken = trees.copy_all(office_copy, to, (path, original, mode) => {
    list.note(path, Permissions.of(original.handle, office_copy, path), above)
    to.create_new(path, none, mode & 0o777)
  })

  for path in taken.folders { list.note(path, Permissions.at(office_copy, path), above) }
  (taken, list)
}

fn PrivateList.note(edit self, path: Str, found: Permissions, above: [Permissions]) {
  if not above.any(barrier => barrier.covers(found)) { @private[path] = found }
}

// Copies a client into an empty folder, as files that nobody may write to.
pub fn copy_read_only(office_copy: io.Folder, to: io.Folder) -> Contents {
  trees.copy_all(office_copy, to, (path, _, mode) => to.create_new(path, none, mode & 0o555))
}

// Makes files and folders in the office for the work that has come back from one copy.
pub type Privacy {
  root: read Root,
  client: Text,
  private: Map<Text, Permissions>,  // when that copy was lent
  staff_group: Int,                 // the group of the client's folder
}

// Leaves out what the client's folder now sees to, since a review's folder is like that one.
pub fn Privacy.new(
  root: Root,
  client: Str,
  office_copy: io.Folder,
  take list: PrivateList,
) -> Privacy {
  from root

  top = Permissions.at(office_copy, "")
  list.private.retain((_, former) => not stands_in_for(top, former, top.group))
  Privacy { root, client, private: list.private, staff_group: top.group }
}

// An owner always gets in. What root makes is given to whoever now has it in the office, and that
// may be anyone on the staff.
fn stands_in_for(now: Permissions, former: Permissions, staff_group: Int) -> Bool {
  now.covers(former)
    and (now.user == former.user or now.user == Process.user() or former.lets_in(staff_group))
}

// Copies a file, with the permissions of the office's version, or a new file's if there's none.
pub fn Privacy.copy_as_in_office(self, from: Source, path: Str, version: Digest, to: io.Folder) {
  from.copy_version(path, version, to, () => @root.create_like("{@client}/{path}", to, path))
}

// Does the same, and also shuts out whoever was shut out when the file was lent. That's done while
// it's still empty.
pub fn Privacy.copy_as_private(self, from: Source, path: Str, version: Digest, to: io.Folder) {
  from.copy_version(path, version, to, () => {
    in_office = "{@client}/{path}"
    file = @root.create_like(in_office, to, path)
    if @private.get(path) is some(former) and former.is_file and not @root.has_file(in_office) {
      former.give_to(file.handle, to, path, former.mode & 0o777)
    }

    @narrow(file, to, path)
    file
  })
}

// Gives a new, empty folder the permissions that it was lent with, if it was private.
pub fn Privacy.restore_folder(self, top: io.Folder, path: Str) {
  if @private.get(path) is some(former) and not former.is_file {
    former.give_to(top.subfolder(path).handle, top, path, former.mode | 0o700)
  }
}

// Narrows a file's mode, so that with its folders it shuts out whoever it did when it was lent.
fn Privacy.narrow(self, file: io.File, top: io.Folder, path: Str) {
  if @private.is_empty() { return }
  former = ([Text("")] + parents(path) + [path]).filter_map(step => copy @private.get(step))
  if former.is_empty() { return }

  own = Permissions.of(file.handle, top, path)
  present = parents(path).map(folder => Permissions.at(top, folder)) + [own]
  lost = former.filter(was => not present.any(now => stands_in_for(now, was, @staff_group)))
  innermost = lost.last() else return
  file_details.set_metadata(file, mode: own.narrowed_for(lost))
  innermost.give_owner_to(file)
}
