// Remembers what was private when a client was lent. By the time that the copy comes back, the
// office may have moved it, deleted it or opened it up.
import file_details
import io
import json { Json }
import unix { Process }
import ../contents { Contents, parents }
import ../trees
import ./permissions { Permissions }

// Has the files and folders that shut someone out, by their paths. The client's own folder is "".
pub data PrivateList { private: Map<Text, Permissions> = Map() }

pub PrivateList is Json { is_saved = true }

// Copies a client into an empty folder, and returns what it wrote there and which of it is private.
// What only shuts out those whom the office's folder does isn't.
pub fn copy_out(office: io.Folder, client: Str, to: io.Folder) -> (Contents, PrivateList) {
  office_copy = office.subfolder(client)
  (outer, top) = (Permissions.at(office, ""), Permissions.at(office_copy, ""))
  above = [outer, top]
  var lent = PrivateList {}
  if not outer.covers(top) { lent.private[""] = top }
  taken = trees.copy_all(office_copy, to, :as_source, (path, file) => {
    lent.note(path, Permissions.of(file.handle, office_copy, path), above)
  })

  for path in taken.folders { lent.note(path, Permissions.at(office_copy, path), above) }
  (taken, lent)
}

fn PrivateList.note(edit self, path: Str, found: Permissions, above: [Permissions]) {
  if not above.any(barrier => barrier.covers(found)) { @private[path] = found }
}

// What a copy's files need, to stay as private as they were. `staff` is the group of the client's
// folder.
pub type Secrets { private: Map<Text, Permissions>, staff: Int }

// Leaves out what the client's folder now sees to, since a review's folder is like that one.
pub fn Secrets.new(take lent: PrivateList, office_copy: io.Folder) -> Secrets {
  top = Permissions.at(office_copy, "")
  lent.private.retain((_, former) => not stands_in_for(top, former, top.group))
  Secrets { private: lent.private, staff: top.group }
}

// An owner always gets in. What root makes is given to whoever now has it in the office, and that
// may be anyone on the staff.
fn stands_in_for(now: Permissions, former: Permissions, staff: Int) -> Bool {
  now.covers(former)
    and (now.user == former.user or now.user == Process.user() or former.lets_in(staff))
}

// Gives a new, empty folder the permissions that it was lent with, if it was private.
pub fn Secrets.restore_folder(self, top: io.Folder, path: Str) {
  if @private.get(path) is some(former) and not former.is_file {
    former.give_to(top.subfolder(path).handle, top, path, former.mode | 0o700)
  }
}

pub fn Secrets.has_file(self, path: Str) -> Bool { @private.get(path)?.is_file == true }

// Does the same for a file that's still empty.
pub fn Secrets.restore_file(self, file: io.File, top: io.Folder, path: Str) {
  require @has_file(path)

  @private[path].give_to(file.handle, top, path, @private[path].mode & 0o777)
}

// Narrows a file that's still empty, so that with its folders it shuts out whoever it did.
pub fn Secrets.narrow(self, file: io.File, top: io.Folder, path: Str) {
  if @private.is_empty() { return }
  former = ([Text("")] + parents(path) + [path]).filter_map(step => copy @private.get(step))
  if former.is_empty() { return }

  own = Permissions.of(file.handle, top, path)
  present = parents(path).map(folder => Permissions.at(top, folder)) + [own]
  lost = former.filter(was => not present.any(now => stands_in_for(now, was, @staff)))
  innermost = lost.last() else return
  file_details.set_metadata(file, mode: own.narrowed_for(lost))
  innermost.give_owner_to(file)
}
