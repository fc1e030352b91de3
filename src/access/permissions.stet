// Reads, compares and sets the owners, modes and ACLs of files and folders. Which ones a client's
// files should get is decided in privacy.stet.
import file_details { Opened }
import io
import system
import unix { FileControl, FileInfo }
import ../contents { parents }

const access_acl = "system.posix_acl_access"
const default_acl = "system.posix_acl_default"
const empty_acl: [u8; 4] = [2, 0, 0, 0]

type Id = Int where 0 <= it < 0xffff_ffff
type Mode = Int where 0 <= it <= 0o7777

// It's empty if there's none. Otherwise it has a header of four bytes, and then each entry has two
// for its kind, two for its rights and four for an ID.
type Acl = List<u8> where it.is_empty() or it.size % 8 == 4

// A file's or a folder's.
pub data Permissions { is_file: Bool, user: Id, group: Id, mode: Mode, acl: Acl }

pub fn Permissions.at(top: io.Folder, path: Str) -> Permissions {
  if path.is_empty() { return Permissions.of(top.handle, top, path) }
  if top.stat(path)?.kind == :file { return Permissions.of(top.open(path).handle, top, path) }
  Permissions.of(top.subfolder(path).handle, top, path)
}

// `top` and `path` name it in a failure.
pub fn Permissions.of(opened: system.OpenFile, top: io.Folder, path: Str) -> Permissions {
  acl: List<u8> = match FileInfo.get_attribute(opened, access_acl) {
    :ok(value) => value
    :failed(:missing | :unsupported) => []
    :failed(reason) => fail top.error(path, reason)
  }

  found = file_details.metadata_of(opened)
  Permissions {
    is_file: found.kind is :file,
    user: found.user,
    group: found.group,
    mode: found.mode,
    acl,
  }
}

// What matters here is who may read a file, or go through a folder.
fn Permissions.bit(self) -> Int {
  if @is_file { 0o4 } else { 0o1 }
}

fn Permissions.lets_group(self) -> Bool { @mode & (@bit() << 3) != 0 }
fn Permissions.lets_others(self) -> Bool { @mode & @bit() != 0 }

pub fn Permissions.lets_in(self, group: Int) -> Bool { @group == group and @lets_group() }

// Returns whom each of the ACL's entries is for, and whether it lets them in.
fn Permissions.named(self) -> List<(List<u8>, Bool)> {
  if @acl.is_empty() { return [] }
  @acl[4..].chunks(8).map(entry => {
    (concat([entry[..2], entry[4..]]), Int(entry[2]) & @bit() != 0)
  })
}

// Returns true if this surely stops everyone whom `other` does, apart from its owner.
pub fn Permissions.covers(self, other: Permissions) -> Bool {
  if other.lets_group() and other.lets_others() and other.acl.is_empty() { return true }
  if not @lets_group() and not @lets_others() { return true }
  (@group, @named()) == (other.group, other.named())
    and (other.lets_group() or not @lets_group())
    and (other.lets_others() or not @lets_others())
}

// Returns the bits that this one's mode has to lose, to stop everyone whom `other` does.
fn Permissions.excess_over(self, other: Permissions) -> Int {
  if @group != other.group or not @acl.is_empty() or not other.acl.is_empty() { return 0o077 }
  (if other.lets_group() { 0 } else { 0o070 }) | (if other.lets_others() { 0 } else { 0o007 })
}

// Returns a mode with which this stops everyone whom any of the `others` does.
pub fn Permissions.narrowed_for(self, others: [Permissions]) -> Int {
  var mode = @mode
  for other in others {
    if not @covers(other) { mode &= ~@excess_over(other) }
  }

  mode
}

// A file may be private only because of a folder above it. This returns the barriers on the way
// from `top` to a file or a folder, ending with its own.
pub fn barriers(top: io.Folder, path: Str) -> List<Permissions> {
  [Permissions.at(top, "")] + (parents(path) + [path]).map(step => Permissions.at(top, step))
}

// Narrows the mode of `path`, so that with the barriers `above` it, it stops everyone whom the
// `former` ones did.
pub fn restrict(top: io.Folder, path: Str, above: [Permissions], former: [Permissions]) {
  own = Permissions.at(top, path)
  mode = own.narrowed_for(former.filter(was => not above.any(now => now.covers(was))))
  if mode != own.mode { file_details.set_metadata(top, path, mode: mode) }
}

// Gives these permissions, but with `mode`, to something that was just made. If this user can't
// give it their group, only its owner gets in. `top` and `path` name it in a failure.
pub fn Permissions.give_to(self, made: system.OpenFile, top: io.Folder, path: Str, mode: Int) {
  file_details.set_metadata(made, mode: mode & 0o700)
  file_details.set_metadata(made, group: @group) catch io.Error { reason: :denied, .. } { return }
  set_access_acl(made, top, path, @acl)
  file_details.set_metadata(made, mode: mode)
  @give_owner_to(made)
}

// Only root can give a file away, so for anyone else this does nothing.
pub fn Permissions.give_owner_to(self, made: any Opened) {
  _ = file_details.set_metadata(made, user: @user) catch io.Error { reason: :denied, .. } {}
}

// An empty `acl` removes any that was inherited.
fn set_access_acl(made: system.OpenFile, top: io.Folder, path: Str, acl: [u8]) {
  match FileControl.set_attribute(made, access_acl, if acl.is_empty() { empty_acl } else { acl }) {
    :done => {}
    :failed(:unsupported) if acl.is_empty() => {}
    :failed(reason) => fail top.error(path, reason)
  }
}

// Makes a folder with the group, mode, ACLs and user attributes of `model`, except that its owner
// can always fill it.
pub fn make_folder_like(model: io.Folder, parent: io.Folder, path: Str) {
  parent.make_folders(path, durable: false)
  made = parent.subfolder(path)
  if not file_details.copy_permissions(model, made) { fail model.error("", :denied) }
  file_details.set_metadata(made, mode: (file_details.metadata_of(model).mode & 0o7777) | 0o700)

  // `copy_permissions` leaves out the default ACL, which decides who may use the folder's new
  // files. Setting an empty one removes any that was inherited.
  if attribute_names(made).has(default_acl) { set_attribute(made, default_acl, empty_acl) }
  for name in attribute_names(model) {
    if name != default_acl and not name.starts_with("user.") { continue }
    match FileInfo.get_attribute(model.handle, name) {
      :ok(value) => set_attribute(made, name, value)
      :failed(reason) => fail model.error("", reason)
    }
  }
}

fn attribute_names(folder: io.Folder) -> List<Text> {
  names = file_details.attributes(folder) catch io.Error { reason: :unsupported, .. } { [] }
  names.map(name => system.decode_file_name(name))
}

fn set_attribute(folder: io.Folder, name: Str, value: [u8]) {
  if FileControl.set_attribute(folder.handle, name, value) is :failed(reason) {
    fail folder.error("", reason)
  }
}
