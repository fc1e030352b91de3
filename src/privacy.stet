// A file may be private only because of a folder above it. This keeps it so when it goes elsewhere.
import file_details
import io
import system
import unix { FileInfo }
import ./contents { parents }

pub const access_acl = "system.posix_acl_access"

type Id = Int where 0 <= it < 0xffff_ffff
type Mode = Int where 0 <= it <= 0o7777

// It's empty if there's none. Otherwise it has a header of four bytes, and then each entry has two
// for its kind, two for its rights and four for an ID.
type Acl = List<u8> where it.is_empty() or it.size % 8 == 4

// A file's or a folder's.
pub data Permissions { is_file: Bool, user: Id, group: Id, mode: Mode, acl: Acl }

pub fn Permissions.at(top: io.Folder, path: Str) -> Permissions {
  if path.is_empty() { return Permissions.of(top.handle, top, path) }
  if top.stat(path)?.kind == :file { return Permissions.of(top.open(path).handle, top, path) }
  Permissions.of(top.subfolder(path).handle, top, path)
}

// `top` and `path` name it in a failure.
pub fn Permissions.of(opened: system.OpenFile, top: io.Folder, path: Str) -> Permissions {
  acl: List<u8> = match FileInfo.get_attribute(opened, access_acl) {
    :ok(value) => value
    :failed(:missing | :unsupported) => []
    :failed(reason) => fail top.error(path, reason)
  }

  found = file_details.metadata_of(opened)
  Permissions {
    is_file: found.kind is :file,
    user: found.user,
    group: found.group,
    mode: found.mode,
    acl,
  }
}

// What matters here is who may read a file, or go through a folder.
fn Permissions.bit(self) -> Int {
  if @is_file { 0o4 } else { 0o1 }
}

fn Permissions.lets_group(self) -> Bool { @mode & (@bit() << 3) != 0 }
fn Permissions.lets_others(self) -> Bool { @mode & @bit() != 0 }

pub fn Permissions.lets_in(self, group: Int) -> Bool { @group == group and @lets_group() }

// Returns whom each of the ACL's entries is for, and whether it lets them in.
fn Permissions.named(self) -> List<(List<u8>, Bool)> {
  if @acl.is_empty() { return [] }
  @acl[4..].chunks(8).map(entry => {
    (concat([entry[..2], entry[4..]]), Int(entry[2]) & @bit() != 0)
  })
}

// Returns true if this surely stops everyone whom `other` does, apart from its owner.
pub fn Permissions.covers(self, other: Permissions) -> Bool {
  if other.lets_group() and other.lets_others() and other.acl.is_empty() { return true }
  if not @lets_group() and not @lets_others() { return true }
  (@group, @named()) == (other.group, other.named())
    and (other.lets_group() or not @lets_group())
    and (other.lets_others() or not @lets_others())
}

// Returns the bits that this one's mode has to lose, to stop everyone whom `other` does.
fn Permissions.excess_over(self, other: Permissions) -> Int {
  if @group != other.group or not @acl.is_empty() or not other.acl.is_empty() { return 0o077 }
  (if other.lets_group() { 0 } else { 0o070 }) | (if other.lets_others() { 0 } else { 0o007 })
}

// Returns a mode with which this stops everyone whom any of the `others` does.
pub fn Permissions.narrowed_for(self, others: [Permissions]) -> Int {
  var mode = @mode
  for other in others {
    if not @covers(other) { mode &= ~@excess_over(other) }
  }

  mode
}

// Returns the barriers on the way from `top` to a file or a folder, ending with its own.
pub fn barriers(top: io.Folder, path: Str) -> List<Permissions> {
  [Permissions.at(top, "")] + (parents(path) + [path]).map(step => Permissions.at(top, step))
}

// Narrows the mode of `path`, so that with the barriers `above` it, it stops everyone whom the
// `former` ones did.
pub fn restrict(top: io.Folder, path: Str, above: [Permissions], former: [Permissions]) {
  own = Permissions.at(top, path)
  mode = own.narrowed_for(former.filter(was => not above.any(now => now.covers(was))))
  if mode != own.mode { file_details.set_metadata(top, path, mode: mode) }
}
