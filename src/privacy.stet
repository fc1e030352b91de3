// A file may be private only because of a folder above it. This keeps it so when it goes elsewhere.
import file_details
import io
import system
import unix { FileInfo }
import ./contents { parents }

// Who, besides its owner, may go through a folder or read a file.
pub data Barrier { group: Int, lets_group: Bool, lets_others: Bool, acl: List<u8> = [] }

// Returns true if this surely stops everyone whom `other` does.
fn Barrier.covers(self, other: Barrier) -> Bool {
  if other.lets_group and other.lets_others and other.acl.is_empty() { return true }
  (@group, @acl) == (other.group, other.acl)
    and (other.lets_group or not @lets_group)
    and (other.lets_others or not @lets_others)
}

// Returns the bits that this one's mode has to lose, to stop everyone whom `other` does.
fn Barrier.excess_over(self, other: Barrier) -> Int {
  if @group != other.group or not @acl.is_empty() or not other.acl.is_empty() { return 0o077 }
  (if other.lets_group { 0 } else { 0o070 }) | (if other.lets_others { 0 } else { 0o007 })
}

// Returns the barriers on the way from `top` to a file or a folder, ending with its own.
pub fn barriers(top: io.Folder, path: Str) -> List<Barrier> {
  [barrier_at(top, "")] + (parents(path) + [path]).map(step => barrier_at(top, step))
}

// Narrows the mode of `path`, so that with the barriers `above` it, it stops everyone whom the
// `former` ones did.
pub fn restrict(top: io.Folder, path: Str, above: [Barrier], former: [Barrier]) {
  own = barrier_at(top, path)
  var excess = 0
  for barrier in former {
    if own.covers(barrier) or above.any(other => other.covers(barrier)) { continue }
    excess |= own.excess_over(barrier)
  }

  if excess == 0 { return }
  found = file_details.metadata_in(top, path) else fail top.error(path, :changed)
  file_details.set_metadata(top, path, mode: found.mode & ~excess & 0o7777)
}

fn barrier_at(top: io.Folder, path: Str) -> Barrier {
  if path.is_empty() { return barrier_of(top.handle, top, path) }
  if top.stat(path)?.kind == :file { return barrier_of(top.open(path).handle, top, path) }
  barrier_of(top.subfolder(path).handle, top, path)
}

// `top` and `path` name it in a failure.
fn barrier_of(opened: system.OpenFile, top: io.Folder, path: Str) -> Barrier {
  acl: List<u8> = match FileInfo.get_attribute(opened, "system.posix_acl_access") {
    :ok(value) => value
    :failed(:missing | :unsupported) => []
    :failed(reason) => fail top.error(path, reason)
  }

  details = file_details.metadata_of(opened)
  bit = if details.kind is :file { 0o4 } else { 0o1 }
  (lets_group, lets_others) = (details.mode & (bit << 3) != 0, details.mode & bit != 0)
  Barrier { group: details.group, lets_group, lets_others, acl }
}
