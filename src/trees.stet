// Reads and copies folders of files. Everything goes through an open folder, so no link is
// followed. Whoever asks for a copy creates its file, and so decides who may read it.
import codec
import file_details
import io
import sha256
import ./contents { Contents, Digest }

// A checked-out copy names its claim in this file, which isn't one of the client's.
pub const ticket_name = ".books-ticket.json"

// Hashes every file, whatever its size and times say.
pub fn scan(folder: io.Folder) -> Contents { scan_entries(folder, folder.walk(enter: _ => true)) }

// Like `scan`, for a caller that has already walked the folder.
pub fn scan_entries(folder: io.Folder, entries: [io.Entry]) -> Contents {
  survey(folder, entries, path => digest_of(folder, path))
}

pub fn digest_of(folder: io.Folder, path: Str) -> Digest {
  read_hashing(folder.open(path), _ => {})
}

// Copies a whole tree into an empty folder, without syncing it, and returns what it wrote there.
// `create` makes each file there, given its path, the original and that one's mode.
pub fn copy_all(
  from: io.Folder,
  to: io.Folder,
  create: fn(Str, io.File, Int) -> io.File fails io.Error,
) -> Contents {
  copied = survey(from, from.walk(enter: _ => true), path => {
    file = from.open(path)
    copy_file(file, to, path, mode => create(path, file, mode))
  })

  for path in copied.folders { to.make_folders(path, durable: false) }
  copied
}

// A folder of a client's files. `places` says where any are that aren't at their own paths.
pub data Source { folder: read io.Folder, places: Map<Text, Text> = Map() }

// Like `copy_file`, but fails if the file is no longer the one that was compared.
pub fn Source.copy_version(
  self,
  path: Str,
  version: Digest,
  to: io.Folder,
  create: fn() -> io.File fails io.Error,
) {
  place = @places.get(path) else path
  if copy_file(@folder.open(place), to, path, _ => create()) != version {
    fail @folder.error(place, :changed)
  }
}

// Copies a file to a path in another folder, without syncing it, and returns the digest of the
// bytes that it wrote. The modification time is kept for people to see.
fn copy_file(
  source: io.File,
  to: io.Folder,
  path: Str,
  create: fn(Int) -> io.File fails io.Error,
) -> Digest {
  details = file_details.metadata_of(source)
  if path.cut_last('/') is (parent, some(_)) { to.make_folders(parent, durable: false) }
  target = create(details.mode)
  digest = read_hashing(source, chunk => target.add(chunk))
  file_details.set_metadata(target, modified: details.modified)
  target.close()
  digest
}

// The runtime doesn't let a program move a folder that has its working folder in it.
pub fn contains_working_folder(place: Path) -> Bool {
  io.is_within(".", place) catch io.Error { reason: :missing | :denied, .. } { false }
}

// Removes scratch work. What's left does no harm, so a failure is only reported.
pub fn tidy(folder: io.Folder, path: Str) {
  {
    folder.remove_tree(path, durable: false) catch io.Error { reason: :denied, .. } {
      make_writable(folder.subfolder(path))
      folder.remove_tree(path, durable: false)
    }
  } catch left {
    Log.line("books: couldn't tidy up {left}")
  }
}

// Returns true if the mode of a file or a folder lets nobody write to it.
pub fn is_read_only(folder: io.Folder, path: Str) -> Bool {
  found = file_details.metadata_in(folder, path) else fail folder.error(path, :changed)
  found.mode & 0o222 == 0
}

// Lets files be removed from a tree's read-only folders, as far as those are this user's.
pub fn make_writable(top: io.Folder) {
  for entry in top.walk(enter: _ => true) {
    if entry.stat.kind is not :folder { continue }
    below = top.subfolder(entry.name)
    mode = file_details.metadata_of(below).mode & 0o7777
    _ = file_details.set_metadata(
      below,
      mode: mode | 0o700,
    ) catch io.Error { reason: :denied, .. } {}
  }
}

// A copy may have been put in an office copy. If its ticket were copied, other people could end its
// claim.
fn is_ticket(path: Str) -> Bool { path == ticket_name or path.ends_with("/{ticket_name}") }

fn survey(
  folder: io.Folder,
  entries: [io.Entry],
  digest: fn(Str) -> Digest fails io.Error,
) -> Contents {
  var found = Contents {}
  for entry in entries {
    match entry.stat.kind {
      :folder => found.folders.add(entry.name)
      :file => if not is_ticket(entry.name) { found.files[entry.name] = digest(entry.name) }
      :link => fail folder.error(entry.name, :link)
      else => fail folder.error(entry.name, :not_file)
    }
  }

  found
}

fn read_hashing(file: io.File, each_chunk: fn([u8]) fails io.Error) -> Digest {
  var hash = sha256.Sha256.new()
  file.fail_if_changed(() => file.read_with(chunk => {
    hash.add(chunk)
    each_chunk(chunk)
  }))

  codec.hex(hash.digest())
}
