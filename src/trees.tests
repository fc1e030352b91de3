import system { FakeDisk }
import unix { FileControl, FileInfo }
import ./access/privacy

with Fs, Disk, FileInfo, FileControl = FakeDisk.new()

const digest_of_abc = "ba7816bf8f01cfea414140de5dae2223b00361a396177a9cb410ff61f20015ad"

fn sample() -> io.Folder {
  folder = io.Folder.open_or_create("from")
  folder.make_folders("2026/empty")
  folder.save("2026/vat.csv", "abc", mode: 0o640)
  folder.save(ticket_name, "not the client's")
  folder
}

test "a scan has every file's digest and every folder, but not the ticket" {
  expect scan(sample()) == Contents {
    files: Map.of_pairs([("2026/vat.csv", digest_of_abc)]),
    folders: Set.of(["2026", "2026/empty"]),
  }
}

test "a copy holds the same, and a read-only one can't be written" (is_read_only: Bool) {
  (from, to) = (sample(), io.Folder.open_or_create("to"))
  copied = if is_read_only {
    privacy.copy_read_only(from, to)
  } else {
    privacy.copy_out(io.Folder.open_to_read("."), "from", to).0
  }

  expect copied == scan(from)
  expect scan(to) == scan(from)
  expect file_details.metadata_in(to, "2026/vat.csv")?.mode
    == if is_read_only { 0o440 } else { 0o640 }
}

test "a file that changed after it was compared isn't passed off as that version" {
  (from, to) = (sample(), io.Folder.open_or_create("to"))
  from.save("2026/vat.csv", "abd")
  expect Source { folder: from }.copy_version(
    "2026/vat.csv",
    digest_of_abc,
    to,
    () => to.create_new("2026/vat.csv", none),
  ) fails io.Error { reason: :changed, .. }
}

test "a link is refused, and not followed" {
  folder = sample()
  file_details.make_symlink_below(folder, "shortcut", "2026/vat.csv")
  expect scan(folder) fails io.Error { reason: :link, path: "from/shortcut", .. }
}

test "tidying removes read-only folders too" {
  root = sample()
  root.save("2026/empty/file", "")
  file_details.set_metadata(root, "2026/empty", mode: 0o555)
  tidy(root, "2026")
  expect not root.exists("2026")
}
