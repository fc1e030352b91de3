import system { FakeDisk }

with Fs, Disk, FileInfo, FileControl = FakeDisk.new()

// The fake disk has no default ACLs, so test/acl.py tries those.
test "a folder that's made like another has its mode and attributes" {
  root = io.Folder.open_or_create("from")
  root.make_folders("2026/empty")
  model = root.subfolder("2026")
  file_details.set_metadata(model, mode: 0o2750)
  set_attribute(model, "user.tag", "closed")

  make_folder_like(model, root, "made")
  made = root.subfolder("made")
  expect file_details.metadata_of(made).mode == 0o2750
  expect FileInfo.get_attribute(made.handle, "user.tag") == :ok(copy "closed".bytes)
}
