// These tests run the real main, and look at what a check-in keeps of the office's files.
import server/scenarios { main_host, read_file, remove_file, run_command, write_file }
import ./helpers {
  ann_checks_out, files_in, first_acme, interrupt, is_folder, on_disk, readers, refused, reviews,
  set_mode, succeed, with_office,
}

const kept = "office/_replaced/acme/claim-1"
const kept_line = "Replaced files are kept in {kept}\n"

test "a copy that has lost its files doesn't cost the office its versions" with scenarios {
  with_office(() => {
    _ = succeed(ann_checks_out)
    for path in ["2026/vat", "ledger", "notes"] { remove_file("ann/acme/{path}") }
    expect succeed("checkin ann/acme")
      .ends_with("0 untouched, 3 safe to adopt, 0 conflicting\n{kept_line}")
    expect files_in("office/acme").is_empty()
    expect files_in(kept) == first_acme
  })
}

test "just the replaced and deleted files are kept, and they aren't a client" with scenarios {
  with_office(() => {
    main_host().edit_disk(disk => disk.supports_links = each(true, false))
    _ = succeed(ann_checks_out)
    write_file("ann/acme/ledger", "ledger ann")
    write_file("ann/acme/new", "new")
    remove_file("ann/acme/notes")
    expect succeed("checkin ann/acme")
      .ends_with("1 untouched, 3 safe to adopt, 0 conflicting\n{kept_line}")
    expect files_in(kept) == ["ledger: ledger 0", "notes: notes 0"]
    expect succeed("status") == "acme: in the office\nbirch: in the office\n"
    expect run_command("checkout _replaced --by Bob --into bob")
      == refused("there's no client named _replaced")
  })
}

test "a check-in that only adds files keeps nothing" with scenarios {
  with_office(() => {
    main_host().edit_disk(disk => disk.supports_links = each(true, false))
    _ = succeed(ann_checks_out)
    write_file("ann/acme/new", "new")
    expect succeed("checkin ann/acme").ends_with("3 untouched, 1 safe to adopt, 0 conflicting\n")
    expect not is_folder("office/_replaced")
  })
}

// Ann changes one of acme's files, deletes another and leaves the third.
fn change_acme() {
  _ = succeed(ann_checks_out)
  write_file("ann/acme/2026/vat", "vat ann")
  remove_file("ann/acme/notes")
}

const replaced_acme: List<Text> = ["2026/vat: vat 0", "notes: notes 0"]

test "whatever happens to a check-in, the office still has all that it held" with scenarios {
  set_time_limit(120s)
  with_office(() => {
    (has_links, has_late_edit) = (each(true, false), each(true, false))
    main_host().edit_disk(disk => disk.supports_links = has_links)
    change_acme()

    // A ticket in the office copy is rescued to a review, just as a late edit is.
    if has_late_edit { write_file("office/acme/2026/.books-ticket.json", "stray") }
    on_disk(top => top.sync_tree("office"))
    _ = simulate(() => run_command("checkin ann/acme"))
    if each(true, false) { main_host().power_loss() }
    _ = succeed("status acme")
    main_host().power_loss()

    places = ["office/acme", kept].map(path => Text(path)) + reviews()
    held = places.filter(path => is_folder(path)).flat_map(path => files_in(path))
    expect Set.of(held).has_all(Set.of(first_acme))
  })
}

fn inode_of(path: Str) -> Int? { on_disk(top => top.stat(path)?.inode) }

// Checks in, and edits the office's ledger at each moment before the exchange in turn.
fn check_in_with_late_edit() {
  (result, _) = interrupt("checkin ann/acme", () => {
    if read_file("office/acme/notes") is not none { write_file("office/acme/ledger", "late edit") }
  })

  if result.exit_code == 3 { expect run_command("checkin ann/acme").exit_code is 0 | 4 }
}

test "a kept file is the very one that was replaced, whenever another is edited" with scenarios {
  set_time_limit(120s)
  with_office(() => {
    main_host().edit_disk(disk => disk.supports_links = each(true, false))
    change_acme()
    before = ["2026/vat", "notes"].map(path => inode_of("office/acme/{path}"))
    check_in_with_late_edit()
    expect files_in(kept) == replaced_acme
    expect ["2026/vat", "notes"].map(path => inode_of("{kept}/{path}")) == before
    expect reviews().all(review => files_in(review) == ["ledger: late edit"])
  })
}

test "a kept file can be read by just those who could read it in the office" with scenarios {
  with_office(() => {
    path = "2026/staff/pay"
    write_file("office/acme/{path}", "pay 0")
    for folder in ["acme", "acme/2026", "acme/2026/staff"] {
      set_mode("office/{folder}", each(0o755, 0o750, 0o700))
    }

    set_mode("office/acme/{path}", each(0o644, 0o640))
    before = readers("office", "acme/{path}")
    _ = succeed(ann_checks_out)
    on_disk(top => top.remove_tree("ann/acme/2026"))
    has_late_edit = each(true, false)
    if has_late_edit { write_file("office/acme/.books-ticket.json", "stray") }
    expect run_command("checkin ann/acme").exit_code == if has_late_edit { 4 } else { 0 }
    expect readers("office", "_replaced/acme/claim-1/{path}") == before
  })
}

test "if something is in the way of the kept files, they go to a review" with scenarios {
  with_office(() => {
    obstacle = each("office/_replaced", "office/_replaced/acme", kept, "{kept}/notes")
    write_file(obstacle, "in the way")
    change_acme()
    result = run_command("checkin ann/acme")
    expect result.exit_code == 4 and not result.stdout.contains("Replaced files")
    expect reviews().map(review => files_in(review)) == [replaced_acme]
    expect read_file(obstacle) == "in the way"
  })
}

test "removing the replaced files stops nothing" with scenarios {
  with_office(() => {
    change_acme()
    _ = succeed("checkin ann/acme")
    on_disk(top => top.remove_tree("office/_replaced"))
    _ = succeed("checkout acme --by Bob --into bob")
    write_file("bob/acme/ledger", "ledger bob")
    _ = succeed("checkin bob/acme")
    expect files_in("office/_replaced") == ["acme/claim-2/ledger: ledger 0"]
  })
}
