// These tests run the real main, and look at what a check-in keeps of the office's files.
import server/scenarios { main_host, remove_file, run_command, write_file }
import ./main { ann_checks_out, files_in, first_acme, refused, succeed, with_office }

const kept = "office/_replaced/acme/claim-1"
const kept_line = "Replaced files are kept in {kept}\n"

test "a copy that has lost its files doesn't cost the office its versions" with scenarios {
  with_office(() => {
    _ = succeed(ann_checks_out)
    for path in ["2026/vat", "ledger", "notes"] { remove_file("ann/acme/{path}") }
    expect succeed("checkin ann/acme")
      .ends_with("0 untouched, 3 safe to adopt, 0 conflicting\n{kept_line}")
    expect files_in("office/acme").is_empty()
    expect files_in(kept) == first_acme
  })
}

test "just the replaced and deleted files are kept, and they aren't a client" with scenarios {
  with_office(() => {
    main_host().edit_disk(disk => disk.supports_links = each(true, false))
    _ = succeed(ann_checks_out)
    write_file("ann/acme/ledger", "ledger ann")
    write_file("ann/acme/new", "new")
    remove_file("ann/acme/notes")
    expect succeed("checkin ann/acme")
      .ends_with("1 untouched, 3 safe to adopt, 0 conflicting\n{kept_line}")
    expect files_in(kept) == ["ledger: ledger 0", "notes: notes 0"]
    expect succeed("status") == "acme: in the office\nbirch: in the office\n"
    expect run_command("checkout _replaced --by Bob --into bob")
      == refused("there's no client named _replaced")
  })
}

test "a check-in that only adds files keeps nothing" with scenarios {
  with_office(() => {
    main_host().edit_disk(disk => disk.supports_links = each(true, false))
    _ = succeed(ann_checks_out)
    write_file("ann/acme/new", "new")
    expect succeed("checkin ann/acme").ends_with("3 untouched, 1 safe to adopt, 0 conflicting\n")
    expect not main_host().edit_disk(disk => disk.is_folder("office/_replaced"))
  })
}
