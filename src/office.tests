// These tests run the real main, and set an office up or damage its records.
import server/scenarios {
  CommandResult, main_host, read_file, remove_file, run_command, write_file,
}
import ./helpers {
  ann_checks_out, bob_checks_out, diverge, files_in, first_acme, refused, succeed, with_office,
}

test "an office is set up once, and its visible folders are its clients" with scenarios {
  with_office(() => {
    write_file("office/.hidden/file", "")
    write_file("office/letterhead", "")
    expect run_command("init") == refused("office is already an office")
    expect run_command("status").stdout == "acme: in the office\nbirch: in the office\n"
    for name in ["cedar", ".hidden", "letterhead", "_reviews", "acme/2026", "..", "."] {
      expect run_command("status {name}") == refused("there's no client named {name}")
    }
  })
}

test "a folder that wasn't set up isn't taken for an office" with scenarios {
  with_office(() => {
    expect run_command("status --office office/acme")
      == refused("office/acme isn't an office. The accountant makes it one with init")
    expect run_command("--office nowhere status")
      == CommandResult { exit_code: 3, stderr: "books: nowhere: no such file or folder\n" }
    expect run_command("BOOKS_OFFICE= status").exit_code == 2
  })
}

test "damaged records stop a checkout" with scenarios {
  with_office(() => {
    _ = succeed(ann_checks_out)
    write_file("office/.books/clients/acme/1.claim.json", each("", "\{}"))
    result = run_command(bob_checks_out)
    expect result.exit_code == 3 and result.stderr.contains("1.claim.json is damaged")
  })
}

test "a revoked claim doesn't come back if its records are lost or mixed up" with scenarios {
  with_office(() => {
    diverge()
    _ = succeed("revoke acme 1")
    _ = succeed(bob_checks_out)
    records = "office/.books/clients/acme"
    match each("lost ending", "lost claim", "copied claim") {
      "lost ending" => remove_file("{records}/1.ended.json")
      "lost claim" => remove_file("{records}/1.claim.json")
      else => write_file("{records}/2.claim.json", read_file("{records}/1.claim.json") else "")
    }

    before = files_in("office/acme")
    expect run_command("checkin ann/acme").exit_code == 3
    expect files_in("office/acme") == before
  })
}

test "the folders that an Office lends out can't change an office copy" with scenarios {
  with_office(() => {
    main_host().run_function(() => {
      opened = Office.open("office") catch _ { panic("the office was set up") }
      expect opened.folder.save("acme/ledger", "x") fails io.Error { reason: :denied, .. }
      expect opened.folder.subfolder("acme").remove("notes") fails io.Error { reason: :denied, .. }
      expect opened.records.save("../acme/ledger", "x") fails io.Error { reason: :invalid, .. }
      expect opened.root.reviews().remove_tree("../acme") fails io.Error { reason: :invalid, .. }
    })

    expect files_in("office/acme") == first_acme
  })
}
