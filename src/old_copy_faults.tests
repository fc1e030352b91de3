// These tests run the real main, and cut a `checkout --replace` off or have others act during it.
import server/scenarios { main_host, read_file, run_command, write_file }
import ./adopt { on_disk }
import ./main {
  ann_checks_out, files_in, first_acme, interrupt, is_folder, move, review_files, reviews, succeed,
  with_office,
}
import ./old_copy { ann_replaces, expect_replaced, names_in, unreturned_work }

const new_acme: List<Text> = ["2026/vat: vat 0", "ledger: ledger 1", "letter: letter 1"]

// Ann has the copy from claim 1, and the office has moved on.
fn fall_behind() {
  _ = succeed(ann_checks_out)
  _ = succeed("checkin ann/acme")
  write_file("office/acme/ledger", "ledger 1")
  write_file("office/acme/letter", "letter 1")
  on_disk(top => {
    top.remove("office/acme/notes")
    top.sync_tree()
  })
}

test "a file that's saved while its copy is replaced is never lost" with scenarios {
  set_time_limit(120s)
  with_office(() => {
    fall_behind()
    path = each("ledger", "new")
    (result, is_in_old) = interrupt(ann_replaces, () => {
      is_old = read_file("ann/acme/notes") is not none
      if is_old { write_file("ann/acme/{path}", "late edit") }
      is_old
    })

    if not is_in_old {
      expect (result.exit_code, result.stderr) == (0, "") and names_in("ann") == ["acme", "diary"]
    } else if result.exit_code == 0 {
      expect_replaced(result.stdout, "Ann", 2, 1)
      ["acme", kept, "diary"] = names_in("ann") else panic("the old copy wasn't kept")
      expect result.stderr.ends_with("so it's kept in ann/{kept}\n")
      expect files_in("ann/acme") == new_acme
      expect run_command("checkin ann/{kept}").exit_code == 4
      expect review_files(reviews()[0]).any(line => line.ends_with("/{path}: late edit"))
    } else {
      // The checkout stops if a file changes as it's read.
      expect (result.exit_code, result.stderr) == (1, "books: {unreturned_work(path)}\n")
        or (result.exit_code == 3 and result.stderr.contains("changed"))
      expect names_in("ann") == ["acme", "diary"] and read_file("ann/acme/{path}") == "late edit"
      expect succeed("status acme").lines().size == 2
    }
  })
}

test "a folder that takes the old copy's name during the checkout is never lost" with scenarios {
  set_time_limit(120s)
  with_office(() => {
    fall_behind()
    (_, was_switched) = interrupt(ann_replaces, () => {
      if read_file("ann/acme/notes") is none { return false }
      move("ann/acme", "bob/acme")
      write_file("ann/acme/photo", "precious")
      true
    })

    if was_switched {
      expect files_in("ann").any(line => line.starts_with("acme") and line.ends_with("precious"))
      expect files_in("bob/acme") == first_acme
    }
  })
}
