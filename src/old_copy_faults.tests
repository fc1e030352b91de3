// These tests run the real main, and cut a `checkout --replace` off or have others act during it.
import tasks
import server/scenarios { main_host, read_file, run_command, write_file }
import ./helpers {
  ann_checks_out, ann_replaces, expect_replaced, files_in, first_acme, interrupt, is_folder,
  kill_at, move, names_in, on_disk, race, refused, review_files, reviews, succeed, unreturned_work,
  with_office, without_locks,
}

const new_acme: List<Text> = ["2026/vat: vat 0", "ledger: ledger 1", "letter: letter 1"]
const its_claim = "office/.books/clients/acme/2.claim.json"
const aside = "ann/.acme.books-old"
const trash = "ann/.acme.books-trash"

// Ann has the copy from claim 1, and the office has moved on.
fn fall_behind() {
  _ = succeed(ann_checks_out)
  _ = succeed("checkin ann/acme")
  write_file("office/acme/ledger", "ledger 1")
  write_file("office/acme/letter", "letter 1")
  on_disk(top => {
    top.remove("office/acme/notes")
    top.sync_tree()
  })
}

test "a file that's saved while its copy is replaced is never lost" with scenarios {
  set_time_limit(120s)
  with_office(() => {
    fall_behind()
    path = each("ledger", "new")
    (result, is_in_old) = interrupt(ann_replaces, () => {
      is_old = read_file("ann/acme/notes") is not none
      if is_old { write_file("ann/acme/{path}", "late edit") }
      is_old
    })

    if not is_in_old {
      expect (result.exit_code, result.stderr) == (0, "") and names_in("ann") == ["acme", "diary"]
    } else if result.exit_code == 0 {
      expect_replaced(result.stdout, "Ann", 2, 1)
      ["acme", kept, "diary"] = names_in("ann") else panic("the old copy wasn't kept")
      expect result.stderr.ends_with("so it's kept in ann/{kept}\n")
      expect files_in("ann/acme") == new_acme
      expect run_command("checkin ann/{kept}").exit_code == 4
      expect review_files(reviews()[0]).any(line => line.ends_with("/{path}: late edit"))
    } else {
      // The checkout stops if a file changes as it's read.
      expect (result.exit_code, result.stderr) == (1, "books: {unreturned_work(path)}\n")
        or (result.exit_code == 3 and result.stderr.contains("changed"))
      expect names_in("ann") == ["acme", "diary"] and read_file("ann/acme/{path}") == "late edit"
      expect succeed("status acme").lines().size == 2
    }
  })
}

test "a folder that takes the old copy's name during the checkout is never lost" with scenarios {
  set_time_limit(120s)
  with_office(() => {
    fall_behind()
    (_, was_switched) = interrupt(ann_replaces, () => {
      if read_file("ann/acme/notes") is none { return false }
      move("ann/acme", "bob/acme")
      write_file("ann/acme/photo", "precious")
      true
    })

    if was_switched {
      expect files_in("ann").any(line => line.starts_with("acme") and line.ends_with("precious"))
      expect files_in("bob/acme") == first_acme
    }
  })
}

fn expect_no_mix() {
  if not is_folder("ann/acme") { return }
  ticket = read_file("ann/acme/.books-ticket.json") else panic("a copy has a ticket")
  expect files_in("ann/acme") == if ticket.contains(`"number":1`) { first_acme } else { new_acme }
}

fn expect_new_copy(number: Int) {
  expect files_in("ann/acme") == new_acme and names_in("ann") == ["acme", "diary"]
  expect succeed("checkin ann/acme").starts_with("acme, claim {number}: Ann, checked in")
}

test "whatever cuts a replacement off, the copies aren't mixed, and a retry finishes it"
    with scenarios {
  set_time_limit(120s)
  with_office(() => {
    main_host().edit_disk(disk => disk.supports_new_renames = each(true, false))
    fall_behind()
    first = simulate(() => run_command(ann_replaces))
    if each(true, false) { main_host().power_loss() }
    expect_no_mix()
    if first.exit_code == 0 { expect files_in("ann/acme") == new_acme }

    is_finished = names_in("ann") == ["acme", "diary"] and files_in("ann/acme") == new_acme
    if not is_finished {
      expect succeed(ann_replaces).lines()[0].ends_with("(claim 2).")
    }

    main_host().power_loss()
    if is_finished and is_folder(trash) {
      // The run was cut off before it could sync the removal, or warned that it couldn't.
      expect first.exit_code != 0 or first.stderr.contains("couldn't tidy up")
      _ = succeed(ann_replaces)
    }

    expect_new_copy(2)
  })
}

test "whatever cuts off the retry of a killed replacement, nothing is mixed or left over"
    with scenarios {
  set_time_limit(120s)
  with_office(() => {
    fall_behind()
    kill_at(ann_replaces, each(its_claim, "{aside}/notes", "ann/acme/letter", "{trash}/notes"))
    _ = simulate(() => run_command(ann_replaces))
    main_host().power_loss()
    expect_no_mix()
    if names_in("ann") != ["acme", "diary"] { _ = succeed(ann_replaces) }
    expect_new_copy(2)
  })
}

test "a retry names the old copy's claim, and a later replacement clears up instead"
    with scenarios {
  with_office(() => {
    fall_behind()
    kill_at(ann_replaces, each(its_claim, "{aside}/notes", "ann/acme/letter"))
    expect run_command("checkout acme --by Bob --into ann --replace").exit_code == 1
    is_retried = each(true, false)
    if is_retried {
      expect_replaced(succeed(ann_replaces), "Ann", 2, 1)
    } else {
      _ = succeed("revoke acme 2")
      had_copy = is_folder("ann/acme")
      expect succeed(ann_replaces).contains("Replaced") == had_copy
    }

    expect_new_copy(if is_retried { 2 } else { 3 })
  })
}

test "work that's done in the old copy after a crash outlasts the retry" with scenarios {
  with_office(() => {
    fall_behind()
    is_moved = each(true, false)
    kill_at(ann_replaces, if is_moved { "ann/acme/letter" } else { its_claim })
    write_file("{if is_moved { aside } else { "ann/acme" }}/notes", "late edit")
    expect run_command(ann_replaces).exit_code == if is_moved { 0 } else { 1 }
    expect run_command("checkin ann/{names_in("ann")[1]}").exit_code == 4
    expect review_files(reviews()[0]).has("conflicting/returned/notes: late edit")
    if not is_moved { expect_replaced(succeed(ann_replaces), "Ann", 2, 1) }
    expect files_in("ann/acme") == new_acme
  })
}

test "a replacement that loses a race leaves its old copy alone, even without locks"
    with scenarios {
  set_time_limit(120s)
  scene = each("locks", "no locks")
  if scene == "locks" { with_office(race_with_bob) } else { without_locks(race_with_bob) }
}

fn race_with_bob() {
  fall_behind()
  codes = race(ann_replaces, "checkout acme --by Bob --into bob")
  expect codes.sorted() == [0, 1] and names_in("ann") == ["acme", "diary"]
  expect files_in("ann/acme") == if codes[0] == 0 { new_acme } else { first_acme }
}

test "of two replacements of one copy at once, one is refused" with scenarios {
  with_office(() => {
    fall_behind()
    expect race(ann_replaces, ann_replaces).sorted() == [0, 1]
    expect_new_copy(2)
  })
}

test "a check-in doesn't take the removal of its copy for deletions" with scenarios {
  with_office(() => {
    fall_behind()
    commands = [ann_replaces, "checkin ann/acme"]
    results = simulate(only: [], () => tasks.map_index(2, at => run_command(commands[at])))
    expect results[0].exit_code == 0
    expect results[1].exit_code == 0
      or results[1] == refused("ann/acme has been replaced or removed")
    expect reviews().is_empty() and files_in("office/acme") == new_acme
  })
}

test "a copy that's half removed has no ticket, so it can't be checked in" with scenarios {
  set_time_limit(120s)
  with_office(() => {
    fall_behind()
    _ = interrupt(ann_replaces, () => main_host().kill())
    if read_file("{trash}/.books-ticket.json") is not none { expect files_in(trash) == first_acme }
  })
}
