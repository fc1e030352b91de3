// These tests run the real main on a simulated machine.
import sim
import tasks
import server/scenarios {
  CommandResult, main_host, read_file, remove_file, run_command, write_file,
}
import ./helpers {
  ann_checks_out, bob_checks_out, diverge, diverged_review, files_in, findings, first_acme,
  interrupt, is_folder, kill_at, merged_acme, mode_of, move, on_disk, race, readers, refused,
  review_files, reviews, set_mode, succeed, with_office, without_locks,
}

test "an office is set up once, and its visible folders are its clients" with scenarios {
  with_office(() => {
    write_file("office/.hidden/file", "")
    write_file("office/letterhead", "")
    expect run_command("init") == refused("office is already an office")
    expect run_command("status").stdout == "acme: in the office\nbirch: in the office\n"
    for name in ["cedar", ".hidden", "letterhead", "_reviews", "acme/2026", "..", "."] {
      expect run_command("status {name}") == refused("there's no client named {name}")
    }
  })
}

test "a folder that wasn't set up isn't taken for an office" with scenarios {
  with_office(() => {
    expect run_command("status --office office/acme")
      == refused("office/acme isn't an office. The accountant makes it one with init")
    expect run_command("--office nowhere status")
      == CommandResult { exit_code: 3, stderr: "books: nowhere: no such file or folder\n" }
    expect run_command("BOOKS_OFFICE= status").exit_code == 2
  })
}

test "a checkout copies the client, and keeps everyone else out" with scenarios {
  with_office(() => {
    expect succeed(ann_checks_out).starts_with("acme is out to Ann since 20")
    expect files_in("ann/acme") == first_acme
    for command in [bob_checks_out, ann_checks_out] {
      second = run_command(command)
      expect second.exit_code == 1 and second.stderr.starts_with("books: that client is out to Ann")
    }

    expect files_in("bob") == ["diary: "]
    expect succeed("checkout birch --by Bob --into bob").ends_with("(claim 1).\n")
  })
}

test "a checkout that can't make its copy makes no claim" with scenarios {
  with_office(() => {
    write_file("ann/acme/ledger", "old work")
    expect run_command(ann_checks_out)
      == refused("ann/acme already exists. Move it out of the way first")
    expect read_file("ann/acme/ledger") == "old work"
    expect run_command("checkout acme --by Ann --into office/birch")
      == refused("a copy has to be outside the office")
    expect run_command("checkout acme --by ' ' --into bob").exit_code == 2
    expect succeed("status acme") == "acme: in the office\n"
  })
}

test "of three checkouts at once, exactly one wins" with scenarios {
  with_office(() => {
    commands = [ann_checks_out, bob_checks_out, ann_checks_out]
    codes = simulate(only: [], () => tasks.map_index(3, at => run_command(commands[at]).exit_code))
    expect codes.sorted() == [0, 1, 1]

    (winner, loser) = if codes[1] == 0 { ("bob", "ann") } else { ("ann", "bob") }
    expect files_in("{winner}/acme") == first_acme
    expect files_in(loser) == ["diary: "]
    expect succeed("status acme").lower_ascii().starts_with("acme: out to {winner}")
  })
}

test "whatever cuts a checkout off, the same command finishes it under one claim" with scenarios {
  with_office(() => {
    first = simulate(() => run_command(ann_checks_out))
    if read_file("ann/acme/ledger") is none {
      expect first.exit_code != 0
      _ = succeed(ann_checks_out)
    }

    main_host().power_loss()
    if read_file("ann/acme/ledger") is none {
      // The run was cut off before it could sync the copy's name.
      expect first.exit_code != 0
      _ = succeed(ann_checks_out)
    }

    expect files_in("ann/acme") == first_acme
    expect succeed("status").lines()[0].ends_with("(claim 1)")
  })
}

test "damaged records stop a checkout" with scenarios {
  with_office(() => {
    _ = succeed(ann_checks_out)
    write_file("office/.books/clients/acme/1.claim.json", each("", "\{}"))
    result = run_command(bob_checks_out)
    expect result.exit_code == 3 and result.stderr.contains("1.claim.json is damaged")
  })
}

test "a colleague can take a read-only copy, whether or not the client is out" with scenarios {
  with_office(() => {
    if each(true, false) {
      _ = succeed(ann_checks_out)
      write_file("ann/acme/ledger", "ledger ann")
    }

    before = succeed("status acme")
    expect succeed("read-only acme --into bob") == "A read-only copy is in bob/acme-read-only.\n"
    expect files_in("bob/acme-read-only") == first_acme
    expect succeed("status acme") == before
  })
}

test "a revoked claim frees the client, and stays in its history" with scenarios {
  with_office(() => {
    expect run_command("revoke acme 1") == refused("claim 1 isn't out")
    _ = succeed(ann_checks_out)
    expect succeed("revoke acme 1 --reason 'away until May'")
      == "Claim 1 is revoked, and acme can be checked out again.\n"
    expect succeed(bob_checks_out).ends_with("(claim 2).\n")
    expect run_command("revoke acme 1") == refused("claim 1 isn't out")

    [now, first, second] = succeed("status acme").lines() else panic("expected three lines")
    expect now.starts_with("acme: out to Bob")
    expect first.starts_with("  claim 1: Ann") and first.ends_with(": away until May")
    expect second.starts_with("  claim 2: Bob") and second.ends_with("still out")
  })
}

test "only the accountant can revoke" with scenarios {
  with_office(() => {
    _ = succeed(ann_checks_out)
    write_file("office/.books/office.json", `{"accountant_user_id":4242}`)
    expect run_command("revoke acme 1") == refused("only the accountant can revoke a claim")
    expect succeed("status").starts_with("acme: out to Ann")
  })
}

test "a revoked copy is sorted into one review, and changes nothing else" with scenarios {
  with_office(() => {
    diverge()
    _ = succeed("revoke acme 1")
    before = (files_in("office/acme"), files_in("ann"), succeed("status acme"))
    result = run_command("checkin ann/acme")
    expect run_command("checkin ann/acme") == result

    [review] = reviews() else panic("expected one review")
    expect result.exit_code == 4
    expect result.stdout.ends_with("{findings.join("\n")}\nTo review: {review}\n")
    expect review_files(review) == diverged_review
    expect read_file("{review}/REPORT.txt")?.contains("untouched      2026/vat\n") == true
    expect (files_in("office/acme"), files_in("ann"), succeed("status acme")) == before
  })
}

test "a revoked copy leaves a newer claim out, and more work gets a new review" with scenarios {
  with_office(() => {
    diverge()
    _ = succeed("revoke acme 1")
    _ = succeed(bob_checks_out)
    expect run_command("checkin ann/acme").stdout.contains("The client is now out to Bob")
    write_file("ann/acme/ledger", "ledger ann again")
    expect run_command("checkin ann/acme").exit_code == 4
    expect reviews().size == 2
    expect succeed("status").starts_with("acme: out to Bob")
  })
}

test "a copy that has no claim from this office is refused" with scenarios {
  with_office(() => {
    _ = succeed("read-only acme --into bob")
    expect run_command("checkin bob/acme-read-only")
      == refused("bob/acme-read-only isn't a checked-out copy")

    write_file("other/acme/ledger", "another firm's")
    _ = succeed("--office other init")
    _ = succeed("--office other {bob_checks_out}")
    _ = succeed(ann_checks_out)
    expect run_command("checkin bob/acme") == refused("this office didn't issue that copy's claim")
    expect files_in("office/acme") == first_acme
  })
}

test "whatever cuts a review off, it's whole or absent, and a retry makes it" with scenarios {
  with_office(() => {
    diverge()
    _ = succeed("revoke acme 1")
    before = files_in("office/acme")
    first = simulate(() => run_command("checkin ann/acme"))
    expect reviews().all(review => review_files(review) == diverged_review)
    if first.exit_code != 4 { expect run_command("checkin ann/acme").exit_code == 4 }

    main_host().power_loss()
    expect reviews().map(review => review_files(review)) == [diverged_review]
    expect files_in("office/acme") == before
  })
}

test "the current claim replaces the office copy, once" with scenarios {
  with_office(() => {
    _ = succeed(ann_checks_out)
    write_file("ann/acme/ledger", "ledger ann")
    remove_file("ann/acme/notes")
    expect succeed("checkin ann/acme") == """
      acme, claim 1: Ann, checked in
      The office copy now has every change that was safe to adopt.
      safe to adopt  ledger (changed)
      safe to adopt  notes (deleted)
      1 untouched, 2 safe to adopt, 0 conflicting
      Replaced files are kept in office/_replaced/acme/claim-1

      """
    expect files_in("office/acme") == files_in("ann/acme")
    expect succeed("status") == "acme: in the office\nbirch: in the office\n"
    expect succeed("checkin ann/acme")
      == "Claim 1 is already checked in, and this copy has nothing new.\n"

    write_file("ann/acme/2026/vat", "an afterthought")
    expect run_command("checkin ann/acme").exit_code == 4
    expect read_file("office/acme/2026/vat") == "vat 0"
  })
}

test "a check-in keeps both versions of a file that the office changed too" with scenarios {
  with_office(() => {
    main_host().edit_disk(disk => disk.supports_links = each(true, false))
    diverge()
    result = run_command("checkin ann/acme")
    [review] = reviews() else panic("expected one review")
    expect result.exit_code == 4
    kept = "Replaced files are kept in office/_replaced/acme/claim-1"
    expect result.stdout.ends_with("{findings.join("\n")}\n{kept}\nTo review: {review}\n")
    expect files_in("office/acme") == merged_acme
    expect review_files(review) == diverged_review[..2]
  })
}

test "whatever cuts a check-in off, it happened entirely or not at all" with scenarios {
  set_time_limit(120s)
  with_office(() => {
    can_exchange = each(true, false)
    main_host().edit_disk(disk => disk.supports_swaps = can_exchange)
    diverge()
    before = files_in("office/acme")
    first = simulate(() => run_command("checkin ann/acme"))
    if each(true, false) { main_host().power_loss() }

    // People open the office copy directly, before any command has settled it.
    if can_exchange or is_folder("office/acme") {
      expect [before, merged_acme].has(files_in("office/acme"))
    }

    if succeed("status").starts_with("acme: out to Ann") {
      expect first.exit_code != 4
      expect files_in("office/acme") == before and reviews().is_empty()
      expect not is_folder("office/_replaced")
      expect run_command("checkin ann/acme").exit_code == 4
    }

    main_host().power_loss()
    expect succeed("status").starts_with("acme: in the office")
    expect files_in("office/acme") == merged_acme
    expect reviews().map(review => review_files(review)) == [diverged_review[..2]]
    expect files_in("office/_replaced") == ["acme/claim-1/notes: notes 0"]

    // Whoever settled it, the bookkeeper who runs it again hears of the conflict.
    again = run_command("checkin ann/acme")
    expect again.exit_code == 4 and again.stdout.ends_with("To review: {reviews()[0]}\n")
  })
}

test "an edit made in the office during a check-in is never lost" with scenarios {
  set_time_limit(120s)
  with_office(() => {
    _ = succeed(ann_checks_out)
    write_file("ann/acme/ledger", "ledger ann")
    path = each("ledger", "notes", "new")
    (result, _) = interrupt("checkin ann/acme", () => write_file("office/acme/{path}", "late edit"))

    if read_file("office/acme/{path}") != "late edit" {
      expect result.exit_code == 4
      expect reviews().map(review => files_in(review)) == [["{path}: late edit"]]
    }

    // The check-in stops if a file changes as it's read, and then the claim is still out.
    if result.exit_code == 3 { expect succeed("status").starts_with("acme: out to Ann") }
    expect read_file("ann/acme/ledger") == "ledger ann"
  })
}

test "a folder made in the client's place after a crash doesn't cost the old copy" with scenarios {
  with_office(() => {
    main_host().edit_disk(disk => disk.supports_swaps = false)
    _ = succeed(ann_checks_out)
    _ = interrupt("checkin ann/acme", () => {
      if read_file("office/.books/clients/acme/pending/displaced/ledger") is none { return }
      main_host().kill()
      write_file("office/acme/new", "a fresh start")
    })

    kept = reviews().map(review => files_in(review)) + [files_in("office/acme")]
    expect kept.any(files => Set.of(files).has_all(Set.of(first_acme)))
  })
}

test "whatever cuts off the settling of a killed check-in, nothing is lost" with scenarios {
  set_time_limit(120s)
  with_office(() => {
    old_copy = each("tree", "displaced")
    main_host().edit_disk(disk => disk.supports_swaps = old_copy == "tree")
    diverge()

    // The check-in is killed just after its exchange, and the old copy has a late edit.
    kill_at("checkin ann/acme", "office/acme/2027/vat")
    expect read_file("office/.books/clients/acme/1.ended.json") is none
    write_file("office/.books/clients/acme/pending/{old_copy}/late", "late edit")
    on_disk(top => top.sync_tree("office"))

    _ = simulate(() => run_command("status"))
    if each(true, false) { main_host().power_loss() }
    expect succeed("status acme").contains("checked in")
    main_host().power_loss()
    expect files_in("office/acme") == merged_acme
    [conflicts, rescued] =
      reviews().sorted_by(name => name.contains("rescued")) else panic("expected two")
    expect review_files(conflicts) == diverged_review[..2]
    expect files_in(rescued) == ["late: late edit"]
    expect files_in("office/_replaced") == ["acme/claim-1/notes: notes 0"]
    again = run_command("checkin ann/acme")
    expect again.exit_code == 4 and [conflicts, rescued].all(name => again.stdout.contains(name))
  })
}

test "whatever cuts a revocation off, one that was relied on lasts" with scenarios {
  with_office(() => {
    diverge()
    before = files_in("office/acme")
    first = simulate(() => run_command("revoke acme 1"))
    if first.exit_code != 0 { expect run_command("revoke acme 1").exit_code is 0 | 1 }

    main_host().power_loss()
    expect succeed("status acme").contains("revoked")
    expect run_command("checkin ann/acme").exit_code == 4
    expect files_in("office/acme") == before
  })
}

test "an edit made in the copy during its check-in is adopted, or found next time" with scenarios {
  set_time_limit(120s)
  with_office(() => {
    _ = succeed(ann_checks_out)
    write_file("ann/acme/ledger", "ledger ann")
    path = each("ledger", "new")
    _ = interrupt("checkin ann/acme", () => write_file("ann/acme/{path}", "late edit"))

    again = run_command("checkin ann/acme")
    if read_file("office/acme/{path}") == "late edit" {
      expect again.exit_code == 0 and files_in("office/acme") == files_in("ann/acme")
    } else {
      [review] = reviews() else panic("expected one review")
      expect again.exit_code == 4
      expect review_files(review).any(line => line.ends_with("/{path}: late edit"))
    }
  })
}

test "an edit made in the office during a checkout isn't undone by the check-in" with scenarios {
  set_time_limit(120s)
  with_office(() => {
    path = each("ledger", "new")
    (first, _) = interrupt(ann_checks_out, () => write_file("office/acme/{path}", "late edit"))
    if first.exit_code != 0 { _ = succeed(ann_checks_out) }
    expect succeed("checkin ann/acme").ends_with(" 0 safe to adopt, 0 conflicting\n")
    expect read_file("office/acme/{path}") == "late edit"
  })
}

test "of a check-in and a revocation at once, only one ends the claim" with scenarios {
  with_office(() => {
    _ = succeed(ann_checks_out)
    write_file("ann/acme/ledger", "ledger ann")
    codes = race("checkin ann/acme", "revoke acme 1")
    if codes == [0, 1] {
      expect files_in("office/acme") == files_in("ann/acme")
    } else {
      expect codes == [4, 0] and succeed("status acme").contains("revoked")
      expect files_in("office/acme") == first_acme
      expect reviews().map(review => review_files(review)) == [["safe-to-adopt/ledger: ledger ann"]]
    }
  })
}

test "a copy that's taken during a check-in is all old or all new" with scenarios {
  with_office(() => {
    diverge()
    before = files_in("office/acme")
    expect race("checkin ann/acme", "read-only acme --into bob") == [4, 0]
    expect [before, merged_acme].has(files_in("bob/acme-read-only"))
  })
}

test "of two duplicates of a copy, one is checked in and the other reviewed" with scenarios {
  with_office(() => {
    _ = succeed(ann_checks_out)
    write_file("bob/acme/.books-ticket.json", read_file("ann/acme/.books-ticket.json") else "")
    write_file("ann/acme/ledger", "ledger ann")
    write_file("bob/acme/ledger", "ledger bob")
    codes = race("checkin ann/acme", "checkin bob/acme")
    expect codes.sorted() == [0, 4]

    (winner, loser) = if codes[0] == 0 { ("ann", "bob") } else { ("bob", "ann") }
    expect files_in("office/acme") == files_in("{winner}/acme")
    var expected: List<Text> = [
      "conflicting/office/ledger: ledger {winner}",
      "conflicting/returned/ledger: ledger {loser}",
    ]

    // Bob's has only the ledger, so after his check-in, Ann's other files look changed back.
    if winner == "bob" {
      expected.extend([
        "conflicting/returned/2026/vat: vat 0",
        "conflicting/returned/notes: notes 0",
      ])
    }

    expect reviews().map(review => review_files(review)) == [expected.sorted()]
  })
}

// Takes the exit codes of Ann's checkout and Bob's.
fn expect_one_winner(codes: [Int]) {
  expect codes.sorted() == [0, 1]
  (winner, loser) = if codes[0] == 0 { ("ann", "bob") } else { ("bob", "ann") }
  expect succeed("status acme").lower_ascii().starts_with("acme: out to {winner}")
  expect files_in(loser) == ["diary: "]
  expect succeed("checkin {winner}/acme").ends_with("3 untouched, 0 safe to adopt, 0 conflicting\n")
}

test "without locks, a checkout that's overtaken is refused, and keeps no copy" with scenarios {
  without_locks(() => {
    (ann, bob) = interrupt(ann_checks_out, () => run_command(bob_checks_out))
    expect_one_winner([ann.exit_code, bob.exit_code])
    if bob.exit_code == 0 {
      expect ann.stderr.starts_with("books: that client is out to Bob")
    }
  })
}

test "without locks, exactly one of two checkouts at once wins" with scenarios {
  without_locks(() => expect_one_winner(race(ann_checks_out, bob_checks_out)))
}

test "without locks, a claim's ending is never overwritten" with scenarios {
  set_time_limit(120s)
  without_locks(() => {
    _ = succeed(ann_checks_out)
    (rival, its_ending, if_late) =
      each(("revoke acme 1 --reason fast", "UTC: fast", 1), ("checkin ann/acme", "checked in", 4))

    (slow, fast) = interrupt("revoke acme 1 --reason slow", () => run_command(rival))
    history = succeed("status acme")
    if slow.exit_code == 0 {
      expect fast.exit_code == if_late and history.ends_with("UTC: slow\n")
    } else {
      expect slow == refused("claim 1 isn't out")
      expect fast.exit_code == 0 and history.contains(its_ending)
    }
  })
}

test "a disk that says it has no locks stops a check-in before it changes anything" with scenarios {
  with_office(() => {
    diverge()
    before = (files_in("office/acme"), succeed("status"))
    main_host().edit_disk(disk => disk.has_flock = false)
    expect run_command("checkin ann/acme").exit_code == 3
    expect (files_in("office/acme"), succeed("status")) == before
  })
}

test "the folders that an Office lends out can't change an office copy" with scenarios {
  with_office(() => {
    main_host().run_function(() => {
      opened = Office.open("office") catch _ { panic("the office was set up") }
      expect opened.folder.save("acme/ledger", "x") fails io.Error { reason: :denied, .. }
      expect opened.folder.subfolder("acme").remove("notes") fails io.Error { reason: :denied, .. }
      expect opened.records.save("../acme/ledger", "x") fails io.Error { reason: :invalid, .. }
      expect opened.root.reviews().remove_tree("../acme") fails io.Error { reason: :invalid, .. }
    })

    expect files_in("office/acme") == first_acme
  })
}

test "removing the folder of reviews stops nothing" with scenarios {
  with_office(() => {
    has_conflict = each(true, false)
    if has_conflict { diverge() } else { _ = succeed(ann_checks_out) }
    on_disk(top => top.remove_tree("office/_reviews"))
    expect reviews().is_empty()
    expect run_command("checkin ann/acme").exit_code == if has_conflict { 4 } else { 0 }
    expect reviews().map(review => review_files(review))
      == if has_conflict { [diverged_review[..2]] } else { [] }
    _ = succeed(bob_checks_out)
  })
}

test "a revoked claim doesn't come back if its records are lost or mixed up" with scenarios {
  with_office(() => {
    diverge()
    _ = succeed("revoke acme 1")
    _ = succeed(bob_checks_out)
    records = "office/.books/clients/acme"
    match each("lost ending", "lost claim", "copied claim") {
      "lost ending" => remove_file("{records}/1.ended.json")
      "lost claim" => remove_file("{records}/1.claim.json")
      else => write_file("{records}/2.claim.json", read_file("{records}/1.claim.json") else "")
    }

    before = files_in("office/acme")
    expect run_command("checkin ann/acme").exit_code == 3
    expect files_in("office/acme") == before
  })
}

test "a ticket that's altered to name another claim is refused" with scenarios {
  with_office(() => {
    diverge()
    _ = succeed("revoke acme 1")
    _ = succeed(bob_checks_out)
    _ = succeed("checkout birch --by Bob --into bob")
    before = files_in("office")
    path = "ann/acme/.books-ticket.json"
    (was, now) = each((`"number":1`, `"number":2`), ("acme", "birch"))
    ticket = read_file(path) else panic("a copy has a ticket")
    remove_file(path)
    write_file(path, ticket.replace(was, now))

    expect run_command("checkin ann/acme") == refused("this office didn't issue that copy's claim")
    expect files_in("office") == before
  })
}

test "a copy that's been moved into the office can't be checked in" with scenarios {
  with_office(() => {
    _ = succeed(ann_checks_out)
    write_file("office/birch/.books-ticket.json", read_file("ann/acme/.books-ticket.json") else "")
    expect run_command("checkin office/birch") == refused("a copy has to be outside the office")
    expect files_in("office/acme") == first_acme
  })
}

test "a conflict in a private subfolder stays private in the review" with scenarios {
  with_office(() => {
    set_mode("office/acme/2026", 0o700)
    _ = succeed(ann_checks_out)
    write_file("ann/acme/2026/vat", "vat ann")
    write_file("office/acme/2026/vat", "vat office")
    expect run_command("checkin ann/acme").exit_code == 4

    [review] = reviews() else panic("expected one review")
    expect mode_of("{review}/conflicting/office/2026") == 0o700
    expect mode_of("{review}/conflicting/returned/2026") == 0o700
  })
}

test "a reviewed file can be read by just those who can read it in the office" with scenarios {
  with_office(() => {
    (conflicting, safe) = ("2026/staff/pay", "2026/staff/rates")
    for path in [conflicting, safe] { write_file("office/acme/{path}", "first") }
    for folder in ["acme", "acme/2026", "acme/2026/staff"] {
      set_mode("office/{folder}", each(0o755, 0o750, 0o700))
    }

    set_mode("office/acme/{conflicting}", each(0o644, 0o640))
    _ = succeed(ann_checks_out)
    for path in [conflicting, safe] { write_file("ann/acme/{path}", "ann") }
    write_file("office/acme/{conflicting}", "office")
    is_revoked = each(true, false)
    if is_revoked { _ = succeed("revoke acme 1") }
    expect run_command("checkin ann/acme").exit_code == 4

    [review] = reviews() else panic("expected one review")
    for side in ["office", "returned"] {
      expect readers(review, "conflicting/{side}/{conflicting}")
        == readers("office/acme", conflicting)
    }

    if is_revoked {
      expect readers(review, "safe-to-adopt/{safe}") == readers("office/acme", safe)
    }
  })
}

test "a repeated check-in names its review until that's removed" with scenarios {
  with_office(() => {
    diverge()
    expect run_command("checkin ann/acme").exit_code == 4
    [review] = reviews() else panic("expected one review")
    done = "Claim 1 is already checked in, and this copy has nothing new.\n"
    expect run_command("checkin ann/acme")
      == CommandResult { exit_code: 4, stdout: "{done}To review: {review}\n" }

    on_disk(top => top.remove_tree("office/_reviews"))
    expect succeed("checkin ann/acme") == done
  })
}

test "an afterthought doesn't offer again what a colleague has since undone" with scenarios {
  with_office(() => {
    _ = succeed(ann_checks_out)
    write_file("ann/acme/ledger", "a mistake")
    _ = succeed("checkin ann/acme")
    _ = succeed(bob_checks_out)
    write_file("bob/acme/ledger", "ledger 0")
    _ = succeed("checkin bob/acme")

    write_file("ann/acme/notes", "an afterthought")
    expect run_command("checkin ann/acme").exit_code == 4
    expect reviews().map(review => review_files(review))
      == [["safe-to-adopt/notes: an afterthought"]]
  })
}

test "a mistake that's put right after its check-in reaches a review" with scenarios {
  with_office(() => {
    _ = succeed(ann_checks_out)
    write_file("ann/acme/ledger", "a mistake")
    _ = succeed("checkin ann/acme")
    write_file("ann/acme/ledger", "ledger 0")
    result = run_command("checkin ann/acme")
    expect result.exit_code == 4
    expect result.stdout.lines()[2..4] == [
      "conflicting    ledger (changed back after its check-in)",
      "2 untouched, 0 safe to adopt, 1 conflicting",
    ]

    expect reviews().map(review => review_files(review))
      == [["conflicting/office/ledger: a mistake", "conflicting/returned/ledger: ledger 0"]]
    expect read_file("office/acme/ledger") == "a mistake"
  })
}

test "a conflict doesn't jam a client that has a very long name" with scenarios {
  with_office(() => {
    client = "会".repeat(79)
    write_file("office/{client}/ledger", "ledger 0")
    _ = succeed("checkout {client} --by Ann --into ann")
    write_file("ann/{client}/ledger", "ledger ann")
    write_file("office/{client}/ledger", "ledger office")
    expect run_command("checkin ann/{client}").exit_code == 4
    expect reviews().map(review => review_files(review)) == [diverged_review[..2]]
    expect run_command("checkin ann/{client}").exit_code == 4
  })
}

test "a read-only copy can't end the claim on a client that was filed in it" with scenarios {
  with_office(() => {
    _ = succeed("checkout birch --by Ann --into ann")
    move("ann/birch", "office/acme/birch")
    _ = succeed("read-only acme --into bob")
    expect run_command("checkin bob/acme-read-only/birch")
      == refused("bob/acme-read-only/birch isn't a checked-out copy")
    expect succeed("status birch").starts_with("birch: out to Ann")
  })
}

test "wherever a ticket is put, no command makes another of it" with scenarios {
  with_office(() => {
    _ = succeed("checkout birch --by Bob --into bob")
    ticket = read_file("bob/birch/.books-ticket.json") else panic("a copy has a ticket")
    place = each("2026/.books-ticket.json", "old/birch/.books-ticket.json")
    side = each("office", "ann")
    if side == "office" { write_file("office/acme/{place}", ticket) }
    _ = succeed(ann_checks_out)
    _ = succeed("read-only acme --into bob")
    if side == "ann" { write_file("ann/acme/{place}", ticket) }
    if each(true, false) { _ = succeed("revoke acme 1") }
    result = run_command("checkin ann/acme")
    if side == "office" {
      expect result.stderr == ""
    } else {
      inner = "ann/acme/{place.cut_last('/').0}"
      expect result == refused("{inner} is another checked-out copy. Move it out of this one first")
    }

    found = ["office", "ann", "bob/acme-read-only"].flat_map(top => files_in(top))
    expect found.count(line => line.contains(ticket)) == 1
  })
}

test "a copy that's made above the office leaves the office alone" with scenarios {
  with_office(() => {
    (command, name) = each(("checkout acme --by Ann", "acme"), ("read-only acme", "acme-read-only"))
    top = "ann/{each(name, ".{name}.books-draft")}{each("", "/office")}"
    write_file("{top}/acme/ledger", "ledger 0")
    _ = succeed("--office {top} init")
    code = run_command("--office {top} {command} --into ann").exit_code
    expect read_file("{top}/acme/ledger") == "ledger 0"
    expect code == 1
  })
}

test "a check-in keeps each folder's mode, even the client's own" with scenarios {
  with_office(() => {
    main_host().edit_disk(disk => disk.ignores_modes = true)  // as for root
    modes = [0o2770, 0o750, 0o555, 0o2550]
    (top, below) = (each(modes), each(modes))
    set_mode("office/acme", top)
    set_mode("office/acme/2026", below)
    _ = succeed(ann_checks_out)
    write_file("ann/acme/2026/vat", "vat ann")
    result = run_command("checkin ann/acme")
    expect (result.exit_code, result.stderr) == (if below & 0o222 == 0 { 4 } else { 0 }, "")
    expect (mode_of("office/acme"), mode_of("office/acme/2026")) == (top, below)
  })
}

test "a folder in another group is reviewed, and opened to nobody new" with scenarios {
  with_office(() => {
    (in_office, in_review) = each((0o775, 0o755), (0o770, 0o700), (0o705, 0o700))
    set_mode("office/acme/2026", in_office)
    on_disk(top => file_details.set_metadata(top, "office/acme/2026", group: 77))
    _ = succeed(ann_checks_out)
    _ = succeed("revoke acme 1")
    write_file("ann/acme/2026/vat", "vat ann")
    main_host().edit_disk(disk => disk.user = 1000)
    expect run_command("checkin ann/acme").exit_code == 4
    expect mode_of("{reviews()[0]}/safe-to-adopt/2026") == in_review
  })
}

test "one client's books aren't filed under another" with scenarios {
  with_office(() => {
    _ = succeed(ann_checks_out)
    for command in [
      "checkout birch --by Ann --into ann/acme",
      "read-only birch --into ann/acme/2026",
    ] {
      result = run_command(command)
      expect result.exit_code == 1 and result.stderr.contains("a copy can't go inside another")
    }

    _ = succeed("checkout birch --by Bob --into bob")
    move("bob/birch", "ann/acme/birch")
    expect run_command("checkin ann/acme")
      == refused("ann/acme/birch is another checked-out copy. Move it out of this one first")
    expect files_in("office/acme") == first_acme
  })
}

test "no copy is made anywhere in another, whoever has it and however it's named" with scenarios {
  with_office(() => {
    _ = succeed(ann_checks_out)
    write_file("ann/acme/2026/staff/pay", "")
    on_disk(top => {
      file_details.make_symlink_below(top, "shortcut", "ann/acme/2026")
      file_details.set_metadata(top, "ann/acme/.books-ticket.json", user: each(0, 4242))
    })

    before = (files_in("ann"), succeed("status"))
    command = each("checkout birch --by Bob", "read-only birch", "read-only acme")
    place = each("ann/acme", "ann/acme/2026/staff/", "bob/../ann/acme/2026", "shortcut")
    result = run_command("{command} --into {place}")
    expect result.exit_code == 1 and result.stderr.contains("a copy can't go inside another")
    expect (files_in("ann"), succeed("status")) == before

    // Beside a copy is fine.
    _ = succeed("{command} --into ann/acme/..")
  })
}

test "whatever became of its claim, a copy with another in it changes nothing" with scenarios {
  with_office(() => {
    diverge()
    _ = run_command(each("status", "revoke acme 1", "checkin ann/acme"))
    _ = succeed("checkout birch --by Bob --into bob")
    inner = "ann/acme/{each("birch", "2026/old books", ".birch.books-draft")}"
    move("bob/birch", inner)

    before = files_in("office")
    expect run_command("checkin ann/acme")
      == refused("{inner} is another checked-out copy. Move it out of this one first")
    expect files_in("office") == before

    // Each can still be checked in by itself.
    _ = succeed("checkin '{inner}'")
    move(inner, "bob/birch")
    expect run_command("checkin ann/acme").exit_code == 4
  })
}
