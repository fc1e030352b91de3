// These tests run the real main on a simulated machine.
import sim
import tasks
import server/scenarios {
  CommandResult, main_host, read_file, remove_file, run_command, write_file,
}
import ./helpers {
  ann_checks_out, bob_checks_out, diverge, diverged_review, files_in, findings, first_acme,
  interrupt, is_folder, kill_at, merged_acme, mode_of, move, on_disk, race, readers, refused,
  review_files, reviews, set_mode, succeed, with_office,
}

test "a revoked copy is sorted into one review, and changes nothing else" with scenarios {
  with_office(() => {
    diverge()
    _ = succeed("revoke acme 1")
    before = (files_in("office/acme"), files_in("ann"), succeed("status acme"))
    result = run_command("checkin ann/acme")
    expect run_command("checkin ann/acme") == result

    [review] = reviews() else panic("expected one review")
    expect result.exit_code == 4
    expect result.stdout.ends_with("{findings.join("\n")}\nTo review: {review}\n")
    expect review_files(review) == diverged_review
    expect read_file("{review}/REPORT.txt")?.contains("untouched      2026/vat\n") == true
    expect (files_in("office/acme"), files_in("ann"), succeed("status acme")) == before
  })
}

test "a revoked copy leaves a newer claim out, and more work gets a new review" with scenarios {
  with_office(() => {
    diverge()
    _ = succeed("revoke acme 1")
    _ = succeed(bob_checks_out)
    expect run_command("checkin ann/acme").stdout.contains("The client is now out to Bob")
    write_file("ann/acme/ledger", "ledger ann again")
    expect run_command("checkin ann/acme").exit_code == 4
    expect reviews().size == 2
    expect succeed("status").starts_with("acme: out to Bob")
  })
}

test "a copy that has no claim from this office is refused" with scenarios {
  with_office(() => {
    _ = succeed("read-only acme --into bob")
    expect run_command("checkin bob/acme-read-only")
      == refused("bob/acme-read-only isn't a checked-out copy")

    write_file("other/acme/ledger", "another firm's")
    _ = succeed("--office other init")
    _ = succeed("--office other {bob_checks_out}")
    _ = succeed(ann_checks_out)
    expect run_command("checkin bob/acme") == refused("this office didn't issue that copy's claim")
    expect files_in("office/acme") == first_acme
  })
}

test "whatever cuts a review off, it's whole or absent, and a retry makes it" with scenarios {
  with_office(() => {
    diverge()
    _ = succeed("revoke acme 1")
    before = files_in("office/acme")
    first = simulate(() => run_command("checkin ann/acme"))
    expect reviews().all(review => review_files(review) == diverged_review)
    if first.exit_code != 4 { expect run_command("checkin ann/acme").exit_code == 4 }

    main_host().power_loss()
    expect reviews().map(review => review_files(review)) == [diverged_review]
    expect files_in("office/acme") == before
  })
}

test "the current claim replaces the office copy, once" with scenarios {
  with_office(() => {
    _ = succeed(ann_checks_out)
    write_file("ann/acme/ledger", "ledger ann")
    remove_file("ann/acme/notes")
    expect succeed("checkin ann/acme") == """
      acme, claim 1: Ann, checked in
      The office copy now has every change that was safe to adopt.
      safe to adopt  ledger (changed)
      safe to adopt  notes (deleted)
      1 untouched, 2 safe to adopt, 0 conflicting
      Replaced files are kept in office/_replaced/acme/claim-1

      """
    expect files_in("office/acme") == files_in("ann/acme")
    expect succeed("status") == "acme: in the office\nbirch: in the office\n"
    expect succeed("checkin ann/acme")
      == "Claim 1 is already checked in, and this copy has nothing new.\n"

    write_file("ann/acme/2026/vat", "an afterthought")
    expect run_command("checkin ann/acme").exit_code == 4
    expect read_file("office/acme/2026/vat") == "vat 0"
  })
}

test "a check-in keeps both versions of a file that the office changed too" with scenarios {
  with_office(() => {
    main_host().edit_disk(disk => disk.supports_links = each(true, false))
    diverge()
    result = run_command("checkin ann/acme")
    [review] = reviews() else panic("expected one review")
    expect result.exit_code == 4
    kept = "Replaced files are kept in office/_replaced/acme/claim-1"
    expect result.stdout.ends_with("{findings.join("\n")}\n{kept}\nTo review: {review}\n")
    expect files_in("office/acme") == merged_acme
    expect review_files(review) == diverged_review[..2]
  })
}

test "whatever cuts a check-in off, it happened entirely or not at all" with scenarios {
  set_time_limit(120s)
  with_office(() => {
    can_exchange = each(true, false)
    main_host().edit_disk(disk => disk.supports_swaps = can_exchange)
    diverge()
    before = files_in("office/acme")
    first = simulate(() => run_command("checkin ann/acme"))
    if each(true, false) { main_host().power_loss() }

    // People open the office copy directly, before any command has settled it.
    if can_exchange or is_folder("office/acme") {
      expect [before, merged_acme].has(files_in("office/acme"))
    }

    if succeed("status").starts_with("acme: out to Ann") {
      expect first.exit_code != 4
      expect files_in("office/acme") == before and reviews().is_empty()
      expect not is_folder("office/_replaced")
      expect run_command("checkin ann/acme").exit_code == 4
    }

    main_host().power_loss()
    expect succeed("status").starts_with("acme: in the office")
    expect files_in("office/acme") == merged_acme
    expect reviews().map(review => review_files(review)) == [diverged_review[..2]]
    expect files_in("office/_replaced") == ["acme/claim-1/notes: notes 0"]

    // Whoever settled it, the bookkeeper who runs it again hears of the conflict.
    again = run_command("checkin ann/acme")
    expect again.exit_code == 4 and again.stdout.ends_with("To review: {reviews()[0]}\n")
  })
}

test "an edit made in the office during a check-in is never lost" with scenarios {
  set_time_limit(120s)
  with_office(() => {
    _ = succeed(ann_checks_out)
    write_file("ann/acme/ledger", "ledger ann")
    path = each("ledger", "notes", "new")
    (result, _) = interrupt("checkin ann/acme", () => write_file("office/acme/{path}", "late edit"))

    if read_file("office/acme/{path}") != "late edit" {
      expect result.exit_code == 4
      expect reviews().map(review => files_in(review)) == [["{path}: late edit"]]
    }

    // The check-in stops if a file changes as it's read, and then the claim is still out.
    if result.exit_code == 3 { expect succeed("status").starts_with("acme: out to Ann") }
    expect read_file("ann/acme/ledger") == "ledger ann"
  })
}

test "a folder made in the client's place after a crash doesn't cost the old copy" with scenarios {
  with_office(() => {
    main_host().edit_disk(disk => disk.supports_swaps = false)
    _ = succeed(ann_checks_out)
    _ = interrupt("checkin ann/acme", () => {
      if read_file("office/.books/clients/acme/pending/displaced/ledger") is none { return }
      main_host().kill()
      write_file("office/acme/new", "a fresh start")
    })

    kept = reviews().map(review => files_in(review)) + [files_in("office/acme")]
    expect kept.any(files => Set.of(files).has_all(Set.of(first_acme)))
  })
}

test "whatever cuts off the settling of a killed check-in, nothing is lost" with scenarios {
  set_time_limit(120s)
  with_office(() => {
    old_copy = each("tree", "displaced")
    main_host().edit_disk(disk => disk.supports_swaps = old_copy == "tree")
    diverge()

    // The check-in is killed just after its exchange, and the old copy has a late edit.
    kill_at("checkin ann/acme", "office/acme/2027/vat")
    expect read_file("office/.books/clients/acme/1.ended.json") is none
    write_file("office/.books/clients/acme/pending/{old_copy}/late", "late edit")
    on_disk(top => top.sync_tree("office"))

    _ = simulate(() => run_command("status"))
    if each(true, false) { main_host().power_loss() }
    expect succeed("status acme").contains("checked in")
    main_host().power_loss()
    expect files_in("office/acme") == merged_acme
    [conflicts, rescued] =
      reviews().sorted_by(name => name.contains("rescued")) else panic("expected two")
    expect review_files(conflicts) == diverged_review[..2]
    expect files_in(rescued) == ["late: late edit"]
    expect files_in("office/_replaced") == ["acme/claim-1/notes: notes 0"]
    again = run_command("checkin ann/acme")
    expect again.exit_code == 4 and [conflicts, rescued].all(name => again.stdout.contains(name))
  })
}

test "an edit made in the copy during its check-in is adopted, or found next time" with scenarios {
  set_time_limit(120s)
  with_office(() => {
    _ = succeed(ann_checks_out)
    write_file("ann/acme/ledger", "ledger ann")
    path = each("ledger", "new")
    _ = interrupt("checkin ann/acme", () => write_file("ann/acme/{path}", "late edit"))

    again = run_command("checkin ann/acme")
    if read_file("office/acme/{path}") == "late edit" {
      expect again.exit_code == 0 and files_in("office/acme") == files_in("ann/acme")
    } else {
      [review] = reviews() else panic("expected one review")
      expect again.exit_code == 4
      expect review_files(review).any(line => line.ends_with("/{path}: late edit"))
    }
  })
}

test "of a check-in and a revocation at once, only one ends the claim" with scenarios {
  with_office(() => {
    _ = succeed(ann_checks_out)
    write_file("ann/acme/ledger", "ledger ann")
    codes = race("checkin ann/acme", "revoke acme 1")
    if codes == [0, 1] {
      expect files_in("office/acme") == files_in("ann/acme")
    } else {
      expect codes == [4, 0] and succeed("status acme").contains("revoked")
      expect files_in("office/acme") == first_acme
      expect reviews().map(review => review_files(review)) == [["safe-to-adopt/ledger: ledger ann"]]
    }
  })
}

test "a copy that's taken during a check-in is all old or all new" with scenarios {
  with_office(() => {
    diverge()
    before = files_in("office/acme")
    expect race("checkin ann/acme", "read-only acme --into bob") == [4, 0]
    expect [before, merged_acme].has(files_in("bob/acme-read-only"))
  })
}

test "of two duplicates of a copy, one is checked in and the other reviewed" with scenarios {
  with_office(() => {
    _ = succeed(ann_checks_out)
    write_file("bob/acme/.books-ticket.json", read_file("ann/acme/.books-ticket.json") else "")
    write_file("ann/acme/ledger", "ledger ann")
    write_file("bob/acme/ledger", "ledger bob")
    codes = race("checkin ann/acme", "checkin bob/acme")
    expect codes.sorted() == [0, 4]

    (winner, loser) = if codes[0] == 0 { ("ann", "bob") } else { ("bob", "ann") }
    expect files_in("office/acme") == files_in("{winner}/acme")
    var expected: List<Text> = [
      "conflicting/office/ledger: ledger {winner}",
      "conflicting/returned/ledger: ledger {loser}",
    ]

    // Bob's has only the ledger, so after his check-in, Ann's other files look changed back.
    if winner == "bob" {
      expected.extend([
        "conflicting/returned/2026/vat: vat 0",
        "conflicting/returned/notes: notes 0",
      ])
    }

    expect reviews().map(review => review_files(review)) == [expected.sorted()]
  })
}

test "removing the folder of reviews stops nothing" with scenarios {
  with_office(() => {
    has_conflict = each(true, false)
    if has_conflict { diverge() } else { _ = succeed(ann_checks_out) }
    on_disk(top => top.remove_tree("office/_reviews"))
    expect reviews().is_empty()
    expect run_command("checkin ann/acme").exit_code == if has_conflict { 4 } else { 0 }
    expect reviews().map(review => review_files(review))
      == if has_conflict { [diverged_review[..2]] } else { [] }
    _ = succeed(bob_checks_out)
  })
}

test "a ticket that's altered to name another claim is refused" with scenarios {
  with_office(() => {
    diverge()
    _ = succeed("revoke acme 1")
    _ = succeed(bob_checks_out)
    _ = succeed("checkout birch --by Bob --into bob")
    before = files_in("office")
    path = "ann/acme/.books-ticket.json"
    (was, now) = each((`"number":1`, `"number":2`), ("acme", "birch"))
    ticket = read_file(path) else panic("a copy has a ticket")
    remove_file(path)
    write_file(path, ticket.replace(was, now))

    expect run_command("checkin ann/acme") == refused("this office didn't issue that copy's claim")
    expect files_in("office") == before
  })
}

test "a copy that's been moved into the office can't be checked in" with scenarios {
  with_office(() => {
    _ = succeed(ann_checks_out)
    write_file("office/birch/.books-ticket.json", read_file("ann/acme/.books-ticket.json") else "")
    expect run_command("checkin office/birch") == refused("a copy has to be outside the office")
    expect files_in("office/acme") == first_acme
  })
}

test "a conflict in a private subfolder stays private in the review" with scenarios {
  with_office(() => {
    set_mode("office/acme/2026", 0o700)
    _ = succeed(ann_checks_out)
    write_file("ann/acme/2026/vat", "vat ann")
    write_file("office/acme/2026/vat", "vat office")
    expect run_command("checkin ann/acme").exit_code == 4

    [review] = reviews() else panic("expected one review")
    expect mode_of("{review}/conflicting/office/2026") == 0o700
    expect mode_of("{review}/conflicting/returned/2026") == 0o700
  })
}

test "a reviewed file can be read by just those who can read it in the office" with scenarios {
  with_office(() => {
    (conflicting, safe) = ("2026/staff/pay", "2026/staff/rates")
    for path in [conflicting, safe] { write_file("office/acme/{path}", "first") }
    for folder in ["acme", "acme/2026", "acme/2026/staff"] {
      set_mode("office/{folder}", each(0o755, 0o750, 0o700))
    }

    set_mode("office/acme/{conflicting}", each(0o644, 0o640))
    _ = succeed(ann_checks_out)
    for path in [conflicting, safe] { write_file("ann/acme/{path}", "ann") }
    write_file("office/acme/{conflicting}", "office")
    is_revoked = each(true, false)
    if is_revoked { _ = succeed("revoke acme 1") }
    expect run_command("checkin ann/acme").exit_code == 4

    [review] = reviews() else panic("expected one review")
    for side in ["office", "returned"] {
      expect readers(review, "conflicting/{side}/{conflicting}")
        == readers("office/acme", conflicting)
    }

    if is_revoked {
      expect readers(review, "safe-to-adopt/{safe}") == readers("office/acme", safe)
    }
  })
}

test "a repeated check-in names its review until that's removed" with scenarios {
  with_office(() => {
    diverge()
    expect run_command("checkin ann/acme").exit_code == 4
    [review] = reviews() else panic("expected one review")
    done = "Claim 1 is already checked in, and this copy has nothing new.\n"
    expect run_command("checkin ann/acme")
      == CommandResult { exit_code: 4, stdout: "{done}To review: {review}\n" }

    on_disk(top => top.remove_tree("office/_reviews"))
    expect succeed("checkin ann/acme") == done
  })
}

test "an afterthought doesn't offer again what a colleague has since undone" with scenarios {
  with_office(() => {
    _ = succeed(ann_checks_out)
    write_file("ann/acme/ledger", "a mistake")
    _ = succeed("checkin ann/acme")
    _ = succeed(bob_checks_out)
    write_file("bob/acme/ledger", "ledger 0")
    _ = succeed("checkin bob/acme")

    write_file("ann/acme/notes", "an afterthought")
    expect run_command("checkin ann/acme").exit_code == 4
    expect reviews().map(review => review_files(review))
      == [["safe-to-adopt/notes: an afterthought"]]
  })
}

test "a mistake that's put right after its check-in reaches a review" with scenarios {
  with_office(() => {
    _ = succeed(ann_checks_out)
    write_file("ann/acme/ledger", "a mistake")
    _ = succeed("checkin ann/acme")
    write_file("ann/acme/ledger", "ledger 0")
    result = run_command("checkin ann/acme")
    expect result.exit_code == 4
    expect result.stdout.lines()[2..4] == [
      "conflicting    ledger (changed back after its check-in)",
      "2 untouched, 0 safe to adopt, 1 conflicting",
    ]

    expect reviews().map(review => review_files(review))
      == [["conflicting/office/ledger: a mistake", "conflicting/returned/ledger: ledger 0"]]
    expect read_file("office/acme/ledger") == "a mistake"
  })
}

test "a conflict doesn't jam a client that has a very long name" with scenarios {
  with_office(() => {
    client = "会".repeat(79)
    write_file("office/{client}/ledger", "ledger 0")
    _ = succeed("checkout {client} --by Ann --into ann")
    write_file("ann/{client}/ledger", "ledger ann")
    write_file("office/{client}/ledger", "ledger office")
    expect run_command("checkin ann/{client}").exit_code == 4
    expect reviews().map(review => review_files(review)) == [diverged_review[..2]]
    expect run_command("checkin ann/{client}").exit_code == 4
  })
}

test "a read-only copy can't end the claim on a client that was filed in it" with scenarios {
  with_office(() => {
    _ = succeed("checkout birch --by Ann --into ann")
    move("ann/birch", "office/acme/birch")
    _ = succeed("read-only acme --into bob")
    expect run_command("checkin bob/acme-read-only/birch")
      == refused("bob/acme-read-only/birch isn't a checked-out copy")
    expect succeed("status birch").starts_with("birch: out to Ann")
  })
}

test "wherever a ticket is put, no command makes another of it" with scenarios {
  with_office(() => {
    _ = succeed("checkout birch --by Bob --into bob")
    ticket = read_file("bob/birch/.books-ticket.json") else panic("a copy has a ticket")
    place = each("2026/.books-ticket.json", "old/birch/.books-ticket.json")
    side = each("office", "ann")
    if side == "office" { write_file("office/acme/{place}", ticket) }
    _ = succeed(ann_checks_out)
    _ = succeed("read-only acme --into bob")
    if side == "ann" { write_file("ann/acme/{place}", ticket) }
    if each(true, false) { _ = succeed("revoke acme 1") }
    result = run_command("checkin ann/acme")
    if side == "office" {
      expect result.stderr == ""
    } else {
      inner = "ann/acme/{place.cut_last('/').0}"
      expect result == refused("{inner} is another checked-out copy. Move it out of this one first")
    }

    found = ["office", "ann", "bob/acme-read-only"].flat_map(top => files_in(top))
    expect found.count(line => line.contains(ticket)) == 1
  })
}

test "a check-in keeps each folder's mode, even the client's own" with scenarios {
  with_office(() => {
    main_host().edit_disk(disk => disk.ignores_modes = true)  // as for root
    modes = [0o2770, 0o750, 0o555, 0o2550]
    (top, below) = (each(modes), each(modes))
    set_mode("office/acme", top)
    set_mode("office/acme/2026", below)
    _ = succeed(ann_checks_out)
    write_file("ann/acme/2026/vat", "vat ann")
    result = run_command("checkin ann/acme")
    expect (result.exit_code, result.stderr) == (if below & 0o222 == 0 { 4 } else { 0 }, "")
    expect (mode_of("office/acme"), mode_of("office/acme/2026")) == (top, below)
  })
}

test "a folder in another group is reviewed, and opened to nobody new" with scenarios {
  with_office(() => {
    (in_office, in_review) = each((0o775, 0o755), (0o770, 0o700), (0o705, 0o700))
    set_mode("office/acme/2026", in_office)
    on_disk(top => file_details.set_metadata(top, "office/acme/2026", group: 77))
    _ = succeed(ann_checks_out)
    _ = succeed("revoke acme 1")
    write_file("ann/acme/2026/vat", "vat ann")
    main_host().edit_disk(disk => disk.user = 1000)
    expect run_command("checkin ann/acme").exit_code == 4
    expect mode_of("{reviews()[0]}/safe-to-adopt/2026") == in_review
  })
}

test "one client's books aren't filed under another" with scenarios {
  with_office(() => {
    _ = succeed(ann_checks_out)
    for command in [
      "checkout birch --by Ann --into ann/acme",
      "read-only birch --into ann/acme/2026",
    ] {
      result = run_command(command)
      expect result.exit_code == 1 and result.stderr.contains("a copy can't go inside another")
    }

    _ = succeed("checkout birch --by Bob --into bob")
    move("bob/birch", "ann/acme/birch")
    expect run_command("checkin ann/acme")
      == refused("ann/acme/birch is another checked-out copy. Move it out of this one first")
    expect files_in("office/acme") == first_acme
  })
}

test "no copy is made anywhere in another, whoever has it and however it's named" with scenarios {
  with_office(() => {
    _ = succeed(ann_checks_out)
    write_file("ann/acme/2026/staff/pay", "")
    on_disk(top => {
      file_details.make_symlink_below(top, "shortcut", "ann/acme/2026")
      file_details.set_metadata(top, "ann/acme/.books-ticket.json", user: each(0, 4242))
    })

    before = (files_in("ann"), succeed("status"))
    command = each("checkout birch --by Bob", "read-only birch", "read-only acme")
    place = each("ann/acme", "ann/acme/2026/staff/", "bob/../ann/acme/2026", "shortcut")
    result = run_command("{command} --into {place}")
    expect result.exit_code == 1 and result.stderr.contains("a copy can't go inside another")
    expect (files_in("ann"), succeed("status")) == before

    // Beside a copy is fine.
    _ = succeed("{command} --into ann/acme/..")
  })
}

test "whatever became of its claim, a copy with another in it changes nothing" with scenarios {
  with_office(() => {
    diverge()
    _ = run_command(each("status", "revoke acme 1", "checkin ann/acme"))
    _ = succeed("checkout birch --by Bob --into bob")
    inner = "ann/acme/{each("birch", "2026/old books", ".birch.books-draft")}"
    move("bob/birch", inner)

    before = files_in("office")
    expect run_command("checkin ann/acme")
      == refused("{inner} is another checked-out copy. Move it out of this one first")
    expect files_in("office") == before

    // Each can still be checked in by itself.
    _ = succeed("checkin '{inner}'")
    move(inner, "bob/birch")
    expect run_command("checkin ann/acme").exit_code == 4
  })
}
