// These tests run the real main, and cut a check-in off or have others act during it.
import server/scenarios { main_host, read_file, run_command, write_file }
import ./helpers {
  ann_checks_out, diverge, diverged_review, files_in, first_acme, interrupt, is_folder, kill_at,
  merged_acme, on_disk, race, review_files, reviews, succeed, with_office,
}

test "whatever cuts a check-in off, it happened entirely or not at all" with scenarios {
  set_time_limit(120s)
  with_office(() => {
    can_exchange = each(true, false)
    main_host().edit_disk(disk => disk.supports_swaps = can_exchange)
    diverge()
    before = files_in("office/acme")
    first = simulate(() => run_command("checkin ann/acme"))
    if each(true, false) { main_host().power_loss() }

    // People open the office copy directly, before any command has settled it.
    if can_exchange or is_folder("office/acme") {
      expect [before, merged_acme].has(files_in("office/acme"))
    }

    if succeed("status").starts_with("acme: out to Ann") {
      expect first.exit_code != 4
      expect files_in("office/acme") == before and reviews().is_empty()
      expect not is_folder("office/_replaced")
      expect run_command("checkin ann/acme").exit_code == 4
    }

    main_host().power_loss()
    expect succeed("status").starts_with("acme: in the office")
    expect files_in("office/acme") == merged_acme
    expect reviews().map(review => review_files(review)) == [diverged_review[..2]]
    expect files_in("office/_replaced") == ["acme/claim-1/notes: notes 0"]

    // Whoever settled it, the bookkeeper who runs it again hears of the conflict.
    again = run_command("checkin ann/acme")
    expect again.exit_code == 4 and again.stdout.ends_with("To review: {reviews()[0]}\n")
  })
}

test "whatever cuts off the settling of a killed check-in, nothing is lost" with scenarios {
  set_time_limit(120s)
  with_office(() => {
    outgoing = each("tree", "displaced")
    main_host().edit_disk(disk => disk.supports_swaps = outgoing == "tree")
    diverge()

    // The check-in is killed just after its exchange, and the outgoing office copy has a late edit.
    kill_at("checkin ann/acme", "office/acme/2027/vat")
    expect read_file("office/.books/clients/acme/1.ended.json") is none
    write_file("office/.books/clients/acme/pending/{outgoing}/late", "late edit")
    on_disk(top => top.sync_tree("office"))

    _ = simulate(() => run_command("status"))
    if each(true, false) { main_host().power_loss() }
    expect succeed("status acme").contains("checked in")
    main_host().power_loss()
    expect files_in("office/acme") == merged_acme
    [conflicts, rescued] =
      reviews().sorted_by(name => name.contains("rescued")) else panic("expected two")
    expect review_files(conflicts) == diverged_review[..2]
    expect files_in(rescued) == ["late: late edit"]
    expect files_in("office/_replaced") == ["acme/claim-1/notes: notes 0"]
    again = run_command("checkin ann/acme")
    expect again.exit_code == 4 and [conflicts, rescued].all(name => again.stdout.contains(name))
  })
}

test "a folder made in the client's place after a crash doesn't cost the old copy" with scenarios {
  with_office(() => {
    main_host().edit_disk(disk => disk.supports_swaps = false)
    _ = succeed(ann_checks_out)
    _ = interrupt("checkin ann/acme", () => {
      if read_file("office/.books/clients/acme/pending/displaced/ledger") is none { return }
      main_host().kill()
      write_file("office/acme/new", "a fresh start")
    })

    kept = reviews().map(review => files_in(review)) + [files_in("office/acme")]
    expect kept.any(files => Set.of(files).has_all(Set.of(first_acme)))
  })
}

test "an edit made in the office during a check-in is never lost" with scenarios {
  set_time_limit(120s)
  with_office(() => {
    _ = succeed(ann_checks_out)
    write_file("ann/acme/ledger", "ledger ann")
    path = each("ledger", "notes", "new")
    (result, _) = interrupt("checkin ann/acme", () => write_file("office/acme/{path}", "late edit"))

    if read_file("office/acme/{path}") != "late edit" {
      expect result.exit_code == 4
      expect reviews().map(review => files_in(review)) == [["{path}: late edit"]]
    }

    // The check-in stops if a file changes as it's read, and then the claim is still out.
    if result.exit_code == 3 { expect succeed("status").starts_with("acme: out to Ann") }
    expect read_file("ann/acme/ledger") == "ledger ann"
  })
}

test "an edit made in the copy during its check-in is adopted, or found next time" with scenarios {
  set_time_limit(120s)
  with_office(() => {
    _ = succeed(ann_checks_out)
    write_file("ann/acme/ledger", "ledger ann")
    path = each("ledger", "new")
    _ = interrupt("checkin ann/acme", () => write_file("ann/acme/{path}", "late edit"))

    again = run_command("checkin ann/acme")
    if read_file("office/acme/{path}") == "late edit" {
      expect again.exit_code == 0 and files_in("office/acme") == files_in("ann/acme")
    } else {
      [review] = reviews() else panic("expected one review")
      expect again.exit_code == 4
      expect review_files(review).any(line => line.ends_with("/{path}: late edit"))
    }
  })
}

test "of a check-in and a revocation at once, only one ends the claim" with scenarios {
  with_office(() => {
    _ = succeed(ann_checks_out)
    write_file("ann/acme/ledger", "ledger ann")
    codes = race("checkin ann/acme", "revoke acme 1")
    if codes == [0, 1] {
      expect files_in("office/acme") == files_in("ann/acme")
    } else {
      expect codes == [4, 0] and succeed("status acme").contains("revoked")
      expect files_in("office/acme") == first_acme
      expect reviews().map(review => review_files(review)) == [["safe-to-adopt/ledger: ledger ann"]]
    }
  })
}

test "a copy that's taken during a check-in is all old or all new" with scenarios {
  with_office(() => {
    diverge()
    before = files_in("office/acme")
    expect race("checkin ann/acme", "read-only acme --into bob") == [4, 0]
    expect [before, merged_acme].has(files_in("bob/acme-read-only"))
  })
}

test "of two duplicates of a copy, one is checked in and the other reviewed" with scenarios {
  with_office(() => {
    _ = succeed(ann_checks_out)
    write_file("bob/acme/.books-ticket.json", read_file("ann/acme/.books-ticket.json") else "")
    write_file("ann/acme/ledger", "ledger ann")
    write_file("bob/acme/ledger", "ledger bob")
    codes = race("checkin ann/acme", "checkin bob/acme")
    expect codes.sorted() == [0, 4]

    (winner, loser) = if codes[0] == 0 { ("ann", "bob") } else { ("bob", "ann") }
    expect files_in("office/acme") == files_in("{winner}/acme")
    var expected: List<Text> = [
      "conflicting/office/ledger: ledger {winner}",
      "conflicting/returned/ledger: ledger {loser}",
    ]

    // Bob's has only the ledger, so after his check-in, Ann's other files look changed back.
    if winner == "bob" {
      expected.extend([
        "conflicting/returned/2026/vat: vat 0",
        "conflicting/returned/notes: notes 0",
      ])
    }

    expect reviews().map(review => review_files(review)) == [expected.sorted()]
  })
}
