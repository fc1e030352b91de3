// These tests run the real main on a disk whose locks don't work.
import server/scenarios { main_host, run_command }
import ./helpers {
  ann_checks_out, bob_checks_out, diverge, files_in, interrupt, race, refused, succeed, with_office,
  without_locks,
}

// Takes the exit codes of Ann's checkout and Bob's.
fn expect_one_winner(codes: [Int]) {
  expect codes.sorted() == [0, 1]
  (winner, loser) = if codes[0] == 0 { ("ann", "bob") } else { ("bob", "ann") }
  expect succeed("status acme").lower_ascii().starts_with("acme: out to {winner}")
  expect files_in(loser) == ["diary: "]
  expect succeed("checkin {winner}/acme").ends_with("3 untouched, 0 safe to adopt, 0 conflicting\n")
}

test "without locks, a checkout that's overtaken is refused, and keeps no copy" with scenarios {
  without_locks(() => {
    (ann, bob) = interrupt(ann_checks_out, () => run_command(bob_checks_out))
    expect_one_winner([ann.exit_code, bob.exit_code])
    if bob.exit_code == 0 {
      expect ann.stderr.starts_with("books: that client is out to Bob")
    }
  })
}

test "without locks, exactly one of two checkouts at once wins" with scenarios {
  without_locks(() => expect_one_winner(race(ann_checks_out, bob_checks_out)))
}

test "without locks, a claim's ending is never overwritten" with scenarios {
  set_time_limit(120s)
  without_locks(() => {
    _ = succeed(ann_checks_out)
    (rival, its_ending, if_late) =
      each(("revoke acme 1 --reason fast", "UTC: fast", 1), ("checkin ann/acme", "checked in", 4))

    (slow, fast) = interrupt("revoke acme 1 --reason slow", () => run_command(rival))
    history = succeed("status acme")
    if slow.exit_code == 0 {
      expect fast.exit_code == if_late and history.ends_with("UTC: slow\n")
    } else {
      expect slow == refused("claim 1 isn't out")
      expect fast.exit_code == 0 and history.contains(its_ending)
    }
  })
}

test "a disk that says it has no locks stops a check-in before it changes anything" with scenarios {
  with_office(() => {
    diverge()
    before = (files_in("office/acme"), succeed("status"))
    main_host().edit_disk(disk => disk.has_flock = false)
    expect run_command("checkin ann/acme").exit_code == 3
    expect (files_in("office/acme"), succeed("status")) == before
  })
}
