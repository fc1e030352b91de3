// These tests run the real main, and take copies out or revoke their claims.
import tasks
import server/scenarios { main_host, read_file, run_command, write_file }
import ./helpers {
  ann_checks_out, bob_checks_out, diverge, files_in, first_acme, interrupt, refused, succeed,
  with_office,
}

test "a checkout copies the client, and keeps everyone else out" with scenarios {
  with_office(() => {
    expect succeed(ann_checks_out).starts_with("acme is out to Ann since 20")
    expect files_in("ann/acme") == first_acme
    for command in [bob_checks_out, ann_checks_out] {
      second = run_command(command)
      expect second.exit_code == 1 and second.stderr.starts_with("books: that client is out to Ann")
    }

    expect files_in("bob") == ["diary: "]
    expect succeed("checkout birch --by Bob --into bob").ends_with("(claim 1).\n")
  })
}

test "a checkout that can't make its copy makes no claim" with scenarios {
  with_office(() => {
    write_file("ann/acme/ledger", "old work")
    expect run_command(ann_checks_out)
      == refused("ann/acme already exists. Move it out of the way first")
    expect read_file("ann/acme/ledger") == "old work"
    expect run_command("checkout acme --by Ann --into office/birch")
      == refused("a copy has to be outside the office")
    expect run_command("checkout acme --by ' ' --into bob").exit_code == 2
    expect succeed("status acme") == "acme: in the office\n"
  })
}

test "a copy that's made above the office leaves the office alone" with scenarios {
  with_office(() => {
    (command, name) = each(("checkout acme --by Ann", "acme"), ("read-only acme", "acme-read-only"))
    top = "ann/{each(name, ".{name}.books-draft")}{each("", "/office")}"
    write_file("{top}/acme/ledger", "ledger 0")
    _ = succeed("--office {top} init")
    code = run_command("--office {top} {command} --into ann").exit_code
    expect read_file("{top}/acme/ledger") == "ledger 0"
    expect code == 1
  })
}

test "of three checkouts at once, exactly one wins" with scenarios {
  with_office(() => {
    commands = [ann_checks_out, bob_checks_out, ann_checks_out]
    codes = simulate(only: [], () => tasks.map_index(3, at => run_command(commands[at]).exit_code))
    expect codes.sorted() == [0, 1, 1]

    (winner, loser) = if codes[1] == 0 { ("bob", "ann") } else { ("ann", "bob") }
    expect files_in("{winner}/acme") == first_acme
    expect files_in(loser) == ["diary: "]
    expect succeed("status acme").lower_ascii().starts_with("acme: out to {winner}")
  })
}

test "whatever cuts a checkout off, the same command finishes it under one claim" with scenarios {
  with_office(() => {
    first = simulate(() => run_command(ann_checks_out))
    if read_file("ann/acme/ledger") is none {
      expect first.exit_code != 0
      _ = succeed(ann_checks_out)
    }

    main_host().power_loss()
    if read_file("ann/acme/ledger") is none {
      // The run was cut off before it could sync the copy's name.
      expect first.exit_code != 0
      _ = succeed(ann_checks_out)
    }

    expect files_in("ann/acme") == first_acme
    expect succeed("status").lines()[0].ends_with("(claim 1)")
  })
}

test "an edit made in the office during a checkout isn't undone by the check-in" with scenarios {
  set_time_limit(120s)
  with_office(() => {
    path = each("ledger", "new")
    (first, _) = interrupt(ann_checks_out, () => write_file("office/acme/{path}", "late edit"))
    if first.exit_code != 0 { _ = succeed(ann_checks_out) }
    expect succeed("checkin ann/acme").ends_with(" 0 safe to adopt, 0 conflicting\n")
    expect read_file("office/acme/{path}") == "late edit"
  })
}

test "a colleague can take a read-only copy, whether or not the client is out" with scenarios {
  with_office(() => {
    if each(true, false) {
      _ = succeed(ann_checks_out)
      write_file("ann/acme/ledger", "ledger ann")
    }

    before = succeed("status acme")
    expect succeed("read-only acme --into bob") == "A read-only copy is in bob/acme-read-only.\n"
    expect files_in("bob/acme-read-only") == first_acme
    expect succeed("status acme") == before
  })
}

test "a revoked claim frees the client, and stays in its history" with scenarios {
  with_office(() => {
    expect run_command("revoke acme 1") == refused("claim 1 isn't out")
    _ = succeed(ann_checks_out)
    expect succeed("revoke acme 1 --reason 'away until May'")
      == "Claim 1 is revoked, and acme can be checked out again.\n"
    expect succeed(bob_checks_out).ends_with("(claim 2).\n")
    expect run_command("revoke acme 1") == refused("claim 1 isn't out")

    [now, first, second] = succeed("status acme").lines() else panic("expected three lines")
    expect now.starts_with("acme: out to Bob")
    expect first.starts_with("  claim 1: Ann") and first.ends_with(": away until May")
    expect second.starts_with("  claim 2: Bob") and second.ends_with("still out")
  })
}

test "only the accountant can revoke" with scenarios {
  with_office(() => {
    _ = succeed(ann_checks_out)
    write_file("office/.books/office.json", `{"accountant_user_id":4242}`)
    expect run_command("revoke acme 1") == refused("only the accountant can revoke a claim")
    expect succeed("status").starts_with("acme: out to Ann")
  })
}

test "whatever cuts a revocation off, one that was relied on lasts" with scenarios {
  with_office(() => {
    diverge()
    before = files_in("office/acme")
    first = simulate(() => run_command("revoke acme 1"))
    if first.exit_code != 0 { expect run_command("revoke acme 1").exit_code is 0 | 1 }

    main_host().power_loss()
    expect succeed("status acme").contains("revoked")
    expect run_command("checkin ann/acme").exit_code == 4
    expect files_in("office/acme") == before
  })
}
