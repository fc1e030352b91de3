// These tests run the real main, and look at the reviews that a check-in makes.
import server/scenarios { CommandResult, main_host, read_file, run_command, write_file }
import ./helpers {
  ann_checks_out, bob_checks_out, diverge, diverged_review, files_in, findings, on_disk,
  review_files, reviews, succeed, with_office,
}

test "a revoked copy is sorted into one review, and changes nothing else" with scenarios {
  with_office(() => {
    diverge()
    _ = succeed("revoke acme 1")
    before = (files_in("office/acme"), files_in("ann"), succeed("status acme"))
    result = run_command("checkin ann/acme")
    expect run_command("checkin ann/acme") == result

    [review] = reviews() else panic("expected one review")
    expect result.exit_code == 4
    expect result.stdout.ends_with("{findings.join("\n")}\nTo review: {review}\n")
    expect review_files(review) == diverged_review
    expect read_file("{review}/REPORT.txt")?.contains("untouched      2026/vat\n") == true
    expect (files_in("office/acme"), files_in("ann"), succeed("status acme")) == before
  })
}

test "a revoked copy leaves a newer claim out, and more work gets a new review" with scenarios {
  with_office(() => {
    diverge()
    _ = succeed("revoke acme 1")
    _ = succeed(bob_checks_out)
    expect run_command("checkin ann/acme").stdout.contains("The client is now out to Bob")
    write_file("ann/acme/ledger", "ledger ann again")
    expect run_command("checkin ann/acme").exit_code == 4
    expect reviews().size == 2
    expect succeed("status").starts_with("acme: out to Bob")
  })
}

test "whatever cuts a review off, it's whole or absent, and a retry makes it" with scenarios {
  with_office(() => {
    diverge()
    _ = succeed("revoke acme 1")
    before = files_in("office/acme")
    first = simulate(() => run_command("checkin ann/acme"))
    expect reviews().all(review => review_files(review) == diverged_review)
    if first.exit_code != 4 { expect run_command("checkin ann/acme").exit_code == 4 }

    main_host().power_loss()
    expect reviews().map(review => review_files(review)) == [diverged_review]
    expect files_in("office/acme") == before
  })
}

test "a repeated check-in names its review until that's removed" with scenarios {
  with_office(() => {
    diverge()
    expect run_command("checkin ann/acme").exit_code == 4
    [review] = reviews() else panic("expected one review")
    done = "Claim 1 is already checked in, and this copy has nothing new.\n"
    expect run_command("checkin ann/acme")
      == CommandResult { exit_code: 4, stdout: "{done}To review: {review}\n" }

    on_disk(top => top.remove_tree("office/_reviews"))
    expect succeed("checkin ann/acme") == done
  })
}

test "removing the folder of reviews stops nothing" with scenarios {
  with_office(() => {
    has_conflict = each(true, false)
    if has_conflict { diverge() } else { _ = succeed(ann_checks_out) }
    on_disk(top => top.remove_tree("office/_reviews"))
    expect reviews().is_empty()
    expect run_command("checkin ann/acme").exit_code == if has_conflict { 4 } else { 0 }
    expect reviews().map(review => review_files(review))
      == if has_conflict { [diverged_review[..2]] } else { [] }
    _ = succeed(bob_checks_out)
  })
}

test "a conflict doesn't jam a client that has a very long name" with scenarios {
  with_office(() => {
    client = "会".repeat(79)
    write_file("office/{client}/ledger", "ledger 0")
    _ = succeed("checkout {client} --by Ann --into ann")
    write_file("ann/{client}/ledger", "ledger ann")
    write_file("office/{client}/ledger", "ledger office")
    expect run_command("checkin ann/{client}").exit_code == 4
    expect reviews().map(review => review_files(review)) == [diverged_review[..2]]
    expect run_command("checkin ann/{client}").exit_code == 4
  })
}
