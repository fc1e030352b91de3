// These tests run the real main on tickets that are foreign, altered or misplaced, and on copies
// that are inside others.
import file_details
import server/scenarios { read_file, remove_file, run_command, write_file }
import ./helpers {
  ann_checks_out, bob_checks_out, diverge, files_in, first_acme, move, on_disk, refused, succeed,
  with_office,
}

test "a copy that has no claim from this office is refused" with scenarios {
  with_office(() => {
    _ = succeed("read-only acme --into bob")
    expect run_command("checkin bob/acme-read-only")
      == refused("bob/acme-read-only isn't a checked-out copy")

    write_file("other/acme/ledger", "another firm's")
    _ = succeed("--office other init")
    _ = succeed("--office other {bob_checks_out}")
    _ = succeed(ann_checks_out)
    expect run_command("checkin bob/acme") == refused("this office didn't issue that copy's claim")
    expect files_in("office/acme") == first_acme
  })
}

test "a ticket that's altered to name another claim is refused" with scenarios {
  with_office(() => {
    diverge()
    _ = succeed("revoke acme 1")
    _ = succeed(bob_checks_out)
    _ = succeed("checkout birch --by Bob --into bob")
    before = files_in("office")
    path = "ann/acme/.books-ticket.json"
    (was, now) = each((`"number":1`, `"number":2`), ("acme", "birch"))
    ticket = read_file(path) else panic("a copy has a ticket")
    remove_file(path)
    write_file(path, ticket.replace(was, now))

    expect run_command("checkin ann/acme") == refused("this office didn't issue that copy's claim")
    expect files_in("office") == before
  })
}

test "a copy that's been moved into the office can't be checked in" with scenarios {
  with_office(() => {
    _ = succeed(ann_checks_out)
    write_file("office/birch/.books-ticket.json", read_file("ann/acme/.books-ticket.json") else "")
    expect run_command("checkin office/birch") == refused("a copy has to be outside the office")
    expect files_in("office/acme") == first_acme
  })
}

test "a read-only copy can't end the claim on a client that was filed in it" with scenarios {
  with_office(() => {
    _ = succeed("checkout birch --by Ann --into ann")
    move("ann/birch", "office/acme/birch")
    _ = succeed("read-only acme --into bob")
    expect run_command("checkin bob/acme-read-only/birch")
      == refused("bob/acme-read-only/birch isn't a checked-out copy")
    expect succeed("status birch").starts_with("birch: out to Ann")
  })
}

test "wherever a ticket is put, no command makes another of it" with scenarios {
  with_office(() => {
    _ = succeed("checkout birch --by Bob --into bob")
    ticket = read_file("bob/birch/.books-ticket.json") else panic("a copy has a ticket")
    place = each("2026/.books-ticket.json", "old/birch/.books-ticket.json")
    side = each("office", "ann")
    if side == "office" { write_file("office/acme/{place}", ticket) }
    _ = succeed(ann_checks_out)
    _ = succeed("read-only acme --into bob")
    if side == "ann" { write_file("ann/acme/{place}", ticket) }
    if each(true, false) { _ = succeed("revoke acme 1") }
    result = run_command("checkin ann/acme")
    if side == "office" {
      expect result.stderr == ""
    } else {
      inner = "ann/acme/{place.cut_last('/').0}"
      expect result == refused("{inner} is another checked-out copy. Move it out of this one first")
    }

    found = ["office", "ann", "bob/acme-read-only"].flat_map(top => files_in(top))
    expect found.count(line => line.contains(ticket)) == 1
  })
}

test "one client's books aren't filed under another" with scenarios {
  with_office(() => {
    _ = succeed(ann_checks_out)
    for command in [
      "checkout birch --by Ann --into ann/acme",
      "read-only birch --into ann/acme/2026",
    ] {
      result = run_command(command)
      expect result.exit_code == 1 and result.stderr.contains("a copy can't go inside another")
    }

    _ = succeed("checkout birch --by Bob --into bob")
    move("bob/birch", "ann/acme/birch")
    expect run_command("checkin ann/acme")
      == refused("ann/acme/birch is another checked-out copy. Move it out of this one first")
    expect files_in("office/acme") == first_acme
  })
}

test "no copy is made anywhere in another, whoever has it and however it's named" with scenarios {
  with_office(() => {
    _ = succeed(ann_checks_out)
    write_file("ann/acme/2026/staff/pay", "")
    on_disk(top => {
      file_details.make_symlink_below(top, "shortcut", "ann/acme/2026")
      file_details.set_metadata(top, "ann/acme/.books-ticket.json", user: each(0, 4242))
    })

    before = (files_in("ann"), succeed("status"))
    command = each("checkout birch --by Bob", "read-only birch", "read-only acme")
    place = each("ann/acme", "ann/acme/2026/staff/", "bob/../ann/acme/2026", "shortcut")
    result = run_command("{command} --into {place}")
    expect result.exit_code == 1 and result.stderr.contains("a copy can't go inside another")
    expect (files_in("ann"), succeed("status")) == before

    // Beside a copy is fine.
    _ = succeed("{command} --into ann/acme/..")
  })
}

test "whatever became of its claim, a copy with another in it changes nothing" with scenarios {
  with_office(() => {
    diverge()
    _ = run_command(each("status", "revoke acme 1", "checkin ann/acme"))
    _ = succeed("checkout birch --by Bob --into bob")
    inner = "ann/acme/{each("birch", "2026/old books", ".birch.books-draft")}"
    move("bob/birch", inner)

    before = files_in("office")
    expect run_command("checkin ann/acme")
      == refused("{inner} is another checked-out copy. Move it out of this one first")
    expect files_in("office") == before

    // Each can still be checked in by itself.
    _ = succeed("checkin '{inner}'")
    move(inner, "bob/birch")
    expect run_command("checkin ann/acme").exit_code == 4
  })
}
