// These tests run the real main, and check the current claim's copy in.
import server/scenarios { main_host, read_file, remove_file, run_command, write_file }
import ./helpers {
  ann_checks_out, diverge, diverged_review, files_in, findings, merged_acme, mode_of, review_files,
  reviews, set_mode, succeed, with_office,
}

test "the current claim replaces the office copy, once" with scenarios {
  with_office(() => {
    _ = succeed(ann_checks_out)
    write_file("ann/acme/ledger", "ledger ann")
    remove_file("ann/acme/notes")
    expect succeed("checkin ann/acme") == """
      acme, claim 1: Ann, checked in
      The office copy now has every change that was safe to adopt.
      safe to adopt  ledger (changed)
      safe to adopt  notes (deleted)
      1 untouched, 2 safe to adopt, 0 conflicting
      Replaced files are kept in office/_replaced/acme/claim-1

      """
    expect files_in("office/acme") == files_in("ann/acme")
    expect succeed("status") == "acme: in the office\nbirch: in the office\n"
    expect succeed("checkin ann/acme")
      == "Claim 1 is already checked in, and this copy has nothing new.\n"

    write_file("ann/acme/2026/vat", "an afterthought")
    expect run_command("checkin ann/acme").exit_code == 4
    expect read_file("office/acme/2026/vat") == "vat 0"
  })
}

test "a check-in keeps both versions of a file that the office changed too" with scenarios {
  with_office(() => {
    main_host().edit_disk(disk => disk.supports_links = each(true, false))
    diverge()
    result = run_command("checkin ann/acme")
    [review] = reviews() else panic("expected one review")
    expect result.exit_code == 4
    kept = "Replaced files are kept in office/_replaced/acme/claim-1"
    expect result.stdout.ends_with("{findings.join("\n")}\n{kept}\nTo review: {review}\n")
    expect files_in("office/acme") == merged_acme
    expect review_files(review) == diverged_review[..2]
  })
}

test "a check-in keeps each folder's mode, even the client's own" with scenarios {
  with_office(() => {
    main_host().edit_disk(disk => disk.ignores_modes = true)  // as for root
    modes = [0o2770, 0o750, 0o555, 0o2550]
    (top, below) = (each(modes), each(modes))
    set_mode("office/acme", top)
    set_mode("office/acme/2026", below)
    _ = succeed(ann_checks_out)
    write_file("ann/acme/2026/vat", "vat ann")
    result = run_command("checkin ann/acme")
    expect (result.exit_code, result.stderr) == (if below & 0o222 == 0 { 4 } else { 0 }, "")
    expect (mode_of("office/acme"), mode_of("office/acme/2026")) == (top, below)
  })
}
