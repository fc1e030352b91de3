// These tests run the real main on clients that have a closed folder.
import server/scenarios { main_host, read_file, run_command, write_file }
import ./main {
  ann_checks_out, files_in, interrupt, mode_of, review_files, reviews, set_mode, succeed,
  with_office,
}

test "a check-in doesn't change a closed year, even for root" with scenarios {
  with_office(() => {
    main_host().edit_disk(disk => disk.ignores_modes = each(true, false))
    write_file("office/acme/2025/final.csv", "final")
    set_mode("office/acme/2025", 0o555)
    _ = succeed(ann_checks_out)
    write_file("ann/acme/2025/final.csv", "edited")
    write_file("ann/acme/ledger", "ledger ann")
    result = run_command("checkin ann/acme")
    expect read_file("office/acme/2025/final.csv") == "final"
    expect result.exit_code == 4
    expect result.stdout.lines()[2..5] == [
      "conflicting    2025/final.csv (in a closed folder)",
      "safe to adopt  ledger (changed)",
      "2 untouched, 1 safe to adopt, 1 conflicting",
    ]

    expect reviews().map(review => review_files(review)) == [
      ["conflicting/office/2025/final.csv: final", "conflicting/returned/2025/final.csv: edited"],
    ]

    expect files_in("office/_replaced") == ["acme/claim-1/ledger: ledger 0"]
  })
}

test "only a subfolder that nobody may write to is closed" with scenarios {
  with_office(() => {
    main_host().edit_disk(disk => disk.ignores_modes = true)
    (path, mode, is_closed) = each(
      ("acme/2026", 0o500, true),
      ("acme/2026", 0o2550, true),
      ("acme/2026", 0o755, false),
      ("acme/2026", 0o575, false),
      ("acme/2026", 0o557, false),
      ("acme/2026/vat", 0o444, false),
      ("acme", 0o555, false),
    )

    set_mode("office/{path}", mode)
    _ = succeed(ann_checks_out)
    write_file("ann/acme/2026/vat", "vat ann")
    expect run_command("checkin ann/acme").exit_code == if is_closed { 4 } else { 0 }
    expect read_file("office/acme/2026/vat") == if is_closed { "vat 0" } else { "vat ann" }
  })
}

test "a copy that was archived in a closed folder keeps its ticket" with scenarios {
  with_office(() => {
    main_host().edit_disk(disk => disk.supports_links = each(true, false))
    write_file("office/acme/2026/{each("", "old/")}.books-ticket.json", "a ticket")
    set_mode("office/acme/2026", 0o555)
    before = files_in("office/acme")
    _ = succeed(ann_checks_out)
    _ = succeed("checkin ann/acme")
    expect files_in("office/acme") == before
  })
}

test "a folder that's closed during a check-in isn't left closed with a change in it"
    with scenarios {
  set_time_limit(120s)
  with_office(() => {
    _ = succeed(ann_checks_out)
    write_file("ann/acme/2026/vat", "vat ann")
    (_, as_closed) = interrupt("checkin ann/acme", () => {
      set_mode("office/acme/2026", 0o555)
      read_file("office/acme/2026/vat")
    })

    // A change of permissions in the last moments before the exchange is undone.
    if mode_of("office/acme/2026") == 0o555 {
      expect read_file("office/acme/2026/vat") == as_closed
    }
  })
}
