// These tests run the real main on clients that have a closed folder.
import file_details
import system
import unix { FileControl, FileInfo }
import server/scenarios { main_host, read_file, run_command, write_file }
import ./helpers {
  ann_checks_out, files_in, interrupt, mode_of, on_disk, race, refused, review_files, reviews,
  revoked_review, set_mode, succeed, with_office, with_office_running,
}
import ./main

test "a check-in doesn't change a closed year, even for root" with scenarios {
  with_office(() => {
    main_host().edit_disk(disk => disk.ignores_modes = each(true, false))
    write_file("office/acme/2025/final.csv", "final")
    set_mode("office/acme/2025", 0o555)
    _ = succeed(ann_checks_out)
    write_file("ann/acme/2025/final.csv", "edited")
    write_file("ann/acme/ledger", "ledger ann")
    result = run_command("checkin ann/acme")
    expect read_file("office/acme/2025/final.csv") == "final"
    expect result.exit_code == 4
    expect result.stdout.lines()[2..5] == [
      "conflicting    2025/final.csv (in a closed folder)",
      "safe to adopt  ledger (changed)",
      "2 untouched, 1 safe to adopt, 1 conflicting",
    ]

    expect reviews().map(review => review_files(review)) == [
      ["conflicting/office/2025/final.csv: final", "conflicting/returned/2025/final.csv: edited"],
    ]

    expect files_in("office/_replaced") == ["acme/claim-1/ledger: ledger 0"]
  })
}

test "only a subfolder that nobody may write to is closed" with scenarios {
  with_office(() => {
    main_host().edit_disk(disk => disk.ignores_modes = true)
    (path, mode, is_closed) = each(
      ("acme/2026", 0o500, true),
      ("acme/2026", 0o2550, true),
      ("acme/2026", 0o755, false),
      ("acme/2026", 0o575, false),
      ("acme/2026", 0o557, false),
      ("acme/2026/vat", 0o444, false),
      ("acme", 0o555, false),
    )

    set_mode("office/{path}", mode)
    _ = succeed(ann_checks_out)
    write_file("ann/acme/2026/vat", "vat ann")
    expect run_command("checkin ann/acme").exit_code == if is_closed { 4 } else { 0 }
    expect read_file("office/acme/2026/vat") == if is_closed { "vat 0" } else { "vat ann" }
  })
}

test "a copy that was archived in a closed folder keeps its ticket" with scenarios {
  with_office(() => {
    main_host().edit_disk(disk => disk.supports_links = each(true, false))
    write_file("office/acme/2026/{each("", "old/")}.books-ticket.json", "a ticket")
    set_mode("office/acme/2026", 0o555)
    before = files_in("office/acme")
    _ = succeed(ann_checks_out)
    _ = succeed("checkin ann/acme")
    expect files_in("office/acme") == before
  })
}

test "a folder that's closed during a check-in isn't left closed with a change in it"
    with scenarios {
  set_time_limit(120s)
  with_office(() => {
    _ = succeed(ann_checks_out)
    write_file("ann/acme/2026/vat", "vat ann")
    (_, as_closed) = interrupt("checkin ann/acme", () => {
      set_mode("office/acme/2026", 0o555)
      read_file("office/acme/2026/vat")
    })

    // A change of permissions in the last moments before the exchange is undone.
    if mode_of("office/acme/2026") == 0o555 {
      expect read_file("office/acme/2026/vat") == as_closed
    }
  })
}

test "only the accountant can close or reopen, and only a subfolder" with scenarios {
  with_office(() => {
    command = each("close", "reopen")
    for path in ["2019", "ledger", "ledger/below", "", ".", "../birch", "/2026"] {
      expect run_command("{command} acme '{path}'") == refused("acme has no subfolder named {path}")
    }

    expect run_command("{command} cedar 2026") == refused("there's no client named cedar")
    write_file("office/.books/office.json", `{"accountant_user_id":4242}`)
    expect run_command("{command} acme 2026")
      == refused("only the accountant can close or reopen a folder")
  })
}

test "the accountant's own folder gets its mode at once, and is opened to nobody new"
    with scenarios {
  with_office(() => {
    set_mode("office/acme", 0o770)
    (open, closed) = each((0o770, 0o550), (0o700, 0o500), (0o2775, 0o2555))
    set_mode("office/acme/2026", open)
    expect succeed("close acme 2026/") == "acme/2026 is closed.\n"
    expect mode_of("office/acme/2026") == closed
    expect succeed("reopen acme 2026") == "acme/2026 is open.\n"
    expect mode_of("office/acme/2026") == open
  })
}

// Refuses to change the mode of what a colleague owns, which the fake disk allows.
data OwnersOnly {}

OwnersOnly is FileControl {
  fn chmod_in(self, at: system.OpenFile, name: [u8], mode: Int) -> FileControl.chmod_in {
    is_colleagues =
      FileInfo.stat(:below(at.id(), name), false) is :ok(found) and found.user == colleague
    if is_colleagues { :failed(:denied) } else { FileControl.chmod_in(at, name, mode) }
  }

  forward reopen, check_write_access_in, open_append, append, set_crash_log, set_crash_file
  forward make_pipe_in, remove_in, remove_folder_in, rename_new_in, swap_in, link_in, symlink_in
  forward any_link_in, flock, chown_in, set_times_in, sync_filesystem, send_to_drive
  forward set_attribute, clone_file
}

const colleague = 4242

fn with_owners(scene: fn()) {
  with_office_running(() => with FileControl = OwnersOnly {} { main.main() }, scene)
}

// After this the program isn't root, so what it makes is its own.
fn give_year_away() {
  main_host().edit_disk(disk => disk.user = 0)
  on_disk(top => file_details.set_metadata(top, "office/acme/2026", user: colleague))
  main_host().edit_disk(disk => disk.user = 1000)
}

const its_mode_waits = "It's a colleague's folder, so its mode will change at the next check-in.\n"

type Event = close | reopen | changes_hands | check_in | late_check_in

test "a year is as the accountant last left it, whoever owns it" (events: List<Event>)
    with scenarios {
  set_time_limit(120s)
  with_owners(() => {
    give_year_away()
    var is_closed = false, number = 0
    for event in events + [Event.check_in] {
      if event is :changes_hands {
        give_year_away()
      } else if event is :close | :reopen {
        _ = succeed("{event.name} acme 2026")
        is_closed = event is :close
      } else {
        number += 1
        _ = succeed("{ann_checks_out} --replace")
        write_file("ann/acme/2026/vat", "vat {number}")
        if event is :late_check_in { _ = succeed("revoke acme {number}") }
        expect run_command("checkin ann/acme").stdout.contains("(in a closed folder)") == is_closed
        if event is :late_check_in { continue }
        expect (read_file("office/acme/2026/vat") == "vat {number}") == not is_closed
        expect mode_of("office/acme/2026") == if is_closed { 0o555 } else { 0o755 }
      }
    }
  })
}

test "an adoption keeps to the closing of a colleague's folder, and gives it its mode"
    with scenarios {
  with_owners(() => {
    review = revoked_review()
    give_year_away()
    expect succeed("close acme 2026") == "acme/2026 is closed.\n{its_mode_waits}"
    expect run_command("adopt {review} --by Carol").stdout.contains("2026/vat (in a closed folder)")
    expect read_file("office/acme/2026/vat") == "vat 0" and mode_of("office/acme/2026") == 0o555

    // After that it goes by its mode again.
    set_mode("office/acme/2026", 0o755)
    _ = succeed("adopt office/_reviews/acme-claim-2-left --by Carol --take 2026/vat --keep ledger")
    expect read_file("office/acme/2026/vat") == "vat ann"
  })
}

test "whatever cuts off a closing or the next check-in, the year stays closed" with scenarios {
  set_time_limit(120s)
  with_owners(() => {
    _ = succeed(ann_checks_out)
    write_file("ann/acme/2026/vat", "vat ann")
    if each(true, false) { give_year_away() }
    on_disk(top => top.sync_tree())
    commands = ["close acme 2026", "checkin ann/acme"]
    victim = each(commands)
    for command in commands {
      code = if command == victim { simulate(() => run_command(command)).exit_code } else { 3 }
      if code is not 0 | 4 { expect run_command(command).exit_code is 0 | 4 }
      main_host().power_loss()
    }

    expect files_in("office/acme/2026") == ["vat: vat 0"] and mode_of("office/acme/2026") == 0o555
  })
}

test "a closing during a check-in is never undone" with scenarios {
  with_owners(() => {
    _ = succeed(ann_checks_out)
    write_file("ann/acme/2026/vat", "vat ann")
    if each(true, false) { give_year_away() }
    codes = race("close acme 2026", "checkin ann/acme")
    expect codes == [0, if read_file("office/acme/2026/vat") == "vat 0" { 4 } else { 0 }]
    expect mode_of("office/acme/2026") == 0o555
  })
}
