// These tests run the real main on a simulated machine.
import server/scenarios { CommandResult, run_command, write_file }

const first_files: [(Str, [u8])] = [
  ("office/acme/ledger", "ledger 0"),
  ("office/acme/notes", "notes 0"),
  ("office/acme/2026/vat", "vat 0"),
  ("office/birch/ledger", "birch 0"),
]

fn with_office(scene: fn()) {
  scenarios.run(
    main,
    autostart: false,
    settings: ["BOOKS_OFFICE=office"],
    files: first_files,
    () => {
      expect run_command("init").exit_code == 0
      scene()
    },
  )
}

fn refused(message: Str) -> CommandResult {
  CommandResult { exit_code: 1, stderr: "books: {message}\n" }
}

test "an office is set up once, and its visible folders are its clients" with scenarios {
  with_office(() => {
    write_file("office/.hidden/file", "")
    write_file("office/letterhead", "")
    expect run_command("init") == refused("office is already an office")
    expect run_command("status").stdout == "acme: in the office\nbirch: in the office\n"
    for name in ["cedar", ".hidden", "letterhead", "_reviews", "acme/2026", "..", "."] {
      expect run_command("status {name}") == refused("there's no client named {name}")
    }
  })
}

test "a folder that wasn't set up isn't taken for an office" with scenarios {
  with_office(() => {
    expect run_command("status --office office/acme")
      == refused("office/acme isn't an office. The accountant makes it one with init")
    expect run_command("--office nowhere status")
      == CommandResult { exit_code: 3, stderr: "books: nowhere: no such file or folder\n" }
    expect run_command("BOOKS_OFFICE= status").exit_code == 2
  })
}
