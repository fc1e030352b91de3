// These tests run the real main as someone whose own group isn't the staff's.
import file_details
import server/scenarios { main_host, remove_file, run_command, write_file }
import ../helpers { ann_checks_out, ann_comes_back, move, on_disk, race, succeed, with_office }

const staff = 5000

// Gives the staff the office and all that's in it. The fake disk ignores the setgid bit.
fn share_office() {
  on_disk(top => {
    folder = top.subfolder("office")
    file_details.set_metadata(folder, mode: 0o770, group: staff)
    for entry in folder.walk(enter: _ => true) {
      mode = if entry.stat.kind is :folder { 0o770 } else { 0o660 }
      file_details.set_metadata(folder, entry.name, mode: mode, group: staff)
    }
  })
}

// Returns what's in the office that the staff can't read and write, or that others can.
fn misfits() -> List<Text> {
  on_disk(top => {
    office = top.subfolder("office")
    office.walk(enter: _ => true).map(entry => entry.name).filter(path => {
      found = file_details.metadata_in(office, path) else panic("can't find {path}")
      (found.group, found.mode & 0o777)
        != (staff, if found.kind is :folder { 0o770 } else { 0o660 })
    })
  })
}

fn start_afresh() {
  on_disk(top => for name in [".books", "_reviews"] { top.remove_tree("office/{name}") })
}

test "a new file in a client that has no setgid bit is the staff's" with scenarios {
  with_office(() => {
    share_office()
    _ = succeed(ann_checks_out)
    write_file("ann/acme/vat.txt", "VAT due")
    _ = succeed("checkin ann/acme")
    expect misfits() == []
  })
}

test "the records of an office that has no setgid bit are the staff's" with scenarios {
  with_office(() => {
    start_afresh()
    share_office()
    _ = succeed("init")
    expect misfits() == []
  })
}

// Between them, these make every kind of file and folder that the program does.
const history: List<Text> = [
  "init",
  ann_checks_out,
  "checkin ann/acme",
  "checkin ann/acme",
  "adopt office/_reviews/late --by Carol",
]

// Runs the commands before this one, and makes the edits that it's to find.
fn lead_up_to(step: Int) {
  start_afresh()
  share_office()
  for at in 0..=step {
    if at == 2 {
      for path in ["ledger", "2026/vat", "2027/01/vat"] { write_file("ann/acme/{path}", "Ann's") }
      write_file("office/acme/2026/vat", "the office's")
    } else if at == 3 {
      for path in ["ledger", "2028/01/vat"] { write_file("ann/acme/{path}", "an afterthought") }
      remove_file("ann/acme/notes")
    }

    if at == 3 and at < step {
      move(ann_comes_back(), "office/_reviews/late")
    } else if at < step {
      expect run_command(history[at]).exit_code is 0 | 4
    }
  }
}

test "all that any command makes in the office is the staff's" with scenarios {
  with_office(() => {
    main_host().edit_disk(disk => disk.supports_links = each(true, false))
    step = each(0..history.size)
    lead_up_to(step)
    result = run_command(history[step])
    expect result.exit_code is 0 | 4 and result.stderr == ""
    expect misfits() == []
  })
}

test "whatever cuts a command off, it leaves nothing in the staff's way" with scenarios {
  set_time_limit(120s)
  with_office(() => {
    step = each(0..history.size)
    lead_up_to(step)
    on_disk(top => top.sync_tree())
    _ = simulate(() => run_command(history[step]))
    if each(true, false) { main_host().power_loss() }

    // No command reads a draft, or what's in the scratch folder.
    expect misfits().filter(path => not path.contains(".draft") and not path.contains("/scratch/"))
      == []
  })
}

test "two first checkouts at once have one winner, and records that are the staff's"
    with scenarios {
  with_office(() => {
    lead_up_to(1)
    expect race(ann_checks_out, "checkout acme --by Bob --into bob").sorted() == [0, 1]
    expect misfits() == []
  })
}
