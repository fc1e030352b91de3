// These tests run the real main as someone whose own group isn't the staff's.
import file_details
import server/scenarios { write_file }
import ./adopt { on_disk }
import ./main { ann_checks_out, succeed, with_office }

const staff = 5000

// Gives the staff the office and all that's in it. The fake disk ignores the setgid bit.
fn share_office() {
  on_disk(top => {
    folder = top.subfolder("office")
    file_details.set_metadata(folder, mode: 0o770, group: staff)
    for entry in folder.walk(enter: _ => true) {
      mode = if entry.stat.kind is :folder { 0o770 } else { 0o660 }
      file_details.set_metadata(folder, entry.name, mode: mode, group: staff)
    }
  })
}

// Returns what's in the office that the staff can't read and write, or that others can.
fn misfits() -> List<Text> {
  on_disk(top => {
    office = top.subfolder("office")
    office.walk(enter: _ => true).map(entry => entry.name).filter(path => {
      found = file_details.metadata_in(office, path) else panic("can't find {path}")
      (found.group, found.mode & 0o777)
        != (staff, if found.kind is :folder { 0o770 } else { 0o660 })
    })
  })
}

fn start_afresh() {
  on_disk(top => for name in [".books", "_reviews"] { top.remove_tree("office/{name}") })
}

test "a new file in a client that has no setgid bit is the staff's" with scenarios {
  with_office(() => {
    share_office()
    _ = succeed(ann_checks_out)
    write_file("ann/acme/vat.txt", "VAT due")
    _ = succeed("checkin ann/acme")
    expect misfits() == []
  })
}

test "the records of an office that has no setgid bit are the staff's" with scenarios {
  with_office(() => {
    start_afresh()
    share_office()
    _ = succeed("init")
    expect misfits() == []
  })
}
