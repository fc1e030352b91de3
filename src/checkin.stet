// Takes a copy back. It's only ever read, so whatever happens here, the bookkeeper still has it.
import io
import ./claims { Record }
import ./compare { Comparison, Sides }
import ./contents { Contents }
import ./desk { Desk }
import ./messages { Refused, history_line, holding, shown }
import ./office { Office }
import ./review { Review }
import ./ticket { Ticket }
import ./trees

// `review` is the folder that someone has to look at, if there is one.
pub data Outcome { lines: List<Text>, review: Text? }

pub fn check_in(office: Office, path: Path) -> Outcome {
  office.require_outside(path)
  returned_copy = io.Folder.open_to_read(path)
  ticket = Ticket.found_in(returned_copy)
    else fail Refused { message: "{returned_copy.name} isn't a checked-out copy" }
  desk = Desk.open(office, ticket.client)
  record = desk.ledger.find(ticket.number, ticket.token)
    else fail Refused { message: "this office didn't issue that copy's claim" }
  if record.ending is none {
    fail Refused { message: "claim {ticket.number} is still out" }
  }

  comparison = Comparison.new(Sides {
    base: desk.base_of(record),
    office: trees.scan(desk.office_copy()),
    returned: scan_closed_files(returned_copy),
  })

  set_aside(desk, record, comparison, returned_copy)
}

// Books that are still open in a program may be half saved.
fn scan_closed_files(folder: io.Folder) -> Contents {
  found = trees.scan(folder)
  for path, _ in found.files {
    if folder.is_open_for_writing(path) == true {
      fail Refused { message: "{folder.name_of(path)} is open in another program. Close it first" }
    }
  }

  found
}

// Prepares a review of a copy whose claim has ended.
fn set_aside(
  desk: Desk,
  record: Record,
  comparison: Comparison,
  returned_copy: io.Folder,
) -> Outcome {
  var preface: List<Text> = [
    "{shown(desk.client)}, {history_line(record)}",
    "That claim has ended, so the office copy was left as it is.",
  ]

  if desk.ledger.current() is some(held) {
    preface.push("The client is now {holding(held)}, and that copy's changes weren't compared.")
  }

  office_copy = desk.office_copy()
  prepared = Review { comparison, office_copy, returned_copy, preface, has_safe_files: true }
  name = prepared.name(desk.client, record.made.number)
  desk.with_scratch(scratch => {
    prepared.write(desk.office.folder.subfolder(scratch))
    desk.office.folder.sync_tree(scratch)
    desk.office.publish_review(scratch, name)
  })

  Outcome { lines: preface + findings(comparison), review: desk.office.review_path(name) }
}

fn findings(comparison: Comparison) -> List<Text> {
  review.listing(comparison, [:conflicting, :safe_to_adopt]) + [review.tally(comparison)]
}
