// Takes a copy back. It's only ever read, so whatever happens here, the bookkeeper still has it.
import io
import ./claims { Record }
import ./compare { Comparison }
import ./contents { Contents }
import ./copy_history { CopyHistory }
import ./desk { Desk }
import ./incoming { Incoming }
import ./landing
import ./messages { Refused, history_line, holding, shown }
import ./office { Office }
import ./review { Review }
import ./root { replaced_folder }
import ./ticket { Ticket }
import ./trees { Source }

// `reviews` names the review folders that someone has to look at.
pub data Outcome { lines: List<Text>, reviews: List<Text> }

pub fn check_in(office: Office, path: Path) -> Outcome {
  // The ticket that replaces the office copy is the one that came back, and not one from the
  // ledger.
  claim before landing.replace_office_copy(_, shown_ticket, _, _, _) {
    last Ticket.found_in returned some(found) and found == shown_ticket
  }

  office.require_outside(path)
  returned_copy = io.Folder.open_to_read(path)
  ticket = Ticket.found_in(returned_copy)
    else fail Refused { message: "{returned_copy.name} isn't a checked-out copy" }

  var desk = Desk.open(office, ticket.client)
  record = desk.ledger.find(ticket.number, ticket.token)
    else fail Refused { message: "this office didn't issue that copy's claim" }

  // A checkout may have removed this copy in an earlier turn, and that isn't a deletion of its
  // files.
  if not returned_copy.exists(trees.ticket_name) {
    fail Refused { message: "{returned_copy.name} has been replaced or removed" }
  }

  returned = scan_returned(returned_copy)
  history = CopyHistory.of(desk, record)
  if history.has_nothing_new(returned) { return nothing_new(desk, ticket.number) }

  comparison = Comparison.new(history.sides(desk, returned))
  source = Source { folder: returned_copy }
  incoming = Incoming { number: ticket.number, source, versions: comparison.sides.returned.files }
  is_current = record.ending is none
  preface = if is_current { checked_in_preface(desk, record) } else { ended_preface(desk, record) }
  newest_claim = desk.ledger.records.size
  prepared = Review.of_check_in(ticket, newest_claim, preface, comparison, are_applied: is_current)
  if is_current {
    desk.save_list(record.made, :returned, comparison.sides.returned)
    landing.replace_office_copy(edit desk, ticket, comparison, incoming, prepared)
  } else {
    // The list lets this copy be replaced, so it has to wait until the review is there.
    set_aside(edit desk, incoming, prepared)
    copy_history.note_review(desk, record.made, comparison.sides.returned)
  }

  changes = review.listing(comparison, [:conflicting, :safe_to_adopt])
  lines = preface + changes + [review.tally(comparison)] + kept_line(desk, ticket.number)
  Outcome { lines, reviews: desk.reviews }
}

// Says where this claim's replaced files are, if it was this run that put them there.
pub fn kept_line(desk: Desk, number: Int) -> List<Text> {
  if desk.kept_for != number { return [] }
  path = desk.office.folder.name_of(replaced_folder(desk.client, number))
  ["Replaced files are kept in {shown(path)}"]
}

// The run that published a claim's review may have been cut off before it could say so, so this
// lists the reviews again.
fn nothing_new(desk: Desk, number: Int) -> Outcome {
  line = "Claim {number} is already checked in, and this copy has nothing new."
  reviews = desk.office.reviews().filter(name => {
    desk.reviews.has(name) or review.is_for_claim(name, desk.client, number)
  })

  Outcome { lines: [line] + kept_line(desk, number), reviews }
}

pub fn scan_returned(folder: io.Folder) -> Contents {
  // The files of a copy inside this one aren't this client's.
  entries = folder.walk(enter: _ => true)
  for entry in entries {
    if entry.stat.kind is :file and entry.name.strip_suffix("/{trees.ticket_name}") is some(inner) {
      name = folder.name_of(inner)
      fail Refused { message: "{name} is another checked-out copy. Move it out of this one first" }
    }
  }

  found = trees.scan_entries(folder, entries)
  for path, _ in found.files { require_not_open(folder, path) }
  found
}

// Books that are still open in a program may be half saved.
pub fn require_not_open(folder: io.Folder, path: Str) {
  if folder.is_open_for_writing(path) == true {
    fail Refused { message: "{folder.name_of(path)} is open in another program. Close it first" }
  }
}

fn set_aside(edit desk: Desk, incoming: Incoming, prepared: Review) {
  privacy = desk.privacy_of(incoming, prepared.office)
  scratch = desk.fill_scratch(path => {
    prepared.write(desk.office.records.subfolder(path), desk.office_copy(), incoming, privacy)
  })

  desk.publish_review(scratch, prepared.name)
}

fn checked_in_preface(desk: Desk, record: Record) -> List<Text> {
  [
    "{shown(desk.client)}, claim {record.made.number}: {shown(record.made.holder)}, checked in",
    "The office copy now has every change that was safe to adopt.",
  ]
}

fn ended_preface(desk: Desk, record: Record) -> List<Text> {
  var lines: List<Text> = [
    "{shown(desk.client)}, {history_line(record)}",
    "That claim has ended, so the office copy was left as it is.",
  ]

  if desk.ledger.current() is some(held) {
    lines.push("The client is now {holding(held)}, and that copy's changes weren't compared.")
  }

  lines
}
