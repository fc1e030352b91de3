// The bookkeeper's copy that `checkout --replace` finds in the new one's place. It leaves that
// place whole, in one step, so the two are never mixed. Then it's beside the new one, named:
//
//     .CLIENT.books-old      while it's still whole, and may have work in it
//     .CLIENT.books-trash    once it's known to have none
import file_details
import io
import system
import ./checkin
import ./claims { Claim, Number, Record }
import ./copy_history
import ./desk { Desk }
import ./messages { Damaged, Refused }
import ./review { rescue_name }
import ./ticket { Ticket }
import ./trees
import ./unreturned { Known }

// Returns the number of the ended claim whose copy is at `name`. It refuses anything else, and a
// copy that has work which would be lost with it.
pub fn inspect(desk: Desk, into: io.Folder, name: Str) -> Number {
  claim if succeeds { last Known.unreturned returned found and found.is_empty() }

  record = ended_claim_of(desk, into, name)
    else fail Refused { message: "{into.name_of(name)} isn't an earlier copy of {desk.client}" }

  held = checkin.scan_returned(into.subfolder(name))
  var known = copy_history.known_versions(desk, record)

  // Most old copies are as they were handed in, and then the office copy needn't be read.
  if not known.unreturned(held).is_empty() { known.office = trees.scan(desk.office_copy()) }
  if known.unreturned(held).first() is some(path) {
    problem = "has work that was never checked in, such as {path}"
    fail Refused { message: "{into.name_of(name)} {problem}. Check it in first" }
  }

  record.made.number
}

fn ended_claim_of(desk: Desk, into: io.Folder, name: Str) -> Record? {
  record = try claim_of(desk, into, name)
  if record.ending is none { none } else { record }
}

// Returns none unless what's at `name` is a copy of this client, from this office.
fn claim_of(desk: Desk, into: io.Folder, name: Str) -> Record? {
  if into.stat(name)?.kind != :folder { return none }
  folder = into.subfolder(name)
  if folder.stat(trees.ticket_name)?.kind != :file { return none }
  ticket = try (Ticket.found_in(folder) catch Damaged(_) { none })
  if ticket.client == desk.client { desk.ledger.find(ticket.number, ticket.token) } else { none }
}

fn aside_name(client: Str) -> Text { ".{client}.books-old" }
fn trash_name(client: Str) -> Text { ".{client}.books-trash" }

pub fn hidden_names(client: Str) -> List<Text> { [aside_name(client), trash_name(client)] }

pub fn move_aside(into: io.Folder, client: Str) { into.rename_new(client, aside_name(client)) }

// Returns true if this claim's copy is in its place, and the old one is yet to be cleared away.
pub fn is_left_by(made: Claim, desk: Desk, into: io.Folder) -> Bool {
  hidden_names(desk.client).any(name => into.exists(name))
    and claim_of(desk, into, desk.client)?.made == made
}

// Removes the copy that was moved aside, if there is one, and returns its claim's number. No lock
// stops someone from saving a file in it until it's moved, so it's inspected once more.
pub fn clear(desk: Desk, into: io.Folder) -> Number? {
  claim before discard(_, name, _) { last is_spare(name: name) returned true }

  (aside, trash) = (aside_name(desk.client), trash_name(desk.client))
  into.sync()  // An earlier run may have been killed before it could sync what it renamed.
  empty_trash(into, trash)
  if not into.exists(aside) { return none }

  number = ended_claim_of(desk, into, aside)?.made.number
  if not is_spare(desk, into, aside) {
    kept = rescue_name(desk.client, number else desk.ledger.records.size)
    into.rename_new(aside, kept)
    path = system.unquoted_line(into.name_of(kept))
    Log.line("books: the old copy changed as it was replaced, so it's kept in {path}")
    return number
  }

  discard(into, aside, trash)
  number
}

fn discard(into: io.Folder, name: Str, trash: Str) {
  into.rename_new(name, trash)
  empty_trash(into, trash) catch left { Log.line("books: couldn't tidy up {left}") }
}

fn is_spare(desk: Desk, into: io.Folder, name: Str) -> Bool {
  claim if succeeds and result { inspect(name: name) returned _ }

  _ = inspect(desk, into, name) catch failure {
    match failure {
      Refused(_) | io.Error { reason: :link | :not_file | :changed | :busy, .. } => return false
      else => fail failure
    }
  }

  true
}

fn empty_trash(into: io.Folder, trash: Str) {
  if not into.exists(trash) { return }
  folder = into.subfolder(trash)
  file_details.set_metadata(folder, mode: 0o700) catch io.Error { reason: :denied, .. } {}
  trees.make_writable(folder)
  folder.remove(trees.ticket_name)  // This goes first, so that half a copy can't be checked in.
  into.remove_tree(trash)
}
