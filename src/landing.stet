// Lands a check-in, which replaces the office copy in one step, by exchanging two folders.
// Everything that follows from that step is first put in the client's folder `pending`:
//
//     plan.json     a Plan
//     tree/         the next office copy, and after the exchange, the outgoing one
//     displaced/    the outgoing one instead, on a disk that needs two renames
//     review/       both versions of each conflicting file, if there are any
//
// Whoever next has the client's turn can tell from there whether the exchange happened, and finish
// the check-in or forget it. An adoption is a check-in too.
import io
import json { Json }
import ./access/permissions
import ./access/staff
import ./adoption { Adoption }
import ./claims { Number }
import ./closing
import ./compare { Comparison }
import ./contents { Contents, Digest }
import ./desk { Desk }
import ./incoming { Incoming }
import ./kept_files
import ./late_edits { Sieve }
import ./office { pending_folder, read_record }
import ./review { Review, rescue_name, spare_left_name }
import ./root { Root, replaced_folder }
import ./staging
import ./ticket { Ticket }
import ./trees

// The token of an adoption's claim, and the name of the review that it adopts.
data Adopting { token: Text, review: Text }

// A folder keeps its inode when it's moved, so that's what shows where the next office copy is.
data Plan {
  number: Number,
  next_inode: Int,
  replaced: Contents,
  review_name: Text,
  adopting: Adopting? = none,
}

Plan is Json { is_saved = true }

fn Plan.is_adoption(self) -> Bool { @adopting is not none }

// Applies the changes that are safe to adopt, publishes the conflicts and ends the claim.
pub fn replace_office_copy(
  edit desk: Desk,
  ticket: Ticket,
  comparison: Comparison,
  incoming: Incoming,
  review: Review,
) {
  proved require is_current(desk, ticket)
  claim before exchange(_, shown_ticket) { shown_ticket == ticket and prepare returned _ }

  prepare(desk, ticket, comparison, incoming, review)
  exchange(edit desk, ticket)
}

// Does the same under a new claim. That's only made once its check-in is pending, so whoever has
// the next turn will end it or take it back.
pub fn adopt(
  edit desk: Desk,
  holder: Str,
  token: Str,
  adoption: Adoption,
  incoming: Incoming,
  left: Review,
) {
  claim before Desk.check_out(_, _, _, _, _) { prepare returned _ }
  claim before exchange(_, _) { Desk.check_out returned _ and require_unedited returned _ }
  claim before exchange(_, _) { Desk.save_adopted_work returned _ }

  ticket = Ticket { client: desk.client, number: desk.ledger.next_number(), token }
  comparison = adoption.comparison
  prepare(desk, ticket, comparison, incoming, left)
  {
    made = desk.check_out(token, holder, comparison.sides.office, adopted_from: incoming.number)
    desk.save_adopted_work(made, adoption.accepted_work())
    require_unedited(desk.office_copy(), comparison)
  } catch failure {
    settle(edit desk)
    fail failure
  }

  exchange(edit desk, ticket)
}

// Preparing takes a while, and an adoption may only replace the versions that were compared.
fn require_unedited(office_copy: io.Folder, comparison: Comparison) {
  for path in comparison.paths(:safe_to_adopt) {
    is_file = office_copy.stat(path)?.kind == :file
    version: Digest? = if is_file { trees.digest_of(office_copy, path) } else { none }
    if version != comparison.sides.office.files.get(path) { fail office_copy.error(path, :changed) }
  }
}

spec fn is_current(desk: Desk, ticket: Ticket) -> Bool {
  ticket.client == desk.client
    and desk.ledger.current() is some(held)
    and held.number == ticket.number
    and held.token == ticket.token
}

pub fn exchange(edit desk: Desk, ticket: Ticket) {
  // Only the current claim can replace the office copy.
  proved require is_current(desk, ticket)
  claim before Root.exchange(_, client, pending) {
    client == ticket.client and pending == pending_folder(client)
  }

  desk.office.root.exchange(desk.client, pending_folder(desk.client)) catch failure {
    settle(edit desk)  // This puts back an office copy that was displaced.
    fail failure
  }

  settle(edit desk)
  if not desk.has_ended(ticket.number, ticket.token) {
    fail desk.office.folder.error(desk.client, :changed)
  }
}

fn prepare(desk: Desk, ticket: Ticket, comparison: Comparison, incoming: Incoming, review: Review) {
  privacy = desk.privacy_of(incoming, comparison.sides.office)
  (records, orders) = (desk.office.records, closing.Orders.of(desk))
  prepared = desk.fill_scratch(scratch => {
    staging.build(desk, comparison, incoming, privacy, orders, "{scratch}/tree")
    if not review.conflicts().is_empty() {
      office_copy = desk.office_copy()
      permissions.make_folder_like(office_copy, records, "{scratch}/review")
      review.write(records.subfolder("{scratch}/review"), office_copy, incoming, privacy)
    }

    plan = Plan {
      number: ticket.number,
      next_inode: records.subfolder("{scratch}/tree").stat()?.inode
        else panic("an open folder has a stat"),
      replaced: comparison.sides.office,
      review_name: review.name,
      adopting: incoming.adopted_review.map(name => Adopting { token: ticket.token, review: name }),
    }

    staff.save(records, "{scratch}/plan.json", json.encode(plan), durable: false)
  })

  records.rename_new(prepared, pending_folder(desk.client))
}

// Finishes a pending check-in if its exchange happened, and otherwise forgets it. This can be cut
// off anywhere and run again.
pub fn settle(edit desk: Desk) {
  (records, pending) = (desk.office.records, pending_folder(desk.client))
  if not records.exists(pending) { return }
  plan = read_record<Plan>(records, "{pending}/plan.json")

  desk.office.root.put_back(desk.client, pending)

  // An earlier run may have been killed before it could sync what it moved out of `pending`.
  desk.office.sync_reviews()
  desk.office.root.sync_replaced(desk.client, plan.number)
  desk.office.root.sync()
  records.sync(pending)
  has_landed = desk.office.folder.stat(desk.client)?.inode == plan.next_inode
  if has_landed {
    closing.forget_orders(desk)  // The new copy's folders have those modes.
    if records.exists("{pending}/review") {
      // Only a check-in's review is named after what's in it, so only that may be reused.
      is_taken = plan.is_adoption() and desk.office.has_review(plan.review_name)
      name = if is_taken { spare_left_name(desk.client, plan.number) } else { plan.review_name }
      desk.publish_review("{pending}/review", name)
    }

    if desk.ledger.current()?.number == plan.number {
      desk.end(plan.number, :checked_in(Clock.now()))
    }
  }

  for name in ["tree", "displaced"] { rescue(edit desk, plan, "{pending}/{name}", has_landed) }

  // The review moves last, since `adopt` can't find the client without it.
  if plan.adopting is some(adopting) {
    if desk.has_ended(plan.number, adopting.token) {
      desk.retire_review(adopting.review, plan.number)
    } else {
      desk.withdraw(adopting.token)
    }
  }

  desk.discard(pending)
}

// If there's an outgoing office copy at `path`, this keeps its replaced files, and publishes
// whatever else would be lost with it. That's all of it if its replacement isn't in place, as when
// someone has moved folders since a crash.
fn rescue(edit desk: Desk, plan: Plan, path: Str, has_landed: Bool) {
  records = desk.office.records
  found = records.stat(path) else return
  if found.inode == plan.next_inode { return }
  if has_landed {
    (client, kept) = (copy desk.client, replaced_folder(desk.client, plan.number))
    sieve = Sieve { held: plan.replaced, office: desk.office.folder, office_copy: client, kept }
    var remains = sieve.sift(records.subfolder(path))
    if not remains.replaced.is_empty() {
      kept_files.keep(edit desk, plan.number, path, remains)
      if not records.exists(path) { return }
      remains = sieve.sift(records.subfolder(path))
    }

    if remains.is_empty() { return }
  }

  desk.publish_review(path, rescue_name(desk.client, plan.number))
}
