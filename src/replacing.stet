// Replaces the office copy in one step, by exchanging two folders. Everything that follows from
// that step is first put in the client's folder `pending`:
//
//     plan.json     a Plan
//     tree/         the next office copy, and after the exchange, the old one
//     review/       both versions of each conflicting file, if there are any
//
// Whoever next has the client's turn can tell from there whether the exchange happened, and finish
// the check-in or forget it.
import json { Json }
import ./claims { Number }
import ./desk { Desk }
import ./office { pending_folder, read_record }
import ./review { Review }
import ./staging
import ./ticket { Ticket }
import ./trees

// A folder keeps its inode when it's moved, so that's what shows where the next office copy is.
data Plan { number: Number, next_inode: Int, review_name: Text }

Plan is Json { is_saved = true }

// Applies the changes that are safe to adopt, publishes the conflicts and ends the claim.
pub fn replace_office_copy(edit desk: Desk, ticket: Ticket, review: Review) {
  // Only the current claim can replace the office copy.
  proved require ticket.client == desk.client
  proved require desk.ledger.current() is some(held)
    and held.number == ticket.number
    and held.token == ticket.token

  prepare(desk, ticket.number, review)
  exchange(desk)
  settle(edit desk)
  if desk.ledger.current() is not none { fail desk.office.folder.error(desk.client, :changed) }
}

fn prepare(desk: Desk, number: Number, review: Review) {
  root = desk.office.folder
  prepared = desk.fill_scratch(scratch => {
    staging.build(desk, review.comparison, review.returned_copy, "{scratch}/tree")
    if not review.comparison.paths(:conflicting).is_empty() {
      trees.make_folder_like(review.office_copy, root, "{scratch}/review")
      review.write(root.subfolder("{scratch}/review"))
    }

    plan = Plan {
      number,
      next_inode: root.subfolder("{scratch}/tree").stat()?.inode
        else panic("an open folder has a stat"),
      review_name: review.name(desk.client, number),
    }

    root.save("{scratch}/plan.json", json.encode(plan), durable: false)
  })

  root.rename_new(prepared, pending_folder(desk.client))
}

fn exchange(desk: Desk) {
  root = desk.office.folder
  if not root.swap("{pending_folder(desk.client)}/tree", desk.client) {
    fail root.error(desk.client, :unsupported)
  }
}

// Finishes a pending check-in if its exchange happened, and otherwise forgets it. This can be cut
// off anywhere and run again.
pub fn settle(edit desk: Desk) {
  (root, pending) = (desk.office.folder, pending_folder(desk.client))
  if not root.exists(pending) { return }
  plan = read_record<Plan>(root, "{pending}/plan.json")

  // The run that made the exchange may have been killed before it could sync it.
  root.sync()
  root.sync(pending)
  if root.stat(desk.client)?.inode == plan.next_inode {
    if root.exists("{pending}/review") { desk.publish_review("{pending}/review", plan.review_name) }
    if desk.ledger.current()?.number == plan.number {
      desk.end(plan.number, :checked_in(Clock.now()))
    }
  }

  desk.discard(pending)
}
