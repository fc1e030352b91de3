// Works out what a copy has handed in so far. A check-in finds new work by comparing the copy with
// that, and so does `--replace`. They have to agree, so both get it from `replay`.
import ./claims { Claim, Record }
import ./closing
import ./compare { Sides }
import ./contents { Contents }
import ./desk { Desk }
import ./trees
import ./unreturned { Known }

// Returns what the claim checked in, or else what it took.
fn own_list(desk: Desk, record: Record) -> Contents {
  desk.list(record.made, if record.ending is some(:checked_in(_)) { :returned } else { :taken })
}

// Starts from the claim's own list, and adds the work of each adoption in turn.
fn replay(desk: Desk, record: Record, take listed: Contents, with_reviews: Bool) -> Known {
  var known = Known { handed_in: listed }
  for made in [record.made] + desk.ledger.adoptions_from(record.made.number) {
    known = known.after(desk.adopted_work(made))
    if with_reviews and desk.find_list(made, :reviewed) is some(held) { known.reviewed = held }
  }

  known
}

// For `--replace`, which also counts work that's waiting in a review as having come back.
pub fn known_versions(desk: Desk, record: Record) -> Known {
  replay(desk, record, own_list(desk, record), with_reviews: true)
}

// For a check-in, to which that work is still new.
pub type CopyHistory {
  made: Claim,
  was_checked_in: Bool,
  listed: Contents,  // the claim's own list
  handed_in: Contents,
  has_adopted_work: Bool,  // so that those two have different files
}

pub fn CopyHistory.of(desk: Desk, record: Record) -> CopyHistory {
  listed = own_list(desk, record)
  handed_in = replay(desk, record, copy listed, with_reviews: false).handed_in
  has_adopted_work = handed_in.files != listed.files
  was_checked_in = record.ending is some(:checked_in(_))
  CopyHistory { made: record.made, was_checked_in, listed, handed_in, has_adopted_work }
}

// Returns true if the copy was checked in, and still holds just what it has handed in. Only files
// are adopted, so after that the list of folders is out of date.
pub fn CopyHistory.has_nothing_new(self, held: Contents) -> Bool {
  if not @was_checked_in { return false }
  if @has_adopted_work { @handed_in.files == held.files } else { @listed == held }
}

// Scans the office copy, and returns the sides that a check-in of this copy compares.
pub fn CopyHistory.sides(take self, desk: Desk, take returned: Contents) -> Sides {
  office_copy = desk.office_copy()
  base = if @was_checked_in { desk.list(@made, :taken) } else { take @listed }
  office = trees.scan(office_copy)
  closed = closing.closed_folders(desk, office)
  sides = Sides { base, office, returned, closed }
  if @was_checked_in or @has_adopted_work { sides.after_check_in(@handed_in) } else { sides }
}

// Records the copy that has just gone to a review, where `replay` will look for it.
pub fn note_review(desk: Desk, made: Claim, held: Contents) {
  desk.save_list(desk.ledger.adoptions_from(made.number).last() else made, :reviewed, held)
}
