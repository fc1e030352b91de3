// Works out what a copy has handed in so far. A check-in finds new work by comparing the copy with
// that, and so does `--replace`. They have to agree, so both get it from here.
import ./claims { Claim, Record }
import ./closing
import ./compare { Sides }
import ./contents { Contents }
import ./desk { Desk }
import ./trees
import ./unreturned { Known }

pub type CopyHistory {
  made: Claim,
  was_checked_in: Bool,
  listed: Contents,  // what the claim checked in, or else what it took
  pub readonly known: Known,
  has_adopted_work: Bool,  // so that the files it has handed in aren't the listed ones
}

// Starts from the claim's own list, and adds the work of each adoption in turn. Only `--replace`
// asks for it `with_reviews`, since work that's waiting in a review is still new to a check-in.
pub fn CopyHistory.of(desk: Desk, record: Record, with_reviews: Bool) -> CopyHistory {
  was_checked_in = record.ending is some(:checked_in(_))
  listed = desk.list(record.made, if was_checked_in { :returned } else { :taken })
  var known = Known { handed_in: copy listed }
  for made in [record.made] + desk.ledger.adoptions_from(record.made.number) {
    known = known.after(desk.adopted_work(made))
    if with_reviews and desk.find_list(made, :reviewed) is some(held) { known.reviewed = held }
  }

  has_adopted_work = known.handed_in.files != listed.files
  CopyHistory { made: record.made, was_checked_in, listed, known, has_adopted_work }
}

// Returns true if the copy was checked in, and still holds just what it has handed in. Only files
// are adopted, so after that the list of folders is out of date.
pub fn CopyHistory.has_nothing_new(self, held: Contents) -> Bool {
  if not @was_checked_in { return false }
  if @has_adopted_work { @known.handed_in.files == held.files } else { @listed == held }
}

// Scans the office copy, and returns the sides that a check-in of this copy compares.
pub fn CopyHistory.sides(take self, desk: Desk, take returned: Contents) -> Sides {
  office_copy = desk.office_copy()
  base = if @was_checked_in { desk.list(@made, :taken) } else { take @listed }
  office = trees.scan(office_copy)
  closed = closing.closed_folders(desk, office)
  sides = Sides { base, office, returned, closed }
  if @was_checked_in or @has_adopted_work { sides.after_check_in(@known.handed_in) } else { sides }
}

// Records the copy that has just gone to a review, where `CopyHistory.of` will look for it.
pub fn note_review(desk: Desk, made: Claim, held: Contents) {
  desk.save_list(desk.ledger.adoptions_from(made.number).last() else made, :reviewed, held)
}
