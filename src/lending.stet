// Lets copies out of the office, and revokes claims on them.
import codec
import file_details
import io
import unix { Process }
import ./access/privacy
import ./claims { Claim, Number, Refusal }
import ./desk { Desk }
import ./messages { Refused }
import ./office { Office }
import ./old_copy
import ./ticket { Ticket }
import ./trees

// `replaced` is the claim whose copy made way for this one's.
pub data Loan { made: Claim, replaced: Number? }

// Claims a client, and makes a copy that's named after it in the folder `into`. The copy is whole
// before the claim is made, and only gets its name afterward. If a run is cut off between those
// two, or before it has cleared an old copy away, the same command finishes it.
pub fn check_out(office: Office, client: Str, holder: Str, into: Path, may_replace: Bool) -> Loan {
  // Nobody is handed a copy unless this run made the claim, or found its ticket in the draft.
  claim before Delivery.finish(_) {
    Desk.check_out returned _ or Delivery.drafted_ticket returned some(_)
  }

  // What's in the copy's place stays there until it has passed inspection, and the claim is made.
  claim before old_copy.move_aside(_, name) {
    old_copy.inspect(name: name) returned _
      and (Desk.check_out returned _ or Delivery.drafted_ticket returned some(_))
  }

  claim if not may_replace {
    old_copy.move_aside never called and old_copy.clear never called
  }

  var desk = Desk.open(office, client)
  delivery = Delivery.open(office, into, client)
  if may_replace { return replace_old_copy(edit desk, delivery, holder) }
  Loan { made: lend(edit desk, delivery, holder), replaced: none }
}

// A plain checkout. If the client is out, it only goes on as a retry.
fn lend(edit desk: Desk, delivery: Delivery, holder: Str) -> Claim {
  if desk.ledger.current() is some(held) {
    require_retry(delivery, held, holder)
    delivery.finish()
    return held
  }

  delivery.require_free()
  made = draft_and_claim(edit desk, delivery, holder)
  delivery.finish()
  made
}

// A checkout with `--replace`. The old copy is only cleared away once the new one is in its place.
fn replace_old_copy(edit desk: Desk, delivery: Delivery, holder: Str) -> Loan {
  made = match desk.ledger.current() {
    none => begin_replacement(edit desk, delivery, holder)
    some(held) => resume_replacement(desk, delivery, held, holder)
  }

  Loan { made, replaced: clear_old_copy(desk, delivery) }
}

fn begin_replacement(edit desk: Desk, delivery: Delivery, holder: Str) -> Claim {
  has_old_copy = delivery.is_taken()
  prepare_place(desk, delivery, has_old_copy)
  made = draft_and_claim(edit desk, delivery, holder)
  if has_old_copy { old_copy.move_aside(delivery.into, delivery.name) }
  delivery.finish()
  made
}

// The run that made the claim `held` may have been cut off before or after any of its last steps.
fn resume_replacement(desk: Desk, delivery: Delivery, held: Claim, holder: Str) -> Claim {
  if held.holder == holder and old_copy.is_left_by(held, desk, delivery.into) { return held }
  require_retry(delivery, held, holder)
  if delivery.is_taken() {
    prepare_place(desk, delivery, has_old_copy: true)
    old_copy.move_aside(delivery.into, delivery.name)
  }

  delivery.finish()
  held
}

// Refuses an old copy that has to stay. Then it frees the hidden names, since an older claim's run
// may have been cut off before it had cleared up.
fn prepare_place(desk: Desk, delivery: Delivery, has_old_copy: Bool) {
  if has_old_copy {
    _ = old_copy.inspect(desk, delivery.into, delivery.name)
    require_movable(desk.office, "{delivery.path}/{delivery.name}")
  }

  _ = clear_old_copy(desk, delivery)
}

// Refuses a checkout of a client that's out, unless it's to this holder, and the copy is waiting.
fn require_retry(delivery: Delivery, held: Claim, holder: Str) {
  if held.holder != holder or delivery.drafted_ticket()?.token != held.token {
    fail Refusal.already_out(held)
  }
}

fn draft_and_claim(edit desk: Desk, delivery: Delivery, holder: Str) -> Claim {
  claim if succeeds { Desk.check_out returned _ }

  token = codec.hex(Random.bytes(16))
  ticket = Ticket { client: desk.client, number: desk.ledger.next_number(), token }
  taken = delivery.draft(draft => {
    ticket.save_in(draft)
    (copied, private) = privacy.copy_out(desk.office.folder, desk.client, draft)
    desk.save_private_list(token, private)
    copied
  })

  // Where locks don't work, another checkout may have won while this one was copying.
  desk.check_out(token, holder, taken) catch Refusal(refusal) {
    trees.tidy(delivery.into, delivery.draft_name())
    fail refusal
  }
}

fn clear_old_copy(desk: Desk, delivery: Delivery) -> Number? {
  for name in old_copy.hidden_names(desk.client) {
    require_no_office_in(desk.office, "{delivery.path}/{name}")
  }

  old_copy.clear(desk, delivery.into)
}

fn require_movable(office: Office, place: Path) {
  require_no_office_in(office, place)
  if trees.contains_working_folder(place) {
    fail Refused { message: "that copy is about to be replaced. Run checkout from outside it" }
  }
}

fn require_no_office_in(office: Office, place: Path) {
  if office.is_within(place) {
    fail Refused { message: "the office is in the way of that copy" }
  }
}

// Returns where the copy is. It has no ticket, so it can never be checked in.
pub fn copy_read_only(office: Office, client: Str, into: Path) -> Text {
  claim Desk.check_out never called

  desk = Desk.open(office, client)
  delivery = Delivery.open(office, into, "{client}-read-only")
  delivery.require_free()
  _ = delivery.draft(draft => privacy.copy_read_only(desk.office_copy(), draft))
  delivery.finish()
  delivery.into.name_of(delivery.name)
}

// The claim is named by its number, so that one made a moment ago isn't revoked in its place.
pub fn revoke(office: Office, client: Str, number: Number, reason: Str) {
  claim before Desk.end(_, ended, ending) {
    if ending is :revoked(_, _) { ended == number }
  }

  claim if succeeds { Desk.end(number: number) returned _ }

  if Process.user() != office.accountant_user_id {
    fail Refused { message: "only the accountant can revoke a claim" }
  }

  var desk = Desk.open(office, client)
  desk.end(number, :revoked(Clock.now(), reason)) catch io.Error { reason: :exists, .. } {
    fail Refusal.not_current(number)
  }
}

// A copy on its way to `name`, in the folder `into`, which is at `path`. It's made under a hidden
// name, so nobody works in half of one.
type Delivery { path: Path, into: io.Folder, name: Text, lock: io.Lock }

fn Delivery.open(office: Office, path: Path, name: Str) -> Delivery {
  claim before io.Folder.open_to_edit(opened) { io.is_within(path: opened) returned false }

  office.require_outside(path)
  into = io.Folder.open_to_edit(path)
  require_outside_copies(path)
  lock = into.lock()
  delivery = Delivery { path, into, name, lock }

  // Whatever has the draft's name is about to be removed.
  require_no_office_in(office, "{path}/{delivery.draft_name()}")
  delivery
}

// The outer copy's check-in would take the inner one's files for its own.
fn require_outside_copies(path: Path) {
  ticket = {
    nearest = file_details.find_upward(path, [trees.ticket_name]) else return
    nearest.path.display()
  } catch failure {
    match failure {
      file_details.UntrustedOwner(found) => found.path  // A colleague's copy counts too.
      io.Error { reason: :denied, .. } => return        // This user can't look any higher.
      io.Error(error) => fail error
    }
  }

  fail Refused { message: "a copy can't go inside another. Its ticket is {ticket}" }
}

fn Delivery.draft_name(self) -> Text { ".{@name}.books-draft" }

fn Delivery.drafted_ticket(self) -> Ticket? {
  if @into.exists(@draft_name()) { Ticket.found_in(@into.subfolder(@draft_name())) } else { none }
}

fn Delivery.is_taken(self) -> Bool { @into.exists(@name) }

fn Delivery.require_free(self) {
  if @is_taken() {
    fail Refused { message: "{@into.name_of(@name)} already exists. Move it out of the way first" }
  }
}

fn Delivery.draft<T: Owned>(self, fill: fn(io.Folder) -> T fails io.Error) -> T {
  draft = @draft_name()
  @into.remove_tree(draft)
  @into.make_folders(draft, mode: 0o700)
  {
    filled = fill(@into.subfolder(draft))
    @into.sync_tree(draft)
    filled
  } catch failure {
    trees.tidy(@into, draft)
    fail failure
  }
}

fn Delivery.finish(self) { @into.rename_new(@draft_name(), @name) }
