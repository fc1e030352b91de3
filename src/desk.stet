// One run's turn at a client. The turn is an flock, which ends with the process. A claim is a file,
// which doesn't.
import codec
import io
import json
import ./access/permissions
import ./access/privacy { Privacy, PrivateList }
import ./access/staff
import ./claims { Claim, Ending, Ledger, Number, Refusal }
import ./contents { Contents, Work }
import ./incoming { Incoming }
import ./landing
import ./office {
  Office, claim_file, create_record, ending_file, find_record, read_record, records_folder,
}
import ./review { rescue_name }
import ./trees

// `reviews` names the review folders that were published in this turn, and `kept_for` the claim
// whose replaced files were.
pub type Desk {
  pub readonly office: read Office,
  pub readonly client: Text,
  pub readonly ledger: Ledger,
  pub readonly reviews: List<Text> = [],
  pub readonly kept_for: Number? = none,
  lock: io.File,
}

// Waits until no other run is working on this client, and settles any check-in that was cut off.
pub fn Desk.open(office: Office, client: Str) -> Desk {
  claim if succeeds {
    result.client == client and result.office.accountant_user_id == office.accountant_user_id
  }

  // A ledger that was read before the turn began could be out of date.
  claim before Office.ledger(_, name) { name == client and io.File.lock returned _ }

  office.require_client(client)
  records = records_folder(client)
  staff.make_folders(office.records, records)
  staff.make_folders(office.records, "{records}/lists")

  // This is a file because a lock on a folder wouldn't keep out other machines on a shared disk.
  lock = staff.open_to_write(office.records, "{records}/lock")
  lock.lock()

  // A run that was killed may have left a record unsynced, and this one is about to rely on it.
  office.records.sync(records)
  var desk = Desk { office, client, ledger: office.ledger(client), lock }
  landing.settle(edit desk)
  desk.clear_scratch()
  desk
}

// The folder is open only to read.
pub fn Desk.office_copy(self) -> io.Folder { @office.folder.subfolder(@client) }

// Makes the next claim, on a copy that holds `taken`. Its file is created only if the name is free,
// so two runs can't both make it, even on a disk whose locks don't work.
pub fn Desk.check_out(
  edit self,
  token: Str,
  holder: Str,
  taken: Contents,
  adopted_from: Number? = none,
) -> Claim {
  claim before create_record(_, _, _) { Ledger.check_out returned _ }
  claim if succeeds {
    create_record(path: claim_file(@client, result.number), text: json.encode(result)) returned _
  }

  made = @ledger.check_out(token, holder, Clock.now(), adopted_from)
  @save_list(made, :taken, taken)
  path = claim_file(@client, made.number)
  create_record(@office.records, path, json.encode(made)) catch io.Error { reason: :exists, .. } {
    fail Refusal.already_out(read_record<Claim>(@office.records, path))
  }

  made
}

// An ending is created in the same way, so of two that race, the first one stands.
pub fn Desk.end(edit self, number: Number, ending: Ending) {
  claim before create_record(_, _, _) { Ledger.end(number: number) returned _ }
  claim if succeeds {
    create_record(path: ending_file(@client, number), text: json.encode(ending)) returned _
  }

  @ledger.end(number, ending)
  create_record(@office.records, ending_file(@client, number), json.encode(ending))
}

pub fn Desk.has_ended(self, number: Number, token: Str) -> Bool {
  @ledger.find(number, token)?.ending is not none
}

// Takes back the claim of an adoption that didn't happen, if it got as far as making one.
pub fn Desk.withdraw(edit self, token: Str) {
  claim before io.Folder.rename_new(_, path, _, _, _) {
    last Office.ledger returned ledger
      and ledger.current() is some(held)
      and held.token == token
      and path == claim_file(old @client, held.number)
  }

  @ledger = @office.ledger(@client)  // A claim that couldn't be saved may be on the disk, or not.
  if @ledger.current() is some(held) and held.token == token {
    // The new name can only be taken once. So where locks don't work, a run that comes second can't
    // take away a newer claim. Both names are left if a rename on NFS is cut off.
    records = @office.records
    (path, aside) = (claim_file(@client, held.number), "{records_folder(@client)}/.{token}.undone")
    records.rename_new(path, aside) catch io.Error { reason: :exists, .. } {
      if records.stat(path)?.inode == records.stat(aside)?.inode { records.remove(path) }
    }

    @ledger = @office.ledger(@client)
  }
}

// The lists that a claim may have. A case's name is part of its file's.
pub type ListKind =
  | taken     // what its copy held at the checkout
  | returned  // what that held at the check-in
  // what that held when it last went to a review, after the claim had ended. It's filed under the
  // latest adoption of the copy's work, if there has been one, which shows which came first.
  | reviewed
  | adopted  // the work that it brought in, if it's an adoption
  | private  // what was private at the checkout, if anything was

// Those that list all of a copy's contents.
pub type ContentsKind = ListKind where it is :taken | :returned | :reviewed

pub fn Desk.list(self, made: Claim, kind: ContentsKind) -> Contents {
  read_record<Contents>(@office.records, @list_file(made.token, kind))
}

pub fn Desk.find_list(self, made: Claim, kind: ContentsKind) -> Contents? {
  find_record<Contents>(@office.records, @list_file(made.token, kind))
}

pub fn Desk.save_list(self, made: Claim, kind: ContentsKind, held: Contents) {
  staff.save(@office.records, @list_file(made.token, kind), json.encode(held))
}

// Returns what an adoption brought in. One that an earlier release made has no record of it.
pub fn Desk.adopted_work(self, adoption: Claim) -> Work {
  find_record<Work>(@office.records, @list_file(adoption.token, :adopted)) else Work {}
}

pub fn Desk.save_adopted_work(self, adoption: Claim, work: Work) {
  staff.save(@office.records, @list_file(adoption.token, :adopted), json.encode(work))
}

pub fn Desk.save_private_list(self, token: Str, list: PrivateList) {
  if list.private.is_empty() { return }
  staff.save(@office.records, @list_file(token, :private), json.encode(list))
}

// Goes by what was private in the copy that this work was first done in. `office` is what a
// scan found in the office copy.
pub fn Desk.privacy_of(self, incoming: Incoming, office: Contents) -> Privacy {
  path = @list_file(@ledger.lent_under(incoming.number).token, :private)
  list = find_record<PrivateList>(@office.records, path) else PrivateList {}
  Privacy.new(@office.root, @client, @office_copy(), office, incoming, list)
}

// A list is named by the token, so that a run that fails to make its claim can't overwrite
// another's.
fn Desk.list_file(self, token: Str, kind: ListKind) -> Text {
  "{records_folder(@client)}/lists/{token}.{kind.name}.json"
}

// Makes a folder among the records that's as private as the client's own, has `fill` fill it, syncs
// it and returns its path. Unless it's moved away, it's removed in the next turn.
pub fn Desk.fill_scratch(self, fill: fn(Str) fails io.Error) -> Text {
  scratch = @new_scratch_path()
  {
    permissions.make_folder_like(@office_copy(), @office.records, scratch)
    fill(scratch)
    @office.records.sync_tree(scratch)
  } catch failure {
    @clear_scratch()
    fail failure
  }

  scratch
}

// The folder first leaves its place in one step, so a crash can't leave half of it there.
pub fn Desk.discard(self, path: Str) {
  @office.records.rename_new(path, @new_scratch_path())
  @clear_scratch()
}

pub fn Desk.publish_review(edit self, draft: Str, name: Str) {
  @office.publish_review(draft, name)
  @reviews.push(name)
  @clear_scratch()
}

// Returns false, and leaves `draft` where it is, if something is in the way.
pub fn Desk.keep_replaced(edit self, draft: Str, number: Number) -> Bool {
  is_kept = @office.root.keep_replaced(draft, @client, number)
  if is_kept { @kept_for = number }
  is_kept
}

// Moves an adopted review in among the replaced files. If it can't go there, a person has to look.
pub fn Desk.retire_review(edit self, name: Str, number: Number) {
  if not @office.has_review(name) or @office.root.keep_review(name, @client, number) { return }
  rescued = rescue_name(@client, number)
  @office.root.reviews().rename_new(name, rescued) catch io.Error { reason: :denied, .. } {
    @reviews.push(name)
    return
  }

  @reviews.push(rescued)
}

fn Desk.new_scratch_path(self) -> Text {
  staff.make_folders(@office.records, @scratch_folder())
  "{@scratch_folder()}/{codec.hex(Random.bytes(8))}"
}

fn Desk.clear_scratch(self) { trees.tidy(@office.records, @scratch_folder()) }
fn Desk.scratch_folder(self) -> Text { "{records_folder(@client)}/scratch" }
