// The office is a folder with a subfolder for each client. Beside those it has:
//
//     _reviews/                    review folders, for people to work through and remove
//     _replaced/CLIENT/claim-N/    the files that a check-in replaced, until people remove them
//       and claim-N-review/        the review that an adoption was made from
//     .books/office.json           who the accountant is
//     .books/clients/CLIENT/
//       N.claim.json               each claim
//       N.ended.json               how it ended, once it has
//       lists/TOKEN.KIND.json      a claim's lists of files, one for each desk.ListKind
//       closing.json               the closings and reopenings that wait for a check-in
//       lock                       whose turn it is at this client (desk.stet)
//       pending/                   a check-in that's under way, or was cut off (landing.stet)
//       scratch/                   work that's half made or half removed, which each turn clears
//
// office.json, the claims and the endings are created once and never changed, so they can be read
// without a lock. Only the claim of an adoption that's undone is taken away again, while that's
// still pending, by renaming it .TOKEN.undone. The rest is only changed in a client's turn.
import io
import json { Json }
import unix
import ./access/staff
import ./claims { Claim, Ending, Ledger }
import ./messages { Damaged, Refused }
import ./root { Root, records_name, replaced_name, reviews_name }
import ./trees

// These paths, and the others that this module gives, are relative to .books.
const clients_folder = "clients"
const setup_file = "office.json"

data Setup { accountant_user_id: Int }

Setup is Json { is_saved = true }

pub type Office {
  path: Path,
  pub readonly folder: io.Folder,   // the whole office, open only to read
  pub readonly records: io.Folder,  // .books, open to edit
  pub readonly root: Root,
  pub readonly accountant_user_id: Int,
}

// Makes an existing folder an office, with this user as its accountant.
pub fn set_up(path: Path) {
  top = Root.open(path)
  top.make_records()
  top.make_reviews()
  records = top.records()
  staff.make_folders(records, clients_folder)
  setup = Setup { accountant_user_id: unix.Process.user() }
  create_record(records, setup_file, json.encode(setup)) catch io.Error { reason: :exists, .. } {
    fail Refused { message: "{io.Folder.open_to_read(path).name} is already an office" }
  }
}

pub fn Office.open(path: Path) -> Office {
  folder = io.Folder.open_to_read(path)
  if not folder.exists("{records_name}/{setup_file}") {
    fail Refused { message: "{folder.name} isn't an office. The accountant makes it one with init" }
  }

  top = Root.open(path)
  records = top.records()
  setup = read_record<Setup>(records, setup_file)
  Office { path, folder, records, root: top, accountant_user_id: setup.accountant_user_id }
}

pub fn read_record<T: Json + Owned>(folder: io.Folder, path: Str) -> T {
  json.decode_saved<T>(folder.read(path)) catch json.Error(problem) {
    fail Damaged { path: folder.name_of(path), problem: "{problem}" }
  }
}

// Returns none only if there's no such file. One that can't be read or understood is a failure.
pub fn find_record<T: Json + Owned>(folder: io.Folder, path: Str) -> T? {
  if folder.exists(path) { read_record<T>(folder, path) } else { none }
}

// Fails with :exists if the name is taken. `save_new` alone won't do, since it drafts under a fixed
// name that only a lock protects. Where locks don't work, one run could publish another's draft.
pub fn create_record(folder: io.Folder, path: Str, text: Str) {
  claim if succeeds {
    any io.Folder.rename_new(_, draft, to, _, _) returned _ {
      to == path and io.Folder.save_new(path: draft, data: text.bytes) returned _
    }
  }

  draft = staff.draft_for(path)
  folder.save_new(draft, text, durable: false)
  staff.share(folder, draft)
  folder.rename_new(draft, path) catch failure {
    trees.tidy(folder, draft)
    fail failure
  }
}

pub fn records_folder(client: Str) -> Text { "{clients_folder}/{client}" }

pub fn pending_folder(client: Str) -> Text { "{records_folder(client)}/pending" }

// The rule in main.stet against overwriting these two goes by their suffixes.
pub fn claim_file(client: Str, number: Int) -> Text {
  claim result.ends_with(".claim.json")

  "{records_folder(client)}/{number}.claim.json"
}

pub fn ending_file(client: Str, number: Int) -> Text {
  claim result.ends_with(".ended.json")

  "{records_folder(client)}/{number}.ended.json"
}

fn is_client_name(name: Str) -> Bool {
  if name == reviews_name or name == replaced_name { return false }
  not (name.is_empty() or name.starts_with(".") or name.has('/'))
}

pub fn Office.has_copy_of(self, client: Str) -> Bool {
  is_client_name(client) and @folder.stat(client)?.kind == :folder
}

// A client whose folder has been moved away still has its claims.
pub fn Office.require_client(self, client: Str) {
  if @has_copy_of(client) { return }
  if is_client_name(client) and @records.exists(records_folder(client)) { return }
  fail Refused { message: "there's no client named {client}" }
}

// A copy inside the office would pass for a client, or for some of a client's files.
pub fn Office.require_outside(self, place: Path) {
  if io.is_within(place, @path) {
    fail Refused { message: "a copy has to be outside the office" }
  }
}

pub fn Office.is_within(self, place: Path) -> Bool { io.is_within(@path, place) }

pub fn Office.clients(self) -> List<Text> {
  var names = Set.of(@records.list_names(clients_folder).filter(name => is_client_name(name)))
  for name in @folder.list_names() {
    // One that can't be looked at is listed, so that its failure is reported as its own.
    is_client = @has_copy_of(name) catch _ { true }
    if is_client { names.add(name) }
  }

  names.keys().sorted()
}

pub fn Office.review_path(self, name: Str) -> Text { @folder.name_of("{reviews_name}/{name}") }

pub fn Office.has_review(self, name: Str) -> Bool { @folder.exists("{reviews_name}/{name}") }

// Returns a folder's name among the reviews, whatever path it was opened by.
pub fn Office.review_name(self, opened: io.Folder) -> Text? {
  wanted = try opened.stat()
  entries = @folder.list(reviews_name) catch io.Error { reason: :missing, .. } { [] }
  entries.first_where(entry => entry.stat.is_same_file(wanted))?.name
}

// Moves a synced folder in among the reviews. If one has that name already, it has the same
// findings and someone may be working in it, so it stays.
pub fn Office.publish_review(self, draft: Str, name: Str) {
  @root.make_reviews()
  @records.rename_new(draft, name, into: @root.reviews()) catch io.Error { reason: :exists, .. } {
    @sync_reviews()
  }
}

// A run may have been killed after it published a review, and before it synced that.
pub fn Office.sync_reviews(self) { @root.sync(reviews_name) }

pub fn Office.reviews(self) -> List<Text> {
  @sync_reviews()
  @folder.list_names(reviews_name) catch io.Error { reason: :missing, .. } { [] }
}

// Replays a client's records through the ledger's rules, so a set that breaks them is never used.
pub fn Office.ledger(self, client: Str) -> Ledger {
  names = @records.list_names(records_folder(client)) catch io.Error { reason: :missing, .. } { [] }
  newest = names.filter_map(name => name.cut('.').0.to_int()).max() else 0
  var ledger = Ledger.new()
  for number in 1..=newest {
    path = claim_file(client, number)
    saved = read_record<Claim>(@records, path)
    replayed = ledger.check_out(
      saved.token, saved.holder, saved.since, saved.adopted_from,
    ) catch _ {
      fail Damaged { path: @records.name_of(path), problem: "the claim before it never ended" }
    }

    if replayed != saved {
      fail Damaged { path: @records.name_of(path), problem: "wrong number" }
    }

    if @records.exists(ending_file(client, number)) {
      ledger.end(saved.number, read_record<Ending>(@records, ending_file(client, number)))
    }
  }

  ledger
}
