// All the helpers that more than one file of tests uses. Most of them run the real main, on a
// simulated machine.
import codec
import file_details
import io
import sha256
import sim
import system
import tasks
import unix { FileControl }
import server/scenarios {
  CommandResult, main_host, read_file, remove_file, run_command, start_command, write_file,
}
import ./compare { Comparison, Sides }
import ./contents { Contents, parents }
import ./main

// Setting an office up, and running commands there

const first_files: [(Str, [u8])] = [
  ("office/acme/ledger", "ledger 0"),
  ("office/acme/notes", "notes 0"),
  ("office/acme/2026/vat", "vat 0"),
  ("office/birch/ledger", "birch 0"),
  ("ann/diary", ""),
  ("bob/diary", ""),
]

pub const first_acme: List<Text> = ["2026/vat: vat 0", "ledger: ledger 0", "notes: notes 0"]

pub fn with_office(scene: fn()) { with_office_running(main.main, scene) }

pub fn with_office_running(program: concurrent fn() -> u8, scene: fn()) {
  scenarios.run(
    program,
    autostart: false,
    settings: ["BOOKS_OFFICE=office"],
    files: first_files,
    () => {
      expect run_command("init").exit_code == 0
      scene()
    },
  )
}

pub const ann_checks_out = "checkout acme --by Ann --into ann"
pub const bob_checks_out = "checkout acme --by Bob --into bob"
pub const ann_replaces = "checkout acme --by Ann --into ann --replace"

pub fn succeed(command: Str) -> Text {
  result = run_command(command)
  expect (result.exit_code, result.stderr) == (0, "")
  result.stdout
}

pub fn needing_review(command: Str) -> Text {
  result = run_command(command)
  expect (result.exit_code, result.stderr) == (4, "")
  result.stdout
}

pub fn refused(message: Str) -> CommandResult {
  CommandResult { exit_code: 1, stderr: "books: {message}\n" }
}

// Returns the path of each review folder.
pub fn reviews() -> List<Text> {
  succeed("status").lines().filter_map(line => Text(try line.strip_prefix("To review: ")))
}

// Reading and changing the disk

pub fn on_disk<T: Owned>(work: fn(io.Folder) -> T fails io.Error) -> T {
  main_host().run_function(() => {
    work(io.Folder.open_to_edit(".")) catch failure { panic("{failure}") }
  })
}

// Returns a line for each file below a folder, with its text, leaving out a copy's ticket. It walks
// the folder, because the fake disk's own map has a hard-linked file under only one of its names.
pub fn files_in(path: Str) -> List<Text> {
  on_disk(top => {
    folder = top.subfolder(path)
    folder
      .walk(enter: _ => true)
      .filter(entry => entry.stat.kind is :file and entry.name != ".books-ticket.json")
      .map(entry => "{entry.name}: {folder.read_text(entry.name)}")
  })
}

pub fn review_files(review: Str) -> List<Text> {
  files_in(review).filter(line => line.cut(':').0 is not "REPORT.txt" | ".books-review.json")
}

pub fn names_in(path: Str) -> List<Text> { on_disk(top => top.list_names(path)) }

pub fn is_folder(path: Str) -> Bool { main_host().edit_disk(disk => disk.is_folder(path)) }

// Leaves the folder `top` with just these files, each given by its path and its text.
pub fn fill(top: Str, files: [(Str, Str)]) {
  on_disk(folder => folder.remove_tree(top))
  for (path, text) in files { write_file("{top}/{path}", text) }
}

pub fn move(from: Str, to: Str) { on_disk(top => top.rename_new(from, to)) }

pub fn set_mode(path: Str, mode: Int) {
  on_disk(top => file_details.set_metadata(top, path, mode: mode))
}

pub fn mode_of(path: Str) -> Int {
  on_disk(top => file_details.metadata_in(top, path)?.mode) else panic("can't find {path}")
}

// Returns, as a mode's bits, whether the group and others can get from `top` to a file and read it.
pub fn readers(top: Str, path: Str) -> Int {
  folders = [Text(top)] + parents(path).map(folder => "{top}/{folder}")
  var bits = mode_of("{top}/{path}") & 0o044
  for folder in folders { bits &= (mode_of(folder) & 0o011) << 2 }
  bits
}

// Faults and races

// Runs `command`, and calls `meddle` before one of its file operations, for each of them in turn.
pub fn interrupt<T: Owned>(
  command: Str,
  meddle: concurrent fn() -> T,
  most: Int = 600,
) -> (CommandResult, T) {
  operation = each(1..=most)
  (result, meddled) =
    sim.pause_at_file_operation(operation, 1m, () => run_command(command), _ => meddle())
  if operation == most { expect meddled is none }  // So no operation was left out.
  (result, meddled else meddle())
}

// Runs `command`, and kills it as soon as there's a file at `path`.
pub fn kill_at(command: Str, path: Str) {
  _ = start_command(command)
  while read_file(path) is none { _ = tasks.sleep(1ms) }
  main_host().kill()
}

// Runs two commands at once, in many orders, and returns their exit codes.
pub fn race(first: Str, second: Str) -> List<Int> {
  commands = [first, second]
  simulate(only: [], () => tasks.map_index(2, at => run_command(commands[at]).exit_code))
}

// Grants every lock at once, as a share does whose locks only hold on each machine.
data BrokenLocks {}

BrokenLocks is FileControl {
  fn flock(self, _file: system.OpenFile, _mode: system.Lock) -> FileControl.flock { :done }

  forward reopen, check_write_access_in, open_append, append, set_crash_log, set_crash_file
  forward make_pipe_in, remove_in, remove_folder_in, rename_new_in, swap_in, link_in, symlink_in
  forward any_link_in, chmod_in, chown_in, set_times_in, sync_filesystem, send_to_drive
  forward set_attribute, clone_file
}

// NFS, where that's likeliest, also has no rename that refuses to replace.
pub fn without_locks(scene: fn()) {
  with_office_running(
    () => with FileControl = BrokenLocks {} { main.main() },
    () => {
      main_host().edit_disk(disk => disk.supports_new_renames = each(true, false))
      scene()
    },
  )
}

// Histories that tests start from

// Ann and the office each change acme, and both change its ledger.
pub fn diverge() {
  _ = succeed(ann_checks_out)
  write_file("ann/acme/ledger", "ledger ann")
  write_file("ann/acme/2027/vat", "vat ann")
  remove_file("ann/acme/notes")
  write_file("office/acme/ledger", "ledger office")
  write_file("office/acme/letter", "letter office")
}

pub const findings: List<Text> = [
  "conflicting    ledger (changed in the copy, changed in the office)",
  "safe to adopt  2027/vat (added)",
  "safe to adopt  notes (deleted)",
  "1 untouched, 2 safe to adopt, 1 conflicting",
]

pub const diverged_review: List<Text> = [
  "conflicting/office/ledger: ledger office",
  "conflicting/returned/ledger: ledger ann",
  "safe-to-adopt/2027/vat: vat ann",
]

pub const merged_acme: List<Text> = [
  "2026/vat: vat 0",
  "2027/vat: vat ann",
  "ledger: ledger office",
  "letter: letter office",
]

// Checks in Ann's copy, and returns the review that it makes.
pub fn ann_comes_back() -> Text {
  result = run_command("checkin ann/acme")
  expect result.exit_code == 4
  Text(result.stdout.lines().last()?.strip_prefix("To review: ") else panic("no review"))
}

// Returns a review in which ledger conflicts, and it's safe to change 2026/vat, add 2027/vat and
// delete notes.
pub fn revoked_review() -> Text {
  _ = succeed(ann_checks_out)
  write_file("ann/acme/ledger", "ledger ann")
  write_file("ann/acme/2026/vat", "vat ann")
  write_file("ann/acme/2027/vat", "vat new")
  remove_file("ann/acme/notes")
  write_file("office/acme/ledger", "ledger office")
  _ = succeed("revoke acme 1")
  ann_comes_back()
}

// What `checkout --replace` answers

pub fn expect_replaced(output: Str, holder: Str, number: Int, earlier: Int) {
  [first, second] = output.lines() else panic("expected two lines, but got {output}")
  expect first.starts_with("acme is out to {holder} since ")
  expect first.ends_with(" UTC (claim {number}).")
  expect second == "Replaced the copy from claim {earlier}."
}

pub fn expect_refused(message: Str, command: Str = ann_replaces) {
  before = (names_in("ann"), files_in("ann"), succeed("status acme"))
  expect run_command(command) == refused(message)
  expect (names_in("ann"), files_in("ann"), succeed("status acme")) == before
}

pub fn unreturned_work(path: Str) -> Text {
  "ann/acme has work that was never checked in, such as {path}. Check it in first"
}

// An earlier release's records

// One claim. Its records are spelled out here, and not encoded by the program, so that the tests
// notice if those of an existing office can no longer be read.
pub data Earlier {
  client: Text = "acme",
  number: Int = 1,
  holder: Text = "Ann",
  since: Text = "2027-01-04T09:00:00Z",
}

fn Earlier.token(self) -> Text { codec.hex(sha256.sha256("{@client} {@number}")[..16]) }

fn Earlier.record(self, name: Str, text: Str) {
  write_file("office/.books/clients/{@client}/{name}.json", text)
}

fn Earlier.list(self, kind: Str, files: [(Str, Str)]) {
  digests = files.map(((path, text)) => "\"{path}\":\"{codec.hex(sha256.sha256(text))}\"")
  folders = Set.of(files.flat_map(((path, _)) => parents(path))).map(path => "\"{path}\"")
  fields = "\"files\":\{{digests.join(",")}},\"folders\":[{folders.join(",")}]"
  @record("lists/{@token()}.{kind}", "\{{fields}}")
}

pub fn Earlier.took(self, files: [(Str, Str)]) {
  fields = "\"number\":{@number},\"token\":\"{@token()}\",\"holder\":\"{@holder}\""
  @record("{@number}.claim", "\{{fields},\"since\":\"{@since}\"}")
  @list("taken", files)
}

pub fn Earlier.checked_in(self, files: [(Str, Str)]) {
  @list("returned", files)
  @record("{@number}.ended", `{"checked_in":"2027-01-04T17:00:00Z"}`)
}

pub fn Earlier.was_revoked(self) {
  @record("{@number}.ended", `{"revoked":["2027-01-04T17:00:00Z",""]}`)
}

pub fn Earlier.left_copy(self, top: Str, files: [(Str, Str)]) {
  fill(top, files)
  fields = "\"client\":\"{@client}\",\"number\":{@number},\"token\":\"{@token()}\""
  write_file("{top}/.books-ticket.json", "\{{fields}}")
}

// Contents for tests that need no disk

// Each word is a file and its digest, as in a/b=1, or a folder, as in a/.
pub fn holding(words: Str) -> Contents {
  var held = Contents {}
  for word in words.words() {
    (path, digest) = word.cut('=')
    held.folders.extend(parents(path))
    if digest is some(given) { held.files[path] = given }
  }

  held
}

pub fn compared(base: Str, office: Str, returned: Str) -> Comparison {
  Comparison.new(Sides {
    base: holding(base),
    office: holding(office),
    returned: holding(returned),
  })
}
