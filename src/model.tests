// Runs whole histories on the real main and on a plain model, and compares them after each step.
// The model is written from SPEC.md, README.md and NOTES.md. It calls none of the program's code,
// and hashes nothing.
import file_details
import io
import system
import server/scenarios { CommandResult, main_host, run_command, write_file }
import ./helpers {
  files_in, is_folder, mode_of, on_disk, review_files, reviews, set_mode, succeed, with_office,
}

type Client = acme | birch

// Each of these can be a file or a folder, so they often get in each other's way.
table Place | path: Str {
  ledger    | "ledger"
  notes     | "notes"
  year      | "2026"
  vat       | "2026/vat"
  receipts  | "2026/receipts"
  receipt   | "2026/receipts/1"
}

// A file holds its case's name. Those have one length, so a file's size never shows a change.
type Item = draft | final | folder | nothing

// Neither of these may affect a verdict.
table Looks | modified: Int | mode: Int {
  usual     | 1_800_000_000 | 0o644
  odd       | 4_000_000_000 | 0o600
}

data Edit { place: Place, item: Item, looks: Looks = :usual }

// What a person does about one of a review's open files. To merge is to edit it there, and take it.
type Choice = leave | accept | keep | merge

// `which` counts back from the client's newest copy or review. The choices go to the open files in
// order.
type Step =
  | check_out(Client)
  | replace(Client, which: u8)
  | read_only(Client)
  | revoke(Client, which: u8)
  | edit_office(Client, Edit)
  | close(Client, Place)
  | reopen(Client, Place)
  | edit_copy(Client, which: u8, List<Edit>)
  | check_in(Client, which: u8)
  | adopt(Client, which: u8, List<Choice>)

// Each file's path and text, and each folder's path.
data Tree { files: Map<Text, Text> = Map(), folders: Set<Text> = Set() }

fn is_in(path: Str, folder: Str) -> Bool { path.starts_with("{folder}/") }

fn is_in_any(path: Str, folders: Set<Text>) -> Bool { folders.any(folder => is_in(path, folder)) }

fn folders_above(path: Str) -> List<Text> {
  Place.all.filter(place => is_in(path, place.path)).map(place => Text(place.path))
}

// Makes an edit on the disk and in the model. Whatever is in its way is removed.
fn Tree.change(edit self, top: Str, change: Edit) {
  (path, item) = (change.place.path, change.item)
  is_kept = if item is :folder { @folders.has(path) } else { item != :nothing and @files.has(path) }
  gone = folders_above(path).first_where(above => @files.has(above)) else Text(path)
  if not is_kept {
    @files.retain((name, _) => name != gone and not is_in(name, gone))
    @folders.retain(name => name != gone and not is_in(name, gone))
  }

  @folders.extend(folders_above(path))
  match item {
    :draft | :final => @files[path] = item.name
    :folder => @folders.add(path)
    :nothing => {}
  }

  in_folder(top, folder => {
    if not is_kept { folder.remove_tree(gone) }
    for above in folders_above(path) { folder.make_folders(above) }
    if item is :folder { folder.make_folders(path) }
    if item is :draft | :final {
      // Writing in place would show if two folders shared this file through a hard link.
      file = folder.open_to_write(path)
      file.resize(0)
      file.write_at(0, item.name)
      modified = system.FileTime.from_seconds(change.looks.modified)
      file_details.set_metadata(folder, path, mode: change.looks.mode, modified: modified)
    }
  })
}

fn in_folder<T: Owned>(top: Str, work: fn(io.Folder) -> T fails io.Error) -> T {
  // People can get into a closed folder if they mean to.
  main_host().edit_disk(disk => disk.ignores_modes = true)
  answer = on_disk(disk => work(disk.subfolder(top)))
  main_host().edit_disk(disk => disk.ignores_modes = false)
  answer
}

fn tree_at(top: Str) -> Tree {
  in_folder(top, folder => {
    var tree = Tree {}
    for entry in folder.walk(enter: _ => true) {
      if entry.stat.kind is :folder {
        tree.folders.add(entry.name)
      } else if entry.name != ".books-ticket.json" {
        tree.files[entry.name] = folder.read_text(entry.name)
      }
    }

    tree
  })
}

data Lent {
  number: Int,
  path: Text,
  base: Tree,
  now: Tree,
  checked_in: Tree? = none,
  handed_in: Tree? = none,  // that, and whatever has been adopted from this copy
  reviewed: Tree? = none,
  reviews: Set<Text> = Set(),
  is_replaced: Bool = false,
}

fn Tree.put(edit self, path: Str, version: Text?) {
  if version is some(text) { @files[path] = text } else { _ = @files.swap_remove(path) }
}

// From now on it's as if this version had been checked in. The last review said nothing about a
// file that it found as it was handed in.
fn Lent.adopt(edit self, path: Str, version: Text?) {
  var tree = @handed_in else @base
  if edit @reviewed is some(reviewed) and reviewed.files.get(path) == tree.files.get(path) {
    reviewed.put(path, version)
  }

  tree.put(path, version)
  @handed_in = tree
}

fn Lent.has_nothing_new(self) -> Bool {
  first = @checked_in else return false
  if @handed_in?.files == first.files { first == @now } else { @handed_in?.files == @now.files }
}

// Returns true if a file has been changed to a version that the office has never been shown.
fn Lent.has_new_work(self, office: Tree) -> Bool {
  var shown = List<Tree>()
  shown.extend([office, @handed_in else @base])
  if @reviewed is some(tree) { shown.push(tree) }
  Place.all.any(
    place => shown.all(tree => tree.files.get(place.path) != @now.files.get(place.path))
  )
}

fn Lent.has_changed_back(self, path: Str, office: Tree) -> Bool {
  handed_in = @handed_in else return false
  taken = @base.files.get(path)
  @now.files.get(path) == taken
    and handed_in.files.get(path) != taken
    and office.files.get(path) != taken
}

// What a check-in finds, and what the office would hold if the claim were current.
data Findings { safe: List<Text>, conflicts: List<Text>, merged: Tree }

// Tries the copy's changes on the office's files one by one, with its deletions first.
fn findings(lent: Lent, office: Tree, closed: Set<Text>) -> Findings {
  var found = Findings { safe: [], conflicts: [], merged: Tree { files: office.files } }
  edit files = found.merged.files
  for place in Place.all.sorted_by(place => lent.now.files.has(place.path)) {
    path = place.path
    (theirs, mine) = (office.files.get(path), lent.now.files.get(path))
    if lent.has_changed_back(path, office) {
      found.conflicts.push(path)
      continue
    }

    var was = lent.base.files.get(path)
    if theirs == was and lent.handed_in is some(tree) { was = tree.files.get(path) }
    if mine == was { continue }
    is_taken = files.any((name, _) => is_in(name, path) or is_in(path, name))
      or closed.any(name => name == path or is_in(name, path))
    is_blocked = mine is not none and is_taken
    if is_blocked or (theirs != mine and (theirs != was or is_in_any(path, closed))) {
      found.conflicts.push(path)
    } else {
      found.safe.push(path)
      if mine is some(text) { files[path] = text } else { _ = files.swap_remove(path) }
    }
  }

  found.merged.folders = merged_folders(lent, office, closed, found.merged.files)
  found
}

fn merged_folders(
  lent: Lent,
  office: Tree,
  closed: Set<Text>,
  files: Map<Text, Text>,
) -> Set<Text> {
  var wanted = files.keys()
  for place in Place.all {
    path = place.path
    (was, mine) = (lent.base.folders.has(path), lent.now.folders.has(path))
    is_fixed = closed.has(path) or is_in_any(path, closed)
    is_wanted = if mine == was or is_fixed { office.folders.has(path) } else { mine }
    if is_wanted and not files.any((name, _) => name == path or is_in(path, name)) {
      wanted.push("{path}/")
    }
  }

  Set.of(wanted.flat_map(path => folders_above(path)))
}

// Returns the lines that `review_files` should give for these paths in one part of a review.
fn kept(part: Str, paths: [Text], side: Tree) -> List<Text> {
  paths.filter_map(path => "{part}/{path}: {try side.files.get(path)}")
}

fn listed(output: Str, label: Str) -> List<Text> {
  output.lines().filter_map(line => Text((try line.strip_prefix(label)).trim().cut(' ').0))
}

// Returns the conflicts that are listed with this explanation.
fn explained(output: Str, explanation: Str) -> List<Text> {
  listed(
    output.lines().filter(line => line.ends_with(" ({explanation})")).join("\n"),
    "conflicting",
  )
}

// One of a review's open files, with the office's text and the returned one.
data Open {
  path: Text,
  compared: Text?,
  returned: Text?,
  is_conflict: Bool,
  is_overtaken: Bool = false,  // by another review of the same copy
}

// `work` has each file that the review lists, as it was in the copy that's at `copy_at`.
data Waiting {
  review: Text,
  claim_number: Int,
  files: List<Open>,
  copy_at: Int,
  work: Map<Text, Text?>,
}

// Tries the open files on the office one by one, with the deletions first, and returns each one's
// line.
fn Tree.adopt(
  edit self,
  files: [Open],
  choices: Map<Text, Choice>,
  closed: Set<Text>,
) -> Map<Text, Text> {
  var lines = Map<Text, Text>()
  for file in files.sorted_by(file => file.returned is not none) {
    (path, now) = (file.path, copy @files.get(file.path))
    is_blocked = @files.any((name, _) => is_in(name, path) or is_in(path, name))
      or closed.any(name => name == path or is_in(name, path))
    lines[path] = if now == file.returned {
      "already there  {path}"
    } else if choices[path] is :keep {
      "kept           {path}"
    } else if is_in_any(path, closed) {
      "conflicting    {path} (in a closed folder)"
    } else if now != file.compared or file.is_overtaken {
      "conflicting    {path} (changed in the office since the review)"
    } else if file.is_conflict and choices[path] is :leave {
      "conflicting    {path} (not decided)"
    } else if file.returned is none {
      _ = @files.swap_remove(path)
      "adopted        {path} (deleted)"
    } else if is_blocked {
      "conflicting    {path} (one side has a file where the other has a folder)"
    } else {
      @files[path] = file.returned else panic("it isn't a deletion")
      @folders.retain(name => name != path and not is_in(name, path))
      @folders.extend(folders_above(path))
      "adopted        {path} ({if now is none { "added" } else { "changed" }})"
    }
  }

  lines
}

// One client. `copies` has one for each checkout, oldest first, and `adoptions` has each other
// claim's number with that of the claim that it adopted from.
data Books {
  office: Tree,
  closed: Set<Text> = Set(),
  copies: List<Lent> = [],
  adoptions: Map<Int, Int> = Map(),
  waiting: List<Waiting> = [],
  is_out: Bool = false,
}

fn Books.next_number(self) -> Int { @copies.size + @adoptions.size + 1 }

fn Books.position(self, which: u8) -> Int {
  var present = List<Int>()
  for at, lent in reverse @copies {
    if not lent.is_replaced { present.push(at) }
  }

  present[Int(which) % present.size]
}

data World {
  clients: List<Books>,
  read_only_copies: Map<Text, Tree> = Map(),
  reviews: Map<Text, List<Text>> = Map(),
  replaced: List<Text> = [],
  desks: Int = 0,
}

fn World.new() -> World {
  World { clients: Client.all.map(client => Books { office: tree_at("office/{client.name}") }) }
}

fn World.new_desk(edit self) -> Text {
  @desks += 1
  write_file("desk{@desks}/diary", "")
  "desk{@desks}"
}

fn World.check_in(edit self, client: Client, which: u8) {
  edit books = @clients[Int(client)]
  at = books.position(which)
  is_current = books.is_out and at == books.copies.size - 1
  edit lent = books.copies[at]
  result = run_command("checkin {lent.path}")
  expect result.stderr == ""
  if lent.has_nothing_new() {
    expect listed(result.stdout, "To review:").sorted() == lent.reviews.keys().sorted()
    expect result.exit_code == if lent.reviews.is_empty() { 0 } else { 4 }
    return
  }

  // Adopting a file may only replace a version that this copy has had in the office all along.
  for path in listed(result.stdout, "safe to adopt") {
    theirs = books.office.files.get(path)
    if theirs == lent.now.files.get(path) { continue }
    expect theirs == lent.base.files.get(path)
    if lent.handed_in is some(tree) { expect theirs == tree.files.get(path) }
  }

  found = findings(lent, books.office, books.closed)
  expect listed(result.stdout, "safe to adopt") == found.safe.sorted()
  expect listed(result.stdout, "conflicting") == found.conflicts.sorted()
  expect explained(result.stdout, "in a closed folder")
    == found.conflicts.filter(path => is_in_any(path, books.closed)).sorted()
  expect explained(result.stdout, "changed back after its check-in")
    == found.conflicts
      .filter(path => {
        lent.has_changed_back(path, books.office) and not is_in_any(path, books.closed)
      })
      .sorted()
  expect result.exit_code == if is_current and found.conflicts.is_empty() { 0 } else { 4 }
  if result.exit_code == 4 {
    review = listed(result.stdout, "To review:").last() else panic("no review")
    files = kept("conflicting/office", found.conflicts, books.office)
      + kept("conflicting/returned", found.conflicts, lent.now)
      + kept("safe-to-adopt", if is_current { [] } else { found.safe }, lent.now)
    expect review_files(review).sorted() == files.sorted()
    @reviews[review] = files.sorted()
    lent.reviews.add(review)
    lacking = found.safe.filter(path => {
      not is_current and books.office.files.get(path) != lent.now.files.get(path)
    })

    open = (found.conflicts + lacking).sorted().map(path => Open {
      path,
      compared: books.office.files.get(path),
      returned: lent.now.files.get(path),
      is_conflict: found.conflicts.has(path),
    })

    // A review that's reused stays as it stands.
    earlier = copy books.waiting.first_where(waiting => waiting.review == review)
    books.waiting.retain(waiting => waiting.review != review)
    paths = found.conflicts + if is_current { [] } else { found.safe }
    work = Map.of(paths, path => (path, copy lent.now.files.get(path)))
    books.waiting.push(Waiting {
      review,
      claim_number: lent.number,
      files: earlier?.files else open,
      copy_at: at,
      work,
    })
  }

  // Every version that leaves the office copy is kept.
  folder = "{client.name}/claim-{lent.number}"
  outgoing = books.office.files.keys().filter(path => {
    is_current and found.merged.files.get(path) != books.office.files.get(path)
  })

  expect listed(result.stdout, "Replaced files are kept in")
    == if outgoing.is_empty() { [] } else { ["office/_replaced/{folder}"] }
  if is_current {
    expect is_folder("office/_replaced/{folder}") == not outgoing.is_empty()
  }

  @replaced.extend(kept(folder, outgoing, books.office))

  if is_current {
    lent.checked_in = lent.now
    lent.handed_in = lent.now
    books.office = found.merged
    books.is_out = false
  } else {
    lent.reviewed = lent.now
  }
}

fn World.replace(edit self, client: Client, which: u8) {
  edit books = @clients[Int(client)]
  at = books.position(which)
  earlier = copy books.copies[at]
  desk = earlier.path.cut('/').0
  result = run_command("checkout {client.name} --by Bob --into {desk} --replace")
  expect in_folder(desk, folder => folder.list_names()) == [client.name, "diary"]
  if books.is_out or earlier.has_new_work(books.office) {
    expect result.exit_code == 1 and tree_at(earlier.path) == earlier.now
    return
  }

  number = books.next_number()
  expect (result.exit_code, result.stderr) == (0, "")
  expect result.stdout.ends_with(
    "(claim {number}).\nReplaced the copy from claim {earlier.number}.\n"
  )
  expect tree_at(earlier.path) == books.office
  books.copies[at].is_replaced = true
  books.copies.push(Lent { number, path: earlier.path, base: books.office, now: books.office })
  books.is_out = true
}

fn World.adopt(edit self, client: Client, which: u8, wishes: [Choice]) {
  edit books = @clients[Int(client)]
  if books.waiting.is_empty() { return }
  at = books.waiting.size - 1 - Int(which) % books.waiting.size
  var waiting = copy books.waiting[at]
  var command = "adopt {waiting.review} --by Carol", choices = Map<Text, Choice>()
  for position, edit file in waiting.files {
    choice = wishes.get(position) else :leave
    choices[file.path] = choice
    if choice is :keep { command.add(" --keep {file.path}") }
    if choice is :accept | :merge { command.add(" --take {file.path}") }
    if choice is :merge and file.returned is not none and not books.is_out {
      part = if file.is_conflict { "conflicting/returned" } else { "safe-to-adopt" }
      write_file("{waiting.review}/{part}/{file.path}", "merged")
      file.returned = "merged"
    }
  }

  var after = copy books.office
  fates = after.adopt(waiting.files, choices, books.closed)
  lines = waiting.files.map(file => fates[file.path])
  counts = ["adopted", "already there", "kept", "conflicting"].map(label => {
    "{lines.count(line => line.starts_with(label))} {label}"
  })

  listing = (lines + [counts.join(", ")]).join("\n") + "\n"
  expect succeed("{command} --preview") == listing
  held = files_in(waiting.review)
  result = run_command(command)
  if books.is_out {
    expect result.exit_code == 1
    return
  }

  number = books.next_number()
  folder = "{client.name}/claim-{number}"
  var output = "{client.name}, claim {number}: Carol, adopted from claim {waiting.claim_number}\n"
  output.add(listing)
  outgoing =
    books.office.files.keys().filter(path => after.files.get(path) != books.office.files[path])
  if not outgoing.is_empty() {
    output.add("Replaced files are kept in office/_replaced/{folder}\n")
  }

  @replaced.extend(kept(folder, outgoing, books.office))
  @replaced.extend(held.map(line => "{folder}-review/{line}"))
  _ = @reviews.swap_remove(waiting.review)
  _ = books.waiting.remove(at)
  for edit lent in books.copies { _ = lent.reviews.swap_remove(waiting.review) }

  for path, version in waiting.work {
    is_in_office = match fates.get(path) {
      some(line) => line.starts_with("adopted") or line.starts_with("already there")
      none => after.files.get(path) == version
    }

    if not is_in_office { continue }
    books.copies[waiting.copy_at].adopt(path, version)
    for edit other in books.waiting {
      for edit file in other.files {
        if other.copy_at == waiting.copy_at and file.path == path and file.compared != version {
          file.is_overtaken = true
        }
      }
    }
  }

  left = waiting.files.filter(file => fates[file.path].starts_with("conflicting")).map(file => {
    Open { ..file, compared: after.files.get(file.path), is_conflict: true, is_overtaken: false }
  })

  if not left.is_empty() {
    review = "office/_reviews/{client.name}-claim-{number}-left"
    output.add("To review: {review}\n")
    work = waiting.work.filter((path, _) => left.any(file => file.path == path))
    books.waiting.push(Waiting { ..waiting, review, claim_number: number, files: left, work })
    @reviews[review] = (
      kept("conflicting/office", left.map(file => file.path), after)
        + left.filter_map(file => "conflicting/returned/{file.path}: {try file.returned}")
    ).sorted()
  }

  expect result == CommandResult { exit_code: if left.is_empty() { 0 } else { 4 }, stdout: output }
  books.adoptions[number] = waiting.claim_number
  books.office = after
}

fn World.run(edit self, step: Step) {
  match step {
    :check_out(client) => {
      desk = @new_desk()
      edit books = @clients[Int(client)]
      result = run_command("checkout {client.name} --by Ann --into {desk}")
      expect result.exit_code == if books.is_out { 1 } else { 0 }
      if not books.is_out {
        path = "{desk}/{client.name}"
        books.copies.push(Lent {
          number: books.next_number(),
          path,
          base: books.office,
          now: books.office,
        })
      }

      books.is_out = true
    }
    :replace(client, which) => @replace(client, which)
    :read_only(client) => {
      desk = @new_desk()
      path = "{desk}/{client.name}-read-only"
      _ = succeed("read-only {client.name} --into {desk}")
      expect run_command("checkin {path}").exit_code == 1
      @read_only_copies[path] = @clients[Int(client)].office
    }
    :revoke(client, which) => {
      edit books = @clients[Int(client)]
      number = books.copies[books.position(which)].number
      is_current = books.is_out and number + 1 == books.next_number()
      expect run_command("revoke {client.name} {number}").exit_code
        == if is_current { 0 } else { 1 }
      if is_current { books.is_out = false }
    }
    :edit_office(client, change) => {
      edit books = @clients[Int(client)]
      books.office.change("office/{client.name}", change)
      books.closed = books.closed.intersection(books.office.folders)
    }
    :close(client, place) | :reopen(client, place) => {
      edit books = @clients[Int(client)]
      if not books.office.folders.has(place.path) { return }

      // One client's folders are closed by the commands, and the other's by chmod.
      (command, mode) = if step is :close(_, _) { ("close", 0o555) } else { ("reopen", 0o755) }
      match client {
        :acme => _ = succeed("{command} acme {place.path}")
        :birch => set_mode("office/birch/{place.path}", mode)
      }

      if step is :close(_, _) {
        books.closed.add(place.path)
      } else {
        _ = books.closed.swap_remove(place.path)
      }
    }
    :edit_copy(client, which, changes) => {
      edit books = @clients[Int(client)]
      edit lent = books.copies[books.position(which)]
      for change in changes { lent.now.change(lent.path, change) }
    }
    :check_in(client, which) => @check_in(client, which)
    :adopt(client, which, choices) => @adopt(client, which, choices)
  }

  for client in Client.all {
    books = @clients[Int(client)]
    expect tree_at("office/{client.name}") == books.office
    expect books.closed.all(path => mode_of("office/{client.name}/{path}") == 0o555)
  }
}

// Nothing may have touched a copy, a review or a replaced file, and no claim may have strayed.
fn World.check_the_rest(self) {
  for client in Client.all {
    books = @clients[Int(client)]
    for lent in books.copies { expect lent.is_replaced or tree_at(lent.path) == lent.now }
    history = succeed("status {client.name}").lines().map(line => Text(line))
    expect history[0].contains("out to") == books.is_out
    expect history.size == books.next_number()
    for lent in books.copies {
      expect history[lent.number].contains("checked in") == (lent.checked_in is not none)
      expect not history[lent.number].contains("adopted")
    }

    for number, origin in books.adoptions {
      expect history[number].contains("checked in")
      expect history[number].ends_with(", adopted from claim {origin}")
    }
  }

  for path, tree in @read_only_copies { expect tree_at(path) == tree }
  expect reviews().sorted() == @reviews.keys().sorted()
  for review, files in @reviews { expect review_files(review).sorted() == files }
  replaced = if is_folder("office/_replaced") { files_in("office/_replaced") } else { [] }
  expect replaced.sorted() == @replaced.sorted()
}

fn play(steps: [Step]) {
  with_office(() => {
    var world = World.new()
    for step in steps { world.run(step) }
    world.check_the_rest()
  })
}

test "any history agrees with a plain model" (steps: List<Step>) with scenarios {
  set_time_limit(120s)

  // Both clients start and end with a copy, so that no edit goes uncompared. That last copy
  // comes back twice, as it would after a crash.
  play(
    Client.all.map(client => Step.check_out(client))
      + steps
      + [Client.acme, :birch, :acme, :birch].map(client => Step.check_in(client, 0))
  )
}

test "every pair of edits to one subfolder agrees with the model" with scenarios {
  places = [Place.year, :receipts, :receipt]
  play([
    :edit_office(:birch, Edit { place: :receipts, item: each(Item.draft, :folder, :nothing) }),
    :edit_office(:birch, Edit { place: each(Place.year, :ledger), item: :draft }),
    :check_out(:birch),
    :edit_office(:birch, Edit { place: each(places), item: each(Item.draft, :folder, :nothing) }),
    :edit_copy(:birch, 0, [Edit { place: each(places), item: each(Item.all) }]),
    each(Step.revoke(:birch, 0), :read_only(:birch)),
    :check_in(:birch, 0),
  ])
}

test "every edit in or above a closed folder agrees with the model" with scenarios {
  places = [Place.year, :receipts, :receipt]
  play([
    :edit_office(:birch, Edit { place: each(places), item: each(Item.draft, :folder) }),
    :check_out(:birch),
    :edit_office(:birch, Edit {
      place: each(Place.ledger, :receipt),
      item: each(Item.final, :nothing),
    }),
    :close(:birch, each(Place.year, :receipts)),
    :edit_copy(:birch, 0, [
      Edit { place: each(places), item: each(Item.final, :folder, :nothing) },
    ]),
    each(Step.revoke(:birch, 0), :read_only(:birch)),
    :check_in(:birch, 0),
  ])
}

test "every way to edit a file around its check-in agrees with the model" with scenarios {
  items = [Item.draft, :final, :nothing]
  play([
    :edit_office(:birch, Edit { place: :ledger, item: each(items) }),
    :check_out(:birch),
    :edit_copy(:birch, 0, [Edit { place: :ledger, item: each(items) }]),
    :edit_office(:birch, Edit { place: :ledger, item: each(items) }),
    :check_in(:birch, 0),
    :edit_office(:birch, Edit { place: :ledger, item: each(items) }),
    :edit_copy(:birch, 0, [Edit { place: :ledger, item: each(items) }]),
    :edit_copy(:birch, 0, [Edit { place: :notes, item: each(Item.draft, :nothing) }]),
    :check_in(:birch, 0),
  ])
}

test "changing back in or around a closed folder agrees with the model" with scenarios {
  (places, items) = ([Place.year, :receipts, :receipt], [Item.draft, :final, :nothing])
  first = Edit { place: each(places), item: each(Item.draft, :nothing) }
  play([
    :edit_office(:birch, first),
    :check_out(:birch),
    :edit_copy(:birch, 0, [Edit { place: each(places), item: each(items) }]),
    :check_in(:birch, 0),
    each(Step.close(:birch, :year), :reopen(:birch, :year)),
    :edit_copy(:birch, 0, [first]),
    :check_in(:birch, 0),
  ])
}

test "any edits around an adoption agree with the model" (
  first: List<Edit>,
  in_copy: List<Edit>,
  before_review: List<Edit>,
  after_review: List<Edit>,
  closed: Place?,
  is_revoked: Bool,
  choices: (List<Choice>, List<Choice>),
) with scenarios {
  set_time_limit(120s)
  var steps = first.map(change => Step.edit_office(:acme, change))
  steps.extend([:check_out(:acme), :edit_copy(:acme, 0, in_copy)])
  steps.extend(before_review.map(change => Step.edit_office(:acme, change)))
  if is_revoked { steps.push(:revoke(:acme, 0)) }
  steps.push(:check_in(:acme, 0))
  steps.extend(after_review.map(change => Step.edit_office(:acme, change)))
  if closed is some(place) { steps.push(:close(:acme, place)) }
  steps.extend([:adopt(:acme, 0, choices.0), :adopt(:acme, 0, choices.1), :check_in(:acme, 0)])
  play(steps)
}

test "every way to edit a file around its review, and to decide, agrees with the model"
    with scenarios {
  items = [Item.draft, :final, :nothing]
  play([
    :edit_office(:birch, Edit { place: :vat, item: each(Item.draft, :nothing) }),
    :check_out(:birch),
    :revoke(:birch, 0),
    :edit_copy(:birch, 0, [Edit { place: :vat, item: each(items) }]),
    :edit_office(:birch, Edit { place: :vat, item: each(items) }),
    :check_in(:birch, 0),
    :edit_office(:birch, Edit { place: :vat, item: each(Item.all) }),
    each(Step.close(:birch, :year), :reopen(:birch, :year)),
    :adopt(:birch, 0, [each(Choice.all)]),
    :adopt(:birch, 0, [:accept]),
  ])
}

test "every way for a file and a folder to meet in an adoption agrees with the model"
    with scenarios {
  set_time_limit(120s)
  places = [Place.year, :receipts, :receipt]
  play([
    :edit_office(:birch, Edit { place: each(places), item: each(Item.draft, :folder) }),
    :check_out(:birch),
    :revoke(:birch, 0),
    :edit_copy(:birch, 0, [Edit { place: each(places), item: each(Item.final, :nothing) }]),
    :check_in(:birch, 0),
    each(
      Step.reopen(:birch, :year),
      :close(:birch, :receipts),
      :edit_office(:birch, Edit { place: :year, item: :draft }),
      :edit_office(:birch, Edit { place: :vat, item: :draft }),
    ),
    :adopt(:birch, 0, [each(Choice.leave, :keep), each(Choice.leave, :keep)]),
    :adopt(:birch, 0, [:accept, :accept]),
  ])
}

test "every way to edit a file before its copy is replaced agrees with the model" with scenarios {
  set_time_limit(120s)
  items = [Item.draft, :final, :nothing]
  play([
    :edit_office(:birch, Edit { place: :vat, item: each(Item.draft, :nothing) }),
    :check_out(:birch),
    :edit_copy(:birch, 0, [Edit { place: :vat, item: each(items) }]),
    each(Step.revoke(:birch, 0), :check_in(:birch, 0)),
    :edit_copy(:birch, 0, [Edit { place: :vat, item: each(items) }]),
    each(Step.read_only(:birch), :check_in(:birch, 0)),
    :edit_office(:birch, Edit { place: :vat, item: each(items) }),
    :edit_copy(:birch, 0, [Edit { place: :vat, item: each(Item.all) }]),
    :replace(:birch, 0),
    :check_in(:birch, 0),
    :replace(:birch, 0),
  ])
}

test "every way to edit a file after its adoption agrees with the model" with scenarios {
  set_time_limit(120s)
  items = [Item.draft, :final, :nothing]
  (first, late) = each((Item.draft, Item.final), (:draft, :nothing), (:nothing, :final))
  play([
    :edit_office(:birch, Edit { place: :vat, item: first }),
    :check_out(:birch),
    each(Step.revoke(:birch, 0), :check_in(:birch, 0)),
    :edit_copy(:birch, 0, [Edit { place: :vat, item: late }]),
    :check_in(:birch, 0),
    :adopt(:birch, 0, [each(Choice.accept, :keep, :merge)]),
    :edit_office(:birch, Edit { place: each(Place.vat, :notes), item: first }),
    :edit_copy(:birch, 0, [Edit { place: :vat, item: each(items) }]),
    each(Step.replace(:birch, 0), :check_in(:birch, 0)),
    :replace(:birch, 0),
  ])
}

// Each has the copy's edit, what's decided about which review, and the office's edit.
type Rounds = List<(Item, Choice?, u8, Item?)> where it.size <= 8

test "any rounds of edits, reviews and adoptions of one file agree with the model" (
  first: Item,
  is_revoked: Bool,
  rounds: Rounds,
) with scenarios {
  set_time_limit(120s)
  var steps: List<Step> = [
    :edit_office(:birch, Edit { place: :vat, item: first }),
    :check_out(:birch),
    if is_revoked { :revoke(:birch, 0) } else { :check_in(:birch, 0) },
  ]

  for (in_copy, decision, which, in_office) in rounds {
    steps.extend([
      :edit_copy(:birch, 0, [Edit { place: :vat, item: in_copy }]),
      :check_in(:birch, 0),
    ])
    if decision is some(choice) { steps.push(:adopt(:birch, which, [choice])) }
    if in_office is some(item) { steps.push(:edit_office(:birch, Edit { place: :vat, item })) }
  }

  play(steps + [Step.replace(:birch, 0), :check_in(:birch, 0)])
}

test "every way for two reviews of one file to be adopted agrees with the model" with scenarios {
  set_time_limit(120s)
  items = [Item.draft, :final, :nothing]
  play([
    :edit_office(:birch, Edit { place: :vat, item: each(Item.draft, :nothing) }),
    :check_out(:birch),
    :revoke(:birch, 0),
    :edit_copy(:birch, 0, [Edit { place: :vat, item: :final }]),
    :check_in(:birch, 0),
    :edit_copy(:birch, 0, [
      Edit { place: :vat, item: each(items) },
      Edit { place: :notes, item: :draft },
    ]),
    :check_in(:birch, 0),
    :adopt(:birch, each(u8(0), u8(1)), [each(Choice.leave, :keep)]),
    :edit_office(:birch, Edit { place: :vat, item: each(items) }),
    :adopt(:birch, 0, [each(Choice.leave, :accept)]),
    :adopt(:birch, 0, [:accept]),
    :replace(:birch, 0),
  ])
}
