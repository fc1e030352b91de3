// These tests run the real main, and undo work that was checked in, or adopted from a review.
import server/scenarios { main_host, read_file, remove_file, run_command, write_file }
import ./helpers {
  Earlier, ann_checks_out, ann_comes_back, ann_replaces, bob_checks_out, expect_refused,
  expect_replaced, files_in, fill, first_acme, needing_review, on_disk, review_files, reviews,
  succeed, unreturned_work, with_office,
}

const opening: [(Str, Str)] = [("ledger.csv", "opening balance\n")]

// On an earlier release's records, Ann's claim ends, and then a mistake of hers is adopted. This
// returns the lines that her check-ins begin with.
fn adopt_late_entry(is_revoked: Bool) -> Text {
  ann = Earlier {}
  fill("office/acme", opening)
  ann.took(opening)
  if is_revoked { ann.was_revoked() } else { ann.checked_in(opening) }
  ann.left_copy("ann/acme", [("ledger.csv", "opening balance\nMarch, entered twice\n")])

  (ending, id) = if is_revoked {
    ("revoked", "2cd77aaa20df")
  } else {
    ("checked in", "80378ec8b8bf")
  }

  preface = """
    acme, claim 1: Ann, taken 2027-01-04 09:00 UTC, {ending} 2027-01-04 17:00 UTC
    That claim has ended, so the office copy was left as it is.
    """
  expect needing_review("checkin ann/acme") == """
    {preface}
    safe to adopt  ledger.csv (changed)
    0 untouched, 1 safe to adopt, 0 conflicting
    To review: office/_reviews/acme-claim-1-{id}

    """
  expect succeed("adopt office/_reviews/acme-claim-1-{id} --by Carol") == """
    acme, claim 2: Carol, adopted from claim 1
    adopted        ledger.csv (changed)
    1 adopted, 0 already there, 0 kept, 0 conflicting
    Replaced files are kept in office/_replaced/acme/claim-2

    """
  preface
}

test "an adopted change that the office has undone is untouched" with scenarios {
  with_office(() => {
    preface = adopt_late_entry(is_revoked: false)
    write_file("office/acme/ledger.csv", "opening balance\n")
    write_file("ann/acme/note.txt", "Ring the bank\n")
    expect needing_review("checkin ann/acme") == """
      {preface}
      safe to adopt  note.txt (added)
      1 untouched, 1 safe to adopt, 0 conflicting
      To review: office/_reviews/acme-claim-1-34d16f4a8ed1

      """
  })
}

test "an adopted change that the copy has undone is work, and conflicts" with scenarios {
  with_office(() => {
    preface = adopt_late_entry(is_revoked: true)
    write_file("ann/acme/ledger.csv", "opening balance\n")
    expect_refused(unreturned_work("ledger.csv"))
    expect needing_review("checkin ann/acme") == """
      {preface}
      conflicting    ledger.csv (changed back after its check-in)
      0 untouched, 0 safe to adopt, 1 conflicting
      To review: office/_reviews/acme-claim-1-bae945dc312d

      """
    expect_replaced(succeed(ann_replaces), "Ann", 3, 1)
  })
}

// Ann's claim ends, and then she makes two mistakes. This returns their review.
fn review_of_mistakes() -> Text {
  _ = succeed(ann_checks_out)
  _ = succeed(each("checkin ann/acme", "revoke acme 1"))
  write_file("ann/acme/ledger", "ledger 1")
  write_file("ann/acme/invoice", "a duplicate")
  ann_comes_back()
}

fn put_right(top: Str) {
  write_file("{top}/acme/ledger", "ledger 0")
  remove_file("{top}/acme/invoice")
}

fn expect_changed_back() {
  expect needing_review("checkin ann/acme").lines()[2..5] == [
    "conflicting    invoice (changed back after its check-in)",
    "conflicting    ledger (changed back after its check-in)",
    "2 untouched, 0 safe to adopt, 2 conflicting",
  ]
}

test "adopting an afterthought doesn't reverse a colleague's correction" with scenarios {
  with_office(() => {
    _ = succeed("adopt {review_of_mistakes()} --by Carol")
    _ = succeed("checkout acme --by Bob --into bob")
    put_right("bob")
    _ = succeed("checkin bob/acme")
    write_file("ann/acme/reminder", "ring the bank")
    _ = succeed("adopt {ann_comes_back()} --by Carol")
    expect files_in("office/acme") == first_acme + ["reminder: ring the bank"]
  })
}

test "a copy's correction of its adopted work isn't thrown away" with scenarios {
  with_office(() => {
    _ = succeed("adopt {review_of_mistakes()} --by Carol")
    put_right("ann")
    expect_refused(unreturned_work("ledger"))
    expect_changed_back()
    expect_replaced(succeed(ann_replaces), "Ann", 3, 1)
  })
}

test "another review of the same work doesn't reverse a correction either" with scenarios {
  with_office(() => {
    first = review_of_mistakes()
    write_file("ann/acme/reminder", "ring the bank")
    second = ann_comes_back()
    (adopted, waiting) = each((first, second), (second, first))
    _ = succeed("adopt {adopted} --by Carol")
    put_right("office")
    output = needing_review("adopt {waiting} --by Carol")
    for path in ["invoice", "ledger"] {
      expect output.contains("conflicting    {path} (changed in the office since the review)")
    }

    expect files_in("office/acme") == first_acme + ["reminder: ring the bank"]
  })
}

fn put(path: Str, version: Str?) {
  on_disk(top => top.remove(path))
  if version is some(text) { write_file(path, text) }
}

// The ways for a late or revoked copy's work to reach the office through a review.
type Route = adopted | taken_from_left | merged | already_there | alike | from_older_release

// Brings Ann's change to birch's ledger into the office.
fn bring_in(route: Route, first: Str?, work: Str?) {
  ledger = "office/birch/ledger"
  if route is :alike { put(ledger, work) }
  if route is :taken_from_left { put(ledger, "a colleague's") }
  review = review_from("birch")
  if route is :already_there { put(ledger, work) }
  if route is :merged { write_file("{review}/safe-to-adopt/ledger", "merged") }
  if route is :from_older_release {
    saved = read_file("{review}/.books-review.json") else panic("a review has a manifest")
    write_file("{review}/.books-review.json", saved.cut_text(`,"work":`).0 + "}")
  }

  // She may have thought better of it, and been back, before anyone got to the first review.
  if each(false, true) {
    put("ann/birch/ledger", first)
    write_file("ann/birch/notes", "an afterthought")
    _ = review_from("birch")
    remove_file("ann/birch/notes")
  }

  result = run_command("adopt {review} --by Carol")
  expect result.exit_code == if route is :taken_from_left { 4 } else { 0 }
  if route is :taken_from_left {
    _ = succeed("adopt office/_reviews/birch-claim-2-left --by Carol --take ledger")
  }
}

fn review_from(client: Str) -> Text {
  Text(needing_review("checkin ann/{client}").lines().last()?.trim_prefix("To review: ") else "")
}

test "whatever follows, work that was adopted is treated like work that was checked in"
    with scenarios {
  set_time_limit(120s)
  with_office(() => {
    changes: [(Str?, Str?)] = [("first", "work"), ("first", none), (none, "work")]
    (first, work) = each(changes)
    clients = ["acme", "birch"]
    for client in clients {
      put("office/{client}/ledger", first)
      _ = succeed("checkout {client} --by Ann --into ann")
    }

    _ = succeed(each("checkin ann/birch", "revoke birch 1"))
    for client in clients { put("ann/{client}/ledger", work) }
    _ = succeed("checkin ann/acme")
    bring_in(each(Route.all), first, work)

    versions: [(Str?, Str?)] = [(first, work), (work, first), (first, first), (first, "later")]
    (in_office, in_copy) = each(versions)
    is_replaced = each(true, false)
    outcomes = clients.map(client => {
      put("office/{client}/ledger", in_office)
      put("ann/{client}/ledger", in_copy)
      if is_replaced {
        return "{run_command("checkout {client} --by Ann --into ann --replace").exit_code}"
      }

      write_file("ann/{client}/reminder", "ring the bank")
      report = read_file("{review_from(client)}/REPORT.txt") else panic("a review has a report")
      report.lines().filter(line => line.contains(" ledger")).join("\n")
    })

    expect outcomes[0] == outcomes[1]
  })
}

test "whatever cuts an adoption off, its work counts as checked in just if it landed"
    with scenarios {
  set_time_limit(120s)
  with_office(() => {
    _ = succeed(ann_checks_out)
    _ = succeed("revoke acme 1")
    write_file("ann/acme/ledger", "ledger 1")
    review = ann_comes_back()
    on_disk(top => top.sync_tree())
    _ = simulate(() => run_command("adopt {review} --by Carol"))
    main_host().power_loss()
    has_landed = succeed("status acme").contains("adopted from")
    write_file("office/acme/ledger", "ledger 0")
    expect needing_review("checkin ann/acme").contains("safe to adopt  ledger") == not has_landed
  })
}

test "an afterthought doesn't offer again what a colleague has since undone" with scenarios {
  with_office(() => {
    _ = succeed(ann_checks_out)
    write_file("ann/acme/ledger", "a mistake")
    _ = succeed("checkin ann/acme")
    _ = succeed(bob_checks_out)
    write_file("bob/acme/ledger", "ledger 0")
    _ = succeed("checkin bob/acme")

    write_file("ann/acme/notes", "an afterthought")
    expect run_command("checkin ann/acme").exit_code == 4
    expect reviews().map(review => review_files(review))
      == [["safe-to-adopt/notes: an afterthought"]]
  })
}

test "a mistake that's put right after its check-in reaches a review" with scenarios {
  with_office(() => {
    _ = succeed(ann_checks_out)
    write_file("ann/acme/ledger", "a mistake")
    _ = succeed("checkin ann/acme")
    write_file("ann/acme/ledger", "ledger 0")
    result = run_command("checkin ann/acme")
    expect result.exit_code == 4
    expect result.stdout.lines()[2..4] == [
      "conflicting    ledger (changed back after its check-in)",
      "2 untouched, 0 safe to adopt, 1 conflicting",
    ]

    expect reviews().map(review => review_files(review))
      == [["conflicting/office/ledger: a mistake", "conflicting/returned/ledger: ledger 0"]]
    expect read_file("office/acme/ledger") == "a mistake"
  })
}
