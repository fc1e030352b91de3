// These tests run the real main, and adopt reviews.
import file_details
import server/scenarios { main_host, read_file, remove_file, run_command, write_file }
import ./helpers {
  Earlier, ann_comes_back, files_in, fill, move, needing_review, on_disk, refused, review_files,
  reviews, revoked_review, succeed, with_office,
}

test "a preview lists the open files and changes nothing, even while the client is out"
    with scenarios {
  with_office(() => {
    review = revoked_review()
    if each(true, false) { _ = succeed("checkout acme --by Bob --into bob") }
    on_disk(top => file_details.make_symlink_below(top, "shortcut", review))
    before = files_in("office")
    path = each(review, "{review}/", "ann/../{review}/.", "shortcut")
    expect succeed("adopt {path} --by Carol --keep notes --preview") == """
      adopted        2026/vat (changed)
      adopted        2027/vat (added)
      conflicting    ledger (not decided)
      kept           notes
      2 adopted, 0 already there, 1 kept, 1 conflicting

      """
    expect files_in("office") == before
  })
}

fn expect_refusal(arguments: Str, message: Str) {
  before = files_in("office")
  expect run_command("adopt {arguments} --by Carol {each("", "--preview")}") == refused(message)
  expect files_in("office") == before
}

test "only this office's own reviews can be adopted" with scenarios {
  with_office(() => {
    review = revoked_review()
    write_file("other/acme/ledger", "another firm's")
    _ = succeed("--office other init")
    _ = succeed("--office other checkout acme --by Bob --into bob")
    _ = succeed("--office other revoke acme 1")
    expect run_command("--office other checkin bob/acme").exit_code == 4
    move("other/_reviews", "other/moved")
    on_disk(
      top => top.rename_new(
        "other/moved/{top.list_names("other/moved")[0]}",
        "office/_reviews/foreign",
      )
    )

    write_file("office/_reviews/memo", "")
    path = each(
      "nowhere",
      "office/acme",
      "office/_reviews",
      "office/_reviews/foreign",
      "office/_reviews/memo",
      "office/_reviews/memo/below",
      "{review}/conflicting",
      "ann/review",
    )

    if path == "ann/review" { move(review, path) }
    expect_refusal(path, "{path} isn't among this office's reviews")
  })
}

test "a rescued review, or one from before there was adopt, is refused" with scenarios {
  with_office(() => {
    review = revoked_review()
    rescued = "office/_reviews/acme-claim-1-rescued-0123456789ab"
    move(review, rescued)
    expect_refusal(rescued, "{rescued} has rescued files, which have to be sorted by hand")

    move(rescued, review)
    remove_file("{review}/.books-review.json")
    expect ann_comes_back() == review
    expect_refusal(review, "{review} is too old to adopt, and has to be sorted by hand")
  })
}

test "a returned version that has gone missing isn't taken for a deletion" with scenarios {
  with_office(() => {
    review = revoked_review()
    place = "{review}/{each("conflicting/returned/ledger", "safe-to-adopt/2026/vat")}"
    remove_file(place)
    if each(true, false) { write_file("{place}/below", "") }
    expect_refusal(
      "{review} {each("--take", "--keep")} ledger",
      "{place} has gone missing from the review",
    )
  })
}

test "a link in a returned version's place isn't followed" with scenarios {
  with_office(() => {
    review = revoked_review()
    place = "{review}/conflicting/returned/ledger"
    remove_file(place)
    on_disk(top => file_details.make_symlink_below(top, place, "../office/ledger"))
    result = run_command("adopt {review} --by Carol --take ledger --preview")
    expect result.exit_code == 3 and result.stderr.contains(place)
  })
}

test "only an open file can be taken or kept, and not both" with scenarios {
  with_office(() => {
    review = revoked_review()
    path = each("2026", "letter", "./ledger", "../birch/ledger")
    expect_refusal(
      "{review} {each("--take", "--keep")} {path}",
      "{path} isn't one of that review's open files",
    )

    expect run_command("adopt {review} --by Carol --take ledger --keep ledger").exit_code == 2
  })
}

test "an adoption is a claim that's checked in, and its review is put away whole" with scenarios {
  with_office(() => {
    main_host().edit_disk(disk => disk.supports_links = each(true, false))
    review = revoked_review()
    write_file("{review}/conflicting/returned/ledger", "ledger merged")
    write_file("{review}/safe-to-adopt/memo", "not an open file")
    held = files_in(review)
    expect succeed("adopt {review} --by Carol --take ledger") == """
      acme, claim 2: Carol, adopted from claim 1
      adopted        2026/vat (changed)
      adopted        2027/vat (added)
      adopted        ledger (changed)
      adopted        notes (deleted)
      4 adopted, 0 already there, 0 kept, 0 conflicting
      Replaced files are kept in office/_replaced/acme/claim-2

      """
    expect files_in("office/acme")
      == ["2026/vat: vat ann", "2027/vat: vat new", "ledger: ledger merged"]
    expect files_in("office/_replaced/acme/claim-2")
      == ["2026/vat: vat 0", "ledger: ledger office", "notes: notes 0"]
    expect files_in("office/_replaced/acme/claim-2-review") == held and reviews().is_empty()

    [now, _, second] = succeed("status acme").lines() else panic("expected three lines")
    expect now == "acme: in the office" and second.starts_with("  claim 2: Carol, taken")
    expect second.contains("checked in") and second.ends_with(" UTC, adopted from claim 1")
    for path in [review, "office/_replaced/acme/claim-2-review"] {
      expect_refusal(path, "{path} isn't among this office's reviews")
    }
  })
}

test "a client that's out can't be adopted into" with scenarios {
  with_office(() => {
    review = revoked_review()
    _ = succeed("checkout acme --by Bob --into bob")
    before = files_in("office")
    result = run_command("adopt {review} --by Carol")
    expect result.exit_code == 1 and result.stderr.starts_with("books: that client is out to Bob")
    expect files_in("office") == before
  })
}

test "a file that's put in a deletion's place in the review is adopted instead" with scenarios {
  with_office(() => {
    review = revoked_review()
    write_file("{review}/safe-to-adopt/notes", "notes after all")
    expect succeed("adopt {review} --by Carol --keep ledger").contains("notes (changed)")
    expect read_file("office/acme/notes") == "notes after all"
  })
}

test "an adopted review that can't be put away is rescued" with scenarios {
  with_office(() => {
    review = revoked_review()
    held = files_in(review)
    obstacle = each("office/_replaced", "office/_replaced/acme/claim-2-review/memo")
    write_file(obstacle, "in the way")
    result = run_command("adopt {review} --by Carol --take ledger")
    expect result.exit_code == 4 and read_file(obstacle) == "in the way"
    expect reviews().all(name => name.contains("rescued") and result.stdout.contains(name))
    expect reviews().any(name => files_in(name) == held)
  })
}

test "what's left goes to a new review, even if its name is taken" with scenarios {
  with_office(() => {
    review = revoked_review()
    usual = "office/_reviews/acme-claim-2-left"
    is_taken = each(true, false)
    if is_taken { write_file("{usual}/memo", "in the way") }
    result = run_command("adopt {review} --by Carol")
    left = reviews().last() else panic("expected a review")
    expect result.exit_code == 4 and result.stdout.ends_with("To review: {left}\n")
    if is_taken { expect files_in(usual) == ["memo: in the way"] } else { expect left == usual }
    expect review_files(left)
      == ["conflicting/office/ledger: ledger office", "conflicting/returned/ledger: ledger ann"]
    expect read_file("{left}/REPORT.txt")?.contains("conflicting    ledger (not decided)") == true
    expect succeed("adopt {left} --by Carol --take ledger").contains("adopted from claim 2")
  })
}

test "an adoption leaves a stray ticket in the office copy" with scenarios {
  with_office(() => {
    main_host().edit_disk(disk => disk.supports_links = each(true, false))
    review = revoked_review()
    path = "office/acme/{each("", "2026/", "old/")}.books-ticket.json"
    write_file(path, "a ticket")
    _ = succeed("adopt {review} --by Carol --take ledger")
    expect on_disk(top => top.read_text(path)) == "a ticket"
  })
}

// On an earlier release's records, Ann's claim has been revoked, and Bob has acme.
fn lend_to_ann_then_bob() {
  (ann, bob) = (Earlier {}, Earlier { number: 2, holder: "Bob", since: "2027-01-05T09:00:00Z" })
  bank = ("bank.csv", "100\n")
  ledger = ("ledger.csv", "opening\n")
  done = ("notes.txt", "call the bank\ndone\n")
  note = ("old.txt", "note\n")
  rates = ("rates.txt", "20%\n")

  ann.took([bank, ledger, ("notes.txt", "call the bank\n"), note])
  ann.was_revoked()
  ann.left_copy("ann/acme", [
    bank,
    ("ledger.csv", "opening\nMarch\n"),
    ("notes.txt", "call the bank on Friday\n"),
    rates,
    ("vat.txt", "VAT due\n"),
  ])

  on_disk(top => top.remove_tree("office/birch"))
  fill("office/acme", [bank, ledger, done, note])
  bob.took([bank, ledger, done, note])
  bob.left_copy("bob/acme", [bank, ("ledger.csv", "opening\nApril\n"), done, note, rates])
}

test "a review that has gone stale doesn't overwrite a colleague's work" with scenarios {
  with_office(() => {
    lend_to_ann_then_bob()
    review = "office/_reviews/acme-claim-1-aafe5f971423"
    left = "office/_reviews/acme-claim-3-left"
    expect needing_review("checkin ann/acme") == """
      acme, claim 1: Ann, taken 2027-01-04 09:00 UTC, revoked 2027-01-04 17:00 UTC
      That claim has ended, so the office copy was left as it is.
      The client is now out to Bob since 2027-01-05 09:00 UTC (claim 2), and that copy's changes weren't compared.
      conflicting    notes.txt (changed in the copy, changed in the office)
      safe to adopt  ledger.csv (changed)
      safe to adopt  old.txt (deleted)
      safe to adopt  rates.txt (added)
      safe to adopt  vat.txt (added)
      1 untouched, 4 safe to adopt, 1 conflicting
      To review: office/_reviews/acme-claim-1-aafe5f971423

      """

    expect run_command("adopt {review} --by Carol")
      == refused("that client is out to Bob since 2027-01-05 09:00 UTC (claim 2)")

    expect succeed("adopt {review}/ --by Carol --take notes.txt --keep old.txt --preview") == """
      adopted        ledger.csv (changed)
      adopted        notes.txt (changed)
      kept           old.txt
      adopted        rates.txt (added)
      adopted        vat.txt (added)
      4 adopted, 0 already there, 1 kept, 0 conflicting

      """

    expect succeed("checkin bob/acme") == """
      acme, claim 2: Bob, checked in
      The office copy now has every change that was safe to adopt.
      safe to adopt  ledger.csv (changed)
      safe to adopt  rates.txt (added)
      3 untouched, 2 safe to adopt, 0 conflicting
      Replaced files are kept in office/_replaced/acme/claim-2

      """

    expect needing_review("adopt {review} --by Carol --take ledger.csv") == """
      acme, claim 3: Carol, adopted from claim 1
      conflicting    ledger.csv (changed in the office since the review)
      conflicting    notes.txt (not decided)
      adopted        old.txt (deleted)
      already there  rates.txt
      adopted        vat.txt (added)
      2 adopted, 1 already there, 0 kept, 2 conflicting
      Replaced files are kept in office/_replaced/acme/claim-3
      To review: office/_reviews/acme-claim-3-left

      """

    expect run_command("adopt {left} --by Carol --take ledger.csv --take vat.txt")
      == refused("vat.txt isn't one of that review's open files")

    expect succeed("adopt {left} --by Carol --take ledger.csv --keep notes.txt") == """
      acme, claim 4: Carol, adopted from claim 3
      adopted        ledger.csv (changed)
      kept           notes.txt
      1 adopted, 0 already there, 1 kept, 0 conflicting
      Replaced files are kept in office/_replaced/acme/claim-4

      """

    expect succeed("status") == "acme: in the office\n"

    expect files_in("office/acme") == [
      "bank.csv: 100\n",
      "ledger.csv: opening\nMarch\n",
      "notes.txt: call the bank\ndone\n",
      "rates.txt: 20%\n",
      "vat.txt: VAT due\n",
    ]

    expect files_in("office/_replaced/acme/claim-4") == ["ledger.csv: opening\nApril\n"]
    expect review_files("office/_replaced/acme/claim-4-review")
      .has("conflicting/returned/notes.txt: call the bank on Friday\n")
  })
}
