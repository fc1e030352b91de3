// These tests run the real main, and adopt reviews.
import file_details
import io
import server/scenarios { main_host, read_file, remove_file, run_command, write_file }
import ./main { ann_checks_out, files_in, move, refused, reviews, succeed, with_office }

// Checks in Ann's copy, and returns the review that it makes.
pub fn ann_comes_back() -> Text {
  result = run_command("checkin ann/acme")
  expect result.exit_code == 4
  Text(result.stdout.lines().last()?.strip_prefix("To review: ") else panic("no review"))
}

// Returns a review in which ledger conflicts, and it's safe to change 2026/vat, add 2027/vat and
// delete notes.
pub fn revoked_review() -> Text {
  _ = succeed(ann_checks_out)
  write_file("ann/acme/ledger", "ledger ann")
  write_file("ann/acme/2026/vat", "vat ann")
  write_file("ann/acme/2027/vat", "vat new")
  remove_file("ann/acme/notes")
  write_file("office/acme/ledger", "ledger office")
  _ = succeed("revoke acme 1")
  ann_comes_back()
}

pub fn on_disk(work: fn(io.Folder) fails io.Error) {
  main_host().run_function(() => {
    work(io.Folder.open_to_edit(".")) catch failure { panic("{failure}") }
  })
}

test "a preview lists the open files and changes nothing, even while the client is out"
    with scenarios {
  with_office(() => {
    review = revoked_review()
    if each(true, false) { _ = succeed("checkout acme --by Bob --into bob") }
    on_disk(top => file_details.make_symlink_below(top, "shortcut", review))
    before = files_in("office")
    path = each(review, "{review}/", "ann/../{review}/.", "shortcut")
    expect succeed("adopt {path} --by Carol --keep notes --preview") == """
      adopted        2026/vat (changed)
      adopted        2027/vat (added)
      conflicting    ledger (not decided)
      kept           notes
      2 adopted, 0 already there, 1 kept, 1 conflicting

      """
    expect files_in("office") == before
  })
}

fn expect_refusal(arguments: Str, message: Str) {
  before = files_in("office")
  expect run_command("adopt {arguments} --by Carol --preview") == refused(message)
  expect files_in("office") == before
}

test "only this office's own reviews can be adopted" with scenarios {
  with_office(() => {
    review = revoked_review()
    write_file("other/acme/ledger", "another firm's")
    _ = succeed("--office other init")
    _ = succeed("--office other checkout acme --by Bob --into bob")
    _ = succeed("--office other revoke acme 1")
    expect run_command("--office other checkin bob/acme").exit_code == 4
    move("other/_reviews", "other/moved")
    on_disk(
      top => top.rename_new(
        "other/moved/{top.list_names("other/moved")[0]}",
        "office/_reviews/foreign",
      )
    )

    write_file("office/_reviews/memo", "")
    path = each(
      "nowhere",
      "office/acme",
      "office/_reviews",
      "office/_reviews/foreign",
      "office/_reviews/memo",
      "office/_reviews/memo/below",
      "{review}/conflicting",
      "ann/review",
    )

    if path == "ann/review" { move(review, path) }
    expect_refusal(path, "{path} isn't among this office's reviews")
  })
}

test "a rescued review, or one from before there was adopt, is refused" with scenarios {
  with_office(() => {
    review = revoked_review()
    rescued = "office/_reviews/acme-claim-1-rescued-0123456789ab"
    move(review, rescued)
    expect_refusal(rescued, "{rescued} has rescued files, which have to be sorted by hand")

    move(rescued, review)
    remove_file("{review}/.books-review.json")
    expect ann_comes_back() == review
    expect_refusal(review, "{review} is too old to adopt, and has to be sorted by hand")
  })
}

test "a returned version that has gone missing isn't taken for a deletion" with scenarios {
  with_office(() => {
    review = revoked_review()
    place = "{review}/{each("conflicting/returned/ledger", "safe-to-adopt/2026/vat")}"
    remove_file(place)
    if each(true, false) { write_file("{place}/below", "") }
    expect_refusal(
      "{review} {each("--take", "--keep")} ledger",
      "{place} has gone missing from the review",
    )
  })
}

test "a link in a returned version's place isn't followed" with scenarios {
  with_office(() => {
    review = revoked_review()
    place = "{review}/conflicting/returned/ledger"
    remove_file(place)
    on_disk(top => file_details.make_symlink_below(top, place, "../office/ledger"))
    result = run_command("adopt {review} --by Carol --take ledger --preview")
    expect result.exit_code == 3 and result.stderr.contains(place)
  })
}

test "only an open file can be taken or kept, and not both" with scenarios {
  with_office(() => {
    review = revoked_review()
    path = each("2026", "letter", "./ledger", "../birch/ledger")
    expect_refusal(
      "{review} {each("--take", "--keep")} {path}",
      "{path} isn't one of that review's open files",
    )

    expect run_command("adopt {review} --by Carol --take ledger --keep ledger").exit_code == 2
  })
}
