// These tests run the real main, and cut an adoption off or have others act during it.
import server/scenarios { main_host, read_file, run_command, write_file }
import ./helpers {
  files_in, interrupt, is_folder, kill_at, on_disk, race, review_files, reviews, revoked_review,
  succeed, with_office, without_locks,
}

const old_acme: List<Text> = ["2026/vat: vat 0", "ledger: ledger office", "notes: notes 0"]
const new_acme: List<Text> = ["2026/vat: vat ann", "2027/vat: vat new", "ledger: ledger office"]
const left = "office/_reviews/acme-claim-2-left"
const adoption_operations = 900  // It makes fewer file operations than this.

// The office before an adoption.
data Before { review: Text, held: List<Text>, history: Text }

fn Before.new() -> Before {
  review = revoked_review()
  on_disk(top => top.sync_tree("office"))
  Before { review, held: files_in(review), history: succeed("status acme") }
}

fn Before.command(self) -> Text { "adopt {@review} --by Carol" }

fn Before.expect_undone(self) {
  expect succeed("status acme") == @history
  expect files_in("office/acme") == old_acme and not is_folder("office/_replaced")
  expect reviews() == [@review] and files_in(@review) == @held
}

fn Before.expect_done(self) {
  [now, _, second] = succeed("status acme").lines() else panic("expected two claims")
  expect now == "acme: in the office"
  expect second.contains("checked in") and second.ends_with("adopted from claim 1")
  expect files_in("office/acme") == new_acme and reviews() == [Text(left)]
  expect review_files(left)
    == ["conflicting/office/ledger: ledger office", "conflicting/returned/ledger: ledger ann"]
  expect files_in("office/_replaced/acme/claim-2") == ["2026/vat: vat 0", "notes: notes 0"]
  expect files_in("office/_replaced/acme/claim-2-review") == @held
}

test "whatever cuts an adoption off, it happened entirely or not at all" with scenarios {
  set_time_limit(120s)
  with_office(() => {
    is_nfs = each(true, false)
    main_host().edit_disk(disk => {
      disk.supports_swaps = not is_nfs
      disk.supports_new_renames = not is_nfs
    })

    before = Before.new()
    first = simulate(() => run_command(before.command()))
    if each(true, false) { main_host().power_loss() }
    if succeed("status acme") == before.history {
      expect first.exit_code != 4
      main_host().power_loss()
      before.expect_undone()
      expect run_command(before.command()).exit_code == 4
    }

    main_host().power_loss()
    before.expect_done()
  })
}

test "wherever an adoption is killed, running it again is enough" with scenarios {
  set_time_limit(120s)
  with_office(() => {
    before = Before.new()
    _ = interrupt(before.command(), () => main_host().kill(), most: adoption_operations)
    has_landed = files_in("office/acme") == new_acme
    expect run_command(before.command()).exit_code == if has_landed { 1 } else { 4 }
    expect is_folder("office/_replaced/acme/claim-2-review")
    expect read_file("office/.books/clients/acme/2.ended.json") is not none
    before.expect_done()
  })
}

const its_claim = "office/.books/clients/acme/2.claim.json"

test "whatever cuts off the settling of a killed adoption, it's finished or undone" with scenarios {
  set_time_limit(120s)
  with_office(() => {
    main_host().edit_disk(disk => disk.supports_new_renames = each(true, false))
    before = Before.new()
    has_landed = each(true, false)
    kill_at(before.command(), if has_landed { "office/acme/2027/vat" } else { its_claim })
    on_disk(top => top.sync_tree("office"))
    _ = simulate(() => run_command("status"))
    if each(true, false) { main_host().power_loss() }
    _ = succeed("status")
    main_host().power_loss()
    if has_landed { before.expect_done() } else { before.expect_undone() }
  })
}

test "of two adoptions of one review at once, one is refused" with scenarios {
  with_office(() => {
    before = Before.new()
    expect race(before.command(), before.command()).sorted() == [1, 4]
    before.expect_done()
  })
}

test "a checkout during an adoption gets the old copy and stops it, or the new one" with scenarios {
  with_office(() => {
    before = Before.new()
    codes = race(before.command(), "checkout acme --by Bob --into bob")
    (held, number) = if codes == [4, 0] { (new_acme, 3) } else { (old_acme, 2) }
    expect codes == [4, 0] or codes == [1, 0]
    expect files_in("office/acme") == held and files_in("bob/acme") == held
    expect succeed("status").lines()[0].ends_with("(claim {number})")
  })
}

test "without locks, two checkouts after a killed adoption still have one winner" with scenarios {
  set_time_limit(120s)
  without_locks(() => {
    before = Before.new()
    kill_at(before.command(), its_claim)
    on_disk(top => top.sync_tree("office"))
    write_file("carol/diary", "")
    (carol, bob) = interrupt(
      "checkout acme --by Carol --into carol",
      () => run_command("checkout acme --by Bob --into bob"),
    )

    expect (carol.exit_code == 0) != (bob.exit_code == 0)
    _ = succeed("checkin {if bob.exit_code == 0 { "bob" } else { "carol" }}/acme")
    expect files_in("office/acme") == old_acme
  })
}

test "an edit made in the office during an adoption stays, or at the very last is rescued"
    with scenarios {
  set_time_limit(120s)
  with_office(() => {
    before = Before.new()
    path = each("2026/vat", "notes", "2027/vat")
    (result, was_claimed) = interrupt(before.command(), most: adoption_operations, meddle: () => {
      write_file("office/acme/{path}", "late edit")
      read_file(its_claim) is not none
    })

    if read_file("office/acme/{path}") != "late edit" {
      expect was_claimed and result.exit_code == 4
      rescued = reviews().filter(review => review.contains("rescued"))
      expect rescued.map(review => files_in(review)) == [["{path}: late edit"]]
    }

    if result.exit_code != 4 {
      expect result.exit_code == 3 and read_file(its_claim) is none
      expect succeed("status acme") == before.history and reviews() == [before.review]
    }
  })
}
