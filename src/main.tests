// These tests run the real main, and check all that each command prints. The other files of tests
// each go into one subject.
import server/scenarios { run_command }
import ./helpers {
  Earlier, files_in, fill, names_in, needing_review, refused, succeed, with_office,
}

const acme: [(Str, Str)] = [("2026/vat.csv", "Q4,1200\n"), ("ledger.csv", "opening balance\n")]
const birch: [(Str, Str)] = [("ledger.csv", "opening balance\n")]

test "a closed year's change waits in a review until the year is reopened" with scenarios {
  with_office(() => {
    fill("office", [])
    fill("office/acme", acme)
    fill("office/birch", birch)
    expect succeed("init") == "The office is ready, and you are its accountant.\n"

    ann = Earlier {}
    ann.took(acme)
    ann.left_copy("ann/acme", [
      ("2026/vat.csv", "Q4,1250\n"),
      ("ledger.csv", "opening balance\nJanuary\n"),
    ])

    expect succeed("close acme 2026/") == "acme/2026 is closed.\n"
    expect succeed("read-only acme --into bob") == "A read-only copy is in bob/acme-read-only.\n"
    expect names_in("bob/acme-read-only") == ["2026", "ledger.csv"]
    expect files_in("bob/acme-read-only")
      == ["2026/vat.csv: Q4,1200\n", "ledger.csv: opening balance\n"]

    review = "office/_reviews/acme-claim-1-144773e7537f"
    expect needing_review("checkin ann/acme") == """
      acme, claim 1: Ann, checked in
      The office copy now has every change that was safe to adopt.
      conflicting    2026/vat.csv (in a closed folder)
      safe to adopt  ledger.csv (changed)
      0 untouched, 1 safe to adopt, 1 conflicting
      Replaced files are kept in office/_replaced/acme/claim-1
      To review: {review}

      """

    expect succeed("reopen acme 2026") == "acme/2026 is open.\n"
    expect succeed("adopt {review} --by Carol --take 2026/vat.csv") == """
      acme, claim 2: Carol, adopted from claim 1
      adopted        2026/vat.csv (changed)
      1 adopted, 0 already there, 0 kept, 0 conflicting
      Replaced files are kept in office/_replaced/acme/claim-2

      """
    expect files_in("office/acme")
      == ["2026/vat.csv: Q4,1250\n", "ledger.csv: opening balance\nJanuary\n"]

    Earlier { client: "birch", holder: "Bob" }.took(birch)
    expect succeed("revoke birch 1 --reason 'off sick'")
      == "Claim 1 is revoked, and birch can be checked out again.\n"
  })
}

test "an office that has only its accountant's record refuses anyone else's closing"
    with scenarios {
  with_office(() => {
    fill("office", [(".books/office.json", `{"accountant_user_id":4242}`)])
    fill("office/acme", acme)
    expect run_command("close acme 2026")
      == refused("only the accountant can close or reopen a folder")
  })
}
