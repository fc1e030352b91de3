// One review that goes stale, from its making to its last adoption, on records that an earlier
// release wrote.
import server/scenarios { run_command, write_file }
import ./helpers { files_in, needing_review, on_disk, refused, review_files, succeed, with_office }

// Ann's claim has been revoked, and Bob has acme.
fn write_office() {
  on_disk(top => for client in ["acme", "birch"] { top.remove_tree("office/{client}") })
  write_file("office/acme/ledger.csv", "opening\n")
  write_file("office/acme/notes.txt", "call the bank\ndone\n")
  write_file("office/acme/old.txt", "note\n")
  write_file("office/acme/bank.csv", "100\n")
  write_file(
    "office/.books/clients/acme/1.claim.json",
    `{"number":1,"token":"4eec45cd5a2563f97f057b08b04ed8e0","holder":"Ann","since":"2027-01-04T09:00:00Z"}`,
  )
  write_file(
    "office/.books/clients/acme/lists/4eec45cd5a2563f97f057b08b04ed8e0.taken.json",
    `{"files":{"bank.csv":"eea8254c7500ba3de996aa8ad6af399183f04e17d4a8102fde539dbc93a90012","ledger.csv":"e325dae9d57d83c577c9dcc9a2bd07f37c636a2954c98f9805507d0a01bb66ba","notes.txt":"9043bcdf585e0987eb6fbe4b8a44de7a635a5286ba84e2693f50ed422d8dff78","old.txt":"389ed6887e49a315f706f6c2b931b1dcf0d797c91437124f32eb98555c669758"},"folders":[]}`,
  )
  write_file("office/.books/clients/acme/1.ended.json", `{"revoked":["2027-01-04T17:00:00Z",""]}`)
  write_file("ann/acme/ledger.csv", "opening\nMarch\n")
  write_file("ann/acme/notes.txt", "call the bank on Friday\n")
  write_file("ann/acme/bank.csv", "100\n")
  write_file("ann/acme/vat.txt", "VAT due\n")
  write_file("ann/acme/rates.txt", "20%\n")
  write_file(
    "ann/acme/.books-ticket.json",
    `{"client":"acme","number":1,"token":"4eec45cd5a2563f97f057b08b04ed8e0"}`,
  )
  write_file(
    "office/.books/clients/acme/2.claim.json",
    `{"number":2,"token":"9672a6377d5037064f67b51af7da01bf","holder":"Bob","since":"2027-01-05T09:00:00Z"}`,
  )
  write_file(
    "office/.books/clients/acme/lists/9672a6377d5037064f67b51af7da01bf.taken.json",
    `{"files":{"bank.csv":"eea8254c7500ba3de996aa8ad6af399183f04e17d4a8102fde539dbc93a90012","ledger.csv":"e325dae9d57d83c577c9dcc9a2bd07f37c636a2954c98f9805507d0a01bb66ba","notes.txt":"bca09982ee81d179c2309c4ad0c80c27d0f4eafb7d638300102efc0c7a0f51e2","old.txt":"389ed6887e49a315f706f6c2b931b1dcf0d797c91437124f32eb98555c669758"},"folders":[]}`,
  )
  write_file("bob/acme/ledger.csv", "opening\nApril\n")
  write_file("bob/acme/notes.txt", "call the bank\ndone\n")
  write_file("bob/acme/old.txt", "note\n")
  write_file("bob/acme/bank.csv", "100\n")
  write_file("bob/acme/rates.txt", "20%\n")
  write_file(
    "bob/acme/.books-ticket.json",
    `{"client":"acme","number":2,"token":"9672a6377d5037064f67b51af7da01bf"}`,
  )
}

test "a review that has gone stale doesn't overwrite a colleague's work" with scenarios {
  with_office(() => {
    write_office()
    review = "office/_reviews/acme-claim-1-aafe5f971423"
    left = "office/_reviews/acme-claim-3-left"
    expect needing_review("checkin ann/acme") == """
      acme, claim 1: Ann, taken 2027-01-04 09:00 UTC, revoked 2027-01-04 17:00 UTC
      That claim has ended, so the office copy was left as it is.
      The client is now out to Bob since 2027-01-05 09:00 UTC (claim 2), and that copy's changes weren't compared.
      conflicting    notes.txt (changed in the copy, changed in the office)
      safe to adopt  ledger.csv (changed)
      safe to adopt  old.txt (deleted)
      safe to adopt  rates.txt (added)
      safe to adopt  vat.txt (added)
      1 untouched, 4 safe to adopt, 1 conflicting
      To review: office/_reviews/acme-claim-1-aafe5f971423

      """

    expect run_command("adopt {review} --by Carol")
      == refused("that client is out to Bob since 2027-01-05 09:00 UTC (claim 2)")

    expect succeed("adopt {review}/ --by Carol --take notes.txt --keep old.txt --preview") == """
      adopted        ledger.csv (changed)
      adopted        notes.txt (changed)
      kept           old.txt
      adopted        rates.txt (added)
      adopted        vat.txt (added)
      4 adopted, 0 already there, 1 kept, 0 conflicting

      """

    expect succeed("checkin bob/acme") == """
      acme, claim 2: Bob, checked in
      The office copy now has every change that was safe to adopt.
      safe to adopt  ledger.csv (changed)
      safe to adopt  rates.txt (added)
      3 untouched, 2 safe to adopt, 0 conflicting
      Replaced files are kept in office/_replaced/acme/claim-2

      """

    expect needing_review("adopt {review} --by Carol --take ledger.csv") == """
      acme, claim 3: Carol, adopted from claim 1
      conflicting    ledger.csv (changed in the office since the review)
      conflicting    notes.txt (not decided)
      adopted        old.txt (deleted)
      already there  rates.txt
      adopted        vat.txt (added)
      2 adopted, 1 already there, 0 kept, 2 conflicting
      Replaced files are kept in office/_replaced/acme/claim-3
      To review: office/_reviews/acme-claim-3-left

      """

    expect run_command("adopt {left} --by Carol --take ledger.csv --take vat.txt")
      == refused("vat.txt isn't one of that review's open files")

    expect succeed("adopt {left} --by Carol --take ledger.csv --keep notes.txt") == """
      acme, claim 4: Carol, adopted from claim 3
      adopted        ledger.csv (changed)
      kept           notes.txt
      1 adopted, 0 already there, 1 kept, 0 conflicting
      Replaced files are kept in office/_replaced/acme/claim-4

      """

    expect succeed("status") == "acme: in the office\n"

    expect files_in("office/acme") == [
      "bank.csv: 100\n",
      "ledger.csv: opening\nMarch\n",
      "notes.txt: call the bank\ndone\n",
      "rates.txt: 20%\n",
      "vat.txt: VAT due\n",
    ]

    expect files_in("office/_replaced/acme/claim-4") == ["ledger.csv: opening\nApril\n"]
    expect review_files("office/_replaced/acme/claim-4-review")
      .has("conflicting/returned/notes.txt: call the bank on Friday\n")
  })
}
