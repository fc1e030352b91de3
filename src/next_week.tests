// Ann's folder is used again, on records that an earlier release wrote.
import server/scenarios
import ./helpers {
  Earlier, ann_checks_out, ann_replaces, expect_refused, expect_replaced, files_in, fill, names_in,
  succeed, with_office,
}

const january = ("2026/jan.csv", "January\n")
const at_first: [(Str, Str)] = [january, ("ledger.csv", "opening\n"), ("old.txt", "old\n")]
const in_march: [(Str, Str)] = [january, ("ledger.csv", "opening\nMarch\n"), ("old.txt", "old\n")]

const in_april: [(Str, Str)] = [
  january,
  ("ledger.csv", "opening\nMarch\nApril\n"),
  ("vat.txt", "VAT due\n"),
]

fn listing(files: [(Str, Str)]) -> List<Text> { files.map(((path, text)) => "{path}: {text}") }

const ann = Earlier {}
const bob = Earlier { number: 2, holder: "Bob" }

test "Ann's copy from claim 1 is replaced once Bob has checked in" with scenarios {
  with_office(() => {
    ann.took(at_first)
    ann.checked_in(in_march)
    ann.left_copy("ann/acme", in_march)
    bob.took(in_march)
    fill("office/acme", in_march)
    expect_refused("that client is out to Bob since 2027-01-04 09:00 UTC (claim 2)")

    bob.checked_in(in_april)
    fill("office/acme", in_april)
    expect_replaced(succeed(ann_replaces), "Ann", 3, 1)
    expect names_in("ann") == ["acme", "diary"] and files_in("ann/acme") == listing(in_april)
    expect succeed("checkin ann/acme") == """
      acme, claim 3: Ann, checked in
      The office copy now has every change that was safe to adopt.
      3 untouched, 0 safe to adopt, 0 conflicting

      """
    expect_refused("ann/acme already exists. Move it out of the way first", ann_checks_out)
  })
}

test "a folder with the same files, or birch's copy, isn't acme's" with scenarios {
  with_office(() => {
    fill("office/acme", at_first)
    fill("ann/acme", at_first)
    expect_refused("ann/acme isn't an earlier copy of acme")

    (birch, files) = (Earlier { client: "birch" }, [("ledger.csv", "birch\n")])
    ann.took(at_first)
    ann.checked_in(at_first)
    birch.took(files)
    birch.checked_in(files)
    birch.left_copy("ann/acme", files)
    expect_refused("ann/acme isn't an earlier copy of acme")
  })
}

test "Bob replaces Ann's revoked copy on the laptop" with scenarios {
  with_office(() => {
    fill("office/acme", at_first)
    ann.took(at_first)
    ann.was_revoked()
    ann.left_copy("laptop/acme", at_first)
    expect_replaced(succeed("checkout acme --by Bob --into laptop --replace"), "Bob", 2, 1)
    expect names_in("laptop") == ["acme"] and files_in("laptop/acme") == listing(at_first)
  })
}
