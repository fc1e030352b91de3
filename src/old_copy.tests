// These tests run the real main, and check a client out over its old copy.
import server/scenarios { main_host, read_file, remove_file, run_command, write_file }
import ./helpers {
  Earlier, ann_checks_out, ann_comes_back, ann_replaces, expect_refused, expect_replaced, files_in,
  fill, first_acme, move, names_in, on_disk, refused, review_files, reviews, revoked_review,
  set_mode, succeed, unreturned_work, with_office,
}

// Leaves Ann with the copy from claim 1, which has been checked in or revoked.
fn end_claim() {
  _ = succeed(ann_checks_out)
  _ = succeed(each("checkin ann/acme", "revoke acme 1"))
}

test "a new copy takes the old one's place, and is like any other" with scenarios {
  with_office(() => {
    _ = succeed(ann_checks_out)
    write_file("ann/acme/ledger", "March")
    _ = succeed("checkin ann/acme")
    _ = succeed("checkout acme --by Bob --into bob")
    write_file("bob/acme/ledger", "March, April")
    write_file("bob/acme/vat", "due")
    remove_file("bob/acme/notes")
    _ = succeed("checkin bob/acme")

    expect_replaced(succeed(ann_replaces), "Ann", 3, 1)
    expect names_in("ann") == ["acme", "diary"]
    expect files_in("ann/acme") == ["2026/vat: vat 0", "ledger: March, April", "vat: due"]
    expect succeed("checkin ann/acme") == """
      acme, claim 3: Ann, checked in
      The office copy now has every change that was safe to adopt.
      3 untouched, 0 safe to adopt, 0 conflicting

      """
    expect_refused("ann/acme already exists. Move it out of the way first", ann_checks_out)
    expect run_command("read-only acme --into ann --replace").exit_code == 2
  })
}

test "anyone's old copy is replaced, even if it's been made read-only" with scenarios {
  with_office(() => {
    end_claim()
    for path in ["ann/acme/2026", "ann/acme"] { set_mode(path, each(0o700, 0o500)) }
    expect_replaced(succeed("checkout acme --by Bob --into ann --replace"), "Bob", 2, 1)
    expect names_in("ann") == ["acme", "diary"] and files_in("ann/acme") == first_acme
  })
}

test "with nothing to replace, it's an ordinary checkout" with scenarios {
  with_office(() => {
    expect succeed(ann_replaces).ends_with("(claim 1).\n")
    expect names_in("ann") == ["acme", "diary"] and files_in("ann/acme") == first_acme
  })
}

test "no copy is replaced while the client is out" with scenarios {
  with_office(() => {
    end_claim()
    holding = succeed(each(ann_replaces, "checkout acme --by Bob --into bob")).lines()[0]
    expect_refused("that client is {holding.trim_prefix("acme is ").trim_suffix(".")}")
  })
}

test "nothing else is taken for an earlier copy" with scenarios {
  with_office(() => {
    end_claim()
    move("ann/acme", "ann/last week")
    ticket = read_file("ann/last week/.books-ticket.json") else panic("a copy has a ticket")
    place = "ann/acme/.books-ticket.json"
    match each(0..9) {
      0 => write_file("ann/acme/ledger", "ledger 0")
      1 => write_file("ann/acme", "a file")
      2 => on_disk(top => top.make_folders(each("ann/acme", place)))
      3 => on_disk(top => {
        file_details.make_symlink_below(top, "ann/acme", each("last week", "nowhere"))
      })
      4 => write_file(place, each("", ticket.replace("acme", "birch"), ticket.replace(":1", ":2")))
      5 => {
        _ = succeed("checkout birch --by Ann --into ann")
        _ = succeed("checkin ann/birch")
        move("ann/birch", "ann/acme")
      }
      6 => {
        write_file("other/acme/ledger", "ledger 0")
        for command in ["init", ann_checks_out, "checkin ann/acme"] {
          _ = succeed("--office other {command}")
        }
      }
      7 => {
        _ = succeed("read-only acme --into ann")
        move("ann/acme-read-only", "ann/acme")
      }
      else => on_disk(top => {
        top.make_folders("ann/acme")
        file_details.make_symlink_below(top, place, "../last week/.books-ticket.json")
      })
    }

    expect_refused("ann/acme isn't an earlier copy of acme")
  })
}

test "work that never came back isn't replaced, unless the office has it too" with scenarios {
  with_office(() => {
    end_claim()
    (path, is_deleted) = each(("ledger", false), ("2027/vat", false), ("notes", true))
    for top in ["ann", "office"] {
      file = "{top}/acme/{path}"
      if is_deleted { remove_file(file) } else { write_file(file, "ledger 1") }
      if top == "ann" { expect_refused(unreturned_work(path)) }
    }

    expect_replaced(succeed(ann_replaces), "Ann", 2, 1)
  })
}

test "a mistake that's put right after its check-in is work too" with scenarios {
  with_office(() => {
    _ = succeed(ann_checks_out)
    write_file("ann/acme/ledger", "a mistake")
    _ = succeed("checkin ann/acme")
    write_file("ann/acme/ledger", "ledger 0")
    expect_refused(unreturned_work("ledger"))
  })
}

test "once its work has gone to a review, a copy is replaced" with scenarios {
  with_office(() => {
    end_claim()
    for text in ["first thought", "second thought"] {
      write_file("ann/acme/ledger", text)
      expect_refused(unreturned_work("ledger"))
      _ = ann_comes_back()
    }

    expect_replaced(succeed(ann_replaces), "Ann", 2, 1)
    expect reviews().flat_map(review => review_files(review)).sorted()
      == ["safe-to-adopt/ledger: first thought", "safe-to-adopt/ledger: second thought"]
  })
}

test "a copy is replaced after its review has been adopted, or cleared away" with scenarios {
  with_office(() => {
    review = revoked_review()
    is_adopted = each(true, false)
    if is_adopted {
      write_file("{review}/conflicting/returned/ledger", "merged")
      _ = succeed("adopt {review} --by Carol --take ledger")
    } else {
      on_disk(top => top.remove_tree(review))
    }

    expect_replaced(succeed(ann_replaces), "Ann", if is_adopted { 3 } else { 2 }, 1)
    expect files_in("ann/acme") == files_in("office/acme")
  })
}

test "whatever cuts a review off, the copy is only replaced if that has its work" with scenarios {
  with_office(() => {
    end_claim()
    write_file("ann/acme/ledger", "ledger ann")
    on_disk(top => top.sync_tree("ann"))
    _ = simulate(() => run_command("checkin ann/acme"))
    main_host().power_loss()
    result = run_command(ann_replaces)
    if result.exit_code == 0 {
      expect reviews().map(review => review_files(review)) == [["safe-to-adopt/ledger: ledger ann"]]
    } else {
      expect result == refused(unreturned_work("ledger"))
    }
  })
}

test "an old copy that has another in it isn't replaced" with scenarios {
  with_office(() => {
    end_claim()
    _ = succeed("checkout birch --by Bob --into bob")
    move("bob/birch", "ann/acme/birch")
    expect_refused("ann/acme/birch is another checked-out copy. Move it out of this one first")
  })
}

test "an office that has one of an old copy's hidden names is left alone" with scenarios {
  with_office(() => {
    end_claim()
    top = "ann/{each(hidden_names("acme"))}"
    move("office", top)
    expect run_command("--office {top} {ann_replaces}")
      == refused("the office is in the way of that copy")
    expect files_in("{top}/acme") == first_acme
  })
}

// Ann's folder is used again the next week, on records that an earlier release wrote.

const january = ("2026/jan.csv", "January\n")
const at_first: [(Str, Str)] = [january, ("ledger.csv", "opening\n"), ("old.txt", "old\n")]
const in_march: [(Str, Str)] = [january, ("ledger.csv", "opening\nMarch\n"), ("old.txt", "old\n")]

const in_april: [(Str, Str)] = [
  january,
  ("ledger.csv", "opening\nMarch\nApril\n"),
  ("vat.txt", "VAT due\n"),
]

fn listing(files: [(Str, Str)]) -> List<Text> { files.map(((path, text)) => "{path}: {text}") }

const ann = Earlier {}
const bob = Earlier { number: 2, holder: "Bob" }

test "Ann's copy from claim 1 is replaced once Bob has checked in" with scenarios {
  with_office(() => {
    ann.took(at_first)
    ann.checked_in(in_march)
    ann.left_copy("ann/acme", in_march)
    bob.took(in_march)
    fill("office/acme", in_march)
    expect_refused("that client is out to Bob since 2027-01-04 09:00 UTC (claim 2)")

    bob.checked_in(in_april)
    fill("office/acme", in_april)
    expect_replaced(succeed(ann_replaces), "Ann", 3, 1)
    expect names_in("ann") == ["acme", "diary"] and files_in("ann/acme") == listing(in_april)
    expect succeed("checkin ann/acme") == """
      acme, claim 3: Ann, checked in
      The office copy now has every change that was safe to adopt.
      3 untouched, 0 safe to adopt, 0 conflicting

      """
    expect_refused("ann/acme already exists. Move it out of the way first", ann_checks_out)
  })
}

test "a folder with the same files, or birch's copy, isn't acme's" with scenarios {
  with_office(() => {
    fill("office/acme", at_first)
    fill("ann/acme", at_first)
    expect_refused("ann/acme isn't an earlier copy of acme")

    (birch, files) = (Earlier { client: "birch" }, [("ledger.csv", "birch\n")])
    ann.took(at_first)
    ann.checked_in(at_first)
    birch.took(files)
    birch.checked_in(files)
    birch.left_copy("ann/acme", files)
    expect_refused("ann/acme isn't an earlier copy of acme")
  })
}

test "Bob replaces Ann's revoked copy on the laptop" with scenarios {
  with_office(() => {
    fill("office/acme", at_first)
    ann.took(at_first)
    ann.was_revoked()
    ann.left_copy("laptop/acme", at_first)
    expect_replaced(succeed("checkout acme --by Bob --into laptop --replace"), "Bob", 2, 1)
    expect names_in("laptop") == ["acme"] and files_in("laptop/acme") == listing(at_first)
  })
}
