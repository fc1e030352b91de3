// These tests run the real main, and look at who can read what a review holds, or held.
import server/scenarios { remove_file, run_command, write_file }
import ./adopt { ann_comes_back, on_disk, revoked_review }
import ./main { ann_checks_out, mode_of, move, readers, set_mode, succeed, with_office }

const left = "_reviews/acme-claim-2-left"
const kept = "_replaced/acme/claim-2-review"

test "whatever kept a returned version private in its review still does afterward" with scenarios {
  with_office(() => {
    review = Text(revoked_review().trim_prefix("office/"))
    write_file("office/acme/2026/vat", "vat office")
    place = "safe-to-adopt/2026/vat"
    guard = each(
      "_reviews",
      review,
      "{review}/safe-to-adopt",
      "{review}/safe-to-adopt/2026",
      "{review}/{place}",
    )

    set_mode("office/{guard}", each(0o755, 0o750, 0o705, 0o700))
    before = readers("office", "{review}/{place}")
    expect run_command("adopt office/{review} --by Carol").exit_code == 4
    expect readers("office", "{left}/conflicting/returned/2026/vat") == before
    expect readers("office", "{kept}/{place}") == before
  })
}

test "a returned version is as private as the office's was, or has become" with scenarios {
  with_office(() => {
    guard = each("acme", "acme/2026", "acme/2026/vat")
    (at_first, later) = (each(0o755, 0o750, 0o700), each(0o755, 0o750, 0o700))
    set_mode("office/{guard}", at_first)
    review = revoked_review()
    set_mode("office/{guard}", later)
    is_deleted = each(true, false)
    if is_deleted {
      on_disk(top => top.remove_tree("office/acme/2026"))
    } else {
      write_file("office/acme/2026/vat", "vat office")
      set_mode("office/{guard}", later)
    }

    expect run_command("adopt {review} --by Carol").exit_code == 4
    expect readers("office", "{left}/conflicting/returned/2026/vat")
      == at_first & (if is_deleted and guard != "acme" { 0o044 } else { later & 0o044 })
    expect readers("office", "{kept}/safe-to-adopt/2026/vat") == at_first & 0o044
  })
}

test "a version that was for one group isn't opened to another" with scenarios {
  with_office(() => {
    set_mode("office/acme/2026", 0o770)
    on_disk(top => file_details.set_metadata(top, "office/acme/2026", group: 77))
    review = revoked_review()
    is_deleted = each(true, false)
    write_file("office/acme/2026/vat", "vat office")
    if is_deleted { on_disk(top => top.remove_tree("office/acme/2026")) }
    expect run_command("adopt {review} --by Carol").exit_code == 4

    // While the office has that folder, the new review has one like it.
    expect mode_of("office/{left}/conflicting/returned/2026/vat")
      == if is_deleted { 0o600 } else { 0o644 }
  })
}

test "a private folder that the office renames while it's out stays private in the review"
    with scenarios {
  with_office(() => {
    write_file("office/acme/payroll/pay.csv", "salaries")
    set_mode("office/acme/payroll", 0o700)
    _ = succeed(ann_checks_out)
    move("office/acme/payroll", "office/acme/hr")
    write_file("ann/acme/payroll/pay.csv", "salaries, and a raise")
    expect readers(ann_comes_back(), "conflicting/returned/payroll/pay.csv") == 0
  })
}

test "a private file that the office deletes while it's out is adopted as private" with scenarios {
  with_office(() => {
    set_mode("office/acme/ledger", 0o600)
    _ = succeed(ann_checks_out)
    remove_file("office/acme/ledger")
    write_file("ann/acme/ledger", "ledger ann")
    review = ann_comes_back()
    expect mode_of("{review}/conflicting/returned/ledger") == 0o600
    _ = succeed("adopt {review} --by Carol --take ledger")
    expect mode_of("office/acme/ledger") == 0o600
  })
}
