// These tests run the real main, and look at who can read what a review holds, or held.
import server/scenarios { main_host, remove_file, run_command, write_file }
import ../contents
import ../helpers {
  ann_checks_out, ann_comes_back, interrupt, mode_of, move, on_disk, readers, reviews,
  revoked_review, set_mode, succeed, with_office,
}

const left = "_reviews/acme-claim-2-left"
const kept = "_replaced/acme/claim-2-review"

test "whatever kept a returned version private in its review still does afterward" with scenarios {
  with_office(() => {
    review = Text(revoked_review().trim_prefix("office/"))
    write_file("office/acme/2026/vat", "vat office")
    place = "safe-to-adopt/2026/vat"
    guard = each(
      "_reviews",
      review,
      "{review}/safe-to-adopt",
      "{review}/safe-to-adopt/2026",
      "{review}/{place}",
    )

    set_mode("office/{guard}", each(0o755, 0o750, 0o705, 0o700))
    before = readers("office", "{review}/{place}")
    expect run_command("adopt office/{review} --by Carol").exit_code == 4
    expect readers("office", "{left}/conflicting/returned/2026/vat") == before
    expect readers("office", "{kept}/{place}") == before
  })
}

test "a returned version is as private as the office's was, or has become" with scenarios {
  with_office(() => {
    guard = each("acme", "acme/2026", "acme/2026/vat")
    (at_first, later) = (each(0o755, 0o750, 0o700), each(0o755, 0o750, 0o700))
    set_mode("office/{guard}", at_first)
    review = revoked_review()
    set_mode("office/{guard}", later)
    is_deleted = each(true, false)
    if is_deleted {
      on_disk(top => top.remove_tree("office/acme/2026"))
    } else {
      write_file("office/acme/2026/vat", "vat office")
      set_mode("office/{guard}", later)
    }

    expect run_command("adopt {review} --by Carol").exit_code == 4
    expect readers("office", "{left}/conflicting/returned/2026/vat")
      == at_first & (if is_deleted and guard != "acme" { 0o044 } else { later & 0o044 })
    expect readers("office", "{kept}/safe-to-adopt/2026/vat") == at_first & 0o044
  })
}

test "a version that was for one group isn't opened to another" with scenarios {
  with_office(() => {
    set_mode("office/acme/2026", 0o770)
    on_disk(top => file_details.set_metadata(top, "office/acme/2026", group: 77))
    review = revoked_review()
    is_deleted = each(true, false)
    write_file("office/acme/2026/vat", "vat office")
    if is_deleted { on_disk(top => top.remove_tree("office/acme/2026")) }
    expect run_command("adopt {review} --by Carol").exit_code == 4

    // While the office has that folder, the new review has one like it.
    expect mode_of("office/{left}/conflicting/returned/2026/vat")
      == if is_deleted { 0o600 } else { 0o644 }
  })
}

test "a private folder that the office renames while it's out stays private in the review"
    with scenarios {
  with_office(() => {
    write_file("office/acme/payroll/pay.csv", "salaries")
    set_mode("office/acme/payroll", 0o700)
    _ = succeed(ann_checks_out)
    move("office/acme/payroll", "office/acme/hr")
    write_file("ann/acme/payroll/pay.csv", "salaries, and a raise")
    expect readers(ann_comes_back(), "conflicting/returned/payroll/pay.csv") == 0
  })
}

test "a private file that the office deletes while it's out is adopted as private" with scenarios {
  with_office(() => {
    set_mode("office/acme/ledger", 0o600)
    _ = succeed(ann_checks_out)
    remove_file("office/acme/ledger")
    write_file("ann/acme/ledger", "ledger ann")
    review = ann_comes_back()
    expect mode_of("{review}/conflicting/returned/ledger") == 0o600
    _ = succeed("adopt {review} --by Carol --take ledger")
    expect mode_of("office/acme/ledger") == 0o600
  })
}

const staff_group = 0
const payroll_team = 77
const ann = 4241
const bob = 4242
const carol = 4243

data Person { user: Int = 1, groups: List<Int> = [] }

const people: List<Person> = [
  Person {},
  Person { groups: [staff_group] },
  Person { groups: [payroll_team] },
  Person { groups: [staff_group, payroll_team] },
  Person { user: ann, groups: [staff_group] },
  Person { user: bob, groups: [staff_group] },
  Person { user: carol, groups: [staff_group, payroll_team] },
]

// Returns those who can read a file, as Linux decides that without ACLs.
fn audience(path: Str) -> List<Person> {
  steps = on_disk(top => (contents.parents(path) + [path]).map(step => {
    file_details.metadata_in(top, step) else panic("can't find {step}")
  }))

  people.filter(person => steps.all(step => {
    shift = if step.user == person.user { 6 } else if person.groups.has(step.group) { 3 } else { 0 }
    (step.mode >> shift) & (if step.kind is :file { 0o4 } else { 0o1 }) != 0
  }))
}

// Returns the path of each file below `top` that has this text.
fn places_of(text: Str, top: Str) -> List<Text> {
  on_disk(disk => {
    folder = disk.subfolder(top)
    folder
      .walk(enter: _ => true)
      .filter(entry => entry.stat.kind is :file and folder.read_text(entry.name) == text)
      .map(entry => "{top}/{entry.name}")
  })
}

// What the office does to a private file while it's out.
type Meanwhile =
  | renames_folder
  | deletes_folder
  | deletes_file
  | opens_up
  | starts_again
  | gives_away

test "whatever the office does meanwhile, nobody new can read a file that was lent" with scenarios {
  set_time_limit(120s)
  with_office(() => {
    main_host().edit_disk(disk => disk.ignores_modes = true)  // as for root
    (path, pay) = ("2026/staff/pay", "office/acme/2026/staff/pay")
    write_file(pay, "salaries")
    guard = each("office/acme", "office/acme/2026", "office/acme/2026/staff", pay)
    (mode, group) =
      each((0o700, staff_group), (0o750, staff_group), (0o705, staff_group), (0o770, payroll_team))
    on_disk(top => file_details.set_metadata(top, guard, mode: mode, user: ann, group: group))
    allowed = audience(pay)
    _ = succeed(ann_checks_out)
    _ = succeed(each("status", "revoke acme 1", "checkin ann/acme"))
    write_file("ann/acme/{path}", "a raise")

    meanwhile = each(Meanwhile.all)
    match meanwhile {
      :renames_folder => move("office/acme/2026", "office/acme/hr")
      :deletes_folder | :starts_again => on_disk(top => top.remove_tree("office/acme/2026"))
      :deletes_file => remove_file(pay)
      :opens_up => set_mode(guard, 0o755)
      :gives_away => {
        // Whoever gets it is in the group of the client's own folder.
        owner = if guard == "office/acme" and group == payroll_team { carol } else { bob }
        on_disk(top => file_details.set_metadata(top, guard, user: owner))
      }
    }

    if meanwhile is :opens_up | :starts_again | :gives_away { write_file(pay, "the office's") }
    review = ann_comes_back()
    expect_readers(
      allowed,
      is_exact: meanwhile is :renames_folder | :deletes_folder | :deletes_file,
    )

    is_left_first = each(false, true)
    if is_left_first {
      expect run_command("adopt {review} --by Carol").exit_code == 4
      expect_readers(allowed, is_exact: false)
    }

    _ = succeed(
      "adopt {if is_left_first { "office/{left}" } else { review }} --by Carol --take {path}"
    )
    expect places_of("a raise", "office/acme") == [Text(pay)]
    expect_readers(allowed, is_exact: meanwhile is :renames_folder and not is_left_first)
  })
}

// If it `is_exact`, nobody who could read the returned version has been shut out either.
fn expect_readers(allowed: [Person], is_exact: Bool) {
  places = places_of("a raise", "office")
  expect not places.is_empty()
  for place in places {
    expect audience(place).all(person => allowed.has(person))
    if is_exact { expect audience(place) == allowed }
  }
}

test "a new file in a private folder that the office has renamed is private too" with scenarios {
  with_office(() => {
    set_mode("office/acme/2026", 0o700)
    _ = succeed(ann_checks_out)
    move("office/acme/2026", "office/acme/hr")
    write_file("ann/acme/2026/bonus", "a raise")
    if each(true, false) {
      _ = succeed("revoke acme 1")
      review = ann_comes_back()
      expect_readers([], is_exact: true)
      _ = succeed("adopt {review} --by Carol")
    } else {
      _ = succeed("checkin ann/acme")
    }

    expect_readers([], is_exact: true)
  })
}

test "wherever its check-in is killed, a private file is left open to nobody" with scenarios {
  set_time_limit(120s)
  with_office(() => {
    set_mode("office/acme/{each("2026", "2026/vat")}", 0o700)
    _ = succeed(ann_checks_out)
    write_file("ann/acme/2026/vat", "a raise")
    on_disk(top => top.remove_tree("office/acme/2026"))
    if each(true, false) { write_file("office/acme/2026/vat", "the office's") }
    _ = interrupt("checkin ann/acme", () => main_host().kill(), most: 900)
    expect places_of("a raise", "office").all(place => audience(place).is_empty())
  })
}

test "a conflict in a private subfolder stays private in the review" with scenarios {
  with_office(() => {
    set_mode("office/acme/2026", 0o700)
    _ = succeed(ann_checks_out)
    write_file("ann/acme/2026/vat", "vat ann")
    write_file("office/acme/2026/vat", "vat office")
    expect run_command("checkin ann/acme").exit_code == 4

    [review] = reviews() else panic("expected one review")
    expect mode_of("{review}/conflicting/office/2026") == 0o700
    expect mode_of("{review}/conflicting/returned/2026") == 0o700
  })
}

test "a reviewed file can be read by just those who can read it in the office" with scenarios {
  with_office(() => {
    (conflicting, safe) = ("2026/staff/pay", "2026/staff/rates")
    for path in [conflicting, safe] { write_file("office/acme/{path}", "first") }
    for folder in ["acme", "acme/2026", "acme/2026/staff"] {
      set_mode("office/{folder}", each(0o755, 0o750, 0o700))
    }

    set_mode("office/acme/{conflicting}", each(0o644, 0o640))
    _ = succeed(ann_checks_out)
    for path in [conflicting, safe] { write_file("ann/acme/{path}", "ann") }
    write_file("office/acme/{conflicting}", "office")
    is_revoked = each(true, false)
    if is_revoked { _ = succeed("revoke acme 1") }
    expect run_command("checkin ann/acme").exit_code == 4

    [review] = reviews() else panic("expected one review")
    for side in ["office", "returned"] {
      expect readers(review, "conflicting/{side}/{conflicting}")
        == readers("office/acme", conflicting)
    }

    if is_revoked {
      expect readers(review, "safe-to-adopt/{safe}") == readers("office/acme", safe)
    }
  })
}

test "a folder in another group is reviewed, and opened to nobody new" with scenarios {
  with_office(() => {
    (in_office, in_review) = each((0o775, 0o755), (0o770, 0o700), (0o705, 0o700))
    set_mode("office/acme/2026", in_office)
    on_disk(top => file_details.set_metadata(top, "office/acme/2026", group: 77))
    _ = succeed(ann_checks_out)
    _ = succeed("revoke acme 1")
    write_file("ann/acme/2026/vat", "vat ann")
    main_host().edit_disk(disk => disk.user = 1000)
    expect run_command("checkin ann/acme").exit_code == 4
    expect mode_of("{reviews()[0]}/safe-to-adopt/2026") == in_review
  })
}
