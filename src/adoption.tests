import ./helpers { compared, holding }
import ./manifest { open_files }

// The facts of a revoked copy's review, once the office has come to hold `now`.
fn reviewed(base: Str, office: Str, returned: Str, now: Str) -> Facts {
  open = open_files(compared(base, office, returned), are_applied: false)
  var versions = holding(returned).files
  versions.retain((path, _) => open.has(path))
  Facts { open, returned: versions, office: holding(now) }
}

fn set_of(paths: Str) -> Set<Text> { Set.of(paths.words().map(path => Text(path))) }

test "each open file gets the first fate that fits" {
  facts = reviewed(
    base: "there=0 gone=0 kept=0 old/a=0 stale=0 torn=0 taken=0 changed=0 deleted=0",
    office: "there=0 gone=0 kept=0 old/a=0 stale=1 torn=1 taken=1 changed=0 deleted=0",
    returned: "there=2 kept=2 old/a=2 stale=2 torn=2 taken=2 changed=2 added=2 year/a=2",
    now: "there=2 kept=3 old/a=3 stale=3 torn=1 taken=1 changed=0 deleted=0 year=3",
  )

  adoption = Adoption.new(Facts {
    ..facts,
    closed: set_of("old"),
    to_take: set_of("old/a stale taken year/a"),
    to_keep: set_of("there kept"),
  })

  expect adoption.listing() == [
    "adopted        added (added)",
    "adopted        changed (changed)",
    "adopted        deleted (deleted)",
    "already there  gone",
    "kept           kept",
    "conflicting    old/a (in a closed folder)",
    "conflicting    stale (changed in the office since the review)",
    "adopted        taken (changed)",
    "already there  there",
    "conflicting    torn (not decided)",
    "conflicting    year/a (one side has a file where the other has a folder)",
    "4 adopted, 2 already there, 1 kept, 4 conflicting",
  ]

  expect adoption.comparison.merged()
    == holding("there=2 kept=3 old/a=3 stale=3 torn=1 taken=2 changed=2 added=2 year=3")
  expect adoption.left().keys().sorted() == ["old/a", "stale", "torn", "year/a"]
  expect adoption.left()["stale"]
    == OpenFile { compared: "3", is_conflicting: true, is_deleted: false }
}

test "an emptied folder stays, unless a file takes its place" {
  before = "a/b=0 c/d=0 c/e/"
  expect Adoption.new(reviewed(before, before, "c=2", before)).comparison.merged()
    == holding("a/ c=2")
}

test "a file has no room if the deletion that would make it isn't adopted" {
  (before, returned, path) = each(("a/b=0", "a=2", "a"), ("a=0", "a/b=2", "a/b"))
  facts = reviewed(before, before, returned, before)
  expect Adoption.new(facts).fate(path) is :adopted

  adoption = Adoption.new(Facts { ..facts, to_keep: set_of(before.cut('=').0) })
  expect adoption.fate(path) is :no_room
  expect adoption.comparison.merged() == holding(before)
}

test "a file doesn't take the place of an empty folder that's closed" {
  facts = Facts { ..reviewed("", "", "a=2", "a/b/"), closed: set_of(each("a", "a/b")) }
  expect Adoption.new(facts).fate("a") is :no_room
}
