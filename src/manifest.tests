import ./helpers { compared }

test "a review's open files are its conflicts, and the safe changes that the office lacks" {
  comparison = compared(
    base: "same=0 theirs=0 mine=0 both=0 agreed=0 dropped=0 needed=0 gone=0",
    office: "same=0 theirs=1 mine=0 both=1 agreed=1 dropped=0 needed=1",
    returned: "same=0 theirs=0 mine=2 both=2 agreed=1 new=2",
  )

  conflicts: List<(Text, OpenFile)> = [
    ("both", OpenFile { compared: "1", is_conflicting: true, is_deleted: false }),
    ("needed", OpenFile { compared: "1", is_conflicting: true, is_deleted: true }),
  ]

  safe: List<(Text, OpenFile)> = [
    ("dropped", OpenFile { compared: "0", is_conflicting: false, is_deleted: true }),
    ("mine", OpenFile { compared: "0", is_conflicting: false, is_deleted: false }),
    ("new", OpenFile { compared: none, is_conflicting: false, is_deleted: false }),
  ]

  expect open_files(comparison, are_applied: true) == Map.of_pairs(conflicts)
  expect open_files(comparison, are_applied: false) == Map.of_pairs(conflicts + safe)
}
