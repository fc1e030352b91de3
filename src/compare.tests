import ./helpers { compared, holding }

test "each way that two sides can change a file" {
  comparison = compared(
    base: "same=0 theirs=0 mine=0 both=0 agreed=0 dropped=0 needed=0 missed=0 gone=0",
    office: "same=0 theirs=1 mine=0 both=1 agreed=1 dropped=0 needed=1 twin=1 filed=1",
    returned: "same=0 theirs=0 mine=2 both=2 agreed=1 missed=2 twin=2 new=2",
  )

  expect comparison.paths(:untouched) == ["same", "theirs"]
  expect comparison.paths(:safe_to_adopt) == ["agreed", "dropped", "gone", "mine", "new"]
  expect comparison.paths(:conflicting) == ["both", "missed", "needed", "twin"]
  expect comparison.merged()
    == holding("same=0 theirs=1 mine=2 both=1 agreed=1 needed=1 twin=1 filed=1 new=2")
}

test "a file conflicts if the other side needs a folder there" {
  expect compared("", "a=1", "a/b=2").paths(:conflicting) == ["a/b"]
  expect compared("", "a/b=1", "a=2").paths(:conflicting) == ["a"]
  expect compared("a/b=0", "a/b=0 a/c=1", "a=2").merged() == holding("a/c=1")
}

test "one side can put a folder in a file's place, or the reverse" {
  expect compared("a=0", "a=0", "a/b=2").merged() == holding("a/b=2")
  expect compared("a/b=0", "a/b=0", "a=2").merged() == holding("a=2")
}

test "empty folders are merged, and a removed folder stays for a new file" {
  expect compared("a/ b/ c/", "a/ b/ d/", "a/ c/ e/").merged() == holding("a/ d/ e/")
  expect compared("a/b=0", "", "a/b=0 a/c=2").merged() == holding("a/c=2")
}

const shapes: List<Text> = [
  "", "a=0", "a=1", "a/", "a/b=0", "a/b=1", "a/b/", "a/b/c=0", "a/b=0 a/d=1", "a/b/c=1 a/d/",
  "ab=0",
]

test "whatever the three sides hold, the merge is a tree that a disk can hold" {
  for base in shapes {
    for office in shapes {
      for returned in shapes {
        merged = compared(base, office, returned).merged()
        expect merged.files.all((path, _) => not merged.folders.has(path))
        for path in merged.files.keys() + merged.folders.keys() {
          expect merged.folders.has_all(Set.of(parents(path)))
        }
      }
    }
  }
}

test "if only one side changed, the merge is that side and nothing conflicts" {
  for base in shapes {
    for changed in shapes {
      for comparison in [compared(base, base, changed), compared(base, changed, base)] {
        expect comparison.merged() == holding(changed)
        expect comparison.paths(:conflicting).is_empty()
      }
    }
  }
}
