// Returns a folder that has this version of its ledger, or has no ledger.
fn folder(ledger: Str?) -> Contents {
  var made = Contents { files: Map.of_pairs([("notes", "0")]) }
  if ledger is some(version) { made.files["ledger"] = version }
  made
}

const versions: [Str?] = [none, "a", "b"]

test "a version is unreturned unless it was recorded or reviewed, or the office has it" {
  held = each(versions)
  (recorded, reviewed, office) = (each(versions), each(versions), each(versions))
  known = Known { handed_in: folder(recorded), reviewed: folder(reviewed), office: folder(office) }
  expect known.unreturned(folder(held))
    == if held == recorded or held == reviewed or held == office { [] } else { ["ledger"] }
}

test "an office copy that hasn't been looked at doesn't excuse a deletion" {
  expect Known { handed_in: folder("a") }.unreturned(folder(none)) == ["ledger"]
}

test "an empty folder isn't work" {
  held = Contents { ..folder("a"), folders: Set.of(["2027"]) }
  expect Known { handed_in: folder("a") }.unreturned(held).is_empty()
}
