const noon = Moment.from_seconds(1_800_000_000)

test "a client is out to one holder until that claim ends" {
  var ledger = Ledger.new()
  first = ledger.check_out("t1", "Ann", noon)
  expect ledger.check_out("t2", "Bob", noon) fails :already_out(Claim { holder: "Ann", .. })
  expect ledger.current() == first

  ledger.end(1, each(Ending.checked_in(noon), Ending.revoked(noon, "away")))
  expect ledger.current() is none
  expect ledger.check_out("t2", "Bob", noon).number == 2
}

test "ending an old or unknown claim leaves the current one out" {
  var ledger = Ledger.new()
  _ = ledger.check_out("t1", "Ann", noon)
  ledger.end(1, :revoked(noon, ""))
  second = ledger.check_out("t2", "Bob", noon)

  expect ledger.end(each(1, 3), :checked_in(noon)) fails :not_current(_)
  expect ledger.current() == second
}

test "a claim is found only by its number and its token together" {
  var ledger = Ledger.new()
  made = ledger.check_out("t1", "Ann", noon)
  expect ledger.find(1, "t1") == Record { made }
  expect ledger.find(1, "t2") is none
  expect ledger.find(2, "t1") is none
}
