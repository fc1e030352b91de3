// These tests run the real main.
import server/scenarios { run_command, write_file }
import ./main { ann_checks_out, succeed, with_office }

test "one damaged record doesn't hide the other clients" with scenarios {
  with_office(() => {
    write_file("office/cedar/ledger", "cedar 0")
    _ = succeed(ann_checks_out)
    acme = Text(succeed("status").lines()[0])
    write_file("office/.books/clients/birch/1.claim.json", "junk\n")
    result = run_command("status")
    expect result.stdout == "{acme}\nbirch: can't be read\ncedar: in the office\n"
    expect result.exit_code == 3 and result.stderr.contains("birch/1.claim.json is damaged")
  })
}
