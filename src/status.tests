// These tests run the real main.
import server/scenarios { main_host, remove_file, run_command, write_file }
import ./helpers { ann_checks_out, succeed, with_office }

test "one damaged record doesn't hide the other clients" with scenarios {
  with_office(() => {
    write_file("office/cedar/ledger", "cedar 0")
    _ = succeed(ann_checks_out)
    acme = Text(succeed("status").lines()[0])
    write_file("office/.books/clients/birch/1.claim.json", "junk\n")
    result = run_command("status")
    expect result.stdout == "{acme}\nbirch: can't be read\ncedar: in the office\n"
    expect result.exit_code == 3 and result.stderr.contains("birch/1.claim.json is damaged")
  })
}

test "whatever is wrong with some clients, the others and the reviews are listed" with scenarios {
  with_office(() => {
    clients = ["acme", "birch", "cedar"]
    write_file("office/cedar/ledger", "cedar 0")
    for client in clients {
      _ = succeed("checkout {client} --by Ann --into ann")
      _ = succeed("revoke {client} 1")
      expect run_command("checkin ann/{client}").exit_code == 4
      _ = succeed("checkout {client} --by Bob --into bob")
    }

    var lines = succeed("status").lines().map(line => Text(line))
    broken = [0, 1, 2].filter(_ => each(false, true))
    harm = each(Harm.all)
    for at in broken {
      harm.do_to(clients[at])
      lines[at] = "{clients[at]}: can't be read"
    }

    result = run_command("status")
    expect result.stdout == lines.join("\n") + "\n"
    expect result.exit_code == if broken.is_empty() { 0 } else { 3 }
    reasons = result.stderr.lines()
    expect reasons.size == broken.size
    for position, at in broken { expect reasons[position].contains(clients[at]) }
  })
}

type Harm =
  | bad_claim
  | bad_ending
  | bad_plan
  | lost_claim
  | lost_ending
  | shut_records
  | shut_folder

fn Harm.do_to(self, client: Str) {
  records = "office/.books/clients/{client}"
  match self {
    :bad_claim => write_file("{records}/2.claim.json", "junk")
    :bad_ending => write_file("{records}/1.ended.json", "junk")
    :bad_plan => write_file("{records}/pending/plan.json", "junk")
    :lost_claim => remove_file("{records}/1.claim.json")
    :lost_ending => remove_file("{records}/1.ended.json")
    :shut_records => main_host().edit_disk(disk => disk.denied.push(records))
    :shut_folder => {
      _ = succeed("revoke {client} 2")  // Its folder only matters while it's in the office.
      main_host().edit_disk(disk => disk.denied.push("office/{client}"))
    }
  }
}
