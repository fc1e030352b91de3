// Says who has which client.
import ./claims { Ledger }
import ./desk { Desk }
import ./messages { history_line, holding, shown }
import ./office { Office, pending_folder }

pub fn in_brief(office: Office, client: Str) -> Text {
  summary(office, client, ledger_of(office, client))
}

pub fn of_reviews(office: Office, names: [Text]) -> List<Text> {
  names.map(name => "To review: {shown(office.review_path(name))}")
}

pub fn of_client(office: Office, client: Str) -> List<Text> {
  office.require_client(client)
  ledger = ledger_of(office, client)
  [summary(office, client, ledger)] + ledger.records.map(record => "  {history_line(record)}")
}

// Only waits for the client's turn if a check-in is pending, since that may have ended its claim.
fn ledger_of(office: Office, client: Str) -> Ledger {
  if not office.records.exists(pending_folder(client)) { return office.ledger(client) }
  Desk.open(office, client).ledger
}

fn summary(office: Office, client: Str, ledger: Ledger) -> Text {
  if ledger.current() is some(held) { return "{shown(client)}: {holding(held)}" }
  "{shown(client)}: {if office.has_copy_of(client) { "in the office" } else { "no folder" }}"
}
