// Says who has which client.
import ./claims { Ledger }
import ./messages { history_line, holding, shown }
import ./office { Office }

pub fn of_all(office: Office) -> List<Text> {
  var lines = List<Text>()
  for client in office.clients() { lines.push(summary(office, client, office.ledger(client))) }
  for name in office.reviews() { lines.push("To review: {shown(office.review_path(name))}") }
  lines
}

pub fn of_client(office: Office, client: Str) -> List<Text> {
  office.require_client(client)
  ledger = office.ledger(client)
  [summary(office, client, ledger)] + ledger.records.map(record => "  {history_line(record)}")
}

fn summary(office: Office, client: Str, ledger: Ledger) -> Text {
  if ledger.current() is some(held) { return "{shown(client)}: {holding(held)}" }
  "{shown(client)}: {if office.has_copy_of(client) { "in the office" } else { "no folder" }}"
}
