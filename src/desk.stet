// One run's turn at a client. The turn is an flock, which ends with the process. A claim is a file,
// which doesn't.
import io
import json
import ./claims { Claim, Ending, Ledger, Number }
import ./contents { Contents }
import ./office { Office, claim_file, ending_file, records_folder }

pub type Desk {
  pub readonly office: read Office,
  pub readonly client: Text,
  pub readonly ledger: Ledger,
  lock: io.File,
}

// Waits until no other run is working on this client.
pub fn Desk.open(office: Office, client: Str) -> Desk {
  office.require_client(client)
  records = records_folder(client)
  office.folder.make_folders(records)
  office.folder.make_folders("{records}/lists")

  // This is a file because a lock on a folder wouldn't keep out other machines on a shared disk.
  lock = office.folder.open_to_write("{records}/lock")
  lock.lock()

  // A run that was killed may have left a record unsynced, and this one is about to rely on it.
  office.folder.sync(records)
  Desk { office, client, ledger: office.ledger(client), lock }
}

pub fn Desk.office_copy(self) -> io.Folder { @office.folder.subfolder(@client) }

// Makes the next claim, on a copy that holds `taken`. Its file is created only if the name is free,
// so two runs can't both make it, even on a disk whose locks don't work.
pub fn Desk.check_out(edit self, token: Str, holder: Str, taken: Contents) -> Claim {
  made = @ledger.check_out(token, holder, Clock.now())
  @office.folder.save(@list_file(made, "taken"), json.encode(taken))
  @office.folder.save_new(claim_file(@client, made.number), json.encode(made))
  made
}

pub fn Desk.end(edit self, number: Number, ending: Ending) {
  @ledger.end(number, ending)
  @office.folder.save_new(ending_file(@client, number), json.encode(ending))
}

// A list is named by the token, so that a run that fails to make its claim can't overwrite
// another's.
fn Desk.list_file(self, made: Claim, event: Str) -> Text {
  "{records_folder(@client)}/lists/{made.token}.{event}.json"
}
