// One run's turn at a client. The turn is an flock, which ends with the process. A claim is a file,
// which doesn't.
import codec
import io
import json
import ./claims { Claim, Ending, Ledger, Number, Record }
import ./contents { Contents }
import ./office { Office, claim_file, ending_file, read_record, records_folder }
import ./trees

pub type Desk {
  pub readonly office: read Office,
  pub readonly client: Text,
  pub readonly ledger: Ledger,
  lock: io.File,
}

// Waits until no other run is working on this client.
pub fn Desk.open(office: Office, client: Str) -> Desk {
  office.require_client(client)
  records = records_folder(client)
  office.folder.make_folders(records)
  office.folder.make_folders("{records}/lists")

  // This is a file because a lock on a folder wouldn't keep out other machines on a shared disk.
  lock = office.folder.open_to_write("{records}/lock")
  lock.lock()

  // A run that was killed may have left a record unsynced, and this one is about to rely on it.
  office.folder.sync(records)
  Desk { office, client, ledger: office.ledger(client), lock }
}

pub fn Desk.office_copy(self) -> io.Folder { @office.folder.subfolder(@client) }

// Makes the next claim, on a copy that holds `taken`. Its file is created only if the name is free,
// so two runs can't both make it, even on a disk whose locks don't work.
pub fn Desk.check_out(edit self, token: Str, holder: Str, taken: Contents) -> Claim {
  made = @ledger.check_out(token, holder, Clock.now())
  @office.folder.save(@list_file(made, "taken"), json.encode(taken))
  @office.folder.save_new(claim_file(@client, made.number), json.encode(made))
  made
}

pub fn Desk.end(edit self, number: Number, ending: Ending) {
  @ledger.end(number, ending)
  @office.folder.save_new(ending_file(@client, number), json.encode(ending))
}

// Returns what a claim's copy held when it left the office.
pub fn Desk.base_of(self, record: Record) -> Contents {
  read_record<Contents>(@office.folder, @list_file(record.made, "taken"))
}

// A list is named by the token, so that a run that fails to make its claim can't overwrite
// another's.
fn Desk.list_file(self, made: Claim, event: Str) -> Text {
  "{records_folder(@client)}/lists/{made.token}.{event}.json"
}

// Calls `work` with the path of a new folder in the office, which is as private as the client's
// own. Unless `work` moves it away, it's removed afterward, along with any that a crash left.
pub fn Desk.with_scratch<E>(self, work: fn(Str) fails E | io.Error) {
  area = "{records_folder(@client)}/scratch"
  scratch = "{area}/{codec.hex(Random.bytes(8))}"
  @office.folder.make_folders(area)
  {
    trees.make_folder_like(@office_copy(), @office.folder, scratch)
    work(scratch)
  } catch failure {
    trees.tidy(@office.folder, area)
    fail failure
  }

  trees.tidy(@office.folder, area)
}
