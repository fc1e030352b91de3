// Closes and reopens a client's subfolders. A folder is closed if its mode lets nobody write. But
// only its owner can change that, and every check-in makes the folders anew, as its user's. So for
// a colleague's folder the accountant leaves an order, which stands in for the mode until the next
// check-in carries it out.
import file_details
import io
import json { Json }
import unix { Process }
import ./access/staff
import ./contents { Contents }
import ./desk { Desk }
import ./messages { Refused }
import ./office { Office, find_record, records_folder }
import ./trees

// Says for each folder's path whether it's to be closed, or open.
pub data Orders { is_closed: Map<Text, Bool> = Map() }

Orders is Json { is_saved = true }

fn orders_file(client: Str) -> Text { "{records_folder(client)}/closing.json" }

pub fn Orders.of(desk: Desk) -> Orders {
  find_record<Orders>(desk.office.records, orders_file(desk.client)) else Orders {}
}

pub fn forget_orders(desk: Desk) {
  (records, path) = (desk.office.records, orders_file(desk.client))
  if records.exists(path) { records.remove(path) }
}

// Returns the closed subfolders, among those that a scan of the office copy `found`.
pub fn closed_folders(desk: Desk, found: Contents) -> Set<Text> {
  (orders, top) = (Orders.of(desk), desk.office_copy())
  found.folders.filter(folder => orders.is_closed.get(folder) else trees.is_read_only(top, folder))
}

// Returns the mode that a folder is to have. One that's reopened can be written by those who can
// read it, as far as the client's own folder can.
pub fn Orders.mode_for(self, folder: Str, mode: Int, top_mode: Int) -> Int {
  require 0 <= mode <= 0o7777

  claim result & ~0o222 == mode & ~0o222
  claim (result & 0o222 == 0) == (@is_closed.get(folder) else (mode & 0o222 == 0))

  match @is_closed.get(folder) {
    some(true) => mode & ~0o222
    some(false) if mode & 0o222 == 0 => mode | 0o200 | ((mode >> 1) & top_mode & 0o022)
    else => mode
  }
}

// Returns false if the folder's mode has to wait for the next check-in.
pub fn set_closed(office: Office, client: Str, folder: Str, is_closed: Bool) -> Bool {
  claim before Desk.open(_, _) {
    last Process.user returned user and user == office.accountant_user_id
  }

  if Process.user() != office.accountant_user_id {
    fail Refused { message: "only the accountant can close or reopen a folder" }
  }

  desk = Desk.open(office, client)
  top = desk.office_copy()
  mode = subfolder_mode(top, folder)
    else fail Refused { message: "{client} has no subfolder named {folder}" }
  var orders = Orders.of(desk)
  orders.is_closed[folder] = is_closed
  wanted = orders.mode_for(folder, mode, file_details.metadata_of(top).mode)

  // The mode is set even if it looks right, since an earlier run may not have synced it.
  is_done = office.root.set_mode("{client}/{folder}", wanted) or wanted == mode
  if is_done { _ = orders.is_closed.swap_remove(folder) }
  staff.save(office.records, orders_file(client), json.encode(orders))
  is_done
}

fn subfolder_mode(top: io.Folder, path: Str) -> Int? {
  if path.is_empty() { return none }
  found = try (file_details.metadata_in(top, path) catch io.Error { reason: :invalid, .. } { none })
  if found.kind is :folder { found.mode } else { none }
}
