// The file that ties a checked-out copy to its claim, wherever the copy is moved to.
import io
import json { Json }
import ./claims { Number }
import ./office { find_record }
import ./trees { ticket_name }

pub data Ticket { client: Text, number: Number, token: Text }

Ticket is Json { is_saved = true }

pub fn Ticket.save_in(self, folder: io.Folder) {
  folder.save_new(ticket_name, json.encode(self), mode: 0o444)
}

pub fn Ticket.found_in(folder: io.Folder) -> Ticket? { find_record<Ticket>(folder, ticket_name) }
