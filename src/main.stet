// The command line, and the exit code for each outcome.
import cli
import file_details
import io
import settings
import system
import unix { FileControl, Process }
import ./access/staff
import ./adopt { Choices }
import ./checkin
import ./claims
import ./closing
import ./desk { Desk }
import ./landing
import ./lending
import ./messages { Damaged, Refused, holding, shown }
import ./office { Office }
import ./root { Root }
import ./status
import ./ticket { Ticket }

// No command revokes a claim unless the accountant runs it.
claim before Desk.end(desk, _, ending) {
  if ending is :revoked(_, _) {
    last Process.user returned user and user == desk.office.accountant_user_id
  }
}

// Nothing else can write to an office copy. Every change goes through an open file or folder, and
// the only folders that are opened to edit are the Root and a place outside the office.
claim never uses files except [
  files.read,
  io.Folder.open_to_edit,
  io.Folder.lock,
  io.Folder.sync,
  io.Folder.sync_tree,
  io.Folder.make_folders,
  io.Folder.create_new,
  io.Folder.save,
  io.Folder.save_new,
  io.Folder.open_to_write,
  io.Folder.rename,
  io.Folder.rename_new,
  io.Folder.swap,
  io.Folder.remove,
  io.Folder.remove_tree,
  io.Folder.remove_folder_if_empty,
  io.File.lock,
  io.File.add,
  io.File.close,
  file_details.make_hard_link_in,
  file_details.set_metadata,
  file_details.copy_permissions,
  FileControl.set_attribute,
]

claim never uses io.Folder.open_to_edit except [Root.open, lending.Delivery.open]

// Only the function that requires the current claim's ticket exchanges the office copy, and only
// the one that settles a check-in puts an old one back.
claim never uses Root.exchange except [landing.exchange]
claim never uses landing.exchange except [landing.replace_office_copy, landing.adopt]
claim never uses io.Folder.swap except [Root.exchange]
claim never uses Root.put_back except [landing.settle]
claim never uses Root.set_mode except [closing.set_closed]

// No claim or ending is overwritten. Besides the exchange, these are the only three calls above
// that can change what an existing file holds. The last also keeps hard links to office files safe.
claim before io.Folder.save(_, path, _, _, _) {
  not path.ends_with(".claim.json") and not path.ends_with(".ended.json")
}

claim before io.Folder.rename(_, _, path, _, _) {
  not path.ends_with(".claim.json") and not path.ends_with(".ended.json")
}

claim before io.Folder.open_to_write(_, path, _, _, _) { path.ends_with("/lock") }

// What's saved in the office gets the staff's group.
claim never uses io.Folder.save except [staff.save, staff.open_to_write]
claim never uses io.Folder.rename except [staff.save]
claim never uses io.Folder.open_to_write except [staff.open_to_write]

// Claims and endings are saved by the two methods that put them through the ledger's rules.
claim never uses office.create_record except [office.set_up, Desk.check_out, Desk.end]
claim never uses io.Folder.save_new except [office.create_record, Ticket.save_in]
claim never uses Desk.end except [lending.revoke, landing.settle]
claim never uses Desk.withdraw except [landing.settle]

// Lends a client's folder to one bookkeeper at a time.
data Options {
  office: cli.File?,  // the office's folder (default: $BOOKS_OFFICE)
  command: Command,
}

type Command =
  | init                               // make the folder an office, with you as its accountant
  | status(client: Text?)              // list who has which client, or one client's claims
  | checkout(client: Text, Checkout)   // claim a client, and take a copy to work on
  | checkin(folder: cli.File)          // bring a copy back, whether or not its claim was revoked
  | adopt(review: cli.File, Adopt)     // bring a review's work into the office copy
  | read_only(client: Text, ReadOnly)  // take a read-only copy, even of a client that's out
  // end a claim without its copy (accountant only)
  | revoke(client: Text, number: claims.Number, Revoke)
  // keep check-ins from changing a subfolder, such as a year's (accountant only)
  | close(client: Text, folder: Text)
  | reopen(client: Text, folder: Text)  // let them change it again (accountant only)

type Name = Text where not it.is_blank(), "can't be blank"

data Checkout {
  by: Name,        // the bookkeeper who takes it
  into: cli.File,  // the folder to put the copy in
  replace: Bool,   // take the place of an earlier copy of that client
}

data Adopt {
  by: Name,  // the bookkeeper who adopts it
  // adopt this file's returned version, though the review calls it conflicting
  to_take: List<Text>,
  to_keep: List<Text>,  // keep the office's version of this file
  preview: Bool,        // say what would happen, and change nothing
}
  where not to_take.any(path => to_keep.has(path)),
    "a path can't be given to both --take and --keep"

data ReadOnly {
  into: cli.File,  // the folder to put the copy in
}

data Revoke {
  reason: Text = "",  // why, for the client's history
}

Options is cli.Cli { office as "--office DIR", command as "COMMAND" }
Checkout is cli.Cli { by as "--by NAME", into as "--into DIR" }

Adopt is cli.Cli {
  by as "--by NAME", to_take as "--take PATH", to_keep as "--keep PATH"
}

ReadOnly is cli.Cli { into as "--into DIR" }
Revoke is cli.Cli { reason as "--reason TEXT" }

table Exit     | code: u8 {
  done         | 0
  refused      | 1
  misused      | 2
  failed       | 3
  needs_review | 4
}

fn run(office_path: Path, command: Command) -> Exit {
  match command {
    :init => {
      office.set_up(office_path)
      Console.print("The office is ready, and you are its accountant.")
    }
    :status(none) => return print_all_clients(Office.open(office_path))
    :status(some(client)) => print(status.of_client(Office.open(office_path), client))
    :checkout(client, options) => {
      opened = Office.open(office_path)
      loan = lending.check_out(opened, client, options.by, options.into.path(), options.replace)
      Console.print("{shown(client)} is {holding(loan.made)}.")
      if loan.replaced is some(number) { Console.print("Replaced the copy from claim {number}.") }
    }
    :checkin(folder) => {
      opened = Office.open(office_path)
      return print_outcome(opened, checkin.check_in(opened, folder.path()))
    }
    :adopt(review, options) => {
      opened = Office.open(office_path)
      choices = Choices { to_take: options.to_take, to_keep: options.to_keep }
      if not options.preview {
        return print_outcome(opened, adopt.carry_out(opened, review.path(), options.by, choices))
      }

      print(adopt.preview(opened, review.path(), choices))
    }
    :read_only(client, options) => {
      name = lending.copy_read_only(Office.open(office_path), client, options.into.path())
      Console.print("A read-only copy is in {shown(name)}.")
    }
    :revoke(client, number, options) => {
      lending.revoke(Office.open(office_path), client, number, options.reason)
      Console.print("Claim {number} is revoked, and {shown(client)} can be checked out again.")
    }
    :close(client, folder) => set_closed(Office.open(office_path), client, folder, is_closed: true)
    :reopen(client, folder) =>
      set_closed(Office.open(office_path), client, folder, is_closed: false)
  }

  :done
}

fn set_closed(opened: Office, client: Str, folder: Str, is_closed: Bool) {
  path = folder.trim_suffix("/")
  has_mode = closing.set_closed(opened, client, path, is_closed)
  Console.print("{shown(client)}/{shown(path)} is {if is_closed { "closed" } else { "open" }}.")
  if not has_mode {
    Console.print("It's a colleague's folder, so its mode will change at the next check-in.")
  }
}

fn print_outcome(opened: Office, outcome: checkin.Outcome) -> Exit {
  print(outcome.lines + status.of_reviews(opened, outcome.reviews))
  if outcome.reviews.is_empty() { :done } else { :needs_review }
}

// One client's trouble doesn't hide the others.
fn print_all_clients(opened: Office) -> Exit {
  var exit = Exit.done
  for client in opened.clients() {
    outcome = attempt(() => {
      Console.print(status.in_brief(opened, client))
      :done
    })

    if outcome is not :done {
      Console.print("{shown(client)}: can't be read")
      exit = :failed
    }
  }

  print(status.of_reviews(opened, opened.reviews()))
  exit
}

fn print(lines: [Text]) {
  for line in lines { Console.print(line) }
}

fn stop(exit: Exit, message: Str) -> Exit {
  _ = io.report(exit.code, "books: {system.unquoted_line(message)}")
  exit
}

// If `work` fails, this says why on standard error.
fn attempt(work: fn() -> Exit fails Refused | claims.Refusal | Damaged | io.Error) -> Exit {
  work() catch failure {
    match failure {
      Refused(refused) => stop(:refused, refused.message)
      claims.Refusal(:already_out(held)) => stop(:refused, "that client is {holding(held)}")
      claims.Refusal(:not_current(number)) => stop(:refused, "claim {number} isn't out")
      Damaged(damaged) => stop(:failed, "{damaged.path} is damaged: {damaged.problem}")
      io.Error(error) => stop(:failed, error.unquoted())
    }
  }
}

fn main() -> u8 {
  options = cli.read<Options>("books") catch e { return cli.report(e) }
  office_path = (options.office?.path() else settings.path("BOOKS_OFFICE")) catch e {
    return settings.report(e)
  }

  path =
    office_path else return stop(:misused, "name the office with --office or BOOKS_OFFICE").code
  attempt(() => run(path, options.command)).code
}
