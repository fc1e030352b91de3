// The command line, and the exit code for each outcome.
import cli
import io
import settings
import system
import unix { Process }
import ./checkin
import ./claims
import ./desk { Desk }
import ./lending
import ./messages { Damaged, Refused, holding, shown }
import ./office { Office }
import ./replacing
import ./root { Root }
import ./status

// No command revokes a claim unless the accountant runs it.
claim before Desk.end(desk, _, ending) {
  if ending is :revoked(_, _) {
    last Process.user returned user and user == desk.office.accountant_user_id
  }
}

// Only the function that requires the current claim's ticket exchanges the office copy.
claim never uses Root.exchange except [replacing.replace_office_copy]
claim never uses io.Folder.swap except [Root.exchange]

// Lends a client's folder to one bookkeeper at a time.
data Options {
  office: cli.File?,  // the office's folder (default: $BOOKS_OFFICE)
  command: Command,
}

type Command =
  | init                               // make the folder an office, with you as its accountant
  | status(client: Text?)              // list who has which client, or one client's claims
  | checkout(client: Text, Checkout)   // claim a client, and take a copy to work on
  | checkin(folder: cli.File)          // bring a copy back, whether or not its claim was revoked
  | read_only(client: Text, ReadOnly)  // take a read-only copy, even of a client that's out
  // end a claim without its copy (accountant only)
  | revoke(client: Text, number: claims.Number, Revoke)

type Name = Text where not it.is_blank(), "can't be blank"

data Checkout {
  by: Name,        // the bookkeeper who takes it
  into: cli.File,  // the folder to put the copy in
}

data ReadOnly {
  into: cli.File,  // the folder to put the copy in
}

data Revoke {
  reason: Text = "",  // why, for the client's history
}

Options is cli.Cli { office as "--office DIR", command as "COMMAND" }
Checkout is cli.Cli { by as "--by NAME", into as "--into DIR" }
ReadOnly is cli.Cli { into as "--into DIR" }
Revoke is cli.Cli { reason as "--reason TEXT" }

table Exit     | code: u8 {
  done         | 0
  refused      | 1
  misused      | 2
  failed       | 3
  needs_review | 4
}

fn run(office_path: Path, command: Command) -> Exit {
  match command {
    :init => {
      office.set_up(office_path)
      Console.print("The office is ready, and you are its accountant.")
    }
    :status(none) => print(status.of_all(Office.open(office_path)))
    :status(some(client)) => print(status.of_client(Office.open(office_path), client))
    :checkout(client, options) => {
      made = lending.check_out(Office.open(office_path), client, options.by, options.into.path())
      Console.print("{shown(client)} is {holding(made)}.")
    }
    :checkin(folder) => {
      opened = Office.open(office_path)
      outcome = checkin.check_in(opened, folder.path())
      print(outcome.lines + status.of_reviews(opened, outcome.reviews))
      if not outcome.reviews.is_empty() { return :needs_review }
    }
    :read_only(client, options) => {
      name = lending.copy_read_only(Office.open(office_path), client, options.into.path())
      Console.print("A read-only copy is in {shown(name)}.")
    }
    :revoke(client, number, options) => {
      lending.revoke(Office.open(office_path), client, number, options.reason)
      Console.print("Claim {number} is revoked, and {shown(client)} can be checked out again.")
    }
  }

  :done
}

fn print(lines: [Text]) {
  for line in lines { Console.print(line) }
}

fn stop(exit: Exit, message: Str) -> u8 {
  io.report(exit.code, "books: {system.unquoted_line(message)}")
}

fn main() -> u8 {
  options = cli.read<Options>("books") catch e { return cli.report(e) }
  office_path = (options.office?.path() else settings.path("BOOKS_OFFICE")) catch e {
    return settings.report(e)
  }

  path = office_path else return stop(:misused, "name the office with --office or BOOKS_OFFICE")
  exit = run(path, options.command) catch failure {
    return match failure {
      Refused(refused) => stop(:refused, refused.message)
      claims.Refusal(:already_out(held)) => stop(:refused, "that client is {holding(held)}")
      claims.Refusal(:not_current(number)) => stop(:refused, "claim {number} isn't out")
      Damaged(damaged) => stop(:failed, "{damaged.path} is damaged: {damaged.problem}")
      io.Error(error) => stop(:failed, error.unquoted())
    }
  }

  exit.code
}
