// tally COMMAND FOLDER
//
// Totals the district files in FOLDER/inbox, and publishes FOLDER/public/results.json.
import cli
import io
import ./desk { Desk }
import ./inbox { Inbox }

// No command writes a file in any other way.
claim never uses files except [files.read, Desk.change]

// Totals an election's district files, and publishes the results.
type Command =
  | once(folder: cli.File)  // count the files that are in the inbox now, and exit

Command is cli.Cli

const exit_failed = 1
const exit_refused_files = 3

fn count_once(desk: Desk) -> u8 {
  var files = Inbox.new(desk)
  files.read_all()
  files.deliver()
  if files.has_refused { exit_refused_files } else { 0 }
}

fn run(command: Command) -> u8 {
  match command {
    :once(folder) => count_once(Desk.new(folder.path()))
  }
}

fn main() -> u8 {
  command = cli.read<Command>("tally") catch e { return cli.report(e) }
  run(command) catch e { io.report(exit_failed, "tally: {e}") }
}
