// tally COMMAND FOLDER
//
// Totals the district files in FOLDER/inbox, and publishes FOLDER/public/results.json.
import cli
import io
import ./desk { Desk }
import ./inbox { Inbox }
import ./review
import ./tally { Decision }

// No command writes a file in any other way.
claim never uses files except [files.read, Desk.change]

// Totals an election's district files, and publishes the results.
type Command =
  | once(folder: cli.File)  // count the files that are in the inbox now, and exit
  | held(folder: cli.File)  // list the versions that are waiting for an editor
  | approve(folder: cli.File, district: Text, sequence: Int)  // count a held or rejected version
  | reject(folder: cli.File, district: Text, sequence: Int)  // set a held version aside

Command is cli.Cli

const exit_failed = 1
const exit_refused_files = 3

fn count_once(desk: Desk) -> u8 {
  var files = Inbox.new(desk)
  files.read_all()
  files.deliver()
  if files.has_refused { exit_refused_files } else { 0 }
}

fn list_held(desk: Desk) -> u8 {
  io.write_stdout(review.describe_held(desk.load()))
  0
}

fn decide(desk: Desk, decision: Decision, district: Str, sequence: Int) -> u8 {
  // A decision that's refused still publishes, in case it repeats one that was cut short.
  var was_waiting = false
  desk.change((edit count) => was_waiting = count.decide(decision, district, sequence))
  if not was_waiting {
    return io.report(exit_failed, "tally: version {sequence} of {district} isn't held")
  }

  done = match decision {
    :approve => "Approved"
    :reject => "Rejected"
  }

  Console.print("{done} version {sequence} of {district}.")
  0
}

fn run(command: Command) -> u8 {
  match command {
    :once(folder) => count_once(Desk.new(folder.path()))
    :held(folder) => list_held(Desk.new(folder.path()))
    :approve(folder, id, sequence) => decide(Desk.new(folder.path()), :approve, id, sequence)
    :reject(folder, id, sequence) => decide(Desk.new(folder.path()), :reject, id, sequence)
  }
}

fn main() -> u8 {
  command = cli.read<Command>("tally") catch e { return cli.report(e) }
  run(command) catch e { io.report(exit_failed, "tally: {e}") }
}
