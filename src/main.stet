// tally COMMAND FOLDER
//
// Totals the district files in FOLDER/inbox, and publishes FOLDER/public/results.json.
import cli
import io
import sockets
import ./desk { Desk, Unpublished }
import ./inbox { Inbox }
import ./review
import ./summary { Area }
import ./tally { Decision, Tally, lowers_nothing, moves_on }
import ./watcher

// No command writes a file in any other way.
claim never uses files except [files.read, Desk.change]

// From the tally that any command loads to the one that it saves, no district is lost or goes back
// to an older version, no stand-in changes, and no count goes down without an editor's approval.
claim before Desk.save_ledger(_, saved) inside Desk.change {
  last Desk.load returned loaded
    and saved.candidates == loaded.candidates
    and moves_on(loaded.districts, saved.districts)
    and (lowers_nothing(loaded.districts, saved.districts)
      or Tally.decide(decision: :approve) returned true)
}

claim never uses Tally.decide except [decide]

// Totals an election's district files, and publishes the results.
type Command =
  | watch(folder: cli.File, Watch)  // count files as they arrive, until it's stopped
  | once(folder: cli.File)  // count the files that are in the inbox now, and exit
  | summary(folder: cli.File, state: Text?, city: Text?)  // describe the nation, a state or a city
  | held(folder: cli.File)  // list the holds and disputes that are waiting for an editor
  | approve(folder: cli.File, district: Text, sequence: Int)  // count a held or rejected version
  | reject(folder: cli.File, district: Text, sequence: Int)  // set a hold or a dispute aside

data Watch {
  rescan: Interval = 10s,  // how often to read every file, in case a change went unreported
}

type Interval = Duration where it >= 1s, "must be at least 1s"

Command is cli.Cli
Watch is cli.Cli { rescan as "--rescan DURATION" }

const exit_failed = 1
const exit_refused_files = 3

// Long enough to save and publish the files that have been read.
const shutdown_grace = 10s

fn watch(desk: Desk, options: Watch) -> u8 {
  (_, received) = sockets.until_signal(
    [:int, :term, :hup],
    shutdown_grace,
    () => watcher.run(desk, options.rescan),
  )
  if received is some(signal) { Signals.exit_with_signal(signal) }
  0
}

fn count_once(desk: Desk) -> u8 {
  var files = Inbox.new(desk)
  files.scan()
  files.deliver()
  if files.has_refused() { exit_refused_files } else { 0 }
}

fn summarize(desk: Desk, state: Text?, city: Text?) -> u8 {
  claim never uses files except [files.read]

  area: Area = match (state, city) {
    (none, _) => :nation
    (some(name), none) => :state(name)
    (some(state_name), some(name)) => :city(state_name, name)
  }

  io.write_stdout(summary.of(desk.load(), area).describe())
  0
}

fn list_held(desk: Desk) -> u8 {
  io.write_stdout(review.describe_held(desk.load()))
  0
}

fn decide(desk: Desk, decision: Decision, district: Str, sequence: Int) -> u8 {
  // A decision that's refused still publishes, in case it repeats one that was cut short.
  var was_waiting = false, exit_code: u8 = 0
  desk.change(
    (edit count) => was_waiting = count.decide(decision, district, sequence)
  ) catch Unpublished(e) {
    exit_code = io.report(exit_failed, "tally: {e}")
  }

  if not was_waiting {
    return io.report(exit_failed, "tally: version {sequence} of {district} isn't held")
  }

  done = match decision {
    :approve => "Approved"
    :reject => "Rejected"
  }

  Console.print("{done} version {sequence} of {district}.")
  exit_code
}

fn run(command: Command) -> u8 {
  match command {
    :watch(folder, options) => watch(Desk.new(folder.path()), options)
    :once(folder) => count_once(Desk.new(folder.path()))
    :summary(folder, state, city) => summarize(Desk.new(folder.path()), state, city)
    :held(folder) => list_held(Desk.new(folder.path()))
    :approve(folder, id, sequence) => decide(Desk.new(folder.path()), :approve, id, sequence)
    :reject(folder, id, sequence) => decide(Desk.new(folder.path()), :reject, id, sequence)
  }
}

fn main() -> u8 {
  command = cli.read<Command>("tally") catch e { return cli.report(e) }
  run(command) catch e { io.report(exit_failed, "tally: {e}") }
}
