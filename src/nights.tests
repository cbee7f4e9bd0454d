// Helpers for the tests that run the real main on a simulated machine, in a folder named night.
import json
import sim
import server/scenarios { CommandResult, main_host, read_file, run_command, write_file }
import ./election { Election }
import ./main
import ./results { Results }
import ./samples { report, sample_election }
import ./version { Report }

pub const results_file = "night/public/results.json"
pub const ledger_file = "night/state/ledger.json"

pub fn on_the_night(election: Election = sample_election(), scene: fn()) {
  scenarios.run(main.main, autostart: false, () => {
    write_election(election)
    write_file("night/inbox/README", "Only names that end in .json are read.")
    scene()
  })
}

pub fn write_election(election: Election) {
  write_file("night/election.json", json.encode(election))
}

pub fn send_as(name: Str, report: Report) { write_file("night/inbox/{name}", json.encode(report)) }

// The feed replaces a district's file.
pub fn send(report: Report) { send_as("{report.district}.json", report) }

// The feed gives a version a name of its own.
pub fn send_version(report: Report) { send_as("{report.district}.{report.sequence}.json", report) }

// The file changes with no event, as it does in a write over NFS.
pub fn send_unreported(name: Str, report: Report) {
  main_host().edit_disk(disk => disk.files["night/inbox/{name}"] = json.encode(report).into_bytes())
}

pub fn once() -> CommandResult { run_command("once night") }

// Sends the reports, and counts each before the next.
pub fn send_and_count(reports: [Report]) {
  for report in reports {
    send(report)
    expect once().exit_code == 0
  }
}

// More than it takes a watcher to start, count a few files and publish them.
pub const max_operations = 130

// Runs the test once for each file operation that tally makes during `work`, with `interruption`
// just before that operation. It also runs it with no interruption, whose result is then none.
pub fn at_each_file_operation<A, B>(
  work: concurrent fn() -> A,
  interruption: concurrent fn() -> B,
) -> (A, B?) {
  operation = each(1..=max_operations)
  results = sim.pause_at_file_operation(operation, 1m, () => work(), _ => interruption())
  if operation == max_operations { expect results.1 is none }  // So no operation was left out.
  results
}

pub fn saved_ledger() -> Text { read_file(ledger_file) else panic("nothing is saved") }

pub fn published() -> Results {
  json.decode<Results>(read_file(results_file) else panic("nothing is published")) catch e {
    panic("the results can't be read: {e}")
  }
}

pub fn published_votes() -> List<Int> { published().national.votes }

// Ana has won, unless version 2 of district a is right.
pub fn hold_a_revision() {
  send_and_count([
    report("b", 1, [55, 45, 0]),
    report("c", 1, [50, 50, 0]),
    report("d", 1, [50, 50, 0]),
    report("a", 1, [60, 40, 0]),
  ])
  expect published().lead?.safe == true
  send_and_count([report("a", 2, [40, 60, 0])])
  expect published_votes() == [215, 185, 0] and published().lead?.safe == false
}
