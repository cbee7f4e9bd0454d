// Helpers for the tests that run the real main on a simulated machine, in a folder named night.
import json
import server/scenarios { read_file, write_file }
import ./results { Results }
import ./samples { sample_election }
import ./version { Report }

pub const results_file = "night/public/results.json"
pub const ledger_file = "night/state/ledger.json"

pub fn set_up_night() {
  write_file("night/election.json", json.encode(sample_election()))
  write_file("night/inbox/README", "Only names that end in .json are read.")
}

// The feed replaces a district's file.
pub fn send(report: Report) {
  write_file("night/inbox/{report.district}.json", json.encode(report))
}

pub fn published() -> Results {
  json.decode<Results>(read_file(results_file) else panic("nothing is published")) catch e {
    panic("the results can't be read: {e}")
  }
}

pub fn published_votes() -> List<Int> { published().national.votes }
