// Helpers for the tests that run the real main on a simulated machine, in a folder named night.
import json
import server/scenarios { read_file, write_file }
import ./election { Election, Place }
import ./results { Results }
import ./samples { sample_election }
import ./version { Report }

pub const results_file = "night/public/results.json"
pub const ledger_file = "night/state/ledger.json"

pub fn set_up_night() {
  write_file("night/election.json", json.encode(sample_election()))
  write_file("night/inbox/README", "Only names that end in .json are read.")
}

pub fn send_as(name: Str, report: Report) { write_file("night/inbox/{name}", json.encode(report)) }

// The feed replaces a district's file.
pub fn send(report: Report) { send_as("{report.district}.json", report) }

// The feed gives a version a name of its own.
pub fn send_version(report: Report) { send_as("{report.district}.{report.sequence}.json", report) }

// Ana and Bruno run in districts with these numbers of voters.
pub fn write_election(districts: [(Str, u16)]) {
  places =
    districts.map(((id, registered)) => Place { id, state: "PE", city: "Recife", registered })
  election = Election { candidates: ["Ana", "Bruno"], districts: places }
  write_file("night/election.json", json.encode(election))
}

pub fn published() -> Results {
  json.decode<Results>(read_file(results_file) else panic("nothing is published")) catch e {
    panic("the results can't be read: {e}")
  }
}

pub fn published_votes() -> List<Int> { published().national.votes }
