// Helpers for the tests that run the real main on a simulated machine, in a folder named night.
import json
import server/scenarios { read_file, write_file }
import ./election { Election, People, Place }
import ./results { Results }
import ./samples { sample_election }
import ./version { Report }

pub const results_file = "night/public/results.json"
pub const ledger_file = "night/state/ledger.json"

pub fn set_up_night() {
  write_file("night/election.json", json.encode(sample_election()))
  write_file("night/inbox/README", "Only names that end in .json are read.")
}

// The feed replaces a district's file.
pub fn send(report: Report) {
  write_file("night/inbox/{report.district}.json", json.encode(report))
}

// Ana and Bruno run in districts with these numbers of voters.
pub fn write_election(districts: [(Str, u16)]) {
  places =
    districts.map(((id, registered)) => Place { id, state: "PE", city: "Recife", registered })
  election = Election { candidates: ["Ana", "Bruno"], districts: places }
  write_file("night/election.json", json.encode(election))
}

pub fn two_way(district: Str, sequence: Int, registered: u16, ana: u16, bruno: u16) -> Report {
  votes: Map<Text, People> = Map.of_pairs([("Ana", ana), ("Bruno", bruno)])
  Report { district, sequence, registered, votes, blank: 0, null: 0, total: Int(ana) + bruno }
}

// The feed gives a version a name of its own.
pub fn send_version(district: Str, sequence: Int, registered: u16, ana: u16, bruno: u16) {
  version = two_way(district, sequence, registered, ana, bruno)
  write_file("night/inbox/{district}.{sequence}.json", json.encode(version))
}

pub fn published() -> Results {
  json.decode<Results>(read_file(results_file) else panic("nothing is published")) catch e {
    panic("the results can't be read: {e}")
  }
}

pub fn published_votes() -> List<Int> { published().national.votes }
