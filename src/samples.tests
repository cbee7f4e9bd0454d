// The elections and district files that the tests share.
import ./election { Election, Name, People, Place }
import ./tally { Tally }
import ./version { Report }

const candidates: List<Name> = ["Ana", "Bruno", "Caio"]

// Two of its states have a city of the same name.
pub fn sample_election(voters_in_a: Int = 100) -> Election {
  Election {
    candidates,
    districts: [
      Place { id: "a", state: "PE", city: "Recife", registered: People(voters_in_a) },
      Place { id: "b", state: "MS", city: "Bonito", registered: 100 },
      Place { id: "c", state: "PE", city: "Bonito", registered: 100 },
      Place { id: "d", state: "PE", city: "Recife", registered: 100 },
    ],
  }
}

// Ana and Bruno run in districts with these numbers of voters.
pub fn two_way_election(districts: [(Str, Int)]) -> Election {
  places = districts.map(((id, voters)) => Place {
    id,
    state: "PE",
    city: "Recife",
    registered: People(voters),
  })

  Election { candidates: ["Ana", "Bruno"], districts: places }
}

pub fn two_districts(voters_in_a: Int = 1000) -> Election {
  two_way_election([("a", voters_in_a), ("b", 100)])
}

// A district file whose total adds up. The votes are Ana's, Bruno's and, if he's running, Caio's.
pub fn report(
  district: Str,
  sequence: Int,
  votes: [Int],
  registered: Int = 100,
  blank: Int = 0,
  null: Int = 0,
  absent: Int = 0,
) -> Report {
  named = List.filled_by(votes.size, at => (Text(candidates[at]), People(votes[at])))
  Report {
    district,
    sequence,
    registered: People(registered),
    votes: Map.of_pairs(named),
    blank: People(blank),
    null: People(null),
    total: People(votes.sum() + blank + null),
    absent: People(absent),
  }
}

// A report that would pass, if its district had this many voters.
pub fn with_voters(district: Str, sequence: Int, registered: Int) -> Report {
  report(district, sequence, [1, 1, 0], registered)
}

pub fn tally_of(reports: [Report]) -> Tally {
  var count = Tally.new(sample_election())
  for each_report in reports { _ = count.receive(each_report) }
  count
}
