// A small election that the tests share. Two of its states have a city of the same name.
import ./election { Election, People, Place }
import ./tally { Tally }
import ./version { Report }

pub fn sample_election() -> Election {
  Election {
    candidates: ["Ana", "Bruno", "Caio"],
    districts: [
      Place { id: "a", state: "PE", city: "Recife", registered: 100 },
      Place { id: "b", state: "MS", city: "Bonito", registered: 100 },
      Place { id: "c", state: "PE", city: "Bonito", registered: 100 },
      Place { id: "d", state: "PE", city: "Recife", registered: 100 },
    ],
  }
}

pub fn report(
  district: Str,
  sequence: Int,
  ana: u8,
  bruno: u8,
  caio: u8 = 0,
  absent: u8 = 0,
) -> Report {
  Report {
    district,
    sequence,
    registered: 100,
    votes: Map.of_pairs([("Ana", ana), ("Bruno", bruno), ("Caio", caio)]),
    blank: 0,
    null: 0,
    total: Int(ana) + bruno + caio,
    absent,
  }
}

// A report that would pass, if its district had this many voters.
pub fn with_voters(district: Str, sequence: Int, registered: People) -> Report {
  Report { ..report(district, sequence, 1, 1), registered }
}

pub fn tally_of(reports: [Report]) -> Tally {
  var count = Tally.new(sample_election())
  for each_report in reports { _ = count.receive(each_report) }
  count
}
