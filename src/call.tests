import json
import ./election { Election, Place }
import ./samples { report, sample_election, tally_of, with_voters }
import ./version { Report }

fn call_of(count: Tally) -> Call { make(Outlook.new(count)) }

// Each of the four districts has finished with these votes.
fn finished(ana: u8, bruno: u8, caio: u8) -> Tally {
  tally_of(
    ["a", "b", "c", "d"].map(
      id => report(id, 1, [ana, bruno, caio], absent: 100 - ana - bruno - caio)
    )
  )
}

// The other three districts have finished with these votes each.
fn with_last_district(ana: u8, bruno: u8, caio: u8, last: [Report]) -> Tally {
  tally_of(["a", "b", "c"].map(id => report(id, 1, [ana, bruno, caio])) + last)
}

test "nothing is called before the first votes" {
  expect json.encode(call_of(tally_of([]))) == `{"outcome":"open","winner":null,"top_two":[]}`
}

test "more than half elects, and exactly half goes to a second round" {
  expect json.encode(call_of(finished(19, 51, 30)))
    == `{"outcome":"elected","winner":"Bruno","top_two":["Bruno","Caio"]}`
  expect json.encode(call_of(finished(20, 30, 50)))
    == `{"outcome":"second_round","winner":null,"top_two":["Bruno","Caio"]}`
}

test "blank and null votes aren't valid" {
  count = tally_of(["a", "b", "c", "d"].map(id => report(id, 1, [21, 10, 10], blank: 30, null: 29)))
  expect call_of(count) == Call { outcome: :elected, winner: "Ana", top_two: ["Ana"] }
}

test "nobody is elected while the uncounted voters could bring them down to half" {
  expect call_of(with_last_district(60, 30, 10, [report("d", 1, [20, 0, 0])])).outcome == :open
  expect call_of(with_last_district(60, 30, 10, [report("d", 1, [20, 0, 0], absent: 1)])).winner
    == "Ana"
}

test "no second round is called while the uncounted voters could take anyone over half" {
  expect call_of(with_last_district(30, 40, 30, [report("d", 1, [19, 0, 0])])).outcome == :open
  expect call_of(with_last_district(30, 40, 30, [report("d", 1, [20, 0, 0])])).outcome
    == :second_round
}

test "a hold takes the call back until it's decided" {
  var count = with_last_district(51, 30, 19, [report("d", 1, [51, 30, 19])])
  expect call_of(count).winner == "Ana"
  expect count.receive(report("d", 2, [47, 34, 19])) == :held
  expect call_of(count) == Call { outcome: :open, winner: none, top_two: ["Ana", "Bruno"] }
  expect count.decide(:reject, "d", 2) and call_of(count).winner == "Ana"
  expect count.decide(:approve, "d", 2) and call_of(count).outcome == :second_round
}

test "a held version could give a majority to someone in last place" {
  var count = finished(35, 35, 30)
  expect call_of(count) == Call { outcome: :second_round, winner: none, top_two: ["Ana", "Bruno"] }
  for id in ["a", "b"] { expect count.receive(report(id, 2, [0, 0, 71])) == :held }
  expect call_of(count) == Call { outcome: :open, winner: none, top_two: [] }
}

test "a dispute takes the call back, even if the election omits its district" {
  // Ana has 80 more than the rest, or 80 fewer.
  (start, outcome) =
    each((finished(60, 30, 10), Outcome.elected), (finished(40, 35, 25), Outcome.second_round))
  var count = copy start
  expect count.receive(with_voters("z", 1, 79)) fails _
  expect call_of(count).outcome == outcome
  expect count.receive(with_voters(each("a", "z"), 2, 101)) fails _
  expect call_of(count).outcome == :open
}

test "a tie for second place lists neither, and a tie for first lists both" {
  expect call_of(finished(30, 40, 30)).top_two == ["Bruno"]
  expect call_of(finished(40, 20, 40)).top_two == ["Ana", "Caio"]
  expect call_of(finished(30, 30, 30)).top_two == []
}

test "a candidate whom either of two rivals could catch isn't listed" {
  expect call_of(with_last_district(40, 30, 30, [report("d", 1, [0, 0, 0], absent: 70)])).top_two
    == []
  expect call_of(with_last_district(40, 30, 30, [report("d", 1, [0, 0, 0], absent: 71)])).top_two
    == ["Ana"]
}

test "a count with no valid votes needs a second round, but two candidates never do" {
  expect call_of(finished(0, 0, 0)) == Call { outcome: :second_round, winner: none, top_two: [] }
  empty = Place { ..sample_election().districts[0], registered: 0 }
  expect call_of(Tally.new(Election { candidates: ["Ana", "Bruno"], districts: [empty] }))
    == Call { outcome: :open, winner: none, top_two: ["Ana", "Bruno"] }
}
