import json
import ./election { Election, Place }
import ./ledger { Ledger, Mismatch }
import ./samples { report, sample_election, tally_of, with_voters }
import ./version { Refusal, Report }

fn Tally.sequences(self) -> List<Int> { @districts.map(district => district.accepted.sequence) }

test "each report goes to its own district" {
  expect tally_of([report("c", 2, [1, 1, 0]), report("a", 5, [1, 1, 0])]).sequences()
    == [5, 0, 2, 0]
}

test "a refused report doesn't use up its sequence number" {
  var count = tally_of([])
  expect count.receive(report("z", 1, [1, 1, 0])) fails UnknownDistrict { id: "z" }
  expect count.receive(report("a", 1, [60, 41, 0])) fails Refusal.too_many_voters(100)
  expect count.receive(report("a", 1, [60, 40, 0])) == :accepted
}

test "a decision names a district and a version" {
  var count =
    tally_of([report("a", 1, [9, 9, 0]), report("a", 2, [8, 9, 0]), report("a", 3, [7, 9, 0])])
  expect count.decide(:approve, "z", 2) fails UnknownDistrict { id: "z" }
  expect not count.decide(:approve, "b", 2)
  expect count.decide(:reject, "a", 3) and count.sequences() == [1, 0, 0, 0]
  expect count.decide(:approve, "a", 2) and count.sequences() == [2, 0, 0, 0]
}

test "a saved tally comes back with its held and rejected versions" {
  var count =
    tally_of([report("c", 1, [9, 9, 0]), report("c", 2, [8, 9, 0]), report("c", 3, [7, 9, 0])])
  expect count.decide(:reject, "c", 2)
  saved = json.decode_saved<Ledger>(json.encode(count.ledger()))
  expect Tally.restore(sample_election(), saved).districts == count.districts
}

test "the election's districts may be mended during the count" {
  saved = tally_of([report("a", 4, [30, 30, 0])]).ledger()
  var mended = sample_election()
  mended.districts[0].registered = 60
  mended.districts[1] = Place { id: "e", state: "BA", city: "Salvador", registered: 5 }
  mended.districts.reverse()
  expect Tally.restore(mended, saved).sequences() == [0, 0, 0, 4]
}

test "a change to the election that would lose or misread a count is refused" {
  saved = tally_of([report("a", 1, [30, 30, 0]), report("a", 2, [29, 40, 0])]).ledger()
  original = sample_election()
  expect Tally.restore(
    Election { ..original, candidates: ["Bruno", "Ana", "Caio"] },
    saved,
  ) fails Mismatch.other_candidates
  expect Tally.restore(
    Election { ..original, districts: original.districts[1..] },
    saved,
  ) fails Mismatch.district_is_gone("a")

  var smaller = sample_election()
  smaller.districts[0].registered = each(59, 68)  // too few for the accepted one, or the held one
  expect Tally.restore(smaller, saved) fails Mismatch.does_not_fit("a")
}

fn Tally.refuse(edit self, refused: Report) {
  before = copy @districts
  expect @receive(refused) fails _
  expect @districts == before
}

test "each number has one dispute, with the highest figure seen" {
  var count = tally_of([])
  id = each("a", "z")
  for (sequence, figure) in [(1, 200), (1, 300), (1, 250), (2, 101)] {
    count.refuse(with_voters(id, sequence, figure))
  }

  expect count.disputes.list_in(id) == [(1, 300), (2, 101)]
}

test "a file isn't disputed if it has fewer voters, isn't newer, or has any other fault" {
  var count = tally_of([report("a", 2, [1, 1, 0])])
  larger = with_voters("a", 3, 200)
  count.refuse(
    each(
      with_voters("a", 3, 99),
      with_voters("a", 2, 200),
      with_voters("z", 0, 200),
      report("z", 1, [0, 0, 0], registered: 0),
      Report { ..larger, total: 3 },
      Report { ..larger, absent: 199 },
      Report { ..larger, votes: Map.of_pairs([("Ana", 1), ("Bruno", 1)]) },
    )
  )
  expect count.disputes == Disputes.new()
}

test "accepting a version ends the disputes up to its number, and a hold with fewer voters ends none" {
  var count = tally_of([report("a", 1, [9, 9, 0])])
  for (sequence, figure) in [(2, 400), (3, 300), (4, 200)] {
    count.refuse(with_voters("a", sequence, figure))
  }

  expect count.receive(report("a", 2, [9, 9, 0])) == :accepted
    and count.disputes.highest("a") == 300
  expect count.receive(report("a", 3, [8, 9, 0])) == :held and count.disputes.highest("a") == 300
  expect count.decide(:approve, "a", 3) and count.disputes.highest("a") == 200
  expect not count.decide(:approve, "a", 4) and count.disputes.highest("a") == 200
}

fn Tally.mend(edit self, voters_in_a: Int) {
  self = Tally.restore(sample_election(voters_in_a), @ledger())
}

test "a dispute outlasts a mend, and ends when its number is held with at least its figure" {
  var count = tally_of([report("a", 1, [9, 9, 0])])
  count.refuse(with_voters("a", 2, 200))
  (registered, left) = each((199, 200), (200, 0), (201, 0))
  count.mend(registered)
  expect count.receive(with_voters("a", 3, registered)) == :held
  expect count.disputes.highest("a") == 200
  expect count.receive(with_voters("a", 2, registered)) == :held
  expect count.disputes.highest("a") == left
}

test "a ledger that was edited can't bring back a dispute that an accepted version has ended" {
  var earlier = tally_of([])
  for sequence in [2, 3] { earlier.refuse(with_voters("a", sequence, 200)) }
  edited = Ledger { ..tally_of([report("a", 2, [9, 9, 0])]).ledger(), disputes: earlier.disputes }
  expect Tally.restore(sample_election(), edited).disputes.list_in("a") == [(3, 200)]
}

test "a mend forgets a rejected version only if its total and absent exceed the new figure" {
  var count = tally_of([report("a", 1, [9, 9, 0]), report("a", 2, [8, 30, 0], absent: 12)])
  expect count.decide(:reject, "a", 2)
  (voters, is_kept) = each((50, true), (49, false))
  count.mend(voters)
  count.mend(100)
  expect count.decide(:approve, "a", 2) == is_kept
}

test "a version that was held before a mend doesn't end its number's dispute after it" {
  var count = tally_of([report("a", 1, [9, 9, 0]), with_voters("a", 2, 100)])
  count.refuse(with_voters("a", 2, 200))
  count.mend(200)
  expect count.receive(with_voters("a", 2, 200)) == :known
  expect count.disputes.highest("a") == 200
}

test "a rejection sets aside both a hold and a dispute, and that number isn't disputed again" {
  var count = tally_of([report("a", 1, [9, 9, 0]), report("a", 2, [8, 9, 0])])
  count.refuse(with_voters("a", 2, 200))
  expect count.decide(:reject, "a", 2)
  count.refuse(with_voters("a", 2, 300))
  expect count.districts[0].held.is_empty() and count.disputes.highest("a") == 0
  expect not count.decide(:reject, "a", 2)
}

test "rejecting a hold doesn't rule out a dispute that the editor hasn't seen" {
  var count = tally_of([report("a", 1, [9, 9, 0]), report("a", 2, [8, 9, 0])])
  expect count.decide(:reject, "a", 2)
  count.refuse(with_voters("a", 2, 200))
  expect count.disputes.highest("a") == 200
}

fn Tally.shown_sequences(self) -> List<Int> { @as_shown().sequences() }

test "a district that's moved into an embargoed state keeps its count, and one moved out shows it" {
  var election = Election { ..sample_election(), embargoed: ["PE"] }
  var count = Tally.new(election)
  for id in ["a", "b", "c"] { expect count.receive(report(id, 1, [9, 9, 0])) == :accepted }
  expect count.shown_sequences() == [0, 1, 0, 0]

  election.districts[0].state = "MS"
  election.districts[1].state = "PE"
  count = Tally.restore(election, count.ledger())
  expect count.receive(report("b", 2, [9, 9, 0])) == :accepted
  expect count.shown_sequences() == [1, 1, 0, 0]
}

test "a district needs enough voters for its stand-in, but only while that's shown" {
  var election = Election { ..sample_election(), embargoed: ["PE"] }
  var count = Tally.restore(election, tally_of([report("a", 1, [30, 30, 0])]).ledger())
  expect count.receive(report("a", 2, [20, 20, 0])) == :held and count.decide(:approve, "a", 2)

  election.districts[0].registered = 59
  expect Tally.restore(election, count.ledger()) fails Mismatch.does_not_fit("a")
  election.embargoed = []
  expect Tally.restore(election, count.ledger()).shown_sequences() == [2, 0, 0, 0]
}
