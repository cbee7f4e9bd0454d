import json
import ./election { Election, Place }
import ./ledger { Ledger, Mismatch }
import ./samples { report, sample_election, tally_of }
import ./version { Refusal }

fn Tally.sequences(self) -> List<Int> { @districts.map(district => district.accepted.sequence) }

test "each report goes to its own district" {
  expect tally_of([report("c", 2, 1, 1), report("a", 5, 1, 1)]).sequences() == [5, 0, 2, 0]
}

test "a refused report doesn't use up its sequence number" {
  var count = tally_of([])
  expect count.receive(report("z", 1, 1, 1)) fails UnknownDistrict { id: "z" }
  expect count.receive(report("a", 1, 60, 41)) fails Refusal.too_many_voters(100)
  expect count.receive(report("a", 1, 60, 40)) == :accepted
}

test "a decision names a district and a version" {
  var count = tally_of([report("a", 1, 9, 9), report("a", 2, 8, 9), report("a", 3, 7, 9)])
  expect count.decide(:approve, "z", 2) fails UnknownDistrict { id: "z" }
  expect not count.decide(:approve, "b", 2)
  expect count.decide(:reject, "a", 3) and count.sequences() == [1, 0, 0, 0]
  expect count.decide(:approve, "a", 2) and count.sequences() == [2, 0, 0, 0]
}

test "a saved tally comes back with its held and rejected versions" {
  var count = tally_of([report("c", 1, 9, 9), report("c", 2, 8, 9), report("c", 3, 7, 9)])
  expect count.decide(:reject, "c", 2)
  saved = json.decode_saved<Ledger>(json.encode(count.ledger()))
  expect Tally.restore(sample_election(), saved).districts == count.districts
}

test "the election's districts may be mended during the count" {
  saved = tally_of([report("a", 4, 30, 30)]).ledger()
  var mended = sample_election()
  mended.districts[0].registered = 60
  mended.districts[1] = Place { id: "e", state: "BA", city: "Salvador", registered: 5 }
  mended.districts.reverse()
  expect Tally.restore(mended, saved).sequences() == [0, 0, 0, 4]
}

test "a change to the election that would lose or misread a count is refused" {
  saved = tally_of([report("a", 1, 30, 30), report("a", 2, 29, 40)]).ledger()
  original = sample_election()
  expect Tally.restore(
    Election { ..original, candidates: ["Bruno", "Ana", "Caio"] },
    saved,
  ) fails Mismatch.other_candidates
  expect Tally.restore(
    Election { ..original, districts: original.districts[1..] },
    saved,
  ) fails Mismatch.district_is_gone("a")

  var smaller = sample_election()
  smaller.districts[0].registered = each(59, 68)  // too few for the accepted one, or the held one
  expect Tally.restore(smaller, saved) fails Mismatch.does_not_fit("a")
}
