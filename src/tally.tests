import ./samples { report, tally_of }
import ./version { Refusal }

fn Tally.sequences(self) -> List<Int> { @districts.map(district => district.accepted.sequence) }

test "each report goes to its own district" {
  expect tally_of([report("c", 2, 1, 1), report("a", 5, 1, 1)]).sequences() == [5, 0, 2, 0]
}

test "a refused report doesn't use up its sequence number" {
  var count = tally_of([])
  expect count.receive(report("z", 1, 1, 1)) fails UnknownDistrict { id: "z" }
  expect count.receive(report("a", 1, 60, 41)) fails Refusal.too_many_voters(100)
  expect count.receive(report("a", 1, 60, 40)) == :accepted
}

test "a decision names a district and a version" {
  var count = tally_of([report("a", 1, 9, 9), report("a", 2, 8, 9), report("a", 3, 7, 9)])
  expect count.decide(:approve, "z", 2) fails UnknownDistrict { id: "z" }
  expect not count.decide(:approve, "b", 2)
  expect count.decide(:reject, "a", 3) and count.sequences() == [1, 0, 0, 0]
  expect count.decide(:approve, "a", 2) and count.sequences() == [2, 0, 0, 0]
}
