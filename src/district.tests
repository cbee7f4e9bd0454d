import ./election { Place }
import ./version { Version }

fn count(sequence: Size, ana: u8, bruno: u8) -> Version {
  Version { sequence, votes: [ana, bruno], blank: 5, null: 5, absent: 5 }
}

fn after(versions: [Version]) -> District {
  var district = District.new(
    Place { id: "a", state: "PE", city: "Recife", registered: 1000 },
    2,
    is_embargoed: false,
  )
  for version in versions {
    // `stet test --coverage` calls this with any versions, and `offer` takes only checked ones.
    if not version.fits(2, 1000) { panic("the test's versions fit its district") }
    _ = district.offer(version)
  }

  district
}

fn District.held_numbers(self) -> List<Int> { @held.map(version => version.sequence).sorted() }

test "a newer version is accepted, even with a gap or the same counts" {
  var district = after([])
  expect district.offer(count(1, 10, 10)) == :accepted
  expect district.offer(count(7, 10, 10)) == :accepted
  expect district.accepted == count(7, 10, 10)
}

test "an older or repeated version changes nothing" {
  var district = after([count(3, 10, 10), count(5, 9, 10)])
  expect district.offer(count(2, 50, 50)) == :stale
  expect district.offer(count(3, 10, 10)) == :known
  expect district.offer(count(5, 9, 10)) == :known
  expect district.offer(count(3, 11, 10)) == :conflict
  expect district.offer(count(5, 11, 10)) == :conflict
  expect district == after([count(3, 10, 10), count(5, 9, 10)])
}

test "any count that goes down is held, though the total goes up" {
  grown = count(2, 50, 50)
  lower = each(
    count(2, 9, 50),
    count(2, 50, 9),
    Version { ..grown, blank: 4 },
    Version { ..grown, null: 4 },
    Version { ..grown, absent: 4 },
  )
  var district = after([count(1, 10, 10)])
  expect district.offer(lower) == :held
  expect district.accepted == count(1, 10, 10) and district.held == [lower]
}

test "an accepted version ends the holds on older ones, and not on newer ones" {
  var district = after([count(1, 10, 10), count(2, 9, 10), count(4, 8, 10)])
  expect district.offer(count(3, 11, 10)) == :accepted
  expect district.held_numbers() == [4]
}

test "a growing count ends the same in any order of arrival" (sequences: List<u8>) {
  district = after(sequences.map(n => count(Int(n) + 1, n, n / 2)))
  if sequences.max() is some(n) { expect district.accepted == count(Int(n) + 1, n, n / 2) }
  expect district.held.is_empty()
}

test "an approved version is accepted, and so are the held ones that grow from it" {
  // Version 5 goes down from 4, though not from 3, and they arrive out of order.
  var district = after([count(1, 50, 50), count(2, 9, 9), count(5, 25, 25), count(4, 30, 30)])
  expect district.offer(count(3, 20, 20)) == :held
  expect district.approve(3)
  expect district.accepted == count(4, 30, 30) and district.held_numbers() == [5]
}

test "a rejected version isn't held again, and doesn't block older ones" {
  var district = after([count(1, 10, 10), count(99, 9, 10)])
  expect district.reject(99)
  expect district.offer(count(99, 9, 10)) == :known and district.held.is_empty()
  expect district.offer(count(2, 8, 10)) == :held
  expect district.offer(count(3, 11, 10)) == :accepted
}

test "a rejection can be undone until a newer version is accepted" {
  var district = after([count(1, 10, 10), count(2, 9, 10), count(3, 8, 10), count(4, 7, 10)])
  expect district.reject(2) and district.reject(3) and district.approve(3)
  expect district.accepted == count(3, 8, 10)
  expect not district.approve(2)
}

test "only a waiting version can be decided" {
  var district = after([count(2, 10, 10), count(4, 9, 10)])
  sequence = each(0, 1, 2, 3, 5)
  expect not district.approve(sequence) and not district.reject(sequence)
  expect district == after([count(2, 10, 10), count(4, 9, 10)])
}
