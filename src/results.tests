import json
import ./samples { report, tally_of }
import ./version { Report }

fn sample() -> Results {
  of(tally_of([
    Report { ..report("a", 2, 10, 20, 1, absent: 5), blank: 2, null: 3, total: 36 },
    report("a", 4, 9, 20),
    report("a", 3, 8, 20),
    report("b", 1, 40, 1),
    report("d", 7, 3, 4),
  ]))
}

test "the national total counts accepted versions, and not held ones" {
  expect sample().national
    == Totals { votes: [53, 25, 1], blank: 2, null: 3, absent: 5, uncounted: 311, registered: 400 }
}

test "each state and city has one row, even before it reports" {
  expect sample().states.map(row => "{row.state} {row.totals.votes}")
    == ["PE [13, 24, 1]", "MS [40, 1, 0]"]
  expect sample().cities.map(row => "{row.city}/{row.state} {row.totals.votes}")
    == ["Recife/PE [13, 24, 1]", "Bonito/MS [40, 1, 0]", "Bonito/PE [0, 0, 0]"]
}

test "a district's row says which version is counted, and which are held" {
  expect sample().districts.map(row => "{row.id} {row.sequence} {row.held}")
    == ["a 2 [3, 4]", "b 1 []", "c 0 []", "d 7 []"]
}

test "a tie is published as a null lead" {
  expect json.encode(of(tally_of([]))).contains(`"lead":null`)
}
