import json
import ./samples { report, tally_of, with_voters }

fn sample() -> Results {
  of(tally_of([
    report("a", 2, [10, 20, 1], blank: 2, null: 3, absent: 5),
    report("a", 4, [9, 20, 0]),
    report("a", 3, [8, 20, 0]),
    report("b", 1, [40, 1, 0]),
    report("d", 7, [3, 4, 0]),
  ]))
}

test "the national total counts accepted versions, and not held ones" {
  expect sample().national
    == Totals { votes: [53, 25, 1], blank: 2, null: 3, absent: 5, uncounted: 311, registered: 400 }
}

test "each state and city has one row, even before it reports" {
  expect sample().states.map(row => "{row.state} {row.totals.votes}")
    == ["PE [13, 24, 1]", "MS [40, 1, 0]"]
  expect sample().cities.map(row => "{row.city}/{row.state} {row.totals.votes}")
    == ["Recife/PE [13, 24, 1]", "Bonito/MS [40, 1, 0]", "Bonito/PE [0, 0, 0]"]
}

test "a district's row says which version is counted, and which are held" {
  expect sample().districts.map(row => "{row.id} {row.sequence} {row.held}")
    == ["a 2 [3, 4]", "b 1 []", "c 0 []", "d 7 []"]
}

test "a tie is published as a null lead" {
  expect json.encode(of(tally_of([]))).contains(`"lead":null`)
}

test "a tie in a state or a city is published as a null lead too" {
  text = json.encode(of(tally_of([])))
  expect text.contains(`{"state":"MS","lead":null,`)
  expect text.contains(`{"state":"MS","city":"Bonito","lead":null,`)
}

// Each state's leader and worst margin, and then each city's.
fn local_leads(count: Tally) -> List<Text> {
  published = of(count)
  (published.states.map(row => row.lead) + published.cities.map(row => row.lead)).map(
    found => if found is some(ahead) { "{ahead.name} {ahead.worst_margin}" } else { "tied" }
  )
}

// Only c, which is all of Bonito in PE, has yet to report.
fn nearly_done() -> Tally {
  tally_of([report("a", 1, [90, 10, 0]), report("b", 1, [45, 55, 0]), report("d", 1, [70, 20, 0])])
}

test "each state and city has the lead of its own districts" {
  expect local_leads(nearly_done()) == ["Ana 20", "Bruno 10", "Ana 120", "Bruno 10", "tied"]
  expect of(nearly_done()).states[1].lead
    == Lead { position: 1, name: "Bruno", margin: 10, worst_margin: 10, safe: true }
}

test "a hold or a dispute counts against its own state and city, and no others" {
  var count = nearly_done()
  expect count.receive(report("a", 2, [50, 50, 0])) == :held
  expect local_leads(count) == ["Ana -60", "Bruno 10", "Ana 40", "Bruno 10", "tied"]
  expect count.receive(with_voters("b", 2, 101)) fails _
  expect local_leads(count) == ["Ana -60", "Bruno -101", "Ana 40", "Bruno -101", "tied"]
}

test "a disputed district that the election omits counts against every state and city" {
  var count = nearly_done()
  for (id, sequence, figure) in [("y", 1, 3), ("z", 1, 7), ("z", 2, 5)] {
    expect count.receive(with_voters(id, sequence, figure)) fails _
  }

  expect local_leads(count) == ["Ana 10", "Bruno 0", "Ana 110", "Bruno 0", "tied"]
  expect of(count).states.map(row => row.lead?.safe == true) == [true, false]
}
