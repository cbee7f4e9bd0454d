import ./samples { report, tally_of }
import ./tally { Tally }
import ./version { Report }

fn national_lead(count: Tally) -> Lead? { find(Outlook.new(count), count.districts) }

// Three of the four districts have finished, and Ana leads Bruno by 60 in them.
fn with_last_district(reports: [Report]) -> Tally {
  tally_of(
    [report("a", 1, [60, 40, 0]), report("b", 1, [60, 40, 0]), report("c", 1, [60, 40, 0])]
      + reports
  )
}

test "nobody leads before the first votes, or in a tie" {
  expect national_lead(tally_of([])) is none
  expect national_lead(with_last_district([report("d", 1, [20, 80, 0])])) is none
}

test "a district that hasn't reported could give all its votes to a rival" {
  expect national_lead(with_last_district([]))
    == Lead { position: 0, name: "Ana", margin: 60, worst_margin: -40, safe: false }
}

test "a lead that could still end in a tie isn't safe, and one more vote makes it so" {
  expect national_lead(with_last_district([report("d", 1, [20, 0, 0])]))
    is some(Lead { worst_margin: 0, safe: false, .. })
  expect national_lead(with_last_district([report("d", 1, [20, 0, 0], absent: 1)]))?.safe == true
}

test "a held version counts against the lead until it's rejected" {
  var count = with_last_district([report("d", 1, [50, 50, 0]), report("d", 2, [10, 50, 0])])
  expect national_lead(count) is some(Lead { margin: 60, worst_margin: -20, safe: false, .. })
  expect count.decide(:reject, "d", 2) and national_lead(count)?.safe == true
}

test "a held version never helps the leader" {
  count = with_last_district([report("d", 1, [5, 5, 0]), report("d", 2, [96, 4, 0])])
  expect national_lead(count) is some(Lead { worst_margin: -30, safe: false, .. })
}

test "held versions can threaten the lead from third place" {
  first = ["a", "b", "c", "d"].map(id => report(id, 1, [100, 0, 0]))
  count = tally_of(first + [report("a", 2, [0, 0, 100]), report("b", 2, [0, 0, 100])])
  expect national_lead(count) is some(Lead { margin: 400, worst_margin: 0, safe: false, .. })
}
