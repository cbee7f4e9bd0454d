import ./election { Election }
import ./samples { report, tally_of, with_voters }

fn lines(count: Tally, area: Area) -> List<Text> {
  of(count, area).describe().lines().map(line => Text(line))
}

test "before the first votes, nobody has a share, and the candidates are in the election's order" {
  expect of(tally_of([]), :nation).describe() == """
    Counted: 0.00% of 400 voters
    Ana: 0 (0.00%)
    Bruno: 0 (0.00%)
    Caio: 0 (0.00%)
    Lead: tied
    Waiting: 0 held, 0 disputed
    Call: open
    Top two: nobody yet

    """
}

test "a state has no call, and its candidates go by most votes" {
  count = tally_of([
    report("a", 1, [1, 15, 1], absent: 3),
    report("b", 1, [9, 0, 0]),
    report("c", 1, [0, 15, 0]),
  ])
  expect of(count, :state("PE")).describe() == """
    Counted: 11.66% of 300 voters
    Bruno: 30 (93.75%)
    Ana: 1 (3.13%)
    Caio: 1 (3.13%)
    Lead: Bruno by 29, not safe
    Waiting: 0 held, 0 disputed

    """
}

test "the top two are in the election's order, as they are in the results" {
  count = tally_of(["a", "b", "c", "d"].map(id => report(id, 1, [30, 10, 60])))
  expect lines(count, :nation).last_items(2) == ["Call: Caio is elected", "Top two: Ana, Caio"]
}

test "a city is known by its state too, and names have to match exactly" {
  count = tally_of([report("b", 1, [9, 0, 0]), report("c", 1, [0, 7, 0])])
  expect of(count, :city("MS", "Bonito")).totals.votes == [9, 0, 0]
  expect of(count, :city("PE", "Bonito")).totals.votes == [0, 7, 0]
  expect of(count, :city("MS", "Recife")) fails :city("MS", "Recife")
  expect of(count, :city("PE", "recife")) fails :city("PE", "recife")
  expect of(count, :city("SP", "Recife")) fails :state("SP")
  expect of(count, :state(each("pe", "PE ", "", "Recife"))) fails :state(_)
}

test "each hold and dispute waits once in every place that it counts against" {
  var count = tally_of([
    report("a", 1, [9, 9, 0]),
    report("a", 2, [8, 9, 0]),
    report("a", 3, [7, 9, 0]),
    report("a", 4, [6, 9, 0]),
    report("b", 1, [9, 9, 0]),
    report("b", 2, [8, 9, 0]),
  ])
  for (id, sequence, figure) in [
    ("a", 2, 200),
    ("a", 2, 300),
    ("c", 1, 200),
    ("y", 1, 5),
    ("z", 1, 5),
    ("z", 2, 5),
  ] {
    expect count.receive(with_voters(id, sequence, figure)) fails _
  }

  expect count.decide(:reject, "a", 4) and count.decide(:reject, "y", 1)
  (area, waiting) = each(
    (Area.nation, "3 held, 4 disputed"),
    (Area.state("PE"), "2 held, 4 disputed"),
    (Area.state("MS"), "1 held, 2 disputed"),
    (Area.city("PE", "Recife"), "2 held, 3 disputed"),
    (Area.city("PE", "Bonito"), "0 held, 3 disputed"),
  )
  expect lines(count, area)[5] == "Waiting: {waiting}"
}

test "a place with no voters is all counted" {
  place = Place { id: "a", state: "PE", city: "Recife", registered: 0 }
  count = Tally.new(Election { candidates: ["Ana", "Bruno"], districts: [place] })
  expect lines(count, :state("PE"))[0] == "Counted: 100.00% of 0 voters"
}

test "shares are exact, however many voters there are" {
  many = 20_000 * 1_000_000_000_000
  totals = Totals { votes: [], blank: 0, null: 0, absent: many - 1, uncounted: 1, registered: many }
  expect percent(counted_share(totals)) == "99.99%"
  expect percent(vote_share(many / 20_000, many)) == "0.01%"
  expect percent(vote_share(many / 20_000 - 1, many)) == "0.00%"
  expect percent(vote_share(many - 1, many)) == "100.00%"
}
