import io
import server/scenarios { CommandResult, main_host, read_file, run_command, write_file }
import ./election { Election }
import ./nights { ledger_file, on_the_night, once, published, results_file, send, send_and_count }
import ./samples { report, tally_of, with_voters }
import ./version { Report }

fn lines(count: Tally, area: Area) -> List<Text> {
  of(count, area).describe().lines().map(line => Text(line))
}

test "before the first votes, nobody has a share, and the candidates are in the election's order" {
  expect of(tally_of([]), :nation).describe() == """
    Counted: 0.00% of 400 voters
    Ana: 0 (0.00%)
    Bruno: 0 (0.00%)
    Caio: 0 (0.00%)
    Lead: tied
    Waiting: 0 held, 0 disputed
    Call: open
    Top two: nobody yet

    """
}

test "a state has no call, and its candidates go by most votes" {
  count = tally_of([
    report("a", 1, [1, 15, 1], absent: 3),
    report("b", 1, [9, 0, 0]),
    report("c", 1, [0, 15, 0]),
  ])
  expect of(count, :state("PE")).describe() == """
    Counted: 11.66% of 300 voters
    Bruno: 30 (93.75%)
    Ana: 1 (3.13%)
    Caio: 1 (3.13%)
    Lead: Bruno by 29, not safe
    Waiting: 0 held, 0 disputed

    """
}

test "the top two are in the election's order, as they are in the results" {
  count = tally_of(["a", "b", "c", "d"].map(id => report(id, 1, [30, 10, 60])))
  expect lines(count, :nation).last_items(2) == ["Call: Caio is elected", "Top two: Ana, Caio"]
}

test "a city is known by its state too, and names have to match exactly" {
  count = tally_of([report("b", 1, [9, 0, 0]), report("c", 1, [0, 7, 0])])
  expect of(count, :city("MS", "Bonito")).totals.votes == [9, 0, 0]
  expect of(count, :city("PE", "Bonito")).totals.votes == [0, 7, 0]
  expect of(count, :city("MS", "Recife")) fails :city("MS", "Recife")
  expect of(count, :city("PE", "recife")) fails :city("PE", "recife")
  expect of(count, :city("SP", "Recife")) fails :state("SP")
  expect of(count, :state(each("pe", "PE ", "", "Recife"))) fails :state(_)
}

test "each hold and dispute waits once in every place that it counts against" {
  var count = tally_of([
    report("a", 1, [9, 9, 0]),
    report("a", 2, [8, 9, 0]),
    report("a", 3, [7, 9, 0]),
    report("a", 4, [6, 9, 0]),
    report("b", 1, [9, 9, 0]),
    report("b", 2, [8, 9, 0]),
  ])
  for (id, sequence, figure) in [
    ("a", 2, 200),
    ("a", 2, 300),
    ("c", 1, 200),
    ("y", 1, 5),
    ("z", 1, 5),
    ("z", 2, 5),
  ] {
    expect count.receive(with_voters(id, sequence, figure)) fails _
  }

  expect count.decide(:reject, "a", 4) and count.decide(:reject, "y", 1)
  (area, waiting) = each(
    (Area.nation, "3 held, 4 disputed"),
    (Area.state("PE"), "2 held, 4 disputed"),
    (Area.state("MS"), "1 held, 2 disputed"),
    (Area.city("PE", "Recife"), "2 held, 3 disputed"),
    (Area.city("PE", "Bonito"), "0 held, 3 disputed"),
  )
  expect lines(count, area)[5] == "Waiting: {waiting}"
}

test "a place with no voters is all counted" {
  place = Place { id: "a", state: "PE", city: "Recife", registered: 0 }
  count = Tally.new(Election { candidates: ["Ana", "Bruno"], districts: [place] })
  expect lines(count, :state("PE"))[0] == "Counted: 100.00% of 0 voters"
}

test "shares are exact, however many voters there are" {
  many = 20_000 * 1_000_000_000_000
  totals = Totals { votes: [], blank: 0, null: 0, absent: many - 1, uncounted: 1, registered: many }
  expect percent(counted_share(totals)) == "99.99%"
  expect percent(vote_share(many / 20_000, many)) == "0.01%"
  expect percent(vote_share(many / 20_000 - 1, many)) == "0.00%"
  expect percent(vote_share(many - 1, many)) == "100.00%"
}

// No file comes from b.
const three_districts = Election {
  candidates: ["Ana", "Bruno", "Caio"],
  districts: [
    Place { id: "a", state: "PE", city: "Recife", registered: 1000 },
    Place { id: "b", state: "PE", city: "Olinda", registered: 200 },
    Place { id: "c", state: "SP", city: "Santos", registered: 300 },
  ],
}

fn from_santos(votes: [Int]) -> Report { report("c", 1, votes, registered: 300, absent: 100) }

fn from_recife(sequence: Int, votes: [Int]) -> Report {
  report("a", sequence, votes, registered: 1000, blank: 20, null: 30, absent: 100)
}

test "the summary calls a winner, until a hold and a dispute take that back" with scenarios {
  on_the_night(three_districts, () => {
    send_and_count([from_recife(1, [560, 240, 50]), from_santos([100, 90, 10])])
    expect published().call == Call { outcome: :elected, winner: "Ana", top_two: ["Ana", "Bruno"] }
    expect run_command("summary night") == CommandResult {
      stdout: """
        Counted: 86.66% of 1500 voters
        Ana: 660 (62.86%)
        Bruno: 330 (31.43%)
        Caio: 60 (5.71%)
        Lead: Ana by 330, safe
        Waiting: 0 held, 0 disputed
        Call: Ana is elected
        Top two: Ana, Bruno

        """,
    }

    send(from_recife(2, [400, 400, 50]))
    send(report("z", 1, [10, 20, 5], registered: 50))
    result = once()
    expect result.exit_code == 3 and result.stderr.contains("held")
    expect published().call == Call { outcome: :open, winner: none, top_two: ["Ana", "Bruno"] }
    expect run_command("summary night") == CommandResult {
      stdout: """
        Counted: 86.66% of 1500 voters
        Ana: 660 (62.86%)
        Bruno: 330 (31.43%)
        Caio: 60 (5.71%)
        Lead: Ana by 330, not safe
        Waiting: 1 held, 1 disputed
        Call: open
        Top two: Ana, Bruno

        """,
    }

    expect run_command("summary night SP Santos") == CommandResult {
      stdout: """
        Counted: 100.00% of 300 voters
        Ana: 100 (50.00%)
        Bruno: 90 (45.00%)
        Caio: 10 (5.00%)
        Lead: Ana by 10, not safe
        Waiting: 0 held, 1 disputed

        """,
    }
  })
}

test "the summary calls a second round, and names a place that it doesn't know" with scenarios {
  on_the_night(three_districts, () => {
    send_and_count([from_recife(1, [375, 270, 205]), from_santos([50, 140, 10])])
    expect run_command("summary night") == CommandResult {
      stdout: """
        Counted: 86.66% of 1500 voters
        Ana: 425 (40.48%)
        Bruno: 410 (39.05%)
        Caio: 215 (20.48%)
        Lead: Ana by 15, not safe
        Waiting: 0 held, 0 disputed
        Call: second round
        Top two: Ana

        """,
    }

    expect run_command("summary night SP Recife")
      == CommandResult { exit_code: 1, stderr: "tally: the election has no city Recife in SP\n" }
    expect run_command("summary night RJ")
      == CommandResult { exit_code: 1, stderr: "tally: the election has no state RJ\n" }
  })
}

test "the summary reads the saved count, and not the inbox or the results" with scenarios {
  on_the_night(() => {
    send(report("b", 1, [10, 20, 0]))
    expect run_command("summary night MS").stdout.starts_with("Counted: 0.00% of 100 voters\n")
    expect read_file(ledger_file) is none and read_file(results_file) is none

    expect once().exit_code == 0
    send(report("b", 2, [30, 20, 0]))
    write_file(results_file, "[]")
    saved = read_file(ledger_file)
    main_host().run_function(() => {
      _lock = io.lock("night/state/")
      expect run_command("summary night MS").stdout.starts_with("Counted: 30.00% of 100 voters\n")
    })

    expect read_file(ledger_file) == saved and read_file(results_file) == "[]"
  })
}
