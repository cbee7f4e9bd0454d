import json
import server/scenarios { CommandResult, read_file, remove_file, run_command, write_file }
import ./nights { ledger_file, published, published_votes, results_file, send, set_up_night }
import ./samples { report }
import ./version { Report }

fn on_the_night(scene: fn()) {
  scenarios.run(main, autostart: false, () => {
    set_up_night()
    scene()
  })
}

fn once() -> CommandResult { run_command("once night") }

fn count(reports: [Report]) {
  for each_report in reports {
    send(each_report)
    expect once().exit_code == 0
  }
}

test "the inbox is counted and published, and counting it again adds nothing" with scenarios {
  on_the_night(() => {
    send(report("a", 1, 10, 20))
    send(report("b", 4, 30, 5))
    expect once() == CommandResult {
      stderr: "\"a.json\": accepted version 1 of a\n\"b.json\": accepted version 4 of b\n",
    }

    expect once() == CommandResult {}
    expect published_votes() == [40, 25, 0]
  })
}

test "a file that's replaced by an older one, is damaged or vanishes keeps its count"
    with scenarios {
  on_the_night(() => {
    count([report("a", 2, 10, 20)])
    before = read_file(results_file)
    send(report("a", 1, 50, 50))
    expect once().stderr == "\"a.json\": ignored: version 1 of a is older than the accepted one\n"
    write_file("night/inbox/a.json", `{"district": "a", "seq`)
    expect once().exit_code == 3
    remove_file("night/inbox/a.json")
    expect once() == CommandResult {}
    expect read_file(results_file) == before
  })
}

test "a refused file doesn't hold up the others" with scenarios {
  on_the_night(() => {
    count([report("c", 1, 1, 1)])
    for each_report in [
      report("a", 1, 60, 41),
      report("b", 1, 7, 8),
      report("c", 1, 2, 2),
      report("z", 1, 1, 1),
    ] {
      send(each_report)
    }

    expect once() == CommandResult {
      exit_code: 3,
      stderr: """
        "a.json": refused: it has more voters than the 100 who are registered
        "b.json": accepted version 1 of b
        "c.json": refused: version 1 of c has already come with other counts
        "z.json": refused: the election has no district z

        """,
    }

    expect published_votes() == [8, 9, 0]
  })
}

test "versions in separate files are taken in order, and temporary files aren't read"
    with scenarios {
  on_the_night(() => {
    write_file("night/inbox/a.10.json", json.encode(report("a", 10, 5, 9)))
    write_file("night/inbox/a.9.json", json.encode(report("a", 9, 9, 9)))
    for name in [".b.json", "b.json.part"] {
      write_file("night/inbox/{name}", json.encode(report("b", 1, 1, 1)))
    }

    expect once().exit_code == 0
    expect published_votes() == [9, 9, 0] and published().districts[0].held == [10]
  })
}

test "a results file that's removed or edited is put back" with scenarios {
  on_the_night(() => {
    count([report("a", 1, 10, 20)])
    if each(true, false) { remove_file(results_file) } else { write_file(results_file, "[]") }
    expect once() == CommandResult {}
    expect published_votes() == [10, 20, 0]
  })
}

test "a lost or damaged ledger never starts the count again from nothing" with scenarios {
  on_the_night(() => {
    count([report("a", 2, 10, 20)])
    send(report("a", 1, 1, 1))
    if each(true, false) { remove_file(ledger_file) } else { write_file(ledger_file, "") }
    result = once()
    expect result.exit_code == 1 and result.stderr.contains(ledger_file)
    expect published_votes() == [10, 20, 0]
  })
}

test "nothing is published without a usable election" with scenarios {
  on_the_night(() => {
    write_file("night/election.json", `{"candidates": ["Ana"], "districts": []}`)
    expect once() == CommandResult {
      exit_code: 1,
      stderr: "tally: \"night/election.json\": there have to be at least two candidates\n",
    }

    expect read_file(results_file) is none
  })
}
