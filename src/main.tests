// Counting the inbox and deciding on holds, through the real commands on a simulated machine.
import server/scenarios { CommandResult, read_file, remove_file, run_command, write_file }
import ./election { Election, Place }
import ./lead { Lead }
import ./nights {
  hold_a_revision, on_the_night, once, published, published_votes, results_file, send,
  send_and_count, send_as, send_version, write_election,
}
import ./samples { report }
import ./version { Report }

test "the inbox is counted and published, and counting it again adds nothing" with scenarios {
  on_the_night(() => {
    send(report("a", 1, [10, 20, 0]))
    send(report("b", 4, [30, 5, 0]))
    expect once() == CommandResult {
      stderr: "\"a.json\": accepted version 1 of a\n\"b.json\": accepted version 4 of b\n",
    }

    expect once() == CommandResult {}
    expect published_votes() == [40, 25, 0]
  })
}

test "a file that's replaced by an older one, is damaged or vanishes keeps its count"
    with scenarios {
  on_the_night(() => {
    send_and_count([report("a", 2, [10, 20, 0])])
    before = read_file(results_file)
    send(report("a", 1, [50, 50, 0]))
    expect once().stderr == "\"a.json\": ignored: version 1 of a is older than the accepted one\n"
    write_file("night/inbox/a.json", `{"district": "a", "seq`)
    expect once().exit_code == 3
    remove_file("night/inbox/a.json")
    expect once() == CommandResult {}
    expect read_file(results_file) == before
  })
}

test "a refused file doesn't hold up the others" with scenarios {
  on_the_night(() => {
    send_and_count([report("c", 1, [1, 1, 0])])
    for each_report in [
      report("a", 1, [60, 41, 0]),
      report("b", 1, [7, 8, 0]),
      report("c", 1, [2, 2, 0]),
      report("z", 1, [1, 1, 0]),
    ] {
      send(each_report)
    }

    expect once() == CommandResult {
      exit_code: 3,
      stderr: """
        "a.json": refused: it has more voters than the 100 who are registered
        "b.json": accepted version 1 of b
        "c.json": refused: version 1 of c has already come with other counts
        "z.json": refused: the election has no district z

        """,
    }

    expect published_votes() == [8, 9, 0]
  })
}

test "versions in separate files are taken in order, and temporary files aren't read"
    with scenarios {
  on_the_night(() => {
    send_version(report("a", 10, [5, 9, 0]))
    send_version(report("a", 9, [9, 9, 0]))
    for name in [".b.json", "b.json.part"] { send_as("{name}", report("b", 1, [1, 1, 0])) }

    expect once().exit_code == 0
    expect published_votes() == [9, 9, 0] and published().districts[0].held == [10]
  })
}

test "an approved revision is published at once" with scenarios {
  on_the_night(() => {
    hold_a_revision()
    expect run_command("held night").stdout.contains("Ana: 60 -> 40 (down 20)")
    expect run_command("approve night a 2")
      == CommandResult { stdout: "Approved version 2 of a.\n" }
    expect published().lead is some(Lead { name: "Bruno", margin: 10, safe: true, .. })
    expect run_command("held night") == CommandResult { stdout: "Nothing is held.\n" }
  })
}

test "a rejected revision stays rejected, though its file is still there" with scenarios {
  on_the_night(() => {
    hold_a_revision()
    expect run_command("reject night a 2") == CommandResult { stdout: "Rejected version 2 of a.\n" }
    expect once() == CommandResult {}
    expect published().lead is some(Lead { name: "Ana", margin: 30, safe: true, .. })
  })
}

test "a decision that comes too late, or names no district, changes nothing" with scenarios {
  on_the_night(() => {
    hold_a_revision()
    send_and_count([report("a", 3, [60, 40, 0])])
    decision = each("approve", "reject")
    expect run_command("{decision} night a 2")
      == CommandResult { exit_code: 1, stderr: "tally: version 2 of a isn't held\n" }
    expect run_command("{decision} night z 2")
      == CommandResult { exit_code: 1, stderr: "tally: the election has no district z\n" }
    expect published().districts[0].sequence == 3
  })
}

test "a night goes on through a rejection that's undone, bad files and reordered candidates"
    with scenarios {
  election = Election {
    candidates: ["Ana", "Bruno"],
    districts: [
      Place { id: "a", state: "PE", city: "Recife", registered: 1000 },
      Place { id: "b", state: "SP", city: "Santos", registered: 200 },
    ],
  }

  on_the_night(election, () => {
    for (sequence, ana, bruno, blank, absent) in [
      (9, 500, 300, 10, 50),
      (10, 400, 300, 10, 50),
      (11, 450, 350, 10, 100),
      (12, 450, 350, 5, 100),
    ] {
      send_version(
        report(
          "a",
          sequence,
          [ana, bruno],
          registered: 1000,
          blank: blank,
          null: 10,
          absent: absent,
        )
      )
    }

    send_version(report("b", 1, [60, 100], registered: 200))
    expect once() == CommandResult {
      stderr: """
        "b.1.json": accepted version 1 of b
        "a.9.json": accepted version 9 of a
        "a.10.json": held version 10 of a for an editor, as a count goes down
        "a.11.json": held version 11 of a for an editor, as a count goes down
        "a.12.json": held version 12 of a for an editor, as a count goes down

        """,
    }

    // Version 11 only adds to version 10, so it follows it.
    expect run_command("reject night a 10")
      == CommandResult { stdout: "Rejected version 10 of a.\n" }
    expect run_command("approve night a 10")
      == CommandResult { stdout: "Approved version 10 of a.\n" }
    expect run_command("held night") == CommandResult {
      stdout: "a (Recife, PE): version 12 would replace version 11\n  blank: 10 -> 5 (down 5)\n",
    }

    send_version(Report { ..report("b", 2, [70, 110], registered: 200), total: 181 })

    send_as("b.again.json", report("b", 1, [100, 60], registered: 200))
    send_as("b.3.json.part", report("b", 3, [80, 120], registered: 200))
    expect once() == CommandResult {
      exit_code: 3,
      stderr: """
        "b.again.json": refused: version 1 of b has already come with other counts
        "b.2.json": refused: its total is 181, but its votes add up to 180
        "a.9.json": ignored: version 9 of a is older than the accepted one
        "a.10.json": ignored: version 10 of a is older than the accepted one

        """,
    }

    expect run_command("summary night") == CommandResult {
      stdout: """
        Counted: 90.00% of 1200 voters
        Ana: 510 (53.13%)
        Bruno: 450 (46.88%)
        Lead: Ana by 60, not safe
        Waiting: 1 held, 0 disputed
        Call: open
        Top two: Ana, Bruno

        """,
    }

    too_often = run_command("watch night --rescan 500ms")
    expect too_often.exit_code == 2 and too_often.stdout == ""
    expect too_often.stderr.contains("must be at least 1s")

    write_election(Election { ..election, candidates: ["Bruno", "Ana"] })
    expect once() == CommandResult {
      exit_code: 1,
      stderr: "tally: \"night/election.json\": the count began with other candidates, or in another order\n",
    }
  })
}
