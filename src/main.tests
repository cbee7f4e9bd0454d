import io
import server/scenarios {
  CommandResult, check_concurrent, main_host, power_loss, read_file, remove_file, run_command,
  start_command, wait, write_file,
}
import ./election { Election, Place }
import ./lead { Lead }
import ./nights {
  ledger_file, on_the_night, once, published, published_votes, results_file, saved_ledger, send,
  send_and_count, send_as, send_version, write_election,
}
import ./samples { report }
import ./version { Report }

test "the inbox is counted and published, and counting it again adds nothing" with scenarios {
  on_the_night(() => {
    send(report("a", 1, [10, 20, 0]))
    send(report("b", 4, [30, 5, 0]))
    expect once() == CommandResult {
      stderr: "\"a.json\": accepted version 1 of a\n\"b.json\": accepted version 4 of b\n",
    }

    expect once() == CommandResult {}
    expect published_votes() == [40, 25, 0]
  })
}

test "a file that's replaced by an older one, is damaged or vanishes keeps its count"
    with scenarios {
  on_the_night(() => {
    send_and_count([report("a", 2, [10, 20, 0])])
    before = read_file(results_file)
    send(report("a", 1, [50, 50, 0]))
    expect once().stderr == "\"a.json\": ignored: version 1 of a is older than the accepted one\n"
    write_file("night/inbox/a.json", `{"district": "a", "seq`)
    expect once().exit_code == 3
    remove_file("night/inbox/a.json")
    expect once() == CommandResult {}
    expect read_file(results_file) == before
  })
}

test "a refused file doesn't hold up the others" with scenarios {
  on_the_night(() => {
    send_and_count([report("c", 1, [1, 1, 0])])
    for each_report in [
      report("a", 1, [60, 41, 0]),
      report("b", 1, [7, 8, 0]),
      report("c", 1, [2, 2, 0]),
      report("z", 1, [1, 1, 0]),
    ] {
      send(each_report)
    }

    expect once() == CommandResult {
      exit_code: 3,
      stderr: """
        "a.json": refused: it has more voters than the 100 who are registered
        "b.json": accepted version 1 of b
        "c.json": refused: version 1 of c has already come with other counts
        "z.json": refused: the election has no district z

        """,
    }

    expect published_votes() == [8, 9, 0]
  })
}

test "versions in separate files are taken in order, and temporary files aren't read"
    with scenarios {
  on_the_night(() => {
    send_version(report("a", 10, [5, 9, 0]))
    send_version(report("a", 9, [9, 9, 0]))
    for name in [".b.json", "b.json.part"] { send_as("{name}", report("b", 1, [1, 1, 0])) }

    expect once().exit_code == 0
    expect published_votes() == [9, 9, 0] and published().districts[0].held == [10]
  })
}

test "a results file that's removed or edited is put back" with scenarios {
  on_the_night(() => {
    send_and_count([report("a", 1, [10, 20, 0])])
    if each(true, false) { remove_file(results_file) } else { write_file(results_file, "[]") }
    expect once() == CommandResult {}
    expect published_votes() == [10, 20, 0]
  })
}

test "a lost or damaged ledger never starts the count again from nothing" with scenarios {
  on_the_night(() => {
    send_and_count([report("a", 2, [10, 20, 0])])
    send(report("a", 1, [1, 1, 0]))
    if each(true, false) { remove_file(ledger_file) } else { write_file(ledger_file, "") }
    result = once()
    expect result.exit_code == 1 and result.stderr.contains(ledger_file)
    expect published_votes() == [10, 20, 0]
  })
}

// Such a count used to be published once, and then left out of the next ledger.
test "a ledger with votes in a version 0 is damaged" with scenarios {
  on_the_night(() => {
    send_and_count([report("a", 2, [10, 20, 0])])
    saved = saved_ledger()
    write_file(ledger_file, saved.replace(`"sequence":2`, `"sequence":0`))
    remove_file("night/inbox/a.json")
    expect once().exit_code == 1
    expect published().districts[0].sequence == 2 and published_votes() == [10, 20, 0]
  })
}

test "nothing is published without a usable election" with scenarios {
  on_the_night(() => {
    write_file("night/election.json", `{"candidates": ["Ana"], "districts": []}`)
    expect once() == CommandResult {
      exit_code: 1,
      stderr: "tally: \"night/election.json\": there have to be at least two candidates\n",
    }

    expect read_file(results_file) is none
  })
}

// Ana has won, unless version 2 of district a is right.
fn hold_a_revision() {
  send_and_count([
    report("b", 1, [55, 45, 0]),
    report("c", 1, [50, 50, 0]),
    report("d", 1, [50, 50, 0]),
    report("a", 1, [60, 40, 0]),
  ])
  expect published().lead?.safe == true
  send_and_count([report("a", 2, [40, 60, 0])])
  expect published_votes() == [215, 185, 0] and published().lead?.safe == false
}

test "an approved revision is published at once" with scenarios {
  on_the_night(() => {
    hold_a_revision()
    expect run_command("held night").stdout.contains("Ana: 60 -> 40 (down 20)")
    expect run_command("approve night a 2")
      == CommandResult { stdout: "Approved version 2 of a.\n" }
    expect published().lead is some(Lead { name: "Bruno", margin: 10, safe: true, .. })
    expect run_command("held night") == CommandResult { stdout: "Nothing is held.\n" }
  })
}

test "a rejected revision stays rejected, though its file is still there" with scenarios {
  on_the_night(() => {
    hold_a_revision()
    expect run_command("reject night a 2") == CommandResult { stdout: "Rejected version 2 of a.\n" }
    expect once() == CommandResult {}
    expect published().lead is some(Lead { name: "Ana", margin: 30, safe: true, .. })
  })
}

test "a decision that comes too late, or names no district, changes nothing" with scenarios {
  on_the_night(() => {
    hold_a_revision()
    send_and_count([report("a", 3, [60, 40, 0])])
    decision = each("approve", "reject")
    expect run_command("{decision} night a 2")
      == CommandResult { exit_code: 1, stderr: "tally: version 2 of a isn't held\n" }
    expect run_command("{decision} night z 2")
      == CommandResult { exit_code: 1, stderr: "tally: the election has no district z\n" }
    expect published().districts[0].sequence == 3
  })
}

// The ledger can still be saved, but the results can't.
fn with_results_blocked(scene: fn() -> CommandResult) -> CommandResult {
  main_host().run_function(() => io.remove_tree("night/public"))
  write_file("night/public", "not a folder")
  result = scene()
  remove_file("night/public")
  result
}

test "a hold is logged even if the results can't be published" with scenarios {
  on_the_night(() => {
    send_and_count([report("a", 1, [10, 10, 0])])
    send(report("a", 2, [5, 10, 0]))
    blocked = with_results_blocked(once)
    expect blocked.exit_code == 1
    expect (blocked.stderr + once().stderr).count("held version 2 of a") == 1
  })
}

test "an editor learns what became of a decision even if the results can't be published"
    with scenarios {
  on_the_night(() => {
    hold_a_revision()
    (command, answer) = each(
      ("approve night a 2", "Approved version 2 of a."),
      ("reject night a 2", "Rejected version 2 of a."),
      ("approve night a 3", "version 3 of a isn't held"),
    )
    blocked = with_results_blocked(() => run_command(command))
    expect blocked.exit_code == 1 and blocked.stderr.contains("night/public")
    expect (blocked.stdout + blocked.stderr).contains(answer)
  })
}

table Concurrent | arguments: Str {
  once           | "once night"
  held           | "held night"
  summary        | "summary night"
  approve        | "approve night a 2"
  reject         | "reject night a 2"
}

test "two commands at once act as if one ran after the other" with scenarios {
  set_time_limit(120s)
  on_the_night(() => {
    hold_a_revision()
    send(report("a", 3, [60, 40, 0]))
    check_concurrent(each(Concurrent.all).arguments, each(Concurrent.all).arguments)
  })
}

test "a command waits 30 seconds for one that's stuck, and then changes nothing" with scenarios {
  on_the_night(() => {
    hold_a_revision()
    main_host().run_function(() => {
      _lock = io.lock("night/state/")
      editor = start_command("approve night a 2")
      wait(29s)
      expect editor.exit_code() is none
      expect editor.wait_for_exit(2s) == 1
    })

    expect once() == CommandResult {}
    expect published().districts[0].held == [2]
  })
}

// `held` and `summary` take no lock, so both files can appear between a look for one and the other.
test "the first count of the night isn't mistaken for a lost ledger" with scenarios {
  on_the_night(() => {
    send(report("a", 1, [10, 20, 0]))
    check_concurrent(each("held night", "summary night", "once night"), "once night")
  })
}

// Returns the published versions of a and b, and expects the total to be theirs.
fn counted_versions() -> (Int, Int) {
  (a, b) = (published().districts[0].sequence, published().districts[1].sequence)
  expect a is 1 | 3 and b is 1 | 2
  expect published_votes() == [10 * a + 10, 10 + 10 * b, 0]
  (a, b)
}

test "whatever fails, a count that was published isn't lost with its file" with scenarios {
  on_the_night(() => {
    send_and_count([report("a", 1, [10, 10, 0]), report("b", 1, [10, 10, 0])])
    send(report("a", 3, [30, 10, 0]))
    send(report("b", 2, [10, 20, 0]))

    // The second run finds whatever the first one left, synced or not.
    simulate(() => {
      for _ in 0..2 { _ = once() }
    })

    seen = counted_versions()

    send(report("a", 1, [10, 10, 0]))
    remove_file("night/inbox/b.json")
    power_loss()
    expect once().exit_code == 0

    // One file may have been read and not the other, so each district is judged by itself.
    (a, b) = counted_versions()
    expect a >= seen.0 and b >= seen.1
  })
}

test "whatever fails, an approval that was confirmed is kept, and one can be repeated"
    with scenarios {
  on_the_night(() => {
    hold_a_revision()
    was_confirmed = simulate(() => run_command("approve night a 2").exit_code == 0)
    power_loss()
    if not was_confirmed { _ = run_command("approve night a 2") }
    expect published_votes() == [195, 205, 0]
    expect run_command("held night").stdout == "Nothing is held.\n"
  })
}

test "a night goes on through a rejection that's undone, bad files and reordered candidates"
    with scenarios {
  election = Election {
    candidates: ["Ana", "Bruno"],
    districts: [
      Place { id: "a", state: "PE", city: "Recife", registered: 1000 },
      Place { id: "b", state: "SP", city: "Santos", registered: 200 },
    ],
  }

  on_the_night(election, () => {
    for (sequence, ana, bruno, blank, absent) in [
      (9, 500, 300, 10, 50),
      (10, 400, 300, 10, 50),
      (11, 450, 350, 10, 100),
      (12, 450, 350, 5, 100),
    ] {
      send_version(
        report(
          "a",
          sequence,
          [ana, bruno],
          registered: 1000,
          blank: blank,
          null: 10,
          absent: absent,
        )
      )
    }

    send_version(report("b", 1, [60, 100], registered: 200))
    expect once() == CommandResult {
      stderr: """
        "b.1.json": accepted version 1 of b
        "a.9.json": accepted version 9 of a
        "a.10.json": held version 10 of a for an editor, as a count goes down
        "a.11.json": held version 11 of a for an editor, as a count goes down
        "a.12.json": held version 12 of a for an editor, as a count goes down

        """,
    }

    // Version 11 only adds to version 10, so it follows it.
    expect run_command("reject night a 10")
      == CommandResult { stdout: "Rejected version 10 of a.\n" }
    expect run_command("approve night a 10")
      == CommandResult { stdout: "Approved version 10 of a.\n" }
    expect run_command("held night") == CommandResult {
      stdout: "a (Recife, PE): version 12 would replace version 11\n  blank: 10 -> 5 (down 5)\n",
    }

    send_version(Report { ..report("b", 2, [70, 110], registered: 200), total: 181 })

    send_as("b.again.json", report("b", 1, [100, 60], registered: 200))
    send_as("b.3.json.part", report("b", 3, [80, 120], registered: 200))
    expect once() == CommandResult {
      exit_code: 3,
      stderr: """
        "b.again.json": refused: version 1 of b has already come with other counts
        "b.2.json": refused: its total is 181, but its votes add up to 180
        "a.9.json": ignored: version 9 of a is older than the accepted one
        "a.10.json": ignored: version 10 of a is older than the accepted one

        """,
    }

    expect run_command("summary night") == CommandResult {
      stdout: """
        Counted: 90.00% of 1200 voters
        Ana: 510 (53.13%)
        Bruno: 450 (46.88%)
        Lead: Ana by 60, not safe
        Waiting: 1 held, 0 disputed
        Call: open
        Top two: Ana, Bruno

        """,
    }

    too_often = run_command("watch night --rescan 500ms")
    expect too_often.exit_code == 2 and too_often.stdout == ""
    expect too_often.stderr.contains("must be at least 1s")

    write_election(Election { ..election, candidates: ["Bruno", "Ana"] })
    expect once() == CommandResult {
      exit_code: 1,
      stderr: "tally: \"night/election.json\": the count began with other candidates, or in another order\n",
    }
  })
}
