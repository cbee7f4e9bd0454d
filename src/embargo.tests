// Embargoes, through the real commands on a simulated machine.
import server/scenarios {
  CommandResult, power_loss, read_file, remove_file, run_command, start_command, wait, write_file,
}
import ./election { Election, Place }
import ./nights {
  at_each_file_operation, ledger_file, on_the_night, once, published, published_votes, results_file,
  saved_ledger, send, send_and_count, write_election,
}
import ./samples { report }
import ./version { Report }

fn embargoing(states: List<Text>) -> Election {
  Election {
    candidates: ["Ana", "Bruno"],
    districts: [
      Place { id: "pe-1", state: "PE", city: "Recife", registered: 1000 },
      Place { id: "zz-1", state: "ZZ", city: "Lisboa", registered: 400 },
    ],
    embargoed: states,
  }
}

fn from_lisbon(sequence: Int, ana: Int, bruno: Int) -> Report {
  report("zz-1", sequence, [ana, bruno], registered: 400, absent: 50)
}

// Recife has finished, and its file is in the inbox.
fn after_recife(embargoed: List<Text>, scene: fn()) {
  on_the_night(embargoing(embargoed), () => {
    send(report("pe-1", 1, [600, 300], registered: 1000, absent: 100))
    scene()
  })
}

test "an embargoed state is counted and held as usual, but only shown once it's lifted"
    with scenarios {
  after_recife(["ZZ"], () => {
    send_and_count([from_lisbon(1, 250, 100)])
    expect run_command("summary night") == CommandResult {
      stdout: """
        Counted: 71.42% of 1400 voters
        Ana: 600 (66.67%)
        Bruno: 300 (33.33%)
        Lead: Ana by 300, not safe
        Waiting: 0 held, 0 disputed
        Call: open
        Top two: Ana, Bruno

        """,
    }

    send_and_count([from_lisbon(2, 200, 150)])
    expect run_command("held night") == CommandResult {
      stdout: """
        zz-1 (Lisboa, ZZ): version 2 would replace version 1
          Ana: 250 -> 200 (down 50)
          Bruno: 100 -> 150

        """,
    }

    expect run_command("summary night ZZ") == CommandResult {
      stdout: """
        Counted: 0.00% of 400 voters
        Ana: 0 (0.00%)
        Bruno: 0 (0.00%)
        Lead: tied
        Waiting: 0 held, 0 disputed

        """,
    }

    if each(true, false) { remove_file("night/inbox/zz-1.json") }
    write_election(embargoing([]))
    expect once() == CommandResult {}
    expect run_command("summary night") == CommandResult {
      stdout: """
        Counted: 100.00% of 1400 voters
        Ana: 850 (68.00%)
        Bruno: 400 (32.00%)
        Lead: Ana by 450, safe
        Waiting: 1 held, 0 disputed
        Call: Ana is elected
        Top two: Ana, Bruno

        """,
    }

    expect published_votes() == [850, 400] and published().districts[1].held == [2]
  })
}

test "no file or decision of an embargoed state changes a byte of the results" with scenarios {
  after_recife(["ZZ", "ZZ"], () => {
    expect once().exit_code == 0
    before = read_file(results_file)
    send(from_lisbon(1, 250, 100))
    expect once() == CommandResult { stderr: "\"zz-1.json\": accepted version 1 of zz-1\n" }
    send_and_count([from_lisbon(2, 200, 150)])
    expect read_file(results_file) == before

    (decision, votes) = each(("approve", [800, 450]), ("reject", [850, 400]))
    expect run_command("{decision} night zz-1 2").exit_code == 0
    expect read_file(results_file) == before

    write_election(embargoing([]))
    expect once() == CommandResult {} and published_votes() == votes
  })
}

test "an embargoed district's dispute counts, until a version that isn't shown ends it"
    with scenarios {
  after_recife(["ZZ"], () => {
    send(report("zz-1", 1, [250, 100], registered: 900, absent: 50))
    expect once().exit_code == 3 and published().lead?.worst_margin == -600
    expect run_command("summary night ZZ").stdout.ends_with("Waiting: 0 held, 1 disputed\n")
    send_and_count([from_lisbon(1, 250, 100)])
    expect published().lead?.worst_margin == -100 and published_votes() == [600, 300]
    expect run_command("summary night ZZ").stdout.ends_with("Waiting: 0 held, 0 disputed\n")
  })
}

test "no command goes on with an embargo that names no state" with scenarios {
  after_recife(["Lisboa"], () => {
    command =
      each("once night", "watch night", "summary night", "held night", "reject night zz-1 1")
    expect run_command(command) == CommandResult {
      exit_code: 1,
      stderr: "tally: \"night/election.json\": \"Lisboa\" is embargoed, but the election has no such state\n",
    }

    expect read_file(results_file) is none
  })
}

test "the watcher waits out a misspelled embargo, and picks up a lifted one" with scenarios {
  after_recife(["ZZ"], () => {
    watcher = start_command("watch night")
    wait(1s)
    write_election(embargoing(["zz"]))
    send(from_lisbon(1, 250, 100))
    wait(15s)
    expect published_votes() == [600, 300] and watcher.stderr().count(`"zz" is embargoed`) == 1

    remove_file("night/inbox/zz-1.json")
    write_election(embargoing(["ZZ"]))
    wait(15s)
    expect published_votes() == [600, 300]
      and watcher.stderr().contains("accepted version 1 of zz-1")

    write_election(embargoing([]))
    wait(11s)
    expect published_votes() == [850, 400]
  })
}

test "a late embargo lowers no published count, and withholds all that comes after it"
    with scenarios {
  after_recife([], () => {
    send_and_count([from_lisbon(1, 200, 100)])
    write_election(embargoing(["ZZ"]))
    if each(true, false) { expect once() == CommandResult {} }
    send_and_count([from_lisbon(2, 250, 100)])
    send_and_count([from_lisbon(3, 0, 350)])
    send_and_count([report("pe-1", 2, [600, 300], registered: 1000, absent: 100)])
    expect published().districts.map(row => "{row.sequence} {row.held}") == ["2 []", "1 []"]
    expect published_votes() == [800, 400]

    // For all that the site knows, Lisbon's 400 voters could still do anything.
    expect published().lead?.worst_margin == -100 and published().call.outcome == :open
    expect run_command("summary night ZZ") == CommandResult {
      stdout: """
        Counted: 87.50% of 400 voters
        Ana: 200 (66.67%)
        Bruno: 100 (33.33%)
        Lead: Ana by 100, not safe
        Waiting: 0 held, 0 disputed

        """,
    }

    expect run_command("approve night zz-1 3").exit_code == 0 and published_votes() == [800, 400]
    write_election(embargoing([]))
    expect once() == CommandResult {} and published_votes() == [600, 650]

    // A second embargo starts from what the first one let out.
    write_election(embargoing(["ZZ"]))
    send_and_count([from_lisbon(4, 0, 350)])
    expect published().districts[1].sequence == 3 and published_votes() == [600, 650]
  })
}

test "a night that was saved before there were embargoes keeps its published counts"
    with scenarios {
  after_recife(["ZZ"], () => {
    write_file(ledger_file, """
      \{"candidates":["Ana","Bruno"],"districts":\{"zz-1":\{
        "accepted":\{"sequence":1,"votes":[30,20],"blank":0,"null":0,"absent":0},
        "held":[],"rejected":[]}},"disputes":\{"open":\{},"rejected":\{}}}
      """)
    send_and_count([from_lisbon(2, 250, 100)])
    expect published_votes() == [630, 320]
  })
}

test "a ledger with an impossible stand-in is damaged" with scenarios {
  after_recife(["ZZ"], () => {
    send_and_count([from_lisbon(1, 250, 100)])
    saved = saved_ledger()
    damage = each(`0,"votes":[1,0]`, `2,"votes":[0,0]`, `1,"votes":[401,0]`, `1,"votes":[0]`)
    write_file(ledger_file, saved.replace(`0,"votes":[0,0]`, damage))
    expect once().exit_code == 1 and published_votes() == [600, 300]
  })
}

test "whatever fails, an embargoed count is neither published early nor lost" with scenarios {
  after_recife([], () => {
    send_and_count([from_lisbon(1, 200, 100)])
    write_election(embargoing(["ZZ"]))
    send(from_lisbon(2, 250, 100))
    was_saved = simulate(() => once().exit_code == 0)
    expect published_votes() == [800, 400]

    power_loss()
    if was_saved { remove_file("night/inbox/zz-1.json") }
    expect once().exit_code == 0 and published_votes() == [800, 400]
    write_election(embargoing([]))
    expect once().exit_code == 0 and published_votes() == [850, 400]
  })
}

// The summary takes no lock, so both files can change between a look at one and the other.
test "a summary shows no count whose embargo begins at any point of it" with scenarios {
  after_recife([], () => {
    expect once().exit_code == 0
    (result, arrival) = at_each_file_operation(
      () => run_command("summary night ZZ"),
      () => {
        write_election(embargoing(["ZZ"]))
        send(from_lisbon(1, 250, 100))
        once().exit_code
      },
    )

    if arrival is some(exit_code) { expect exit_code == 0 }
    expect result.stdout.starts_with("Counted: 0.00% of 400 voters\n")
  })
}
