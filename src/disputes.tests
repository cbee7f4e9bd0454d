// Disputes, through the real commands. mend.tests has what a mend does to them.
import server/scenarios { CommandResult, remove_file, run_command, write_file }
import ./lead { Lead }
import ./nights {
  ledger_file, on_the_night, once, published, published_votes, send_version, write_election,
}
import ./samples { report, two_districts, two_way_election }

test "the loser isn't called safe if the election understates or omits a district" with scenarios {
  election = each(two_districts(), two_way_election([("a", 1000)]))
  on_the_night(election, () => {
    send_version(report("a", 1, [600, 400], registered: 1000))
    send_version(report("b", 1, [100, 900], registered: 1000))
    result = once()
    expect result.exit_code == 3 and result.stderr.contains(`"b.1.json": refused`)
    expect published_votes() == [600, 400]
    expect published().lead is some(Lead { name: "Ana", worst_margin: -800, safe: false, .. })
  })
}

test "a dispute outlasts its file, and is listed until an editor rejects it" with scenarios {
  on_the_night(two_districts(), () => {
    send_version(report("a", 1, [600, 400], registered: 1000))
    send_version(report("b", 1, [100, 900], registered: 1000))
    expect once().exit_code == 3
    remove_file("night/inbox/b.1.json")
    expect once() == CommandResult {} and published().lead?.worst_margin == -800
    expect run_command("held night") == CommandResult {
      stdout: "b: version 1 has 1000 registered voters, but the election has 100\n",
    }

    expect run_command("approve night b 1").exit_code == 1
    expect run_command("reject night b 1") == CommandResult { stdout: "Rejected version 1 of b.\n" }
    expect published().lead?.worst_margin == 100

    send_version(report("b", 1, [100, 900], registered: 1000))
    expect once().exit_code == 3 and published().lead?.worst_margin == 100
    expect run_command("held night") == CommandResult { stdout: "Nothing is held.\n" }
  })
}

test "an omitted district's disputes can't be approved, and end when it's counted" with scenarios {
  on_the_night(two_way_election([("a", 1000)]), () => {
    send_version(report("a", 1, [600, 400], registered: 1000))
    send_version(report("b", 1, [50, 400], registered: 900))
    send_version(report("b", 2, [100, 900], registered: 1000))
    expect once().exit_code == 3
    expect run_command("approve night b 2")
      == CommandResult { exit_code: 1, stderr: "tally: the election has no district b\n" }
    expect published().lead?.worst_margin == -800
    expect run_command("held night") == CommandResult {
      stdout: """
        b: version 1 has 900 registered voters, but the election has 0
        b: version 2 has 1000 registered voters, but the election has 0

        """,
    }

    write_election(two_way_election([("a", 1000), ("b", 1000)]))
    result = once()
    expect result.exit_code == 3 and result.stderr.contains("accepted version 2 of b")
    expect published().lead
      is some(Lead { name: "Bruno", margin: 600, worst_margin: 600, safe: true, .. })
    expect run_command("held night") == CommandResult { stdout: "Nothing is held.\n" }
  })
}

test "a night that was saved before there were disputes carries on" with scenarios {
  on_the_night(two_districts(voters_in_a: 100), () => {
    write_file(ledger_file, """
      \{"candidates":["Ana","Bruno"],"districts":\{"a":\{
        "accepted":\{"sequence":1,"votes":[30,20],"blank":0,"null":0,"absent":0},
        "held":[\{"sequence":2,"votes":[25,20],"blank":0,"null":0,"absent":0}],
        "rejected":[\{"sequence":3,"votes":[20,20],"blank":0,"null":0,"absent":0}]}}}
      """)
    send_version(report("b", 1, [100, 900], registered: 1000))
    expect once().exit_code == 3
    expect published_votes() == [30, 20] and published().districts[0].held == [2]
    expect published().lead?.worst_margin == -1050
    expect run_command("approve night a 3").exit_code == 0 and published_votes() == [20, 20]
  })
}
