// What a mend to a district's electorate does to its disputes and its rejected versions.
import server/scenarios { CommandResult, remove_file, run_command, start_command, wait }
import ./nights { on_the_night, once, published, send, send_version, write_election }
import ./samples { report, two_districts }

fn mend(voters: Int) { write_election(two_districts(voters_in_a: voters)) }

fn held() -> Text { run_command("held night").stdout }

// Ana has won, unless version 2 of a is right. It gives a 1100 voters, and not 1000.
fn with_a_dispute(scene: fn()) {
  on_the_night(two_districts(), () => {
    send_version(report("a", 1, [700, 200], registered: 1000, absent: 100))
    send(report("a", 2, [200, 700], registered: 1100, absent: 200))
    expect once().exit_code == 3
    scene()
  })
}

test "a mend leaves the call open until the disputed version is held, and after that"
    with scenarios {
  with_a_dispute(() => {
    mend(1101)
    expect held() == "a: version 2 has 1100 registered voters, but the election has 1101\n"

    mend(1100)
    expect run_command("summary night") == CommandResult {
      stdout: """
        Counted: 83.33% of 1200 voters
        Ana: 700 (77.78%)
        Bruno: 200 (22.22%)
        Lead: Ana by 500, not safe
        Waiting: 0 held, 1 disputed
        Call: open
        Top two: Ana, Bruno

        """,
    }

    expect held() == """
      a: version 2 has 1100 registered voters, as the election now does, but hasn't been counted

      """

    result = once()
    expect result.exit_code == 3 and result.stderr.contains("held version 2 of a")
    expect run_command("summary night").stdout.contains("Waiting: 1 held, 0 disputed\nCall: open")
  })
}

test "the site doesn't elect the loser between a mend and the next rescan" with scenarios {
  with_a_dispute(() => {
    _ = start_command("watch night")
    wait(1s)
    mend(1100)
    send_version(report("b", 1, [50, 50]))
    for _ in 0..12 {
      wait(1s)
      expect published().call.outcome == :open
    }

    expect published().districts[0].held == [2]
  })
}

test "a dispute whose version can't be counted after a mend waits for an editor" with scenarios {
  with_a_dispute(() => {
    (voters, has_gone) = each((1100, true), (1101, false))
    if has_gone { remove_file("night/inbox/a.json") }
    mend(voters)
    expect once().exit_code == 3
    expect published().call.outcome == :open and published().lead?.worst_margin == -voters - 100

    expect run_command("reject night a 2") == CommandResult { stdout: "Rejected version 2 of a.\n" }
    expect published().call.winner == "Ana" and held() == "Nothing is held.\n"
  })
}

test "a rejected version doesn't stop the election from being mended back" with scenarios {
  with_a_dispute(() => {
    mend(1100)
    expect once().stderr.contains("held version 2 of a")
    expect run_command("reject night a 2") == CommandResult { stdout: "Rejected version 2 of a.\n" }

    mend(1000)
    number = each(3, 2)  // The rejected version's number is free again.
    send(report("a", number, [200, 700], registered: 1000, absent: 100))
    expect run_command("approve night a 2").stderr == "tally: version 2 of a isn't held\n"
    expect once().exit_code == 0
    expect published().call.outcome == :open
    expect held() == """
      a (Recife, PE): version {number} would replace version 1
        Ana: 700 -> 200 (down 500)
        Bruno: 200 -> 700

      """
  })
}

test "a held version blocks a mend that it doesn't fit, until it's rejected" with scenarios {
  with_a_dispute(() => {
    mend(1100)
    expect once().stderr.contains("held version 2 of a")
    remove_file("night/inbox/a.json")
    mend(1000)
    blocked = once()
    expect blocked.exit_code == 1 and blocked.stderr.contains("doesn't fit the election")

    mend(1100)
    expect run_command("reject night a 2").exit_code == 0
    mend(1000)
    expect once() == CommandResult {}
    expect published().national.registered == 1100 and published().call.winner == "Ana"
  })
}
