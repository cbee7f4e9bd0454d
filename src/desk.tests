// What the commands do about damaged files, each other's locks, a failing disk and crashes.
import io
import server/scenarios {
  CommandResult, check_concurrent, main_host, power_loss, read_file, remove_file, run_command,
  start_command, wait, write_file,
}
import ./nights {
  hold_a_revision, ledger_file, on_the_night, once, published, published_votes, results_file,
  saved_ledger, send, send_and_count,
}
import ./samples { report }

test "a results file that's removed or edited is put back" with scenarios {
  on_the_night(() => {
    send_and_count([report("a", 1, [10, 20, 0])])
    if each(true, false) { remove_file(results_file) } else { write_file(results_file, "[]") }
    expect once() == CommandResult {}
    expect published_votes() == [10, 20, 0]
  })
}

test "a lost or damaged ledger never starts the count again from nothing" with scenarios {
  on_the_night(() => {
    send_and_count([report("a", 2, [10, 20, 0])])
    send(report("a", 1, [1, 1, 0]))
    if each(true, false) { remove_file(ledger_file) } else { write_file(ledger_file, "") }
    result = once()
    expect result.exit_code == 1 and result.stderr.contains(ledger_file)
    expect published_votes() == [10, 20, 0]
  })
}

// Such a count used to be published once, and then left out of the next ledger.
test "a ledger with votes in a version 0 is damaged" with scenarios {
  on_the_night(() => {
    send_and_count([report("a", 2, [10, 20, 0])])
    saved = saved_ledger()
    write_file(ledger_file, saved.replace(`"sequence":2`, `"sequence":0`))
    remove_file("night/inbox/a.json")
    expect once().exit_code == 1
    expect published().districts[0].sequence == 2 and published_votes() == [10, 20, 0]
  })
}

test "nothing is published without a usable election" with scenarios {
  on_the_night(() => {
    write_file("night/election.json", `{"candidates": ["Ana"], "districts": []}`)
    expect once() == CommandResult {
      exit_code: 1,
      stderr: "tally: \"night/election.json\": there have to be at least two candidates\n",
    }

    expect read_file(results_file) is none
  })
}

// The ledger can still be saved, but the results can't.
fn with_results_blocked(scene: fn() -> CommandResult) -> CommandResult {
  main_host().run_function(() => io.remove_tree("night/public"))
  write_file("night/public", "not a folder")
  result = scene()
  remove_file("night/public")
  result
}

test "a hold is logged even if the results can't be published" with scenarios {
  on_the_night(() => {
    send_and_count([report("a", 1, [10, 10, 0])])
    send(report("a", 2, [5, 10, 0]))
    blocked = with_results_blocked(once)
    expect blocked.exit_code == 1
    expect (blocked.stderr + once().stderr).count("held version 2 of a") == 1
  })
}

test "an editor learns what became of a decision even if the results can't be published"
    with scenarios {
  on_the_night(() => {
    hold_a_revision()
    (command, answer) = each(
      ("approve night a 2", "Approved version 2 of a."),
      ("reject night a 2", "Rejected version 2 of a."),
      ("approve night a 3", "version 3 of a isn't held"),
    )
    blocked = with_results_blocked(() => run_command(command))
    expect blocked.exit_code == 1 and blocked.stderr.contains("night/public")
    expect (blocked.stdout + blocked.stderr).contains(answer)
  })
}

table Concurrent | arguments: Str {
  once           | "once night"
  held           | "held night"
  summary        | "summary night"
  approve        | "approve night a 2"
  reject         | "reject night a 2"
}

test "two commands at once act as if one ran after the other" with scenarios {
  set_time_limit(120s)
  on_the_night(() => {
    hold_a_revision()
    send(report("a", 3, [60, 40, 0]))
    check_concurrent(each(Concurrent.all).arguments, each(Concurrent.all).arguments)
  })
}

test "a command waits 30 seconds for one that's stuck, and then changes nothing" with scenarios {
  on_the_night(() => {
    hold_a_revision()
    main_host().run_function(() => {
      _lock = io.lock("night/state/")
      editor = start_command("approve night a 2")
      wait(29s)
      expect editor.exit_code() is none
      expect editor.wait_for_exit(2s) == 1
    })

    expect once() == CommandResult {}
    expect published().districts[0].held == [2]
  })
}

// `held` and `summary` take no lock, so both files can appear between a look for one and the other.
test "the first count of the night isn't mistaken for a lost ledger" with scenarios {
  on_the_night(() => {
    send(report("a", 1, [10, 20, 0]))
    check_concurrent(each("held night", "summary night", "once night"), "once night")
  })
}

// Returns the published versions of a and b, and expects the total to be theirs.
fn counted_versions() -> (Int, Int) {
  (a, b) = (published().districts[0].sequence, published().districts[1].sequence)
  expect a is 1 | 3 and b is 1 | 2
  expect published_votes() == [10 * a + 10, 10 + 10 * b, 0]
  (a, b)
}

test "whatever fails, a count that was published isn't lost with its file" with scenarios {
  on_the_night(() => {
    send_and_count([report("a", 1, [10, 10, 0]), report("b", 1, [10, 10, 0])])
    send(report("a", 3, [30, 10, 0]))
    send(report("b", 2, [10, 20, 0]))

    // The second run finds whatever the first one left, synced or not.
    simulate(() => {
      for _ in 0..2 { _ = once() }
    })

    seen = counted_versions()

    send(report("a", 1, [10, 10, 0]))
    remove_file("night/inbox/b.json")
    power_loss()
    expect once().exit_code == 0

    // One file may have been read and not the other, so each district is judged by itself.
    (a, b) = counted_versions()
    expect a >= seen.0 and b >= seen.1
  })
}

test "whatever fails, an approval that was confirmed is kept, and one can be repeated"
    with scenarios {
  on_the_night(() => {
    hold_a_revision()
    was_confirmed = simulate(() => run_command("approve night a 2").exit_code == 0)
    power_loss()
    if not was_confirmed { _ = run_command("approve night a 2") }
    expect published_votes() == [195, 205, 0]
    expect run_command("held night").stdout == "Nothing is held.\n"
  })
}
