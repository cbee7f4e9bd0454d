// Runs the watcher on a simulated machine. test/watch.sh tries it against the real kernel.
import io
import json
import unix { SignalKind }
import server/scenarios {
  HostProcess, main_host, read_file, remove_file, run_command, set_disk_fault, start_command, wait,
  write_file,
}
import ./main
import ./nights {
  at_each_file_operation, on_the_night, published, published_votes, send, send_as, send_unreported,
}
import ./samples { report }

fn while_watching(scene: fn(HostProcess)) {
  on_the_night(() => {
    send(report("a", 1, [10, 10, 0]))
    watcher = start_command("watch night")
    wait(1s)
    scene(watcher)
  })
}

test "files are published within a second, whether they were there or arrive later" with scenarios {
  while_watching(_ => {
    expect published_votes() == [10, 10, 0]
    send(report("b", 1, [5, 0, 0]))
    wait(1s)
    expect published_votes() == [15, 10, 0]
  })
}

test "a file that arrives at any point of a scan doesn't wait for the next one" with scenarios {
  on_the_night(() => {
    send(report("a", 1, [10, 10, 0]))
    (_, arrival) = at_each_file_operation(
      () => {
        _ = start_command("watch night --rescan 1h")
        wait(1s)
      },
      () => send(report("b", 1, [5, 0, 0])),
    )

    wait(1s)
    expect published_votes() == if arrival is none { [10, 10, 0] } else { [15, 10, 0] }
  })
}

test "every file is read again as soon as the kernel has dropped events" with scenarios {
  while_watching(_ => {
    send_unreported("b.json", report("b", 1, [5, 0, 0]))
    wait(1s)
    expect published_votes() == [10, 10, 0]
    Watch.emit(-1, :events_lost, false, 0, "")
    wait(1s)
    expect published_votes() == [15, 10, 0]
  })
}

test "a file that's being rewritten by the time of its event isn't read halfway" with scenarios {
  while_watching(watcher => {
    watcher.signal(:stop)
    wait(1ms)
    send(report("a", 2, [20, 10, 0]))
    main_host().run_function(() => {
      file = io.open_to_write("night/inbox/a.json")

      // The new number, and the old counts.
      file.write_at(0, json.encode(report("a", 3, [20, 10, 0])))
      watcher.signal(:cont)
      wait(1s)
      file.write_at(0, json.encode(report("a", 3, [30, 10, 0])))
    })

    wait(1s)
    expect published_votes() == [30, 10, 0]
  })
}

test "a version that's soon replaced by an older one still counts" with scenarios {
  while_watching(_ => {
    for sequence in [2, 4, 3] {
      send(report("a", sequence, [sequence * 10, 10, 0]))
      wait(60ms)
    }

    wait(1s)
    expect published_votes() == [40, 10, 0]
  })
}

test "a temporary file isn't read when its event comes" with scenarios {
  while_watching(_ => {
    write_file("night/inbox/staging/README", "A subfolder is watched too.")
    wait(1s)
    name = each(".b.json", "b.json.part", "staging/b.json")
    send_as("{name}", report("b", 1, [5, 0, 0]))
    wait(15s)
    expect published_votes() == [10, 10, 0]
  })
}

test "the inbox is polled while the kernel has no watches left" with scenarios {
  on_the_night(() => {
    main_host().edit_disk(disk => disk.max_watches = 0)
    watcher = start_command("watch night --rescan 1h")
    wait(5s)
    send(report("a", 1, [10, 10, 0]))
    wait(2s)
    expect published_votes() == [10, 10, 0] and watcher.stderr().count("can't watch") == 1
    main_host().edit_disk(disk => disk.max_watches = none)
    wait(2s)
    expect watcher.stderr().contains("can watch the inbox again")
  })
}

test "what has been read is saved before the watcher stops" with scenarios {
  while_watching(watcher => {
    for sequence in [2, 3] {
      send(report("a", sequence, [sequence * 10, 10, 0]))
      wait(100ms)
    }

    expect published_votes() == [20, 10, 0]
    (signal, exit_code) = each((SignalKind.term, 143), (SignalKind.int, 130), (SignalKind.hup, 129))
    watcher.signal(signal)
    expect watcher.wait_for_exit(1s) == exit_code
    expect published_votes() == [30, 10, 0]
  })
}

test "the watcher builds on an editor's decision" with scenarios {
  while_watching(_ => {
    send(report("a", 2, [5, 10, 0]))
    wait(1s)
    expect run_command("approve night a 2").exit_code == 0
    send(report("a", 3, [6, 10, 0]))
    wait(1s)
    expect published_votes() == [6, 10, 0]
  })
}

test "a bad file is logged once, however often it's read" with scenarios {
  while_watching(watcher => {
    send(report("b", 1, [60, 60, 0]))
    write_file("night/inbox/c.json", "<html>")
    wait(1m)
    expect watcher.stderr().count("refused") == 2
  })
}

test "each version is logged once, and so is a fault that comes back" with scenarios {
  while_watching(watcher => {
    for version in [
      report("a", 2, [60, 60, 0]),
      report("a", 2, [20, 10, 0]),
      report("a", 3, [60, 60, 0]),
    ] {
      send(version)
      wait(15s)
    }

    expect watcher.stderr() == """
      "a.json": accepted version 1 of a
      "a.json": refused: it has more voters than the 100 who are registered
      "a.json": accepted version 2 of a
      "a.json": refused: it has more voters than the 100 who are registered

      """
  })
}

test "a full disk loses no version, even one whose file has since vanished" with scenarios {
  while_watching(watcher => {
    set_disk_fault(:full)
    send(report("a", 2, [20, 10, 0]))
    wait(1s)
    remove_file("night/inbox/a.json")
    wait(30s)
    expect published_votes() == [10, 10, 0] and watcher.stderr().count("can't publish") == 1
    set_disk_fault(:ok)
    wait(2s)
    expect published_votes() == [20, 10, 0] and watcher.stderr().contains("can publish again")
  })
}

type Trouble = full_disk | shutdown

test "the log says what became of each version, wherever its batch runs into trouble"
    with scenarios {
  set_time_limit(120s)
  while_watching(watcher => {
    // The last three are read during the rest that follows the first, so they're one batch.
    send(report("b", 1, [5, 0, 0]))
    wait(100ms)
    for version in [
      report("a", 2, [20, 10, 0]),
      report("a", 3, [30, 10, 0]),
      report("a", 4, [25, 10, 0]),
    ] {
      send(version)
      wait(20ms)
    }

    expect published_votes() == [15, 10, 0]
    trouble = each(Trouble.all)
    _ = at_each_file_operation(
      () => wait(1s),
      () => match trouble {
        :full_disk => set_disk_fault(:full, optional: true)
        :shutdown => watcher.signal(:term)
      },
    )

    wait(3s)
    set_disk_fault(:ok)
    wait(3s)
    expect published_votes() == [35, 10, 0] and published().districts[0].held == [4]
    expect watcher.stderr().lines().filter(line => line.contains("version")).join("\n") == """
      "a.json": accepted version 1 of a
      "b.json": accepted version 1 of b
      "a.json": accepted version 2 of a
      "a.json": accepted version 3 of a
      "a.json": held version 4 of a for an editor, as a count goes down
      """
  })
}

test "the election can be mended while the watcher runs" with scenarios {
  while_watching(_ => {
    election = read_file("night/election.json") else panic("it was set up")
    send(report("e", 1, [5, 5, 0]))
    write_file("night/election.json", "half saved")
    wait(15s)
    expect published_votes() == [10, 10, 0]
    write_file("night/election.json", election.replace(`"id":"d"`, `"id":"e"`))
    wait(15s)
    expect published_votes() == [15, 15, 0] and published().districts[3].id == "e"
  })
}

test "the watcher doesn't start without an election" with scenarios {
  scenarios.run(main.main, autostart: false, () => {
    expect run_command("watch night").exit_code == 1
  })
}

test "whatever fails, the feed, an editor and the watcher lose none of each other's work"
    with scenarios {
  while_watching(_ => {
    send(report("a", 2, [5, 10, 0]))
    wait(1s)
    was_confirmed = simulate(() => {
      send(report("b", 1, [20, 0, 0]))
      approval = run_command("approve night a 2")
      send(report("c", 1, [0, 30, 0]))
      wait(1s)
      approval.exit_code == 0
    })

    // The first watcher may have been killed. If not, the two work side by side.
    _ = start_command("watch night")
    if not was_confirmed { _ = run_command("approve night a 2") }
    wait(15s)
    expect published_votes() == [25, 40, 0]
  })
}
