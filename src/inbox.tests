// What the watcher owes to an inbox whose files stay there, however it goes about reading them.
import json
import server/scenarios {
  main_host, read_file, remove_file, run_command, start_command, wait, write_file,
}
import ./nights {
  ledger_file, on_the_night, once, published, published_votes, results_file, saved_ledger, send,
  send_as, send_unreported, send_version, write_election,
}
import ./samples { report, sample_election }

// Simulated file operations take time, so reading this many files takes over a second.
const crowd = 500

fn with_crowded_inbox(scene: fn()) {
  on_the_night(() => {
    for sequence in 1..=crowd { send_version(report("a", sequence, [10, 0, 0])) }

    scene()
  })
}

test "no rescan keeps a new file waiting, whether the old ones were accepted or refused"
    with scenarios {
  with_crowded_inbox(() => {
    is_disputed = each(false, true)
    if is_disputed { write_election(sample_election(voters_in_a: 99)) }
    _ = start_command("watch night --rescan 1s")
    wait(10s)
    name = each("b.json", "b.NUMBER.json")
    for votes in 1..=10 {
      send_as(name.replace("NUMBER", "{votes}"), report("b", votes, [0, votes, 0]))
      wait(1s)
      expect published_votes() == [if is_disputed { 0 } else { 10 }, votes, 0]
    }
  })
}

test "an unreported change to any old file is found, even if scans overlap" with scenarios {
  with_crowded_inbox(() => {
    if each(true, false) { main_host().edit_disk(disk => disk.max_watches = 0) }
    _ = start_command("watch night --rescan 1s")
    wait(10s)
    for at, name in ["a.1", "a.99", "a.300"] {  // the first name, the last and one between
      send_unreported("{name}.json", report("b", at + 1, [0, 0, 0]))
      wait(4s)
      expect published().districts[1].sequence == at + 1
    }
  })
}

test "a crowd of refused files is counted in order once the election is mended" with scenarios {
  with_crowded_inbox(() => {
    write_election(sample_election(voters_in_a: 99))
    send_version(report("a", 490, [11, 0, 0]))
    watcher = start_command("watch night")
    wait(5s)
    write_election(sample_election(voters_in_a: 100))
    wait(20s)
    row = published().districts[0]
    expect row.sequence == 490 and row.held.size == crowd - 490
    expect not watcher.stderr().contains("older")
  })
}

test "work that's waiting doesn't pile up, however often a file is read" with scenarios {
  on_the_night(() => {
    main_host().run_function(() => {
      var files = Inbox.new(Desk.new("night"))
      for sequence in [1, 1, 2, 2, 3] {
        send(report("a", sequence, [10, 0, 0]))
        _ = files.add_from_events(["a.json"])
        files.scan()
      }

      expect files.unsaved.size == 3 and files.seen.to_compare.size == 1
    })
  })
}

type Slot = Int where 0 <= it <= 3
type Number = Int where 1 <= it <= 6
type Votes = Int where 0 <= it <= 2

data Delivery { slot: Slot, sequence: Number, votes: Votes, is_larger: Bool, is_reported: Bool }

type Step =
  | deliver(Delivery)
  | touch(Slot)
  | remove(Slot)
  | mend(is_larger: Bool)
  | reject(Number)
  | back_up
  | restore
  | rescan

type Steps = List<Step> where it.size <= 12

fn voters(is_larger: Bool) -> Int {
  if is_larger { 200 } else { 100 }
}

type Feed {
  backup: Text,
  lines_read: Size = 0,
  accepted: Set<Text> = Set(),  // the files that the log says were accepted, and haven't changed
}

fn Feed.play(edit self, step: Step) {
  match step {
    :deliver(file) => {
      name = "{file.slot}.json"
      version = report("a", file.sequence, [file.votes, 0, 0], voters(file.is_larger))
      is_changed = read_file("night/inbox/{name}") != json.encode(version)
      if is_changed { _ = @accepted.swap_remove("\"{name}\"") }
      if file.is_reported { send_as(name, version) } else { send_unreported(name, version) }
    }
    :touch(slot) => if read_file("night/inbox/{slot}.json") is some(contents) {
      write_file("night/inbox/{slot}.json", contents)
    }
    :remove(slot) => if read_file("night/inbox/{slot}.json") is not none {
      remove_file("night/inbox/{slot}.json")
    }
    :mend(is_larger) => write_election(sample_election(voters_in_a: voters(is_larger)))
    :reject(sequence) => _ = run_command("reject night a {sequence}")
    :back_up => @backup = saved_ledger()
    :restore => write_file(ledger_file, @backup)
    :rescan => {
      // A command that reads every file afresh finds nothing that the watcher has missed.
      wait(11s)
      before = (saved_ledger(), read_file(results_file))
      expect once().exit_code is 0 | 3
      expect (saved_ledger(), read_file(results_file)) == before
    }
  }
}

fn Feed.check_log(edit self, log: Str) {
  lines = log.lines()
  for line in lines[@lines_read..] {
    (name, _) = line.cut(':')
    if line.contains(": accepted") { @accepted.add(name) }
    if line.contains("is older") { expect not @accepted.has(name) }
  }

  @lines_read = lines.size
}

test "a rescan misses nothing, and no unchanged file that was accepted is called older" (
  steps: Steps,
) with scenarios {
  on_the_night(() => {
    watcher = start_command("watch night")
    wait(1s)
    var feed = Feed { backup: saved_ledger() }
    opening: List<Step> = [
      :deliver(Delivery { slot: 0, sequence: 1, votes: 1, is_larger: false, is_reported: true }),
      :deliver(Delivery { slot: 1, sequence: 2, votes: 1, is_larger: false, is_reported: true }),
    ]
    for step in opening + steps + [:rescan] {
      feed.play(step)
      wait(1s)
      feed.check_log(watcher.stderr())
    }
  })
}
