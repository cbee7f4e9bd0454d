// What the watcher owes to an inbox whose files stay there, however it goes about reading them.
import json
import server/scenarios {
  main_host, read_file, remove_file, run_command, start_command, wait, write_file,
}
import ./main
import ./nights {
  ledger_file, published, published_votes, results_file, send, send_as, send_version, set_up_night,
}
import ./samples { report, sample_election }

// Changes a file with no event, as a write over NFS does.
fn write_unreported(path: Str, contents: Str) {
  main_host().edit_disk(disk => disk.files[path] = copy contents.bytes)
}

// Mends the election's figure for district a.
fn set_voters(registered: u8) {
  var election = sample_election()
  election.districts[0].registered = registered
  write_file("night/election.json", json.encode(election))
}

// Simulated file operations take time, so reading this many files takes over a second.
const crowd = 500

fn with_crowded_inbox(scene: fn()) {
  scenarios.run(main.main, autostart: false, () => {
    set_up_night()
    for sequence in 1..=crowd { send_version(report("a", sequence, [10, 0, 0])) }

    scene()
  })
}

test "no rescan keeps a new file waiting, whether the old ones were accepted or refused"
    with scenarios {
  with_crowded_inbox(() => {
    is_disputed = each(false, true)
    if is_disputed { set_voters(99) }
    _ = start_command("watch night --rescan 1s")
    wait(10s)
    name = each("b.json", "b.NUMBER.json")
    for votes in 1..=10 {
      send_as(name.replace("NUMBER", "{votes}"), report("b", votes, [0, votes, 0]))
      wait(1s)
      expect published_votes() == [if is_disputed { 0 } else { 10 }, votes, 0]
    }
  })
}

test "an unreported change to any old file is found, even if scans overlap" with scenarios {
  with_crowded_inbox(() => {
    if each(true, false) { main_host().edit_disk(disk => disk.max_watches = 0) }
    _ = start_command("watch night --rescan 1s")
    wait(10s)
    for at, name in ["a.1", "a.99", "a.300"] {  // the first name, the last and one between
      write_unreported("night/inbox/{name}.json", json.encode(report("b", at + 1, [0, 0, 0])))
      wait(4s)
      expect published().districts[1].sequence == at + 1
    }
  })
}

test "a crowd of refused files is counted in order once the election is mended" with scenarios {
  with_crowded_inbox(() => {
    set_voters(99)
    send_version(report("a", 490, [11, 0, 0]))
    watcher = start_command("watch night")
    wait(5s)
    set_voters(100)
    wait(20s)
    row = published().districts[0]
    expect row.sequence == 490 and row.held.size == crowd - 490
    expect not watcher.stderr().contains("older")
  })
}

test "work that's waiting doesn't pile up, however often a file is read" with scenarios {
  scenarios.run(main.main, autostart: false, () => {
    set_up_night()
    main_host().run_function(() => {
      var files = Inbox.new(Desk.new("night"))
      for sequence in [1, 1, 2, 2, 3] {
        send(report("a", sequence, [10, 0, 0]))
        _ = files.add_from_events(["a.json"])
        files.scan()
      }

      expect files.unsaved.size == 3 and files.seen.to_compare.size == 1
    })
  })
}

type Slot = Int where 0 <= it <= 3
type Number = Int where 1 <= it <= 6
type Votes = Int where 0 <= it <= 2

data Delivery { slot: Slot, sequence: Number, votes: Votes, is_larger: Bool, is_reported: Bool }

type Step =
  | deliver(Delivery)
  | touch(Slot)
  | remove(Slot)
  | mend(is_larger: Bool)
  | reject(Number)
  | back_up
  | restore
  | rescan

type Steps = List<Step> where it.size <= 12

fn voters(is_larger: Bool) -> u8 {
  if is_larger { 200 } else { 100 }
}

type Feed {
  backup: Text,
  lines_read: Size = 0,
  accepted: Set<Text> = Set(),  // the files that the log says were accepted, and haven't changed
}

fn Feed.play(edit self, step: Step) {
  match step {
    :deliver(file) => {
      path = "night/inbox/{file.slot}.json"
      contents = json.encode(report("a", file.sequence, [file.votes, 0, 0], voters(file.is_larger)))
      if read_file(path) != contents { _ = @accepted.swap_remove("\"{file.slot}.json\"") }
      if file.is_reported { write_file(path, contents) } else { write_unreported(path, contents) }
    }
    :touch(slot) => if read_file("night/inbox/{slot}.json") is some(contents) {
      write_file("night/inbox/{slot}.json", contents)
    }
    :remove(slot) => if read_file("night/inbox/{slot}.json") is not none {
      remove_file("night/inbox/{slot}.json")
    }
    :mend(is_larger) => set_voters(voters(is_larger))
    :reject(sequence) => _ = run_command("reject night a {sequence}")
    :back_up => @backup = saved_ledger()
    :restore => write_file(ledger_file, @backup)
    :rescan => {
      // A command that reads every file afresh finds nothing that the watcher has missed.
      wait(11s)
      before = (saved_ledger(), read_file(results_file))
      expect run_command("once night").exit_code is 0 | 3
      expect (saved_ledger(), read_file(results_file)) == before
    }
  }
}

fn saved_ledger() -> Text { read_file(ledger_file) else panic("it was saved") }

fn Feed.check_log(edit self, log: Str) {
  lines = log.lines()
  for line in lines[@lines_read..] {
    (name, _) = line.cut(':')
    if line.contains(": accepted") { @accepted.add(name) }
    if line.contains("is older") { expect not @accepted.has(name) }
  }

  @lines_read = lines.size
}

test "a rescan misses nothing, and no unchanged file that was accepted is called older" (
  steps: Steps,
) with scenarios {
  scenarios.run(main.main, autostart: false, () => {
    set_up_night()
    watcher = start_command("watch night")
    wait(1s)
    var feed = Feed { backup: saved_ledger() }
    opening: List<Step> = [
      :deliver(Delivery { slot: 0, sequence: 1, votes: 1, is_larger: false, is_reported: true }),
      :deliver(Delivery { slot: 1, sequence: 2, votes: 1, is_larger: false, is_reported: true }),
    ]
    for step in opening + steps + [:rescan] {
      feed.play(step)
      wait(1s)
      feed.check_log(watcher.stderr())
    }
  })
}
