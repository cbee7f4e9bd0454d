// If a district's versions come in order, each under its own name, and stay in the inbox, none that
// fits the election is skipped for a later one. test/order.py tries that against the real kernel.
import io
import sim
import server/scenarios { HostProcess, main_host, remove_file, start_command, wait, write_file }
import ./nights {
  at_each_file_operation, ledger_file, max_operations, on_the_night, once, published, saved_ledger,
  send, send_as, send_version, write_election,
}
import ./samples { report, two_districts }
import ./version { Report }

fn expect_versions(accepted: Int, held: [Int]) {
  row = published().districts[0]
  expect row.sequence == accepted and row.held == held
}

test "a drop is held, though the watcher was stopped while it caught up" with scenarios {
  on_the_night(two_districts(), () => {
    name = each("NUMBER.a.json", "a.NUMBER.json")
    for number in 1..=12 {
      (ana, bruno) = if number < 10 {
        (10 * number, 70 * number)
      } else {
        (600 + number, 100 + number)
      }

      version = report("a", number, [ana, bruno], registered: 1000)
      send_as(name.replace("NUMBER", "{number}"), version)
    }

    watcher = start_command("watch night")
    wait(10ms * each(1..=10))
    watcher.signal(:term)
    expect watcher.wait_for_exit(10s) == 143
    expect once().exit_code == 0
    expect_versions(9, [10, 11, 12])
    expect published().call.outcome == :open
  })
}

test "a version that arrives as a watcher starts waits for those that were there" with scenarios {
  on_the_night(two_districts(), () => {
    for number in 1..=50 {
      send_version(report("a", number, [200, 700], registered: 1000))
    }

    watcher = start_command("watch night")
    wait(2ms * each(1..=25))
    send_version(report("a", 51, [800, 100], registered: 1000))
    wait(30ms)  // That's long enough to read one file, but not all of them.
    watcher.signal(:term)
    expect watcher.wait_for_exit(10s) == 143
    expect once().exit_code == 0
    expect_versions(50, [51])
  })
}

test "a disputed version comes before one that follows the mend" with scenarios {
  on_the_night(two_districts(), () => {
    _ = start_command("watch night")
    send_version(report("a", 1, [100, 100], registered: 1000))
    send_version(report("a", 2, [200, 700], registered: 1100))
    wait(1s)
    write_election(two_districts(voters_in_a: 1100))
    send_version(report("a", 3, [800, 100], registered: 1100, absent: 200))
    wait(1s)
    expect_versions(2, [3])
    expect published().call.outcome == :open
  })
}

test "the versions that a restored ledger lacks come before a new one" with scenarios {
  on_the_night(two_districts(), () => {
    _ = start_command("watch night")
    send_version(report("a", 1, [100, 100], registered: 1000))
    wait(1s)
    backup = saved_ledger()
    send_version(report("a", 2, [200, 700], registered: 1000))
    wait(1s)
    write_file(ledger_file, backup)
    send_version(report("a", 3, [800, 100], registered: 1000))
    wait(1s)
    expect_versions(2, [3])
  })
}

test "a version doesn't wait for an earlier one that has gone" with scenarios {
  on_the_night(two_districts(), () => {
    _ = start_command("watch night")
    send_version(report("a", 1, [200, 700], registered: 1100))
    wait(1s)
    write_file("night/election.json", "half saved")
    send_version(report("a", 2, [800, 100], registered: 1100))
    wait(1s)
    remove_file("night/inbox/a.1.json")
    if each(true, false) {
      main_host().run_function(() => io.remove_tree("night/inbox"))
    }

    write_election(two_districts(voters_in_a: 1100))
    wait(2s)
    expect_versions(2, [])
  })
}

// A listing takes time, and needn't have a file that arrives meanwhile, even if it has the next.
test "a version that a listing missed comes before one that it found" with scenarios {
  on_the_night(two_districts(), () => {
    send_version(report("a", 50, [50, 50], registered: 1000))
    send_version(report("a", 51, [200, 700], registered: 1000))
    send_version(report("a", 52, [800, 100], registered: 1000))
    Fs.list.answer_next(:ok(["a.50.json", "a.52.json"]))
    _ = start_command(each("watch night", "once night"))
    wait(1s)
    expect_versions(51, [52])
  })
}

test "a new name and one that's used again keep their order, at any point of a rescan"
    with scenarios {
  on_the_night(two_districts(), () => {
    send(report("a", 1, [100, 100], registered: 1000))
    _ = start_command("watch night")
    wait(1s)
    (second, third) = each(("a.2.json", "a.json"), ("a.json", "a.3.json"))
    (_, arrival) = at_each_file_operation(
      () => wait(10s),
      () => {
        send_as(second, report("a", 2, [200, 700], registered: 1000))
        send_as(third, report("a", 3, [800, 100], registered: 1000))
      },
    )

    wait(1s)
    if arrival is not none { expect_versions(2, [3]) }
  })
}

table Command  | arguments: Str {
  watch        | "watch night"
  rescan_often | "watch night --rescan 1s"
  poll         | "watch night"  // with no watches left
  once         | "once night"
}

table Electorate | voters: u16 {
  usual          | 1000
  larger         | 1100
  smaller        | 900
}

type Votes = Int where 0 <= it <= 2

// The next version of district a. Its name begins with the prefix, so names come in any order.
data Sent { prefix: u8, votes: Votes, electorate: Electorate = :usual }

type Event = arrive(Sent) | mend(Electorate) | stop
type Events = List<Event> where it.size <= 4

// These happen together, once the command has made so many more file operations.
data Strike { after: Operation, events: Events }
type Operation = Int where 1 <= it <= max_operations
type Strikes = List<Strike> where it.size <= 3

data Run { waiting: Backlog, command: Command, strikes: Strikes }
type Backlog = List<Sent> where it.size <= 6
type Runs = List<Run> where it.size <= 3

type Feed {
  sent: List<Electorate> = [],      // what each version gave, from version 1 on
  electorate: Electorate = :usual,  // what the election gives
  log: Text = "",
}

// Returns the file's name.
fn Feed.send(edit self, version: Sent) -> Text {
  @sent.push(version.electorate)
  number = @sent.size
  name = "{version.prefix}.{number}.json"
  send_as(name, report("a", number, [number + version.votes, 0], version.electorate.voters))
  name
}

fn Feed.after(take self, events: [Event], command: Command, process: HostProcess) -> Feed {
  for event in events {
    match event {
      :arrive(version) => _ = @send(version)
      :mend(electorate) => {
        @electorate = electorate
        write_election(two_districts(voters_in_a: electorate.voters))
      }
      // A signal would end `once` before it had logged what it had saved.
      :stop => if command != :once { process.signal(:term) }
    }
  }

  self
}

fn Feed.play(edit self, run: Run) {
  for version in run.waiting { _ = @send(version) }
  main_host().edit_disk(disk => disk.max_watches = if run.command == :poll { 0 } else { none })
  process = start_command(run.command.arguments)
  for strike in run.strikes + [Strike { after: max_operations, events: [:stop] }] {
    (_, struck) = sim.pause_at_file_operation(
      strike.after,
      1m,
      () => wait(1s),
      _ => @after(strike.events, run.command, process),
    )
    self = struck else @after(strike.events, run.command, process)
  }

  expect process.wait_for_exit(10s) is some(0 | 3 | 143)
  @log.add(process.stderr())
}

// When a version is accepted, the election has its electorate. So each one that it passes has to
// have been held, or to have another electorate. The same goes for all that are left at the end.
fn Feed.check_log(self) {
  var accepted = 0, held = Set<Int>()
  for line in @log.lines() {
    [_, verdict, "version", digits, ..] = line.words().list() else continue
    number = digits.to_int() else panic("it's a version's number")
    if verdict == "held" { held.add(number) }
    if verdict == "accepted" {
      for passed in accepted + 1..number {
        expect held.has(passed) or @sent[passed - 1] != @sent[number - 1]
      }

      accepted = number
    }
  }

  for left in accepted + 1..=@sent.size { expect held.has(left) or @sent[left - 1] != @electorate }
}

fn expect_none_skipped(runs: [Run]) {
  on_the_night(two_districts(), () => {
    var feed = Feed {}
    for run in runs + [Run { waiting: [], command: :once, strikes: [] }] { feed.play(run) }
    feed.check_log()
  })
}

test "no version is skipped for a later one, whatever comes between" (runs: Runs) with scenarios {
  expect_none_skipped(runs)
}

// The later a version is, the earlier its name comes.
const backwards: List<Sent> = [3, 2, 1].map(prefix => Sent { prefix: u8(prefix), votes: 0 })

test "the tests below leave out no file operation" with scenarios {
  on_the_night(two_districts(), () => {
    var feed = Feed {}
    for version in backwards { _ = feed.send(version) }
    _ = start_command("watch night")
    expect sim.pause_at_file_operation(max_operations, 1m, () => wait(1s), _ => true).1 is none
  })
}

test "no version is skipped, wherever a watcher is stopped" with scenarios {
  stop = Strike { after: each(1..=max_operations), events: [:stop] }
  command = each(Command.watch, Command.poll)
  expect_none_skipped([Run { waiting: backwards, command, strikes: [stop] }])
}

test "no version is skipped, wherever a mend lets it fit" with scenarios {
  set_time_limit(120s)
  electorate = each(Electorate.larger, Electorate.smaller)
  events: Events = [:mend(electorate), :arrive(Sent { prefix: 0, votes: 0, electorate })]
  run = Run {
    waiting: backwards.map(version => Sent { ..version, electorate }),
    command: each(Command.watch, Command.once),
    strikes: [Strike { after: each(1..=max_operations), events }],
  }

  expect_none_skipped([run])
}

// The versions that arrive during one listing. It may have any of them, and the next has them all.
type Wave = List<Newcomer> where it.size <= 4
data Newcomer { version: Sent, is_listed: Bool }
type Waves = List<Wave> where it.size <= 4

test "no version is skipped, whichever new files each listing has" (
  waves: Waves,
  command: Command,
  has_stray: Bool,
) with scenarios {
  on_the_night(two_districts(), () => {
    var feed = Feed {}, names = List<Text>()
    if has_stray {
      // It's refused, so its number says nothing of which versions have come.
      send(Report { ..report("a", 1000, [1, 1], registered: 1000), total: 0 })
      names.push("a.json")
    }

    for wave in waves {
      var listing = copy names
      for newcomer in wave {
        name = feed.send(newcomer.version)
        if newcomer.is_listed { listing.push(name) }
        names.push(name)
      }

      Fs.list.answer_next(:ok(listing.sorted()))
    }

    feed.play(Run { waiting: [], command, strikes: [] })
    for _ in waves { feed.play(Run { waiting: [], command: :once, strikes: [] }) }
    feed.check_log()
  })
}
