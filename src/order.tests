// If a district's versions come in order, each under its own name, and stay in the inbox, none that
// fits the election is skipped for a later one. test/order.py tries that against the real kernel.
import json
import server/scenarios { run_command, start_command, wait, write_file }
import ./main
import ./nights { published, set_up_night, two_way, write_election }

fn on_the_night(scene: fn()) {
  scenarios.run(main.main, autostart: false, () => {
    set_up_night()
    write_election([("a", 1000), ("b", 100)])
    scene()
  })
}

fn expect_versions(accepted: Int, held: [Int]) {
  row = published().districts[0]
  expect row.sequence == accepted and row.held == held
}

test "a drop is held, though the watcher was stopped while it caught up" with scenarios {
  on_the_night(() => {
    name = each("NUMBER.a.json", "a.NUMBER.json")
    for number in 1..=12 {
      (ana, bruno) = if number < 10 {
        (10 * number, 70 * number)
      } else {
        (600 + number, 100 + number)
      }

      version = two_way("a", number, 1000, u16(ana), u16(bruno))
      write_file("night/inbox/{name.replace("NUMBER", "{number}")}", json.encode(version))
    }

    watcher = start_command("watch night")
    wait(10ms * each(1..=10))
    watcher.signal(:term)
    expect watcher.wait_for_exit(10s) == 143
    expect run_command("once night").exit_code == 0
    expect_versions(9, [10, 11, 12])
    expect published().call.outcome == :open
  })
}
