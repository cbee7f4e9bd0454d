// What `tally once` makes of a file that changes while it's being read.
import io
import json
import server/scenarios { CommandResult, main_host, remove_file }
import ./nights {
  at_each_file_operation, on_the_night, once, published, published_votes, send, send_and_count,
}
import ./samples { report }

test "a file that vanishes at any point of a count isn't refused" with scenarios {
  on_the_night(() => {
    send_and_count([report("a", 1, [10, 20, 0])])
    (result, _) = at_each_file_operation(() => once(), () => remove_file("night/inbox/a.json"))
    expect result == CommandResult {}
    expect published_votes() == [10, 20, 0]
  })
}

test "a file that's opened and half rewritten at any point of a count isn't counted"
    with scenarios {
  on_the_night(() => {
    send_and_count([report("a", 1, [10, 10, 0])])
    main_host().run_function(() => {
      _ = at_each_file_operation(
        () => once(),
        () => {
          file = io.open_to_write("night/inbox/a.json") catch e { panic("{e}") }

          // The new number, and the old counts.
          file.write_at(0, json.encode(report("a", 2, [10, 10, 0]))) catch e { panic("{e}") }
          file
        },
      )
    })

    send_and_count([report("a", 2, [20, 10, 0])])
    expect published_votes() == [20, 10, 0]
  })
}

test "a half-written file that gives way to the finished one at any point isn't counted"
    with scenarios {
  on_the_night(() => {
    send_and_count([report("a", 1, [10, 10, 0])])
    main_host().run_function(() => {
      file = io.open_to_write("night/inbox/a.json")
      file.write_at(0, json.encode(report("a", 2, [10, 10, 0])))
      _ = at_each_file_operation(
        () => once(),
        () => {
          remove_file("night/inbox/a.json")
          send(report("a", 2, [20, 10, 0]))
        },
      )
    })

    send_and_count([report("a", 2, [20, 10, 0])])
    expect published_votes() == [20, 10, 0]
  })
}

test "a file that's replaced whole at any point of a count isn't left out" with scenarios {
  on_the_night(() => {
    send(report("a", 1, [10, 10, 0]))
    (result, _) = at_each_file_operation(() => once(), () => send(report("a", 2, [20, 10, 0])))
    sequence = published().districts[0].sequence
    expect result == CommandResult { stderr: "\"a.json\": accepted version {sequence} of a\n" }
    expect published_votes() == [10 * sequence, 10, 0]
  })
}
