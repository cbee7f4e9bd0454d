// The folder that holds one election night. Every command changes it through `Desk.change`, which
// starts from what's on disk, so the watcher and any number of editors can work side by side.
import file_details
import io
import json
import ./election
import ./ledger { Ledger }
import ./results
import ./tally { Tally }

// A change takes some seconds at most, so this only runs out if its process is stopped or stuck.
const lock_wait = 30s

pub type Desk { top: Path }

pub fn Desk.new(top: Path) -> Desk { Desk { top } }

pub fn Desk.inbox(self) -> Path { "{@top}/inbox" }
fn Desk.election_file(self) -> Path { "{@top}/election.json" }
fn Desk.state_folder(self) -> Path { "{@top}/state/" }
fn Desk.ledger_file(self) -> Path { "{@top}/state/ledger.json" }
fn Desk.results_file(self) -> Path { "{@top}/public/results.json" }

// A file that the count depends on can't be used as it is.
pub data Unusable { file: LogLine, reason: LogLine }

pub Unusable is Shown {
  fn text(self) -> LogLine { "{@file}: {@reason}" }
}

fn unusable(file: Path, reason: LogLine) -> Unusable {
  Unusable { file: "{file.display()}", reason }
}

// A change has taken effect, but the results file doesn't show it yet.
pub data Unpublished { cause: io.Error }

pub Unpublished is Shown {
  fn text(self) -> LogLine { "the count is saved, but the results aren't: {@cause}" }
}

// `io.read` would wait for ever at a named pipe.
fn read_regular(path: Path) -> List<u8> {
  claim before file_details.open_regular_file(opened) { opened == path }
  claim if succeeds {
    any io.File.read_all(_, _) returned contents { contents == result }
  }

  file_details.open_regular_file(path).read_all()
}

fn is_pipe(path: Path) -> Bool {
  claim if succeeds {
    any io.stat(asked) returned found { asked == path and result == (found?.kind == :pipe) }
  }

  io.stat(path)?.kind == :pipe
}

pub fn Desk.load(self) -> Tally {
  claim if succeeds {
    any read_regular(path) returned source {
      path == @election_file()
        and election.parse(source) returns described
        and result.is_for(described)
    }
  }

  // The count is the ledger's. It starts from nothing only if there's no ledger and no results.
  claim if succeeds {
    (any read_regular(path) returned saved {
      path == @ledger_file()
        and json.decode_saved<Ledger>(saved) returns decoded
        and result.is_recorded_in(decoded)
        and result.keeps_disputes(decoded.disputes)
    })
      or ((any read_regular(path) failed e { path == @ledger_file() and e.reason is :missing })
        and ((any io.exists(path) returned false { path == @results_file() })
          or (any is_pipe(path) returned true { path == @results_file() }))
        and every each in result.districts { each.accepted.sequence == 0 })
  }

  // The ledger is saved before the results, so they have to be looked for in the other order.
  has_published = io.exists(@results_file()) and not is_pipe(@results_file())
  found: List<u8>? = read_regular(@ledger_file()) catch io.Error { reason: :missing, .. } { none }

  // The election is read last, or a count could be shown whose embargo began in between.
  source = read_regular(@election_file())
  described = election.parse(source) catch e { fail unusable(@election_file(), "{e}") }

  saved = found else {
    if has_published {
      fail unusable(@ledger_file(), "it's missing, but there are published results")
    }

    return Tally.new(described)
  }

  decoded = json.decode_saved<Ledger>(saved) catch e { fail unusable(@ledger_file(), "{e}") }
  Tally.restore(described, decoded) catch e { fail unusable(@election_file(), "{e}") }
}

// Applies a change to the saved tally, and brings the results file up to date. If it fails with
// Unpublished, the change was saved. After any other failure it may or may not have been. The next
// call publishes whichever it was.
pub fn Desk.change<E>(self, apply: fn(edit Tally) fails E) {
  // What's published is the results of a tally that has just been saved.
  claim before Desk.publish(_, text) {
    last Desk.save_ledger(_, saved) returned _ and text == render(saved)
  } except [apply]

  // It takes one lock, which keeps every other change out, and only then loads the tally.
  claim io.lock.calls.size <= 1 except [apply]
  claim before io.lock(path, _, is_shared) { path == @state_folder() and not is_shared } except [
    apply,
  ]
  claim before Desk.load(_) { io.lock returned _ } except [apply]

  // What's saved is what the change made of the tally that was loaded.
  claim before Desk.save_ledger(_, saved) {
    last Desk.load returned loaded and any changed(start, _) returned made {
      identical(start, loaded) and identical(made, saved)
    }
  } except [apply]

  // It's saved and published, unless the ledger and the results already say just that.
  claim if succeeds {
    Desk.publish returned _ or any changed(start, _) returned made {
      made.ledger() == start.ledger()
        and any Desk.is_published(_, text) returned true { text == render(made) }
    }
  } except [apply]

  // Callers take Unpublished to mean that their change can't be lost.
  claim if fails Unpublished { .. } { Desk.save_ledger returned _ } except [apply]

  claim never uses files except [
    files.read,
    io.make_folders,
    io.lock,
    Desk.save_ledger,
    Desk.publish,
  ]

  io.make_folders(@state_folder())
  lock = io.lock(@state_folder(), lock_wait)
  loaded = @load()
  before = loaded.ledger()
  count = changed(loaded, apply)

  text = render(count)
  if count.ledger() == before and @is_published(text) { return }

  // Even an unchanged ledger is saved, since a run that failed may have left it unsynced.
  @save_ledger(count, lock)
  @publish(text, lock) catch cause { fail Unpublished { cause } }
}

// A claim can name this call, as it can't a call of `apply`.
fn changed<E>(take count: Tally, apply: fn(edit Tally) fails E) -> Tally {
  apply(edit count)
  count
}

fn render(count: Tally) -> Text {
  claim result.ends_with("\n") and json.spells(result.bytes[..result.size - 1], results.of(count))

  json.encode(results.of(count)) + "\n"
}

fn Desk.is_published(self, text: Str) -> Bool {
  claim if succeeds and result {
    any read_regular(path) returned found { path == @results_file() and found == text.bytes }
  }

  // Results that can't be read are written again, which mends them or says what's wrong.
  (read_regular(@results_file()) catch _ { return false }) == text.bytes
}

// This and `publish` borrow the lock, so that it can't have been released before they write.
fn Desk.save_ledger(self, count: Tally, _lock: io.Lock) {
  claim if succeeds { io.save(durable: true) returned _ }
  claim before io.save(path, saved, _) {
    path == @ledger_file() and json.decode_saved<Ledger>(saved) == count.ledger()
  }

  io.save(@ledger_file(), json.encode(count.ledger()))
}

fn Desk.publish(self, text: Str, _lock: io.Lock) {
  claim if succeeds { io.save(durable: true) returned _ }
  claim before io.save(path, saved, _) { path == @results_file() and saved == text.bytes }
  claim before io.remove(removed, _) { is_pipe(removed) returned true }

  io.make_folders("{@top}/public")
  if is_pipe(@results_file()) { io.remove(@results_file()) }  // A save refuses to replace one.
  io.save(@results_file(), text)
}
