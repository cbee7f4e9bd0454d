// The loop that runs all night. It reads each file as soon as the kernel reports it, since the next
// version may replace it at any moment, and it publishes what it has read in batches.
//
// The order of its steps keeps a version from being skipped, as the top of inbox.stet explains.
import file_watch { TreeWatch }
import io
import system
import tasks
import ./desk { Desk }
import ./inbox { Inbox }

// The rest between two batches, which is also an editor's chance to take the lock.
const batch_gap = 250ms
const retry_delay = 1s
const open_file_delay = 20ms

// The watcher takes turns between revisiting old files and waiting for events.
const revisit_slice = 100ms
const min_wait = 10ms  // long enough to get those that have already come

type Watcher {
  desk: Desk,
  files: Inbox,
  rescan_interval: Duration,
  events: TreeWatch? = none,
  watched: io.Stat? = none,     // the folder that the inbox was when the watch began
  still_open: List<Text> = [],  // reported as finished, but then found open for writing
  next_scan: MonotonicTime,
  is_revisiting: Bool = false,
  earliest_delivery: MonotonicTime,
  is_delivery_due: Bool = false,
  reading: Health = Health { job: "watch the inbox" },
  publishing: Health = Health { job: "publish" },
}

// Runs until the task is canceled. It fails only if the folder is unusable at the start. Later
// trouble is logged and tried again, while the last results stay up.
pub fn run(desk: Desk, rescan_interval: Duration) {
  _ = desk.load()
  now = Clock.monotonic()
  var watcher = Watcher {
    desk,
    files: Inbox.new(desk),
    rescan_interval,
    next_scan: now,
    earliest_delivery: now,
  }

  while not tasks.is_canceled() { watcher.take_turn() }

  // A file that has been read may no longer be there for the next run, and the stop may have come
  // between saving a batch and publishing it.
  if watcher.files.has_unsaved() or watcher.is_delivery_due { as_cleanup(() => watcher.deliver()) }
}

fn Watcher.take_turn(edit self) {
  // A revisit may find a version whose forerunner's event is waiting, so events come in between.
  claim before Watcher.deliver(_) {
    after Watcher.revisit(_) returned _ { Watcher.await_changes called }
  }

  if Clock.monotonic() >= @next_scan { @scan() }
  if @is_revisiting { @revisit() }

  wake = if @is_delivery_due { min(@next_scan, @earliest_delivery) } else { @next_scan }
  rest = if @is_revisiting { min_wait } else { max(wake - Clock.monotonic(), min_wait) }
  @await_changes(rest) catch e { @lose_watch("{e}") }
  if @is_delivery_due and Clock.monotonic() >= @earliest_delivery { @deliver() }
}

// Events miss some changes, such as a write over NFS, a new hard link or a link that now leads to
// another inbox. So every file is read again from time to time.
fn Watcher.scan(edit self) {
  // The watch begins first, so that no file can arrive unseen between the two.
  claim before Inbox.begin_scan(_) { Watcher.watch called }

  // Even if the inbox can't be read, this brings the results file up to date.
  @is_delivery_due = true

  var trouble: LogLine? = none
  was_watching = @watch() catch e {
    trouble = "{e}"
    false
  }

  @add_new_files(was_watching) catch e { trouble = "{e}" }
  @files.queue_retries(@desk.load()) catch _ {}  // The delivery will say what's wrong.
  @is_revisiting = true

  if trouble is some(reason) { return @lose_watch(reason) }
  @reading.succeed()

  // If events were lost meanwhile, another scan is due at once.
  if @events is not none { @next_scan = Clock.monotonic() + @rescan_interval }
}

fn Watcher.add_new_files(edit self, was_watching: Bool) {
  // The events of a new watch could overtake the files that were there before it.
  claim before Watcher.await_changes(_, _) { was_watching }

  names = @files.begin_scan()

  // Events bring files in order, which spares a second listing.
  if was_watching { @await_changes(min_wait) }
  @files.finish_scan(names)
}

// A watch is kept while the inbox is the same folder, since its unread events would go with it.
// Returns true if it was kept.
fn Watcher.watch(edit self) -> Bool {
  found = io.stat(@desk.inbox())
  is_same = found is some(now) and @watched is some(was) and now.is_same_file(was)
  if is_same and @events is not none { return true }
  @events = file_watch.watch_tree(@desk.inbox(), [])
  @watched = found
  false
}

fn Watcher.revisit(edit self) {
  @is_revisiting = @files.revisit(revisit_slice) catch e {
    @lose_watch("{e}")
    false
  }

  if @files.has_unsaved() { @is_delivery_due = true }
}

// Until there's a watch again, the inbox is polled.
fn Watcher.lose_watch(edit self, reason: LogLine) {
  @reading.fail_with(reason)
  @events = none
  @next_scan = Clock.monotonic() + retry_delay
}

fn Watcher.await_changes(edit self, time: Duration) {
  edit events = @events else {
    _ = tasks.sleep(time)
    return
  }

  limit = if @still_open.is_empty() { time } else { min(time, open_file_delay) }
  changes = tasks.limit_waits(limit, () => events.next()) else []

  if changes.any(change => change.kind is :events_lost | :watch_ended) {
    @events = none
    @next_scan = Clock.monotonic()
    return
  }

  finished = changes.filter(change => change.kind is :closed_after_write | :moved_here)
  names = @still_open + finished.map(change => system.decode_file_name(change.name))
  if names.is_empty() { return }
  @still_open = @files.add_from_events(names)
  if @files.has_unsaved() { @is_delivery_due = true }
}

fn Watcher.deliver(edit self) {
  @files.deliver() catch e {
    @publishing.fail_with("{e}")
    @earliest_delivery = Clock.monotonic() + retry_delay
    return
  }

  @publishing.succeed()
  @is_delivery_due = false
  @earliest_delivery = Clock.monotonic() + batch_gap
}

// Logs when a job starts to fail and when it recovers, and not at every try.
type Health { job: LogLine, trouble: LogLine? = none }

fn Health.fail_with(edit self, reason: LogLine) {
  if tasks.is_canceled() { return }  // Stopping makes file calls fail, which is no trouble.
  if @trouble != reason { Log.line("can't {@job}: {reason}") }
  @trouble = reason
}

fn Health.succeed(edit self) {
  if @trouble.take() is not none { Log.line("can {@job} again") }
}
