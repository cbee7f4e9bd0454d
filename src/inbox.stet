// Gathers the feed's files into a batch, and delivers it to the tally.
//
// No version may be skipped for a later one, or a count that goes down from it would never be held.
// `batch.judge` takes a batch in order of number. So it's enough that a version is only delivered
// when each earlier one that could count is in its batch too. An earlier one could be left out in
// these ways, each of which order.tests tries:
//
// 1. A scan is stopped before it gets to it. So `finish_scan` adds all that it found, or nothing.
// 2. A listing misses it. So `finish_scan` lists the inbox again.
// 3. It has been judged already, but a mend or a restored ledger has since made room for it. So
//    `deliver` begins with `add_overtaken`. If no later version comes, `queue_retries` finds it.
// 4. It was there before a watch began, and the later one has an event. So `Watcher.add_new_files`
//    takes no events from a new watch until its scan is finished.
// 5. Its event is waiting, and `revisit` has found the later one under an old name. So
//    `Watcher.take_turn` takes events between the two steps of revisiting and delivering.
import io
import ./batch { Newest, Verdict }
import ./desk { Desk, Unpublished }
import ./district_file { Arrival, Reading }
import ./file_log { FileLog }
import ./seen { Seen }
import ./tally { Tally }

pub type Inbox {
  desk: Desk,
  // The next batch. A file can be in it several times, if it was replaced between two saves.
  unsaved: List<Arrival> = [],
  seen: Seen = Seen.new(),
  log: FileLog = FileLog.new(),
}

pub fn Inbox.new(desk: Desk) -> Inbox { Inbox { desk } }

pub fn Inbox.has_unsaved(self) -> Bool { not @unsaved.is_empty() }

pub fn Inbox.has_refused(self) -> Bool { @log.has_refused }

// Adds the files that are new to the batch, and queues the others for `revisit`.
pub fn Inbox.scan(edit self) { @finish_scan(@begin_scan()) }

// Lists the inbox, and returns the names that are new.
pub fn Inbox.begin_scan(edit self) -> List<Text> {
  names = Set.of(district_file.list_names(io.Folder.open_to_read(@desk.inbox())))
  @log.keep_only(names)
  @seen.note_listing(names)
}

// Adds these files. A listing can miss one that arrives meanwhile, and still have the next version.
// The next listing has both, so this goes back for the versions that come before those it has
// found. It leaves any others to their events or the next scan, or it might never finish.
pub fn Inbox.finish_scan(edit self, take names: List<Text>) {
  // Names say nothing of order, so part of a scan could have a version and not the one before it.
  claim if fails { @unsaved == old @unsaved }

  folder = io.Folder.open_to_read(@desk.inbox())
  var tried = Set<Text>(), found = List<Arrival>()
  var latest = @new_arrivals(folder, names, edit tried)
  while not latest.is_empty() {
    var newest = Newest.new()
    for arrival in latest { newest.add(arrival) }
    found.append(latest)
    latest = @new_arrivals(folder, district_file.list_names(folder), edit tried)
    latest.retain(arrival => newest.comes_after(arrival.district, arrival.sequence))
  }

  for arrival in take found { @add(arrival) }
}

// Reads those of the files that haven't been seen or tried, and leaves the batch alone.
fn Inbox.new_arrivals(
  edit self,
  folder: io.Folder,
  take names: List<Text>,
  edit tried: Set<Text>,
) -> List<Arrival> {
  var arrivals = List<Arrival>()
  for name in take names {
    if @seen.has(name) or tried.has(name) { continue }
    reading = district_file.read(folder, name)
    if @arrival_or_log(name, reading) is some(arrival) { arrivals.push(arrival) }
    tried.add(name)
  }

  arrivals
}

// Adds the files that events say are finished. Returns those that have to wait, since they're open
// again, or still are: Linux reports a close a moment before it's complete.
pub fn Inbox.add_from_events(edit self, names: [Text]) -> List<Text> {
  folder = io.Folder.open_to_read(@desk.inbox())
  var still_open = List<Text>()
  for name in names.filter(name => district_file.is_final_name(name)) {
    reading = district_file.read(folder, name)
    if reading is :unfinished {
      _ = still_open.push_unique(name)
    } else if @arrival_or_log(name, reading) is some(arrival) {
      @add(arrival)
    }
  }

  still_open
}

// Queues for `revisit` the files that could come to count, even though they haven't changed.
pub fn Inbox.queue_retries(edit self, saved: Tally) { @seen.queue_retries(saved) }

// Spends about this long on the queued files, and adds those that are to be retried or have
// changed. Returns true if there are more.
pub fn Inbox.revisit(edit self, time: Duration) -> Bool {
  folder = io.Folder.open_to_read(@desk.inbox())
  deadline = Clock.monotonic() + time
  while @seen.has_queued() {
    if Clock.monotonic() >= deadline { return true }
    if @seen.next_to_retry() is some(name) { @add_file(folder, name) }
    if @seen.next_to_compare() is some((name, digest)) {
      if not district_file.is_unchanged(folder, name, digest) { @add_file(folder, name) }
    }
  }

  false
}

// Counts and publishes the batch. If it may not have been saved, it's kept for another try.
pub fn Inbox.deliver(edit self) {
  claim before batch.judge(_, _) { Inbox.add_overtaken returned _ }

  var verdicts = List<Verdict>(), unpublished: Unpublished? = none
  desk = copy @desk
  desk.change((edit count) => {
    // This has to go by the very election that judges the batch, since a mend can come at any time.
    @add_overtaken(count)
    verdicts = batch.judge(edit count, edit @unsaved)
  }) catch Unpublished(e) {
    unpublished = e
  }

  // Once they're saved, another try couldn't tell what had become of them.
  for at, arrival in replace(edit @unsaved, []) {
    was_accepted = @seen.note_saved(arrival, is_accepted: verdicts[at] is :taken(:accepted))
    @log.record(arrival, verdicts[at], was_accepted)
  }

  if unpublished is some(e) { fail e }
}

// Adds the files that the batch could overtake. They can't wait for the next scan's retries.
fn Inbox.add_overtaken(edit self, count: Tally) {
  names = @seen.overtaken_by(@unsaved, count)
  if names.is_empty() { return }
  folder = io.Folder.open_to_read(@desk.inbox()) catch io.Error { reason: :missing, .. } { return }
  for name in names { @add_file(folder, name) }
}

fn Inbox.add_file(edit self, folder: io.Folder, name: Str) {
  if @arrival_or_log(name, district_file.read(folder, name)) is some(arrival) { @add(arrival) }
}

// Puts a report in the batch, unless it's there already.
fn Inbox.add(edit self, take arrival: Arrival) {
  if @seen.note_unsaved(arrival) { @unsaved.push(arrival) }
}

// Returns the file's report, or else logs why it has none.
fn Inbox.arrival_or_log(edit self, name: Str, take reading: Reading) -> Arrival? {
  match take reading {
    :arrived(arrival) => return arrival
    :unfinished => @log.complain(name, "not read yet: it's still open for writing")
    :gone => {}
    :unreadable(reason) => @log.refuse(name, reason)
    :malformed(reason) => {
      @seen.forget(name)
      @log.refuse(name, reason)
    }
  }

  none
}
