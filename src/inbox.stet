// Reads the feed's files, keeps their reports until they've been saved, and logs what became of
// them.
import io
import ./batch { Newest, Verdict }
import ./desk { Desk, Unpublished }
import ./district_file { Arrival, Reading }
import ./file_log { FileLog }
import ./seen { Seen }
import ./tally { Tally }

pub type Inbox {
  desk: Desk,
  seen: Seen = Seen.new(),
  // A file can be replaced several times between two saves.
  unsaved: List<Arrival> = [],
  log: FileLog = FileLog.new(),
}

pub fn Inbox.new(desk: Desk) -> Inbox { Inbox { desk } }

pub fn Inbox.has_unsaved(self) -> Bool { not @unsaved.is_empty() }

pub fn Inbox.has_refused(self) -> Bool { @log.has_refused }

// Reads the files that are new. Those that have been seen are left to `recheck`.
pub fn Inbox.scan(edit self) { @read_new(@survey()) }

// The first half of a scan. Returns the names that are new.
pub fn Inbox.survey(edit self) -> List<Text> {
  names = Set.of(district_file.list_names(io.Folder.open_to_read(@desk.inbox())))
  @log.keep_only(names)
  @seen.note_listing(names)
}

// The second half. A listing can miss a file that arrives meanwhile, and still have the next
// version. The next listing has both, so this goes back for the versions that come before those it
// has found. It leaves any others to their events or the next scan, or it might never finish.
pub fn Inbox.read_new(edit self, take names: List<Text>) {
  // Names say nothing of order, so part of a scan could have a version and not the one before it.
  claim if fails { @unsaved == old @unsaved }

  folder = io.Folder.open_to_read(@desk.inbox())
  var tried = Set<Text>(), found = List<Arrival>()
  var latest = @read_untried(folder, names, edit tried)
  while not latest.is_empty() {
    var newest = Newest.new()
    for arrival in latest { newest.add(arrival) }
    found.append(latest)
    latest = @read_untried(folder, district_file.list_names(folder), edit tried)
    latest.retain(arrival => newest.comes_after(arrival.district, arrival.sequence))
  }

  for arrival in take found { @keep(arrival) }
}

fn Inbox.read_untried(
  edit self,
  folder: io.Folder,
  take names: List<Text>,
  edit tried: Set<Text>,
) -> List<Arrival> {
  var arrivals = List<Arrival>()
  for name in take names {
    if @seen.has(name) or tried.has(name) { continue }
    reading = district_file.read(folder, name)
    if @admit(name, reading) is some(arrival) { arrivals.push(arrival) }
    tried.add(name)
  }

  arrivals
}

pub fn Inbox.reconsider(edit self, saved: Tally) { @seen.queue_retries(saved) }

// Spends about this long on the files that have been left to it. Returns true if there are more.
pub fn Inbox.recheck(edit self, time: Duration) -> Bool {
  folder = io.Folder.open_to_read(@desk.inbox())
  deadline = Clock.monotonic() + time
  while @seen.has_queued() {
    if Clock.monotonic() >= deadline { return true }
    if @seen.next_to_retry() is some(name) { @read_again(folder, name) }
    if @seen.next_to_compare() is some((name, digest)) {
      if not district_file.is_unchanged(folder, name, digest) { @read_again(folder, name) }
    }
  }

  false
}

fn Inbox.read_again(edit self, folder: io.Folder, name: Str) {
  if @admit(name, district_file.read(folder, name)) is some(arrival) { @keep(arrival) }
}

// Reads files that their writers have just finished. Returns those that have to wait, since they're
// open again, or still are: Linux reports a close a moment before it's complete.
pub fn Inbox.read_named(edit self, names: [Text]) -> List<Text> {
  folder = io.Folder.open_to_read(@desk.inbox())
  var still_open = List<Text>()
  for name in names.filter(name => district_file.is_final_name(name)) {
    reading = district_file.read(folder, name)
    if reading is :unfinished {
      _ = still_open.push_unique(name)
    } else if @admit(name, reading) is some(arrival) {
      @keep(arrival)
    }
  }

  still_open
}

// Returns the file's report, or else logs why it has none.
fn Inbox.admit(edit self, name: Str, take reading: Reading) -> Arrival? {
  match take reading {
    :arrived(arrival) => return arrival
    :unfinished => @log.complain(name, "not read yet: it's still open for writing")
    :gone => {}
    :unreadable(reason) => @log.refuse(name, reason)
    :malformed(reason) => {
      @seen.forget(name)
      @log.refuse(name, reason)
    }
  }

  none
}

// Puts a report in the next batch, unless it's there already.
fn Inbox.keep(edit self, take arrival: Arrival) {
  if @seen.note_unsaved(arrival) { @unsaved.push(arrival) }
}

// Adds the files that the batch could overtake. They've been judged before, but the election may
// have been mended since, or the ledger restored, and `reconsider` only runs at a scan.
fn Inbox.read_earlier(edit self, count: Tally) {
  names = @seen.overtaken_by(@unsaved, count)
  if names.is_empty() { return }
  folder = io.Folder.open_to_read(@desk.inbox()) catch io.Error { reason: :missing, .. } { return }
  for name in names { @read_again(folder, name) }
}

// Counts and publishes the reports that have been read. If they may not have been saved, they're
// kept for another try.
pub fn Inbox.deliver(edit self) {
  var verdicts = List<Verdict>(), unpublished: Unpublished? = none
  desk = copy @desk
  desk.change((edit count) => {
    // This has to go by the very election that judges the batch, since a mend can come at any time.
    @read_earlier(count)
    verdicts = batch.judge(edit count, edit @unsaved)
  }) catch Unpublished(e) {
    unpublished = e
  }

  // Once they're saved, another try couldn't tell what had become of them.
  for at, arrival in replace(edit @unsaved, []) {
    was_accepted = @seen.note_saved(arrival, is_accepted: verdicts[at] is :taken(:accepted))
    @log.record(arrival, verdicts[at], was_accepted)
  }

  if unpublished is some(e) { fail e }
}
