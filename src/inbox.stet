// Reads the feed's files, keeps their reports until they've been saved, and logs what became of
// them.
import io
import ./batch { Newest, Verdict }
import ./desk { Desk, Unpublished }
import ./district_file { Arrival, Digest, Reading }
import ./file_log { FileLog }
import ./tally { Tally }

// What a file held when it was last read.
type Seen {
  digest: Digest,
  district: Text,
  sequence: Int,
  was_accepted: Bool = false,
  is_unsaved: Bool = false,
  is_queued: Bool = false,  // in `to_recheck`
}

pub type Inbox {
  desk: Desk,
  seen: Map<Text, Seen> = Map(),      // by file name
  to_recheck: Deque<Text> = Deque(),  // files to compare with their digests
  to_rejudge: List<Text> = [],        // files to read even if they're unchanged, last one first
  // A file can be replaced several times between two saves.
  unsaved: List<Arrival> = [],
  log: FileLog = FileLog.new(),
}

pub fn Inbox.new(desk: Desk) -> Inbox { Inbox { desk } }

pub fn Inbox.has_unsaved(self) -> Bool { not @unsaved.is_empty() }

pub fn Inbox.has_refused(self) -> Bool { @log.has_refused }

// Reads the files that are new. Those that have been seen are left to `recheck`.
pub fn Inbox.scan(edit self) { @read_new(@survey()) }

// The first half of a scan. Returns the names that are new.
pub fn Inbox.survey(edit self) -> List<Text> {
  names = Set.of(district_file.list_names(io.Folder.open_to_read(@desk.inbox())))
  @seen.retain((name, _) => names.has(name))
  @log.keep_only(names)
  var unseen = List<Text>()
  for name in names {
    if edit @seen.get(name) is some(seen) {
      if not seen.is_queued { @to_recheck.push_back(name) }
      seen.is_queued = true
    } else {
      unseen.push(name)
    }
  }

  unseen
}

// The second half. A listing can miss a file that arrives meanwhile, and still have the next
// version. The next listing has both, so this goes back for the versions that come before those it
// has found. It leaves any others to their events or the next scan, or it might never finish.
pub fn Inbox.read_new(edit self, take names: List<Text>) {
  // Names say nothing of order, so part of a scan could have a version and not the one before it.
  claim if fails { @unsaved == old @unsaved }

  folder = io.Folder.open_to_read(@desk.inbox())
  var tried = Set<Text>(), found = List<Arrival>()
  var latest = @read_untried(folder, names, edit tried)
  while not latest.is_empty() {
    var newest = Newest.new()
    for arrival in latest { newest.add(arrival) }
    found.append(latest)
    latest = @read_untried(folder, district_file.list_names(folder), edit tried)
    latest.retain(arrival => newest.comes_after(arrival.district, arrival.sequence))
  }

  for arrival in take found { @keep(arrival) }
}

fn Inbox.read_untried(
  edit self,
  folder: io.Folder,
  take names: List<Text>,
  edit tried: Set<Text>,
) -> List<Arrival> {
  var arrivals = List<Arrival>()
  for name in take names {
    if @seen.has(name) or tried.has(name) { continue }
    reading = district_file.read(folder, name)
    if @admit(name, reading) is some(arrival) { arrivals.push(arrival) }
    tried.add(name)
  }

  arrivals
}

// An unchanged file can come to count if the election is mended or the ledger restored, but only if
// it's newer than its district's accepted version. This leaves each such file to `recheck`.
pub fn Inbox.reconsider(edit self, saved: Tally) {
  if not @to_rejudge.is_empty() { return }  // Starting again could mean never finishing.
  newer = @seen.filter_map((name, seen) => {
    is_newer = seen.sequence > saved.accepted_sequence(seen.district)
    if is_newer and not seen.is_unsaved { (seen.district, seen.sequence, name) } else { none }
  })

  // They may take several batches. In order, none has to be read again for a later one's sake.
  @to_rejudge = newer.sorted().map(((_, _, name)) => name)
  @to_rejudge.reverse()
}

// Spends about this long on the files that have been left to it. Returns true if there are more.
pub fn Inbox.recheck(edit self, time: Duration) -> Bool {
  folder = io.Folder.open_to_read(@desk.inbox())
  deadline = Clock.monotonic() + time
  while not (@to_rejudge.is_empty() and @to_recheck.is_empty()) {
    if Clock.monotonic() >= deadline { return true }
    if @to_rejudge.pop() is some(name) { @read_again(folder, name) }
    if @to_recheck.pop_front() is some(name) { @read_if_changed(folder, name) }
  }

  false
}

fn Inbox.read_if_changed(edit self, folder: io.Folder, name: Str) {
  edit seen = @seen.get(name) else return
  seen.is_queued = false
  if not district_file.is_unchanged(folder, name, seen.digest) { @read_again(folder, name) }
}

fn Inbox.read_again(edit self, folder: io.Folder, name: Str) {
  if @admit(name, district_file.read(folder, name)) is some(arrival) { @keep(arrival) }
}

// Reads files that their writers have just finished. Returns those that have to wait, since they're
// open again, or still are: Linux reports a close a moment before it's complete.
pub fn Inbox.read_named(edit self, names: [Text]) -> List<Text> {
  folder = io.Folder.open_to_read(@desk.inbox())
  var still_open = List<Text>()
  for name in names.filter(name => district_file.is_final_name(name)) {
    reading = district_file.read(folder, name)
    if reading is :unfinished {
      _ = still_open.push_unique(name)
    } else if @admit(name, reading) is some(arrival) {
      @keep(arrival)
    }
  }

  still_open
}

// Returns the file's report, or else logs why it has none.
fn Inbox.admit(edit self, name: Str, take reading: Reading) -> Arrival? {
  match take reading {
    :arrived(arrival) => return arrival
    :unfinished => @log.complain(name, "not read yet: it's still open for writing")
    :gone => {}
    :unreadable(reason) => @log.refuse(name, reason)
    :malformed(reason) => {
      _ = @seen.swap_remove(name)
      @log.refuse(name, reason)
    }
  }

  none
}

// Puts a report in the next batch, unless it's there already.
fn Inbox.keep(edit self, take arrival: Arrival) {
  Arrival { name, digest, district, sequence, .. } = arrival
  if @seen.get(name)?.digest != digest {
    is_queued = @seen.get(name)?.is_queued == true
    @seen[name] = Seen { digest, district, sequence, is_queued }
  }

  if not replace(edit @seen[name].is_unsaved, true) { @unsaved.push(arrival) }
}

// Adds the files that the batch could overtake. They've been judged before, but the election may
// have been mended since, or the ledger restored, and `reconsider` only runs at a scan.
fn Inbox.read_earlier(edit self, count: Tally) {
  var newest = Newest.new()
  for arrival in @unsaved {
    if arrival.registered == count.registered(arrival.district) { newest.add(arrival) }
  }

  names = @seen.filter_map((name, seen) => {
    is_earlier = not seen.is_unsaved and newest.comes_after(seen.district, seen.sequence)
    if is_earlier and count.awaits(seen.district, seen.sequence) { Text(name) } else { none }
  })

  if names.is_empty() { return }
  folder = io.Folder.open_to_read(@desk.inbox()) catch io.Error { reason: :missing, .. } { return }
  for name in names { @read_again(folder, name) }
}

// Counts and publishes the reports that have been read. If they may not have been saved, they're
// kept for another try.
pub fn Inbox.deliver(edit self) {
  var verdicts = List<Verdict>(), unpublished: Unpublished? = none
  desk = copy @desk
  desk.change((edit count) => {
    // This has to go by the very election that judges the batch, since a mend can come at any time.
    @read_earlier(count)
    verdicts = batch.judge(edit count, edit @unsaved)
  }) catch Unpublished(e) {
    unpublished = e
  }

  // Once they're saved, another try couldn't tell what had become of them.
  for at, arrival in replace(edit @unsaved, []) { @conclude(arrival, verdicts[at]) }
  if unpublished is some(e) { fail e }
}

fn Inbox.conclude(edit self, arrival: Arrival, verdict: Verdict) {
  var was_accepted = false
  if edit @seen.get(arrival.name) is some(seen) and seen.digest == arrival.digest {
    seen.is_unsaved = false
    if verdict is :taken(:accepted) { seen.was_accepted = true }
    was_accepted = seen.was_accepted
  }

  @log.record(arrival, verdict, was_accepted)
}
