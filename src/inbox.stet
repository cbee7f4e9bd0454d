// Reads the feed's files, keeps their reports until they've been saved, and logs what became of
// them.
import bytes
import io
import sha256 { sha256 }
import ./desk { Desk, Unpublished }
import ./district { Outcome }
import ./tally { Tally, lowers_nothing, moves_on }
import ./version { Report, parse_report }

// A real district file has a few hundred bytes. This keeps a stray one from filling the memory.
const max_file_bytes = 1 << 20

// A file that never stops changing mustn't hold up the others.
const max_rereads = 3

// Tells whether a file has changed, as its size and times can't always.
type Digest = [u8; 32]

// What a file held when it was last read.
type Seen {
  digest: Digest,
  district: Text,
  sequence: Int,
  was_accepted: Bool = false,
  is_unsaved: Bool = false,
  is_queued: Bool = false,  // in `to_recheck`
}

// A report that has been read, and isn't saved yet. A whole night's can be waiting at once, so it's
// kept as bytes, which take a tenth of the room.
type Arrival {
  name: Text,
  digest: Digest,
  district: Text,
  sequence: Int,
  registered: Int,
  packed: List<u8>,
}

fn Arrival.report(self) -> Report {
  bytes.try_decode<Report>(@packed) else panic("it was packed from a report")
}

// The highest number of each district, among some reports.
type Newest { numbers: Map<Text, Int> = Map() }

fn Newest.add(edit self, arrival: Arrival) {
  edit highest = @numbers.get_or_insert(arrival.district, arrival.sequence)
  highest = max(highest, arrival.sequence)
}

fn Newest.comes_after(self, district: Str, sequence: Int) -> Bool {
  @numbers.get(district) is some(highest) and highest > sequence
}

pub type Inbox {
  desk: Desk,
  seen: Map<Text, Seen> = Map(),      // by file name
  to_recheck: Deque<Text> = Deque(),  // files to compare with their digests
  to_rejudge: List<Text> = [],        // files to read even if they're unchanged, last one first
  // A file can be replaced several times between two saves.
  unsaved: List<Arrival> = [],
  // What was last wrong with each file, so that reading it again doesn't repeat that in the log.
  complaints: Map<Text, LogLine> = Map(),
  pub readonly has_refused: Bool = false,
}

pub fn Inbox.new(desk: Desk) -> Inbox { Inbox { desk } }

pub fn Inbox.has_unsaved(self) -> Bool { not @unsaved.is_empty() }

// A feed gives a file some other name, or keeps it in a subfolder, until it's complete.
fn is_district_file(name: Str) -> Bool {
  name.ends_with(".json") and not name.starts_with(".") and not name.contains("/")
}

// A file that's being rewritten in place could have a new sequence number and the old counts, and
// its writer can come or go between any two calls. So its bytes only count if they're the same
// before and after a moment when it had no writer. Returns none if the file has to wait.
fn read_finished(folder: io.Folder, name: Str) -> List<u8>? {
  var before = folder.read(name, max_file_bytes)
  for _ in 0..max_rereads {
    if folder.is_open_for_writing(name) == true { return none }
    after = folder.read(name, max_file_bytes)
    if after == before { return after }
    before = after
  }

  none
}

fn list_district_files(folder: io.Folder) -> List<Text> {
  var names = folder.list_names()
  names.retain(name => is_district_file(name))
  names
}

// Reads the files that are new. Those that have been seen are left to `recheck`.
pub fn Inbox.scan(edit self) { @read_new(@survey()) }

// The first half of a scan. Returns the names that are new.
pub fn Inbox.survey(edit self) -> List<Text> {
  names = Set.of(list_district_files(io.Folder.open_to_read(@desk.inbox())))
  @seen.retain((name, _) => names.has(name))
  @complaints.retain((name, _) => names.has(name))
  var unseen = List<Text>()
  for name in names {
    if edit @seen.get(name) is some(seen) {
      if not seen.is_queued { @to_recheck.push_back(name) }
      seen.is_queued = true
    } else {
      unseen.push(name)
    }
  }

  unseen
}

// The second half. A listing can miss a file that arrives meanwhile, and still have the next
// version. The next listing has both, so this goes back for the versions that come before those it
// has found. It leaves any others to their events or the next scan, or it might never finish.
pub fn Inbox.read_new(edit self, take names: List<Text>) {
  // Names say nothing of order, so part of a scan could have a version and not the one before it.
  claim if fails { @unsaved == old @unsaved }

  folder = io.Folder.open_to_read(@desk.inbox())
  var tried = Set<Text>(), found = List<Arrival>()
  var latest = @read_untried(folder, names, edit tried)
  while not latest.is_empty() {
    var newest = Newest {}
    for arrival in latest { newest.add(arrival) }
    found.append(latest)
    latest = @read_untried(folder, list_district_files(folder), edit tried)
    latest.retain(arrival => newest.comes_after(arrival.district, arrival.sequence))
  }

  for arrival in take found { @keep(arrival) }
}

fn Inbox.read_untried(
  edit self,
  folder: io.Folder,
  take names: List<Text>,
  edit tried: Set<Text>,
) -> List<Arrival> {
  var arrivals = List<Arrival>()
  for name in take names {
    if @seen.has(name) or tried.has(name) { continue }
    if @read_listed(folder, name) is some(arrival) { arrivals.push(arrival) }
    tried.add(name)
  }

  arrivals
}

// An unchanged file can come to count if the election is mended or the ledger restored, but only if
// it's newer than its district's accepted version. This leaves each such file to `recheck`.
pub fn Inbox.reconsider(edit self, saved: Tally) {
  if not @to_rejudge.is_empty() { return }  // Starting again could mean never finishing.
  newer = @seen.filter_map((name, seen) => {
    is_newer = seen.sequence > saved.accepted_sequence(seen.district)
    if is_newer and not seen.is_unsaved { (seen.district, seen.sequence, name) } else { none }
  })

  // They may take several batches. In order, none has to be read again for a later one's sake.
  @to_rejudge = newer.sorted().map(((_, _, name)) => name)
  @to_rejudge.reverse()
}

// Spends about this long on the files that have been left to it. Returns true if there are more.
pub fn Inbox.recheck(edit self, time: Duration) -> Bool {
  folder = io.Folder.open_to_read(@desk.inbox())
  deadline = Clock.monotonic() + time
  while not (@to_rejudge.is_empty() and @to_recheck.is_empty()) {
    if Clock.monotonic() >= deadline { return true }
    if @to_rejudge.pop() is some(name) { @read_again(folder, name) }
    if @to_recheck.pop_front() is some(name) { @read_if_changed(folder, name) }
  }

  false
}

fn Inbox.read_if_changed(edit self, folder: io.Folder, name: Str) {
  edit seen = @seen.get(name) else return
  seen.is_queued = false

  // If it can't be read, the second try says why.
  is_same = (sha256(folder.read(name, max_file_bytes)) == seen.digest) catch _ { false }
  if not is_same { @read_again(folder, name) }
}

fn Inbox.read_again(edit self, folder: io.Folder, name: Str) {
  if @read_listed(folder, name) is some(arrival) { @keep(arrival) }
}

fn Inbox.read_listed(edit self, folder: io.Folder, name: Str) -> Arrival? {
  match @read(folder, name) {
    :report(arrival) => return arrival
    :unfinished => @complain(name, "not read yet: it's still open for writing")
    :nothing => {}
  }

  none
}

// Reads files that their writers have just finished. Returns those that have to wait, since they're
// open again, or still are: Linux reports a close a moment before it's complete.
pub fn Inbox.read_named(edit self, names: [Text]) -> List<Text> {
  folder = io.Folder.open_to_read(@desk.inbox())
  var still_open = List<Text>()
  for name in names.filter(name => is_district_file(name)) {
    match @read(folder, name) {
      :report(arrival) => @keep(arrival)
      :unfinished => _ = still_open.push_unique(name)
      :nothing => {}
    }
  }

  still_open
}

type Reading = report(Arrival) | unfinished | nothing

fn Inbox.read(edit self, folder: io.Folder, name: Str) -> Reading {
  finished = read_finished(folder, name) catch e {
    if e.reason is :canceled { fail e }
    if e.reason is :changed { return :unfinished }
    if e.reason is not :missing { @refuse(name, "{e.reason}") }
    return :nothing
  }

  source = finished else return :unfinished
  report = parse_report(source) catch e {
    _ = @seen.swap_remove(name)
    @refuse(name, "{e}")
    return :nothing
  }

  Report { district, sequence, registered, .. } = report
  packed = bytes.encode(report)
  :report(Arrival { name, digest: sha256(source), district, sequence, registered, packed })
}

// Puts a report in the next batch, unless it's there already.
fn Inbox.keep(edit self, take arrival: Arrival) {
  Arrival { name, digest, district, sequence, .. } = arrival
  if @seen.get(name)?.digest != digest {
    is_queued = @seen.get(name)?.is_queued == true
    @seen[name] = Seen { digest, district, sequence, is_queued }
  }

  if not replace(edit @seen[name].is_unsaved, true) { @unsaved.push(arrival) }
}

type Verdict = taken(Outcome) | refused(LogLine)

fn judge(edit count: Tally, report: Report) -> Verdict {
  :taken(count.receive(report) catch e { return :refused("{e}") })
}

fn judge_all(edit count: Tally, arrivals: [Arrival]) -> List<Verdict> {
  claim count.candidates == (old count).candidates
  claim moves_on((old count).districts, count.districts)

  // No approval is made here, so the feed has to lower nothing over the whole batch.
  claim lowers_nothing((old count).districts, count.districts)

  var verdicts = List<Verdict>()
  for arrival in arrivals { verdicts.push(judge(edit count, arrival.report())) }

  verdicts
}

// Adds the files that the batch could overtake. They've been judged before, but the election may
// have been mended since, or the ledger restored, and `reconsider` only runs at a scan.
fn Inbox.read_earlier(edit self, count: Tally) {
  var newest = Newest {}
  for arrival in @unsaved {
    if arrival.registered == count.registered(arrival.district) { newest.add(arrival) }
  }

  names = @seen.filter_map((name, seen) => {
    is_earlier = not seen.is_unsaved and newest.comes_after(seen.district, seen.sequence)
    if is_earlier and count.awaits(seen.district, seen.sequence) { Text(name) } else { none }
  })

  if names.is_empty() { return }
  folder = io.Folder.open_to_read(@desk.inbox()) catch io.Error { reason: :missing, .. } { return }
  for name in names { @read_again(folder, name) }
}

// Counts and publishes the reports that have been read. If they may not have been saved, they're
// kept for another try.
pub fn Inbox.deliver(edit self) {
  var verdicts = List<Verdict>(), unpublished: Unpublished? = none
  desk = copy @desk
  desk.change((edit count) => {
    // This has to go by the very election that judges the batch, since a mend can come at any time.
    @read_earlier(count)

    // In the feed's own order, a count that goes down is compared with the one that it revises.
    @unsaved.sort_by(arrival => arrival.sequence)
    verdicts = judge_all(edit count, @unsaved)
  }) catch Unpublished(e) {
    unpublished = e
  }

  // Once they're saved, another try couldn't tell what had become of them.
  for at, arrival in replace(edit @unsaved, []) { @conclude(arrival, verdicts[at]) }
  if unpublished is some(e) { fail e }
}

fn Inbox.conclude(edit self, arrival: Arrival, verdict: Verdict) {
  var was_accepted = false
  if edit @seen.get(arrival.name) is some(seen) and seen.digest == arrival.digest {
    seen.is_unsaved = false
    if verdict is :taken(:accepted) { seen.was_accepted = true }
    was_accepted = seen.was_accepted
  }

  @log(arrival.name, arrival.report(), verdict, was_accepted)
}

fn Inbox.log(edit self, name: Str, report: Report, verdict: Verdict, was_accepted: Bool) {
  subject: LogLine = "version {report.sequence} of {report.district}"
  match verdict {
    :refused(reason) => return @refuse(name, reason)
    :taken(:conflict) => return @refuse(name, "{subject} has already come with other counts")
    :taken(:stale) if was_accepted => {}  // It came in its turn.
    :taken(:stale) => return @complain(name, "ignored: {subject} is older than the accepted one")
    :taken(:accepted) => Log.line("{name}: accepted {subject}")
    :taken(:held) => Log.line("{name}: held {subject} for an editor, as a count goes down")
    :taken(:known) => {}
  }

  _ = @complaints.swap_remove(name)
}

fn Inbox.refuse(edit self, name: Str, reason: LogLine) {
  @has_refused = true
  @complain(name, "refused: {reason}")
}

fn Inbox.complain(edit self, name: Str, complaint: LogLine) {
  if @complaints.get(name) != complaint { Log.line("{name}: {complaint}") }
  @complaints[name] = complaint
}
