// Remembers what each file of the inbox last held, and works out which ones to go back to. An inbox
// can have a whole night's files, which are too many to parse and judge at every scan.
import ./batch { Newest }
import ./district_file { Arrival, Digest }
import ./tally { Tally }

type SeenFile {
  digest: Digest,
  district: Text,
  sequence: Int,
  was_accepted: Bool = false,
  is_unsaved: Bool = false,  // its report is in the next batch
  is_queued: Bool = false,   // it's in `to_compare`
}

pub type Seen {
  files: Map<Text, SeenFile> = Map(),              // by name
  pub readonly to_compare: Deque<Text> = Deque(),  // to be read again if they've changed
  to_retry: List<Text> = [],                       // to be read again in any case, last one first
}

pub fn Seen.new() -> Seen { Seen {} }

pub fn Seen.has(self, name: Str) -> Bool { @files.has(name) }

pub fn Seen.forget(edit self, name: Str) { _ = @files.swap_remove(name) }

// Forgets the files that have gone, queues the others to be compared, and returns the new names.
pub fn Seen.note_listing(edit self, names: Set<Text>) -> List<Text> {
  @files.retain((name, _) => names.has(name))
  var new_names = List<Text>()
  for name in names {
    if edit @files.get(name) is some(file) {
      if not file.is_queued { @to_compare.push_back(name) }
      file.is_queued = true
    } else {
      new_names.push(name)
    }
  }

  new_names
}

// Returns false if this very report is already waiting to be saved.
pub fn Seen.note_unsaved(edit self, arrival: Arrival) -> Bool {
  Arrival { name, digest, district, sequence, .. } = arrival
  if @files.get(name)?.digest != digest {
    is_queued = @files.get(name)?.is_queued == true
    @files[name] = SeenFile { digest, district, sequence, is_queued }
  }

  not replace(edit @files[name].is_unsaved, true)
}

// Returns true if the file still holds this report, and it has been accepted, now or earlier.
pub fn Seen.note_saved(edit self, arrival: Arrival, is_accepted: Bool) -> Bool {
  edit file = @files.get(arrival.name) else return false
  if file.digest != arrival.digest { return false }
  file.is_unsaved = false
  if is_accepted { file.was_accepted = true }
  file.was_accepted
}

// An unchanged file can come to count if the election is mended or the ledger restored, but only if
// it's newer than its district's accepted version. This queues each such file to be retried.
pub fn Seen.queue_retries(edit self, saved: Tally) {
  if not @to_retry.is_empty() { return }  // Starting again could mean never finishing.
  newer = @files.filter_map((name, file) => {
    is_newer = file.sequence > saved.accepted_sequence(file.district)
    if is_newer and not file.is_unsaved { (file.district, file.sequence, name) } else { none }
  })

  // They may take several batches. In order, none has to be read again for a later one's sake.
  @to_retry = newer.sorted().map(((_, _, name)) => name)
  @to_retry.reverse()
}

pub fn Seen.has_queued(self) -> Bool { not (@to_retry.is_empty() and @to_compare.is_empty()) }

pub fn Seen.next_to_retry(edit self) -> Text? { @to_retry.pop() }

// Returns none if the queue is empty, or its next file has been forgotten.
pub fn Seen.next_to_compare(edit self) -> (Text, Digest)? {
  name = try @to_compare.pop_front()
  edit file = try @files.get(name)
  file.is_queued = false
  (name, file.digest)
}

// The files that aren't in this batch, have an unused number, and come before one that is in it.
pub fn Seen.overtaken_by(self, arrivals: [Arrival], count: Tally) -> List<Text> {
  var newest = Newest.new()
  for arrival in arrivals {
    if arrival.registered == count.registered(arrival.district) { newest.add(arrival) }
  }

  @files.filter_map((name, file) => {
    is_earlier = not file.is_unsaved and newest.comes_after(file.district, file.sequence)
    if is_earlier and count.is_unused_number(file.district, file.sequence) {
      Text(name)
    } else {
      none
    }
  })
}
