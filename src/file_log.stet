// Logs what became of each file, without repeating a complaint each time that the file is read.
import ./batch { Verdict }
import ./district_file { Arrival }

pub type FileLog {
  complaints: Map<Text, LogLine> = Map(),  // by file name, what was last wrong with it
  pub readonly has_refused: Bool = false,
}

pub fn FileLog.new() -> FileLog { FileLog {} }

// `was_accepted` says whether this run has ever accepted the file, just as it is now.
pub fn FileLog.record(edit self, arrival: Arrival, verdict: Verdict, was_accepted: Bool) {
  name = arrival.name
  subject: LogLine = "version {arrival.sequence} of {arrival.district}"
  match verdict {
    :refused(reason) => return @refuse(name, reason)
    :taken(:conflict) => return @refuse(name, "{subject} has already come with other counts")
    :taken(:stale) if was_accepted => {}  // It came in its turn.
    :taken(:stale) => return @complain(name, "ignored: {subject} is older than the accepted one")
    :taken(:accepted) => Log.line("{name}: accepted {subject}")
    :taken(:held) => Log.line("{name}: held {subject} for an editor, as a count goes down")
    :taken(:known) => {}
  }

  _ = @complaints.swap_remove(name)
}

pub fn FileLog.refuse(edit self, name: Str, reason: LogLine) {
  @has_refused = true
  @complain(name, "refused: {reason}")
}

pub fn FileLog.complain(edit self, name: Str, complaint: LogLine) {
  if @complaints.get(name) != complaint { Log.line("{name}: {complaint}") }
  @complaints[name] = complaint
}

// Forgets the complaints about files that have gone.
pub fn FileLog.keep_only(edit self, names: Set<Text>) {
  @complaints.retain((name, _) => names.has(name))
}
