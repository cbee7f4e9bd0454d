// Lists the feed's files, and reads one safely, whatever its writer is doing. Nothing is remembered
// or logged here.
import bytes
import io
import sha256 { sha256 }
import ./version { Report, parse_report }

// A real district file has a few hundred bytes. This keeps a stray one from filling the memory.
const max_file_bytes = 1 << 20

// A file that never stops changing mustn't hold up the others.
const max_rereads = 3

// Tells whether a file has changed, as its size and times can't always.
pub type Digest = [u8; 32]

// A file's report, from when it's read until it's saved. A whole night's can be waiting at once, so
// it's kept as bytes, which take a tenth of the room.
pub type Arrival {
  pub readonly name: Text,
  pub readonly digest: Digest,
  pub readonly district: Text,
  pub readonly sequence: Int,
  pub readonly registered: Int,
  packed: List<u8>,
}

pub fn Arrival.report(self) -> Report {
  bytes.try_decode<Report>(@packed) else panic("it was packed from a report")
}

// A feed gives a file some other name, or keeps it in a subfolder, until it's complete.
pub fn is_final_name(name: Str) -> Bool {
  name.ends_with(".json") and not name.starts_with(".") and not name.contains("/")
}

pub fn list_names(folder: io.Folder) -> List<Text> {
  var names = folder.list_names()
  names.retain(name => is_final_name(name))
  names
}

pub type Reading =
  | arrived(Arrival)
  | unfinished  // it's open for writing, or keeps changing
  | gone
  | unreadable(reason: LogLine)
  | malformed(reason: LogLine)

// Fails only if the task is canceled.
pub fn read(folder: io.Folder, name: Str) -> Reading {
  finished = finished_contents(folder, name) catch e {
    if e.reason is :canceled { fail e }
    if e.reason is :changed { return :unfinished }
    if e.reason is :missing { return :gone }
    return :unreadable("{e.reason}")
  }

  source = finished else return :unfinished
  report = parse_report(source) catch e { return :malformed("{e}") }
  Report { district, sequence, registered, .. } = report
  packed = bytes.encode(report)
  :arrived(Arrival { name, digest: sha256(source), district, sequence, registered, packed })
}

// A file that's being rewritten in place could have a new sequence number and the old counts, and
// its writer can come or go between any two calls. So its bytes only count if they're the same
// before and after a moment when it had no writer. Returns none if the file has to wait.
fn finished_contents(folder: io.Folder, name: Str) -> List<u8>? {
  var before = folder.read(name, max_file_bytes)
  for _ in 0..max_rereads {
    if folder.is_open_for_writing(name) == true { return none }
    after = folder.read(name, max_file_bytes)
    if after == before { return after }
    before = after
  }

  none
}

// Much quicker than `read`. It's false of a file that can't be read, and `read` then says why.
pub fn is_unchanged(folder: io.Folder, name: Str, digest: Digest) -> Bool {
  (sha256(folder.read(name, max_file_bytes)) == digest) catch _ { false }
}
