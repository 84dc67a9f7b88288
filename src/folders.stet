// Finds the logs in a folder and reads each just once, though a logger may be moving them.

import io

// A rotation is over in a moment, so a folder that changes during this many reads won't settle.
const max_tries = 5

// Rotating a log often adds a number or a date after its .csv, as in line.csv.1 or
// line.csv-20270107.
const stamp_chars = ascii_set("0123456789.-_")

// A log is checked in pieces of this size, so that it's never in memory twice.
const chunk_size = 256 * 1024

// A log's name, and the device and inode of the file that it leads to, unless that's missing.
data Entry { name: Text, is_link: Bool, file: (Int, Int)? }

// Returns each log's name and contents, in the order of the names.
pub fn read_logs(folder: Path) -> List<(Text, List<u8>)> fails io.Error {
  var entries = list_logs(folder)
  for _ in 0..max_tries {
    attempt = read_unless_cut(folder, entries)

    // If a log was renamed meanwhile, it may have been missed, or read under both names.
    afterward = list_logs(folder)
    if afterward == entries and take attempt is some(logs) { return logs }
    entries = afterward
  }

  fail io.error(folder, :changed)
}

// Returns none if a log was cut short or made anew meanwhile. Only its bytes can show that, since
// it may have grown again, and a new file may get the old one's inode.
fn read_unless_cut(folder: Path, entries: [Entry]) -> List<(Text, List<u8>)>? {
  var logs = List<(Text, List<u8>)>()
  for entry in entries {
    contents = io.read("{folder}/{entry.name}") catch io.Error { reason: :is_folder, .. } {
      continue
    }

    logs.push((entry.name, contents))
  }

  // Lines may have moved from a log that hadn't been read yet to the end of one that had.
  for edit (name, contents) in logs {
    file = try reopen("{folder}/{name}", contents)
    added = try Size.of(file.size() - contents.size)
    contents.extend(try file.read_exact(contents.size, added))
  }

  // Lines that moved during that pass may have been read in both logs. If so, one has been cut.
  for (name, contents) in logs { _ = try reopen("{folder}/{name}", contents) }

  logs
}

// Returns none if the log is gone, or no longer begins with these contents.
fn reopen(path: Path, contents: [u8]) -> io.File? {
  file = io.open(path) catch io.Error { reason: :missing, .. } { return none }
  for at in 0..contents.size by chunk_size {
    chunk = contents[at..].first_items(chunk_size)
    if try file.read_exact(at, chunk.size) != chunk { return none }
  }

  file
}

// A logger may keep a link such as current.csv beside its logs, so a link is left out if another of
// the names leads to the same file. A name that leads nowhere is kept, so that reading it fails.
fn list_logs(folder: Path) -> List<Entry> {
  entries = io.list_names(folder).filter(is_log).map(name => Entry {
    name,
    is_link: io.stat_no_follow("{folder}/{name}") is some(stat) and stat.kind == :link,
    file: io.stat("{folder}/{name}").map(stat => (stat.device, stat.inode)),
  })

  var reached = Set.of(entries.filter(entry => not entry.is_link).filter_map(entry => entry.file))
  var logs = List<Entry>()
  for entry in entries {
    if entry.is_link and entry.file is some(file) and not reached.add(file) { continue }
    logs.push(entry)
  }

  logs
}

// A hidden file is usually an editor's or a copying tool's draft of a log that's also there.
fn is_log(name: Str) -> Bool {
  stem = name.trim_end_chars(stamp_chars)
  stamp = name.bytes[stem.size..]
  stem.lower_ascii().ends_with(".csv")
    and (stamp.is_empty() or stamp.any(c => c.is_digit()))
    and not name.starts_with(".")
}
