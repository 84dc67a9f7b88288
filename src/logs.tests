// How a log's lines become events. folders.tests covers which files are read, and their rotation.

import system { FakeDisk }
import /tests/log_lines { header }

with Fs, Disk, FileInfo, FileControl = FakeDisk.new()

fn event(second: Int, change: Change) -> Event { Event { at: Moment.from_seconds(second), change } }

fn read_one(contents: [u8]) -> Logs {
  Fs.write_file("logs/line.csv", contents)
  read_folder("logs")
}

test "each slot's events are gathered from every log, by file name and then by line" {
  Fs.write_file("logs/b.CSV", header + "1970-01-01T00:00:01Z,A1,,refill\n")
  Fs.write_file(
    "logs/a.csv",
    header + "1970-01-01T00:00:03Z,A1,4,pick\n" + "1970-01-01T00:00:02Z,B2,,empty\n",
  )
  Fs.write_file("logs/.a.csv", "a draft\nof a log\n")
  for name in ["notes.txt", "a.csv.bak", "to_csv"] { Fs.write_file("logs/{name}", "not\na log\n") }

  logs = read_folder("logs")
  expect logs.events
    == Map.of_pairs([("A1", [event(3, :pick(4)), event(1, :refill)]), ("B2", [event(2, :empty)])])
  expect logs.unfinished.is_empty()
}

test "a spreadsheet's export is read, with its columns in any order" {
  logs = read_one(
    "\u{feff}event,station,slot,time,quantity\r\n"
      + "pick,7,\"A,1\",1970-01-01T01:00:05+01:00, 0 \r\n\r\n"
  )
  expect logs.events == Map.of_pairs([("A,1", [event(5, :pick(0))])])
}

test "any time and quantity are read back exactly" (micros: u32, days: u16, parts: u32) {
  at = Moment.epoch() + 24h * Int(days) + 1us * Int(micros)
  expect read_one(header + "{at},A1,{parts},pick\n").events_at("A1")
    == [Event { at, change: :pick(parts) }]
}

test "a bad line is refused, with its file and number" {
  bad = each(
    "1970-01-01T00:00:01,A1,1,pick",
    "1970-01-01T00:00:01Z,,1,pick",
    "1970-01-01T00:00:01Z,A1,,pick",
    "1970-01-01T00:00:01Z,A1,-1,pick",
    "1970-01-01T00:00:01Z,A1,4294967296,pick",
    "1970-01-01T00:00:01Z,A1,-,empty",
    "1970-01-01T00:00:01Z,A1,,emtpy",
    "1970-01-01T00:00:01Z,A1",
  )
  ending = each("\n", "\n1970-01")
  expect read_one(header + "1970-01-01T00:00:00Z,A1,,empty\n" + bad + ending) fails :bad_line(
    "line.csv",
    3,
    _,
  )
}

test "a log with no header is refused, even if it has just one line" {
  card = "1970-01-01T00:00:01Z,A1,,empty\n"
  expect read_one(card.repeat(each(1, 2))) fails :bad_line(
    "line.csv",
    1,
    "the header has no time column",
  )
}

test "a header needs every column, and may have spaces around them" {
  missing = each("time", "slot", "quantity", "event")
  expect read_one(header.replace(missing, "other")) fails :bad_line(_, 1, reason)
    and reason == "the header has no {missing} column"
  logs = read_one("time, slot,\tquantity , event\n1970-01-01T00:00:01Z, A1 , , empty\n")
  expect logs.events == Map.of_pairs([("A1", [event(1, :empty)])])
}

test "lines that end in CR alone are refused, and not left out as one unfinished line" {
  cards = "1970-01-01T00:00:01Z,A1,,empty\r1970-01-01T00:00:02Z,B2,,empty" + each("", "\r")
  expect read_one(header.replace("\n", "\r") + cards) fails :bad_line("line.csv", 1, _)
  expect read_one(header + cards) fails :bad_line("line.csv", 2, _)
}

test "a line that isn't UTF-8 is refused" {
  expect read_one(concat([header, [0xff, '\n']])) fails :bad_line("line.csv", 2, "it isn't UTF-8")
}

test "a log that's cut off anywhere gives just the events that were written in full" {
  first = header + "1970-01-01T00:00:01Z,Tür,12,pick"
  whole = first + "\n1970-01-01T00:00:02Z,Tür,,empty"
  size = each(0..=whole.size)
  written = if size == whole.size { 2 } else if size >= first.size { 1 } else { 0 }

  events = read_one(whole.bytes[..size]).events.get("Tür") else []
  expect events == [event(1, :pick(12)), event(2, :empty)][..written]
}

test "whichever column is last, a cut line gives its own event, or is left out and named" {
  (quantity, kind, change) = each(
    ("125", "pick", Change.pick(125)),
    ("", "empty", Change.empty),
    ("10", "refill", Change.refill),
  )
  cells: List<(Text, Text)> = [
    ("time", each("1970-01-01T00:00:01Z", "1970-01-01T05:30:01+05:30", "1969-12-31T20:30:01-0330")),
    ("slot", "A 12"),
    ("quantity", quantity),
    ("event", kind),
    ("note", "by hand"),
  ]

  last = each(0..cells.size)
  turned = cells[last + 1..] + cells[..last + 1]
  (before, after) = each(("", ""), (" ", ""), ("", " "), ("\t", "\t"))
  names = turned.map(cell => "{before}{cell.0}{after}").join(",")
  line = turned.map(cell => cell.1).join(",") + "\n"
  for size in 1..=line.size {
    logs = read_one("{names}\n{line[..size]}")

    // With just its line ending to come, only a slot or a pick's quantity could be longer.
    could_be_longer = cells[last].0 == "slot" or (cells[last].0 == "quantity" and kind == "pick")
    is_whole = size == line.size or (size == line.size - 1 and not could_be_longer)
    if is_whole or logs.unfinished.is_empty() {
      expect logs == Logs { events: Map.of_pairs([("A 12", [event(1, change)])]) }
    } else {
      expect logs == Logs { unfinished: ["line.csv"] }
    }
  }
}

test "a last line that's cut short isn't taken for a different event" {
  // In full, these end in A12, 95 and +05:30.
  logs = read_one(
    each(
      "time,quantity,event,slot\n1970-01-01T00:00:01Z,,refill,A1",
      "time,slot,event,quantity\n1970-01-01T00:00:01Z,A1,pick,9",
      "slot,quantity,event,time\nA1,,empty,1970-01-01T05:30:01+05",
    )
  )
  expect (logs.events.keys(), logs.unfinished) == ([], ["line.csv"])
}

test "a log whose last line was left out is named" {
  expect read_one(header + "1970-01-01T00:00:01Z,A1,,emp").unfinished == ["line.csv"]
  expect read_one(header + "1970-01-01T00:00:01Z,A1,,empty\r").unfinished == ["line.csv"]
  expect read_one("time,sl").unfinished == ["line.csv"]
  expect read_one(header + "1970-01-01T00:00:01Z,A1,,empty").unfinished.is_empty()
}

test "each unfinished log is named, and its whole lines are kept" {
  for name in ["a.csv", "line.csv"] {
    Fs.write_file("logs/{name}", header + "1970-01-01T00:00:01Z,A1,2,pick\n1970-")
  }

  logs = read_folder("logs")
  expect logs.unfinished == ["a.csv", "line.csv"]
  expect logs.events_at("A1") == [event(1, :pick(2)), event(1, :pick(2))]
}

test "a folder that's missing or has no logs is refused" {
  expect read_folder("logs") fails :unreadable("logs", _)
  Fs.write_file("logs/notes.txt", "")
  expect read_folder("logs") fails :no_logs
}

test "any bytes are either read or refused" (bytes: List<u8>) {
  _ = read_one(concat([header, bytes])) catch :bad_line(_, _, _) {}
}

test "a problem's text says where to look" {
  expect "{LogProblem.unreadable("logs", "it's busy")}" == "can't read logs: it's busy"
  expect "{LogProblem.no_logs}" == "the folder has no .csv logs"
  expect "{LogProblem.bad_line("a.csv", 3, "it's odd")}" == "a.csv, line 3: it's odd"
}
