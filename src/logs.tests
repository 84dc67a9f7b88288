import file_details
import system { FakeDisk, FsError }
import tasks

with Fs, Disk, FileInfo, FileControl = FakeDisk.new()

const header = "time,slot,quantity,event\n"

fn event(second: Int, change: Change) -> Event { Event { at: Moment.from_seconds(second), change } }

fn read_one(contents: [u8]) -> Logs {
  Fs.write_file("logs/line.csv", contents)
  read_folder("logs")
}

test "each slot's events are gathered from every log, by file name and then by line" {
  Fs.write_file("logs/b.CSV", header + "1970-01-01T00:00:01Z,A1,,refill\n")
  Fs.write_file(
    "logs/a.csv",
    header + "1970-01-01T00:00:03Z,A1,4,pick\n" + "1970-01-01T00:00:02Z,B2,,empty\n",
  )
  Fs.write_file("logs/.a.csv", "a draft\nof a log\n")
  for name in ["notes.txt", "a.csv.bak", "to_csv"] { Fs.write_file("logs/{name}", "not\na log\n") }

  logs = read_folder("logs")
  expect logs.events
    == Map.of_pairs([("A1", [event(3, :pick(4)), event(1, :refill)]), ("B2", [event(2, :empty)])])
  expect logs.unfinished.is_empty()
}

test "a spreadsheet's export is read, with its columns in any order" {
  logs = read_one(
    "\u{feff}event,station,slot,time,quantity\r\n"
      + "pick,7,\"A,1\",1970-01-01T01:00:05+01:00, 0 \r\n\r\n"
  )
  expect logs.events == Map.of_pairs([("A,1", [event(5, :pick(0))])])
}

test "any time and quantity are read back exactly" (micros: u32, days: u16, parts: u32) {
  at = Moment.epoch() + 24h * Int(days) + 1us * Int(micros)
  expect read_one(header + "{at},A1,{parts},pick\n").events_at("A1")
    == [Event { at, change: :pick(parts) }]
}

test "a bad line is refused, with its file and number" {
  bad = each(
    "1970-01-01T00:00:01,A1,1,pick",
    "1970-01-01T00:00:01Z,,1,pick",
    "1970-01-01T00:00:01Z,A1,,pick",
    "1970-01-01T00:00:01Z,A1,-1,pick",
    "1970-01-01T00:00:01Z,A1,4294967296,pick",
    "1970-01-01T00:00:01Z,A1,-,empty",
    "1970-01-01T00:00:01Z,A1,,emtpy",
    "1970-01-01T00:00:01Z,A1",
  )
  ending = each("\n", "\n1970-01")
  expect read_one(header + "1970-01-01T00:00:00Z,A1,,empty\n" + bad + ending) fails :bad_line(
    "line.csv",
    3,
    _,
  )
}

test "a log with no header is refused, even if it has just one line" {
  card = "1970-01-01T00:00:01Z,A1,,empty\n"
  expect read_one(card.repeat(each(1, 2))) fails :bad_line(
    "line.csv",
    1,
    "the header has no time column",
  )
}

test "a header needs every column, and may have spaces around them" {
  missing = each("time", "slot", "quantity", "event")
  expect read_one(header.replace(missing, "other")) fails :bad_line(_, 1, reason)
    and reason == "the header has no {missing} column"
  logs = read_one("time, slot,\tquantity , event\n1970-01-01T00:00:01Z, A1 , , empty\n")
  expect logs.events == Map.of_pairs([("A1", [event(1, :empty)])])
}

test "lines that end in CR alone are refused, and not left out as one unfinished line" {
  cards = "1970-01-01T00:00:01Z,A1,,empty\r1970-01-01T00:00:02Z,B2,,empty" + each("", "\r")
  expect read_one(header.replace("\n", "\r") + cards) fails :bad_line("line.csv", 1, _)
  expect read_one(header + cards) fails :bad_line("line.csv", 2, _)
}

test "a line that isn't UTF-8 is refused" {
  expect read_one(concat([header, [0xff, '\n']])) fails :bad_line("line.csv", 2, "it isn't UTF-8")
}

test "a log that's cut off anywhere gives just the events that were written in full" {
  first = header + "1970-01-01T00:00:01Z,Tür,12,pick"
  whole = first + "\n1970-01-01T00:00:02Z,Tür,,empty"
  size = each(0..=whole.size)
  written = if size == whole.size { 2 } else if size >= first.size { 1 } else { 0 }

  events = read_one(whole.bytes[..size]).events.get("Tür") else []
  expect events == [event(1, :pick(12)), event(2, :empty)][..written]
}

test "whichever column is last, a cut line gives its own event, or is left out and named" {
  (quantity, kind, change) = each(
    ("125", "pick", Change.pick(125)),
    ("", "empty", Change.empty),
    ("10", "refill", Change.refill),
  )
  cells: List<(Text, Text)> = [
    ("time", each("1970-01-01T00:00:01Z", "1970-01-01T05:30:01+05:30", "1969-12-31T20:30:01-0330")),
    ("slot", "A 12"),
    ("quantity", quantity),
    ("event", kind),
    ("note", "by hand"),
  ]

  last = each(0..cells.size)
  turned = cells[last + 1..] + cells[..last + 1]
  (before, after) = each(("", ""), (" ", ""), ("", " "), ("\t", "\t"))
  names = turned.map(cell => "{before}{cell.0}{after}").join(",")
  line = turned.map(cell => cell.1).join(",") + "\n"
  for size in 1..=line.size {
    logs = read_one("{names}\n{line[..size]}")

    // With just its line ending to come, only a slot or a pick's quantity could be longer.
    could_be_longer = cells[last].0 == "slot" or (cells[last].0 == "quantity" and kind == "pick")
    is_whole = size == line.size or (size == line.size - 1 and not could_be_longer)
    if is_whole or logs.unfinished.is_empty() {
      expect logs == Logs { events: Map.of_pairs([("A 12", [event(1, change)])]) }
    } else {
      expect logs == Logs { unfinished: ["line.csv"] }
    }
  }
}

test "a last line that's cut short isn't taken for a different event" {
  // In full, these end in A12, 95 and +05:30.
  logs = read_one(
    each(
      "time,quantity,event,slot\n1970-01-01T00:00:01Z,,refill,A1",
      "time,slot,event,quantity\n1970-01-01T00:00:01Z,A1,pick,9",
      "slot,quantity,event,time\nA1,,empty,1970-01-01T05:30:01+05",
    )
  )
  expect (logs.events.keys(), logs.unfinished) == ([], ["line.csv"])
}

test "a log whose last line was left out is named" {
  expect read_one(header + "1970-01-01T00:00:01Z,A1,,emp").unfinished == ["line.csv"]
  expect read_one(header + "1970-01-01T00:00:01Z,A1,,empty\r").unfinished == ["line.csv"]
  expect read_one("time,sl").unfinished == ["line.csv"]
  expect read_one(header + "1970-01-01T00:00:01Z,A1,,empty").unfinished.is_empty()
}

test "each unfinished log is named, and its whole lines are kept" {
  for name in ["a.csv", "line.csv"] {
    Fs.write_file("logs/{name}", header + "1970-01-01T00:00:01Z,A1,2,pick\n1970-")
  }

  logs = read_folder("logs")
  expect logs.unfinished == ["a.csv", "line.csv"]
  expect logs.events_at("A1") == [event(1, :pick(2)), event(1, :pick(2))]
}

test "a folder that's missing or has no logs is refused" {
  expect read_folder("logs") fails :unreadable("logs", _)
  Fs.write_file("logs/notes.txt", "")
  expect read_folder("logs") fails :no_logs
}

test "a subfolder isn't a log, even if it's named like one" {
  Fs.write_file("logs/{each("old", "old.csv")}/a.csv", header + "1970-01-01T00:00:01Z,A1,,empty\n")
  expect read_folder("logs") fails :no_logs
  expect read_one(header + "1970-01-01T00:00:01Z,B2,,empty\n").events.keys() == ["B2"]
}

// Each file's one event is for a slot that's named after it.
test "however many names lead to a log, it's read once" {
  files: List<Text> = ["b.csv", "d.csv", "day.txt", "old/b.csv"]
  for name in files {
    Fs.write_file("logs/{name}", header + "1970-01-01T00:00:01Z,{name},,empty\n")
  }

  var reached = Set.of(files[..2])
  for link in ["a.csv", "c.csv", "e.csv"] {
    target = each(files + ["old"])
    file_details.make_symlink(system.any_path(target), "logs/{link}")
    if target != "old" { reached.add(target) }
  }

  file_details.make_symlink("c.csv", "logs/f.csv")
  card: List<Event> = [event(1, :empty)]
  expect read_folder("logs").events == Map.of(reached.keys(), name => (name, card))
}

test "a link to a log doesn't change its name, or its place among the others" {
  Fs.write_file("logs/b.csv", header + "1970-01-01T00:00:01Z,A1,,empty\n")
  Fs.write_file("logs/c.csv", header + "1970-01-01T00:00:01Z,A1,,refill\n1970-")
  without_link = read_folder("logs")
  file_details.make_symlink("c.csv", "logs/a.csv")
  expect read_folder("logs") == without_link
}

test "a link that leads nowhere is refused, and not skipped" {
  Fs.write_file("logs/a.csv", header)
  file_details.make_symlink("gone.csv", "logs/b.csv")
  expect read_folder("logs") fails :unreadable("logs/b.csv", _)
}

fn card_for(slot: Str) -> Text { header + "1970-01-01T00:00:01Z,{slot},,empty\n" }

// A log isn't hidden, and has .csv at its end, or followed by a stamp with a digit in it.
fn should_be_read(name: Str) -> Bool {
  if name.starts_with(".") { return false }
  for at in 0..name.size {
    stamp = name.bytes[at..].lower_ascii().strip_prefix(".csv") else continue
    marks = stamp.filter(c => not c.is_digit())
    if stamp.is_empty() or (marks.size < stamp.size and marks.all(c => ".-_".has(c))) {
      return true
    }
  }

  false
}

test "whatever follows .csv in its name, a file is read just if that's nothing or a stamp" {
  start = each("line", "", "a.csv.old", "a.csv.1") + each(".csv", ".CsV", "_csv")
  pieces: List<Text> = ["", "0", "9", ".", "-", "_", " ", "x", "٣"]
  endings = pieces.flat_map(a => pieces.flat_map(b => pieces.map(c => a + b + c)))
  names = Set.of(endings.map(ending => start + ending) + ["other.csv"]).keys().sorted()
  for name in names { Fs.write_file("logs/{name}", card_for("({name})")) }
  expect read_folder("logs").events.keys() == names.filter(should_be_read).map(name => "({name})")
}

// The ways that a logger moves its logs while keeping each line in just one.
type Rotation = to_new_name | along_by_one | by_number | by_link | by_replacing

fn Rotation.run(self) {
  match self {
    :to_new_name => {
      io.rename("logs/c.csv", "logs/d.csv")
      Fs.write_file("logs/c.csv", header)
    }
    :along_by_one => {
      io.rename("logs/b.csv", "logs/a.csv")
      io.rename("logs/c.csv", "logs/b.csv")
      Fs.write_file("logs/c.csv", header)
    }
    :by_number => {
      io.rename("logs/b.csv", "logs/c.csv.2")
      io.rename("logs/c.csv", "logs/c.csv.1")
      Fs.write_file("logs/c.csv", header)
    }
    :by_link => {
      Fs.write_file("logs/d.csv", header)
      file_details.make_symlink("d.csv", "logs/.next")
      io.rename("logs/.next", "logs/current.csv")
    }
    :by_replacing => io.save("logs/c.csv", card_for("C"))
  }
}

test "whenever the logs are rotated, a call has each event once or fails" {
  Fs.write_file("logs/a.csv", header)
  Fs.write_file("logs/b.csv", card_for("B"))
  Fs.write_file("logs/c.csv", card_for("C"))
  rotation = each(Rotation.all)
  if rotation == :by_link { file_details.make_symlink("c.csv", "logs/current.csv") }

  expected = read_folder("logs")
  _ = simulate(
    only: [],
    () => tasks.all(
      () => {
        // A log may be missing for a moment.
        logs = read_folder("logs") catch :unreadable(_, "no such file or folder") { return }
        expect logs == expected
      },
      () => rotation.run(),
    ),
  )
}

test "a log that's rotated just after the folder is listed isn't lost" {
  Fs.write_file("logs/line-1.csv", header + "1970-01-01T00:00:01Z,A1,,empty\n")
  Fs.write_file("logs/line.csv", header)
  Fs.list.answer_next(:ok(["line.csv"]))
  expect read_folder("logs").events_at("A1") == [event(1, :empty)]
}

test "a folder that changes during each of five reads is refused" {
  for name in ["a.csv", "b.csv"] { Fs.write_file("logs/{name}", card_for(name)) }
  changes = each(4, 5)
  for turn in 0..changes {
    Fs.list.answer_next(:ok([if turn % 2 == 0 { "a.csv" } else { "b.csv" }]))
  }

  if changes == 5 {
    expect read_folder("logs") fails :unreadable("logs", _)
  } else {
    expect read_folder("logs").events.keys() == ["a.csv", "b.csv"]
  }
}

test "so is one with a log that's cut short or rewritten during each of five" {
  Fs.write_file("logs/a.csv", card_for("A"))
  earlier = each(card_for("B"), card_for("A") + "1970-01-01T00:00:02Z,A,,refill\n")
  changes = each(4, 5)
  for _ in 0..changes { Fs.read.answer_next(:ok(copy earlier.bytes)) }

  if changes == 5 {
    expect read_folder("logs") fails :unreadable("logs", reason) and reason == "{FsError.changed}"
  } else {
    expect read_folder("logs").events == Map.of_pairs([("A", [event(1, :empty)])])
  }
}

test "a change anywhere in a long log is noticed" {
  line = "1970-01-01T00:00:01Z,A,,empty\n"
  Fs.write_file("logs/a.csv", header + line.repeat(20_000))
  at = each(0, 10_000, 19_999)
  earlier = header + line.repeat(at) + line.replace("A", "B") + line.repeat(19_999 - at)
  Fs.read.answer_next(:ok(copy earlier.bytes))
  expect read_folder("logs").events.keys() == ["A"]
}

test "a log that's renamed after its turn has the folder read again, and doesn't fail the call" {
  Fs.write_file("logs/a.csv.1", card_for("A"))
  Fs.list.answer_next(:ok(["a.csv"]))
  Fs.read.answer_next(:ok(copy card_for("A").bytes))
  expect read_folder("logs").events == Map.of_pairs([("A", [event(1, :empty)])])
}

test "a log that can't be read is refused, and not skipped" {
  Fs.write_file("logs/a.csv", header)
  Fs.write_file("logs/b.csv", header)
  Fs.denied.push("logs/b.csv")
  expect read_folder("logs") fails :unreadable("logs/b.csv", _)
}

test "any bytes are either read or refused" (bytes: List<u8>) {
  _ = read_one(concat([header, bytes])) catch :bad_line(_, _, _) {}
}

test "a problem's text says where to look" {
  expect "{LogProblem.unreadable("logs", "it's busy")}" == "can't read logs: it's busy"
  expect "{LogProblem.no_logs}" == "the folder has no .csv logs"
  expect "{LogProblem.bad_line("a.csv", 3, "it's odd")}" == "a.csv, line 3: it's odd"
}
