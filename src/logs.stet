// Reads a folder of line event logs, which are CSV files that the line may still be writing.

import csv
import io
import time
import ./folders
import ./forecast { Change, Event }

// Why the logs couldn't be read.
pub type LogProblem =
  // The folder, or a log in it, couldn't be opened or read.
  | unreadable(path: Text, reason: Text)
  // The folder has no logs, so it's probably the wrong one.
  | no_logs
  // A line of a log isn't an event.
  | bad_line(file: Text, line: Int, reason: Text)

LogProblem is Shown {
  fn text(self) -> Text {
    match self {
      :unreadable(path, reason) => "can't read {path}: {reason}"
      :no_logs => "the folder has no .csv logs"
      :bad_line(file, line, reason) => "{file}, line {line}: {reason}"
    }
  }
}

pub data Logs {
  // Each slot's events, in the order of their files' names and then of their lines.
  events: Map<Text, List<Event>> = Map(),
  // The files whose last line was left out, because it was only partly written.
  unfinished: List<Text> = [],
}

type Kind = pick | empty | refill

data Row { time: Text, slot: Text, quantity: u32?, event: Kind }
Row is csv.Csv

const columns: List<Text> = ["time", "slot", "quantity", "event"]

// It has the earlier logs' events and then these, each under its own slot and in the same order.
spec fn Logs.adds(self, earlier: Logs, entries: [(Text, Event)]) -> Bool {
  every slot: Text {
    added = entries.filter(entry => entry.0 == slot).map(entry => entry.1)
    (@events.get(slot) else []) == (earlier.events.get(slot) else []) + added
      and @events.has(slot) == (earlier.events.has(slot) or entries.any(entry => entry.0 == slot))
  }
}

spec fn parsed(calls: [CallOf<parse>]) -> [(Text, Event)] {
  calls.flat_map(call => call.result else [])
}

pub fn read_folder(folder: Path) -> Logs fails LogProblem {
  // A slot has every event that was parsed for it, repeats too, in the order that they were read.
  claim if succeeds { result.adds(Logs {}, parsed(parse.calls)) }

  contents = folders.read_logs(folder) catch io.Error(e) {
    fail LogProblem.unreadable(e.path, "{e.reason}")
  }

  if contents.is_empty() { fail LogProblem.no_logs }

  var logs = Logs {}
  for (name, bytes) in take contents { logs.add_file(name, bytes) }
  logs
}

pub fn Logs.events_at(self, slot: Str) -> [Event] { @events.get(slot) else [] }

pub fn Logs.slots_other_than(self, known: Set<Text>) -> List<Text> {
  claim every index in 1..result.size { result[index - 1] < result[index] }
  claim every slot: Text {
    result.has(slot) == (@events.has(slot) and not known.has(slot))
  }

  @events.keys().filter(slot => not known.has(slot)).sorted()
}

fn Logs.add_file(edit self, name: Str, contents: [u8]) fails LogProblem {
  claim if succeeds { @adds(old self, parsed(parse.calls)) }

  entries = parse(name, contents) catch problem {
    // A last line with no line ending may be in the middle of being written, even between its CR
    // and its LF. Any earlier CR means that there's more than one line to lose.
    finished = if contents.find_last('\n') is some(at) { at + 1 } else { 0 }
    if finished == contents.size or contents[finished..contents.size - 1].has('\r') { fail problem }
    @unfinished.push(name)
    parse(name, contents[..finished])
  }

  for done, (slot, event) in entries {
    invariant @adds(old self, entries[..done])

    @events.get_or_insert(slot, []).push(event)
  }
}

fn parse(file: Str, contents: [u8]) -> List<(Text, Event)> fails LogProblem {
  text = contents.utf8() else {
    line = contents.split('\n').list().find_where(bytes => bytes.utf8() is none)
      else panic("text whose lines are all UTF-8 is UTF-8")
    fail LogProblem.bad_line(file, line + 1, "it isn't UTF-8")
  }

  var entries = List<(Text, Event)>()
  {
    var reader = csv.named_reader(text, ',')
    if missing_column(reader.names) is some(column) {
      fail LogProblem.bad_line(file, reader.line, "the header has no {column} column")
    }

    while reader.next() {
      row = reader.decode<Row>(csv.RecordOptions { trim_cells: true })
      entries.push((row.slot, row.to_event(file, reader.line)))
    }

    if entries.last() is some((_, event)) and could_be_cut_short(text, reader.names, event) {
      fail LogProblem.bad_line(file, reader.line, "it may be only partly written")
    }
  } catch failure {
    fail match failure {
      csv.ParseError(e) => LogProblem.bad_line(file, e.line, e.kind.message().text())
      csv.RecordError(e) => LogProblem.bad_line(file, e.line, "{e.column}: {e.message}")
      LogProblem(problem) => problem
    }
  }

  entries
}

// Decoding a row checks this too, but a log whose only line is an event has no row after that
// "header". An empty log has no header yet, and lacks nothing.
fn missing_column(header: [Text]) -> Text? {
  if header.is_empty() { return none }
  columns.first_where(column => not header.any(name => name.trim() == column))
}

// Whether a log's last line, which reads as this event, could be the start of a different one.
fn could_be_cut_short(text: Str, header: [Text], event: Event) -> Bool {
  if text.ends_with("\n") { return false }
  match header[header.size - 1].trim() {
    "slot" => true
    "quantity" => event.change is :pick(_)
    // An offset of +05 may be the start of +05:30.
    "time" => text.bytes is [.., '+' | '-', _, _]
    else => false
  }
}

fn Row.to_event(self, file: Str, line: Int) -> Event fails LogProblem {
  at = time.parse(@time)
    else fail LogProblem.bad_line(file, line, "the time isn't like 2027-01-07T08:00:00Z")
  if @slot.is_empty() { fail LogProblem.bad_line(file, line, "the slot is blank") }

  change: Change = match @event {
    :pick => :pick(@quantity else fail LogProblem.bad_line(file, line, "a pick needs a quantity"))
    :empty => :empty
    :refill => :refill
  }

  Event { at, change }
}
