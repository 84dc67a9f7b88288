// Moves lines from one log to another at every point in a call, while the line goes on logging.
// Each line is a card for a slot of its own, so it shows if one is lost or read twice.

import io
import system { FakeDisk }
import /src/logs { read_folder }
import ./interruptions { interrupt_everywhere }

with Fs, Disk, FileInfo, FileControl = FakeDisk.new()

// Each log's name, and the slots of its lines.
type Folder = Map<Text, List<Text>>

fn write_log(name: Str, slots: [Text]) {
  lines = slots.map(slot => "1970-01-01T00:00:01Z,{slot},,empty\n")
  Fs.write_file("logs/{name}", "time,slot,quantity,event\n{lines.join("")}")
}

fn write_folder(folder: Folder) {
  io.remove_tree("logs")
  for name, slots in folder { write_log(name, slots) }
}

// No line is read twice, and none is lost that's in the folder both before and after.
fn check_read(before: Folder, after: Folder) {
  events = read_folder("logs").events
  for slot, cards in events { expect (slot, cards.size) == (slot, 1) }
  for slot in before.values().join([]) {
    if after.values().join([]).has(slot) { expect (slot, events.has(slot)) == (slot, true) }
  }
}

test "however a log's lines are moved to another during a call, each is read once" {
  before: Folder = Map.of_pairs([("a.csv", []), ("b.csv", ["B1", "B2"]), ("c.csv", ["C1", "C2"])])
  from = each("b.csv", "c.csv")
  to = each("a.csv", "b.csv", "c.csv", "c.csv.1")
  if to == from { return }

  // The lines follow the other log's or replace them. Their own log is then empty, or has already
  // grown to be shorter than it was, just as long or longer.
  var after = copy before
  after[to] = (if each(false, true) { before.get(to) else [] } else { [] }) + before[from]
  after[from] = List.filled_by(each(0..=3), n => "N{n}")
  are_made_anew = each(false, true)

  interrupt_everywhere(
    () => write_folder(before),
    () => check_read(before, after),
    () => {
      for name in [to, from] {
        if are_made_anew and before.has(name) { io.remove("logs/{name}") }
        write_log(name, after[name])
      }
    },
  )
}

test "lines that are added during a call don't have the folder read again" {
  before: Folder = Map.of_pairs([("a.csv", []), ("b.csv", ["B1"])])
  after: Folder = Map.of_pairs([("a.csv", ["A1"]), ("b.csv", ["B1", "B2"])])
  interrupt_everywhere(
    () => write_folder(before),
    () => {
      listings = Fs.list.calls.size
      check_read(before, after)
      expect Fs.list.calls.size == listings + 2
    },
    () => {
      for name, slots in after { write_log(name, slots) }
    },
  )
}
