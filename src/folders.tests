// Which files are read as logs, and that each is read just once while a logger moves them.

import file_details
import system { FakeDisk, FsError }
import tasks
import ./forecast { Event }
import ./logs { read_folder }
import /tests/interruptions { interrupt_everywhere }
import /tests/log_lines { at, card, header, refill, write_log }

with Fs, Disk, FileInfo, FileControl = FakeDisk.new()

// Most logs here have one card for a slot of their own, which shows if it's lost or read twice.
const scanned = "07:40"
const one_card: List<Event> = [Event { at: at(scanned), change: :empty }]

fn card_for(slot: Str) -> Text { header + card(scanned, slot) }

// Which files are logs.

// A log isn't hidden, and has .csv at its end, or followed by a stamp with a digit in it.
fn should_be_read(name: Str) -> Bool {
  if name.starts_with(".") { return false }
  for start in 0..name.size {
    stamp = name.bytes[start..].lower_ascii().strip_prefix(".csv") else continue
    marks = stamp.filter(c => not c.is_digit())
    if stamp.is_empty() or (marks.size < stamp.size and marks.all(c => ".-_".has(c))) {
      return true
    }
  }

  false
}

test "whatever follows .csv in its name, a file is read just if that's nothing or a stamp" {
  start = each("line", "", "a.csv.old", "a.csv.1") + each(".csv", ".CsV", "_csv")
  pieces: List<Text> = ["", "0", "9", ".", "-", "_", " ", "x", "٣"]
  endings = pieces.flat_map(a => pieces.flat_map(b => pieces.map(c => a + b + c)))
  names = Set.of(endings.map(ending => start + ending) + ["other.csv"]).keys().sorted()
  for name in names { Fs.write_file("logs/{name}", card_for("({name})")) }
  expect read_folder("logs").events.keys() == names.filter(should_be_read).map(name => "({name})")
}

test "a subfolder isn't a log, even if it's named like one" {
  Fs.write_file("logs/{each("old", "old.csv")}/a.csv", card_for("A1"))
  expect read_folder("logs") fails :no_logs
  Fs.write_file("logs/line.csv", card_for("B2"))
  expect read_folder("logs").events.keys() == ["B2"]
}

test "a log that can't be read is refused, and not skipped" {
  Fs.write_file("logs/a.csv", header)
  Fs.write_file("logs/b.csv", header)
  Fs.denied.push("logs/b.csv")
  expect read_folder("logs") fails :unreadable("logs/b.csv", _)
}

// Links.

// Each file's one event is for a slot that's named after it.
test "however many names lead to a log, it's read once" {
  files: List<Text> = ["b.csv", "d.csv", "day.txt", "old/b.csv"]
  for name in files { Fs.write_file("logs/{name}", card_for(name)) }

  var reached = Set.of(files[..2])
  for link in ["a.csv", "c.csv", "e.csv"] {
    target = each(files + ["old"])
    file_details.make_symlink(system.any_path(target), "logs/{link}")
    if target != "old" { reached.add(target) }
  }

  file_details.make_symlink("c.csv", "logs/f.csv")
  expect read_folder("logs").events == Map.of(reached.keys(), name => (name, one_card))
}

test "a link to a log doesn't change its name, or its place among the others" {
  Fs.write_file("logs/b.csv", card_for("A1"))
  Fs.write_file("logs/c.csv", header + refill(scanned, "A1") + "2027-")
  without_link = read_folder("logs")
  file_details.make_symlink("c.csv", "logs/a.csv")
  expect read_folder("logs") == without_link
}

test "a link that leads nowhere is refused, and not skipped" {
  Fs.write_file("logs/a.csv", header)
  file_details.make_symlink("gone.csv", "logs/b.csv")
  expect read_folder("logs") fails :unreadable("logs/b.csv", _)
}

// Rotation.

// The ways that a logger moves its logs while keeping each line in just one.
type Rotation = to_new_name | along_by_one | by_number | by_link | by_replacing

fn Rotation.run(self) {
  match self {
    :to_new_name => {
      io.rename("logs/c.csv", "logs/d.csv")
      Fs.write_file("logs/c.csv", header)
    }
    :along_by_one => {
      io.rename("logs/b.csv", "logs/a.csv")
      io.rename("logs/c.csv", "logs/b.csv")
      Fs.write_file("logs/c.csv", header)
    }
    :by_number => {
      io.rename("logs/b.csv", "logs/c.csv.2")
      io.rename("logs/c.csv", "logs/c.csv.1")
      Fs.write_file("logs/c.csv", header)
    }
    :by_link => {
      Fs.write_file("logs/d.csv", header)
      file_details.make_symlink("d.csv", "logs/.next")
      io.rename("logs/.next", "logs/current.csv")
    }
    :by_replacing => io.save("logs/c.csv", card_for("C"))
  }
}

test "whenever the logs are rotated, a call has each event once or fails" {
  Fs.write_file("logs/a.csv", header)
  Fs.write_file("logs/b.csv", card_for("B"))
  Fs.write_file("logs/c.csv", card_for("C"))
  rotation = each(Rotation.all)
  if rotation == :by_link { file_details.make_symlink("c.csv", "logs/current.csv") }

  expected = read_folder("logs")
  _ = simulate(
    only: [],
    () => tasks.all(
      () => {
        // A log may be missing for a moment.
        logs = read_folder("logs") catch :unreadable(_, "no such file or folder") { return }
        expect logs == expected
      },
      () => rotation.run(),
    ),
  )
}

test "a log that's rotated just after the folder is listed isn't lost" {
  Fs.write_file("logs/line-1.csv", card_for("A1"))
  Fs.write_file("logs/line.csv", header)
  Fs.list.answer_next(:ok(["line.csv"]))
  expect read_folder("logs").events_at("A1") == one_card
}

test "a folder that changes during each of five reads is refused" {
  for name in ["a.csv", "b.csv"] { Fs.write_file("logs/{name}", card_for(name)) }
  changes = each(4, 5)
  for turn in 0..changes {
    Fs.list.answer_next(:ok([if turn % 2 == 0 { "a.csv" } else { "b.csv" }]))
  }

  if changes == 5 {
    expect read_folder("logs") fails :unreadable("logs", _)
  } else {
    expect read_folder("logs").events.keys() == ["a.csv", "b.csv"]
  }
}

test "a folder with a log that's cut short or rewritten during each of five reads is refused" {
  Fs.write_file("logs/a.csv", card_for("A"))
  earlier = each(card_for("B"), card_for("A") + refill("07:41", "A"))
  changes = each(4, 5)
  for _ in 0..changes { Fs.read.answer_next(:ok(copy earlier.bytes)) }

  if changes == 5 {
    expect read_folder("logs") fails :unreadable("logs", reason) and reason == "{FsError.changed}"
  } else {
    expect read_folder("logs").events == Map.of_pairs([("A", one_card)])
  }
}

test "a change anywhere in a long log is noticed" {
  line = card(scanned, "A")
  Fs.write_file("logs/a.csv", header + line.repeat(20_000))
  before = each(0, 10_000, 19_999)
  earlier = header + line.repeat(before) + card(scanned, "B") + line.repeat(19_999 - before)
  Fs.read.answer_next(:ok(copy earlier.bytes))
  expect read_folder("logs").events.keys() == ["A"]
}

test "a log that's renamed after its turn has the folder read again, and doesn't fail the call" {
  Fs.write_file("logs/a.csv.1", card_for("A"))
  Fs.list.answer_next(:ok(["a.csv"]))
  Fs.read.answer_next(:ok(copy card_for("A").bytes))
  expect read_folder("logs").events == Map.of_pairs([("A", one_card)])
}

// Lines that move from one log to another at every point in a call, while the line goes on logging.

// Each log's name, and the slots of its lines.
type Folder = Map<Text, List<Text>>

fn write_cards(name: Str, slots: [Text]) { write_log(name, slots.map(slot => card(scanned, slot))) }

fn write_folder(folder: Folder) {
  io.remove_tree("logs")
  for name, slots in folder { write_cards(name, slots) }
}

// No line is read twice, and none is lost that's in the folder both before and after.
fn check_read(before: Folder, after: Folder) {
  events = read_folder("logs").events
  for slot, cards in events { expect (slot, cards.size) == (slot, 1) }
  for slot in before.values().join([]) {
    if after.values().join([]).has(slot) { expect (slot, events.has(slot)) == (slot, true) }
  }
}

test "however a log's lines are moved to another during a call, each is read once" {
  before: Folder = Map.of_pairs([("a.csv", []), ("b.csv", ["B1", "B2"]), ("c.csv", ["C1", "C2"])])
  from = each("b.csv", "c.csv")
  to = each("a.csv", "b.csv", "c.csv", "c.csv.1")
  if to == from { return }

  // The lines follow the other log's or replace them. Their own log is then empty, or has already
  // grown to be shorter than it was, just as long or longer.
  var after = copy before
  after[to] = (if each(false, true) { before.get(to) else [] } else { [] }) + before[from]
  after[from] = List.filled_by(each(0..=3), n => "N{n}")
  are_made_anew = each(false, true)

  interrupt_everywhere(
    () => write_folder(before),
    () => check_read(before, after),
    () => {
      for name in [to, from] {
        if are_made_anew and before.has(name) { io.remove("logs/{name}") }
        write_cards(name, after[name])
      }
    },
  )
}

test "lines that are added during a call don't have the folder read again" {
  before: Folder = Map.of_pairs([("a.csv", []), ("b.csv", ["B1"])])
  after: Folder = Map.of_pairs([("a.csv", ["A1"]), ("b.csv", ["B1", "B2"])])
  interrupt_everywhere(
    () => write_folder(before),
    () => {
      listings = Fs.list.calls.size
      check_read(before, after)
      expect Fs.list.calls.size == listings + 2
    },
    () => {
      for name, slots in after { write_cards(name, slots) }
    },
  )
}
