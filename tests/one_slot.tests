// Worked examples, from the lines of the logs to the plan. It's 08:00, and the window is 30
// minutes. Slot A has bins of 100, and Ann could unload one there at 08:01:30.

import file_details
import io
import system { FakeDisk }
import /refill as library { Plan, plan_refills, plan_refills_with_late_bins }
import /src/forecast { Slot, Stock }
import /src/logs { LogProblem }
import /src/planner { Shortfall }
import /src/routes { FakeFloor, LayoutProblem, Travel, route }
import ./interruptions { interrupt_everywhere }
import ./log_lines { at, card, pick, refill, write_log }

with Travel = FakeFloor {}, Fs, Disk, FileInfo, FileControl = FakeDisk.new()

// What the plan says about A and its logs.
data Outcome {
  stock: Stock,
  empty_at: Moment? = none,
  margins: List<Duration?> = [],
  shortfalls: List<Shortfall> = [],
  overdue_cards: List<Text> = [],
  unfinished_logs: List<Text> = [],
}

fn plan_for_a(with_late_bins: Bool, passed: [Text] = ["A"]) -> Plan {
  slots = [Slot { id: "A", bin_size: 100, unloading: 30s }]
  (laps, now) = ([route("Ann", 1, passed)], at("08:00:00"))
  if with_late_bins {
    plan_refills_with_late_bins("logs", slots, laps, now, 30m)
  } else {
    plan_refills("logs", slots, laps, now, 30m)
  }
}

// It has to be the same with late bins and without.
fn outcome() -> Outcome {
  without = outcome_of(plan_for_a(with_late_bins: false))
  expect outcome_of(plan_for_a(with_late_bins: true)) == without
  without
}

fn outcome_of(plan: Plan) -> Outcome {
  Outcome {
    stock: plan.forecasts[0].stock,
    empty_at: plan.forecasts[0].empty_at,
    margins: plan.timetables[0].loops.flat_map(lap => lap.stops.map(stop => stop.margin)),
    shortfalls: plan.unsaveable.map(lost => lost.shortfall),
    overdue_cards: plan.overdue_cards,
    unfinished_logs: plan.unfinished_logs,
  }
}

const both_bins = Outcome { stock: :two_bins }
const overdue = Outcome { stock: :two_bins, overdue_cards: ["A"] }

fn saved(left: u32, until: Str, margin: Duration) -> Outcome {
  Outcome { stock: :second_bin(left), empty_at: at(until), margins: [margin] }
}

fn lost(ran_out: Str, minutes: Int) -> Outcome {
  Outcome { stock: :ran_out(at(ran_out)), empty_at: at(ran_out), shortfalls: [:minutes(minutes)] }
}

test "a pick at the time of a card comes from the first bin, wherever they're written" {
  var lines: List<Text> = [card("07:50:00"), pick("07:50:00", 100)]
  if each(false, true) { lines.reverse() }
  if each(false, true) {
    write_log("line.csv", lines)
  } else {
    write_log("cards.csv", lines[..1])
    write_log("picks.csv", lines[1..])
  }

  expect outcome() == saved(100, "08:30:00", 28m + 30s)
}

test "a refill at the time of a card answers it, even if it's written first" {
  write_log("line.csv", [pick("07:45:00", 60), refill("07:50:00"), card("07:50:00")])
  expect outcome() == both_bins
}

test "a card that's scanned again a second later leaves the second bin alone" {
  write_log("line.csv", [card("07:40:00"), card("07:40:01"), pick("07:50:00", 60)])
  expect outcome() == saved(40, "08:20:00", 18m + 30s)
}

test "a card 30 seconds after the last that counted isn't a repeat" {
  write_log("line.csv", [
    card("07:40:00"),
    card("07:40:20"),
    card("07:40:30"),
    pick("07:50:00", 60),
  ])
  expect outcome() == lost("07:40:30", 21)
}

test "a repeat may be in another log, or come after picks" {
  write_log("a.csv", [card("07:40:00")])
  write_log("b.csv", [
    card("07:40:00"),
    pick("07:40:10", 10),
    card("07:40:29"),
    pick("07:50:00", 50),
  ])
  expect outcome() == saved(40, "08:20:00", 18m + 30s)
}

test "a card that follows a refill isn't a repeat" {
  write_log("line.csv", [
    card("07:40:00"),
    refill("07:40:10"),
    card("07:40:20"),
    pick("07:50:00", 60),
  ])
  expect outcome() == saved(40, "08:20:00", 18m + 30s)
}

test "a refill is between two cards if it's at the time of the first, but not of the second" {
  write_log("cards.csv", [card("07:40:00"), card("07:40:20")])
  write_log("refills.csv", [refill("07:40:00")])
  expect outcome().stock == :second_bin(100)
  write_log("refills.csv", [refill("07:40:20")])
  expect outcome().stock == :two_bins
}

test "a second bin's late card may be repeated too" {
  write_log("a.csv", [card("07:20:00"), pick("07:35:00", 100), refill("07:40:00")])
  write_log("b.csv", [card("07:41:00"), card("07:41:02"), pick("07:50:00", 50)])
  expect outcome() == saved(50, "08:10:00", 8m + 30s)
}

test "a pick that's cut short is left out, even under a header with spaces" {
  Fs.write_file(
    "logs/a.csv",
    "time, slot, event, quantity\n2027-01-07T07:40:00Z,A,empty,\n2027-01-07T07:50:00Z,A,pick,6",
  )
  expect outcome()
    == Outcome { stock: :second_bin(100), margins: [none], unfinished_logs: ["a.csv"] }
}

test "a card is overdue once more than a bin has been picked, and the slot gets no bin" {
  write_log("a.csv", [pick("07:40:00", 100)])
  expect outcome() == both_bins
  write_log("b.csv", [pick("07:45:00", 95)])
  expect outcome() == overdue

  // A card that comes late ends the warning, and the second bin is taken to be full.
  write_log("c.csv", [card("07:50:00")])
  expect (outcome().stock, outcome().overdue_cards) == (:second_bin(100), [])
}

test "picks up to now count from the last card, and not from its refill or the window's start" {
  write_log("a.csv", [card("07:00:00"), pick("07:10:00", 80), refill("07:20:00")])
  write_log("b.csv", [pick("07:50:00", 21)])
  expect outcome() == overdue
  write_log("b.csv", [each(pick("07:50:00", 20), pick("08:01:00", 21))])
  expect outcome() == both_bins
}

test "a refill that finds both bins ends the warning" {
  write_log("a.csv", [card("07:00:00"), pick("07:10:00", 80), refill("07:20:00")])
  write_log("b.csv", [pick("07:50:00", 21), refill("07:55:00")])
  expect outcome() == both_bins
}

test "a repeat doesn't put off the warning" {
  write_log("a.csv", [card("07:00:00"), pick("07:00:10", 80), card("07:00:20")])
  write_log("b.csv", [refill("07:20:00"), pick("07:50:00", 21)])
  expect outcome() == overdue
}

test "a second bin's card is overdue too, until it's scanned" {
  write_log("a.csv", [card("07:00:00"), pick("07:10:00", 100), refill("07:20:00")])
  write_log("b.csv", [refill("07:22:00"), pick("07:50:00", 1)])
  expect outcome() == overdue
  write_log("c.csv", [card("07:21:00")])
  expect outcome() == both_bins
}

const ten_left = saved(10, "08:03:20", 1m + 50s)

test "a log that's rotated to a name with a number or a date is read" {
  write_log(each("line.csv.1", "line.csv-20270107", "LINE.CSV.2027-01-07_08"), [card("07:40:00")])
  write_log("line.csv", [pick("07:50:00", 90)])
  expect outcome() == ten_left
}

test "a log that's compressed, a backup or hidden isn't read" {
  name = each("line.csv.1.gz", "line.csv.bak", "line.csv.", ".line.csv.1")
  write_log(name, [card("07:40:00")])
  write_log("line.csv", [pick("07:50:00", 90)])
  expect outcome() == both_bins
}

test "a rotated log may be the only one, and is read once if a link leads to it" {
  write_log("line.csv.1", [card("07:40:00"), pick("07:50:00", 90)])
  expect outcome() == ten_left
  file_details.make_symlink("line.csv.1", "logs/current.csv")
  expect outcome() == ten_left
}

test "a log that's copied and emptied during a call is read once" {
  (archive, filler) = each(("archive.csv", "filler.csv"), ("previous.csv", "m-filler.csv"))
  are_made_anew = each(false, true)
  lines: List<Text> = [card("07:40:00"), pick("07:50:00", 90)]
  interrupt_everywhere(
    () => {
      write_log(archive, [])
      write_log(filler, [pick("05:00:00", 1)])
      write_log("line.csv", lines)
    },
    () => { expect outcome() == ten_left },
    () => {
      if are_made_anew { io.remove("logs/{archive}") }
      write_log(archive, lines)
      if are_made_anew { io.remove("logs/line.csv") }
      write_log("line.csv", [])
    },
  )
}

test "a pick that spans two bins all counts against the first, unless its rest follows the card" {
  write_log("a.csv", [pick("07:35:00", 90), card("07:45:00")])
  write_log("b.csv", [pick("07:45:00", 90)])
  expect outcome() == saved(100, "08:16:40", 15m + 10s)
  write_log("b.csv", [pick("07:45:00", 10), pick("07:45:01", 80)])
  expect outcome() == saved(20, "08:03:20", 1m + 50s)
}

test "after a pick that spans two bins, a slot can run out unseen, and one refill seems to fill it" {
  write_log("a.csv", [pick("07:35:00", 90), pick("07:45:00", 90), card("07:45:00")])
  write_log("b.csv", [pick("07:50:00", 20)])
  expect outcome().stock == :second_bin(80)
  write_log("c.csv", [refill("07:55:00")])
  expect outcome() == both_bins
}

// The card is on line 3, and its note comes last.
fn write_card_with_note(note: Str) {
  Fs.write_file(
    "logs/line.csv",
    """
      time,slot,quantity,event,note
      2027-01-07T07:50:00Z,A,90,pick,
      2027-01-07T07:40:00Z,A,,empty,{note}
      """,
  )
}

test "a line inside a quoted note is no event, and a note that isn't closed fails the call" {
  unclosed = "\"torn\n2027-01-07T07:45:00Z,A,,refill,"
  ending = each("", "\n")
  write_card_with_note("{unclosed}\nrescanned\"{ending}")
  expect outcome() == ten_left

  write_card_with_note("{unclosed}{ending}")
  expect plan_for_a(each(false, true)) fails LogProblem.bad_line("line.csv", 3, reason)
    and reason == "a quote isn't closed"
}

test "a note with a quote in it has to be quoted" {
  write_card_with_note(`"6"" bolt"` + each("", "\n"))
  expect outcome() == ten_left

  write_card_with_note(`6" bolt` + "\n")
  expect plan_for_a(each(false, true)) fails LogProblem.bad_line("line.csv", 3, _)
}

test "two columns with the same name fail the call, even if they're ignored" {
  Fs.write_file("logs/line.csv", "time,slot,quantity,event,note,note\n")
  expect plan_for_a(each(false, true)) fails LogProblem.bad_line("line.csv", 1, reason)
    and reason == "two columns have the same name"
}

test "a hard link to a log is a copy of it, and a symbolic link isn't" {
  write_log("line.csv", [card("07:40:00"), pick("07:50:00", 30)])
  file_details.make_hard_link("logs/line.csv", "logs/line.csv.1")
  expect outcome() == saved(40, "08:20:00", 18m + 30s)

  io.remove("logs/line.csv.1")
  file_details.make_symlink("line.csv", "logs/line.csv.1")
  expect outcome() == saved(70, "09:10:00", 1h + 8m + 30s)
}

test "events in the same microsecond count as at the same time" {
  early_card: Text = "2027-01-07T07:40:00.0000001Z,A,,empty\n"
  write_log("line.csv", [early_card, "2027-01-07T07:40:00.0000004Z,A,90,pick\n"])
  expect outcome() == saved(100, "08:33:20", 31m + 50s)
  write_log("line.csv", [early_card, "2027-01-07T07:40:00.0000011Z,A,90,pick\n"])
  expect outcome() == ten_left
}

test "a bad route is reported ahead of a folder with no logs" {
  io.make_folders("logs")
  with_late_bins = each(false, true)
  expect plan_for_a(with_late_bins, ["A", "Z"]) fails LayoutProblem.unknown_slot("Ann", "Z")
  expect plan_for_a(with_late_bins, ["A"]) fails LogProblem.no_logs
}
