// Worked examples of late bins, from the lines of the logs to the plan. It's 08:00, and the window
// is 30 minutes. Each slot has bins of 100 and takes 30 seconds to unload, and each leg is a
// minute.

import system { FakeDisk }
import /refill { Plan, plan_refills, plan_refills_with_late_bins }
import /src/forecast { Slot }
import /src/routes { FakeFloor, Place, Route, Travel, route }
import ./log_lines { at, card, pick, write_log }

with Travel = FakeFloor {}, Fs, Disk, FileInfo, FileControl = FakeDisk.new()

const slots: List<Slot> = ["A", "B", "C", "D"].map(id => Slot { id, bin_size: 100, unloading: 30s })

fn ann() -> Route { route("Ann", 2, ["A", "B", "C"]) }

fn clock_of(moment: Moment) -> Text { "{moment}"[11..19] }

fn idle(id: Str) -> Text { card("07:40", id) }
fn ran_out(id: Str, clock: Str) -> Text { idle(id) + pick(clock, 100, id) }

// It has had 120 parts picked, and has 4 left for each minute until then.
fn empties(id: Str, clock: Str) -> Text {
  left = 4 * ((at(clock) - at("08:00")) / 1m)
  pick("07:35", 20 + left, id) + idle(id) + pick("07:45", 100 - left, id)
}

// A line for each loop, with its stops and then its late bins, and one for each unsaveable slot.
fn outline(plan: Plan) -> List<Text> {
  var lines = List<Text>()
  for timetable in plan.timetables {
    for lap in timetable.loops {
      stops = lap.stops.map(stop => {
        margin = stop.margin.map(spare => "{spare.seconds()} s to spare") else "no margin"
        "{stop.slot} {clock_of(stop.restocked_at)} with {margin}"
      })

      late = lap.late_bins.map(bin => "late {bin.slot} {clock_of(bin.restocked_at)}")
      times = "{clock_of(lap.departs_at)} to {clock_of(lap.returns_at)}"
      lines.push("{timetable.runner} {times}: {(stops + late).join(", ")}")
    }
  }

  lines + plan.unsaveable.map(lost => "{lost.slot} {lost.shortfall}")
}

fn with_late_bins(lines: [Text], runners: [Route]) -> List<Text> {
  write_log("line.csv", lines)
  outline(plan_refills_with_late_bins("logs", slots, runners, at("08:00"), 30m))
}

// Ann's plan for the logs that were last written.
fn without_late_bins() -> List<Text> {
  outline(plan_refills("logs", slots, [ann()], at("08:00"), 30m))
}

test "a slot that has run out gets two late bins, and one on no route gets none" {
  expect with_late_bins([ran_out("A", "07:55"), ran_out("D", "07:55")], [ann()])
    == ["Ann 08:00:00 to 08:05:00: late A 08:01:30, late A 08:02:00", "A minutes(7)", "D no_route"]
  expect without_late_bins() == ["A minutes(7)", "D no_route"]
}

test "a late bin joins a loop, and its unloading comes out of the margins" {
  expect with_late_bins([empties("A", "08:01"), empties("B", "08:10")], [ann()])
    == ["Ann 08:00:00 to 08:05:00: B 08:03:00 with 420 s to spare, late A 08:01:30", "A minutes(1)"]
}

test "a late bin waits for a new loop if it would make a stop late" {
  expect with_late_bins([empties("A", "08:01"), empties("B", "08:03")], [ann()]) == [
    "Ann 08:00:00 to 08:04:30: B 08:02:30 with 30 s to spare",
    "Ann 08:04:30 to 08:09:00: late A 08:06:00",
    "A minutes(5)",
  ]

  expect without_late_bins()
    == ["Ann 08:00:00 to 08:04:30: B 08:02:30 with 30 s to spare", "A minutes(1)"]
}

test "first late bins go in the order that the slots ran out, and then second ones" {
  lines = [ran_out("A", "07:58"), ran_out("B", "07:50"), ran_out("C", "07:55")]
  expect with_late_bins(lines, [ann()]) == [
    "Ann 08:00:00 to 08:05:00: late B 08:02:30, late C 08:04:00",
    "Ann 08:05:00 to 08:10:00: late A 08:06:30, late B 08:08:00",
    "Ann 08:10:00 to 08:15:00: late A 08:11:30, late C 08:14:00",
    "B minutes(13)",
    "C minutes(9)",
    "A minutes(9)",
  ]
}

test "the stop with the latest empty time gives way to a first late bin" {
  lines = [empties("A", "08:01"), empties("B", "08:20"), empties("C", "08:10")]
  expect with_late_bins(lines, [ann()]) == [
    "Ann 08:00:00 to 08:05:00: C 08:04:00 with 360 s to spare, late A 08:01:30",
    "Ann 08:05:00 to 08:09:30: B 08:07:30 with 750 s to spare",
    "A minutes(1)",
  ]
}

test "a stop with no empty time gives way first, and none gives way to a second late bin" {
  expect with_late_bins([ran_out("A", "07:55"), idle("B"), empties("C", "08:20")], [ann()]) == [
    "Ann 08:00:00 to 08:05:00: C 08:04:00 with 960 s to spare, late A 08:01:30",
    "Ann 08:05:00 to 08:10:00: B 08:08:00 with no margin, late A 08:06:30",
    "A minutes(7)",
  ]
}

test "of two stops that empty together, the later in the slot list gives way" {
  lines = [empties("A", "08:01"), empties("B", "08:20"), empties("C", "08:20")]
  expect with_late_bins(lines, [route("Ann", 2, ["A", "C", "B"])]) == [
    "Ann 08:00:00 to 08:05:00: B 08:04:00 with 960 s to spare, late A 08:01:30",
    "Ann 08:05:00 to 08:09:30: C 08:07:30 with 750 s to spare",
    "A minutes(1)",
  ]
}

test "a slot is saved after all, if another's late bin moves the stop that held it up" {
  unloadings: List<(Text, Duration)> = [("A", 0s), ("B", 1m), ("C", 1m), ("D", 5m)]
  uneven = unloadings.map(((id, unloading)) => Slot { id, bin_size: 100, unloading })
  write_log("line.csv", [
    ran_out("A", "07:55"),
    empties("B", "08:07"),
    empties("C", "08:02"),
    empties("D", "08:09"),
  ])
  runners = [route("Ann", 2, ["A", "B", "C", "D"])]

  // Only the walk back to the dock takes any time.
  with Travel = FakeFloor { legs: Map.of(uneven, slot => (Place.slot(slot.id), 0s)) } {
    expect plan_refills("logs", uneven, runners, at("08:00"), 30m).unsaveable.map(lost => lost.slot)
      == ["A", "B"]
    expect outline(plan_refills_with_late_bins("logs", uneven, runners, at("08:00"), 30m)) == [
      "Ann 08:00:00 to 08:02:00: C 08:01:00 with 60 s to spare, late A 08:00:00",
      "Ann 08:02:00 to 08:09:00: B 08:03:00 with 240 s to spare, D 08:08:00 with 60 s to spare",
      "Ann 08:09:00 to 08:10:00: late A 08:09:00",
      "A minutes(5)",
    ]
  }
}

test "a late bin waits while the cart is full of stops that can't" {
  lines = [empties("A", "08:01"), empties("B", "08:05"), empties("C", "08:06")]
  expect with_late_bins(lines, [ann()]) == [
    "Ann 08:00:00 to 08:05:00: B 08:02:30 with 150 s to spare, C 08:04:00 with 120 s to spare",
    "Ann 08:05:00 to 08:09:30: late A 08:06:30",
    "A minutes(6)",
  ]
}

test "a tie goes to the earlier route, and a second bin may go with another runner" {
  runners = [ann(), Route { ..route("Bob", 1, ["C"]), at_dock: at("08:01"), loading: 1m }]
  expect with_late_bins([empties("C", "08:01")], runners)
    == ["Ann 08:00:00 to 08:04:30: late C 08:03:30", "C minutes(3)"]
  expect with_late_bins([ran_out("C", "07:55")], runners) == [
    "Ann 08:00:00 to 08:04:30: late C 08:03:30",
    "Bob 08:02:00 to 08:04:30: late C 08:03:30",
    "C minutes(9)",
  ]
}
