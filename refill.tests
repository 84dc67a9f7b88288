import system { FakeDisk }
import ./src/routes { FakeFloor, Place, Travel, route }

with Travel = FakeFloor {}, Fs, Disk, FileInfo, FileControl = FakeDisk.new()

const noon = Moment.epoch() + 12h

fn slot_named(id: Str) -> Slot { Slot { id, bin_size: 100, unloading: 30s } }

fn write_logs() {
  Fs.write_file(
    "logs/cards.csv",
    """
      time,slot,quantity,event
      1970-01-01T11:40:00Z,bolts,,empty
      1970-01-01T11:41:00Z,nuts,,empty
      1970-01-01T11:42:00Z,rivets,,empty
      """,
  )
  Fs.write_file(
    "logs/picks.csv",
    """
      time,slot,quantity,event
      1970-01-01T11:50:00Z,bolts,60,pick
      1970-01-01T11:55:00Z,nuts,99,pick
      1970-01-01T11:59:00Z,nu
      """,
  )
}

fn plan_at_noon() -> Plan {
  ids: List<Text> = ["pins", "bolts", "nuts"]
  plan_refills("logs", ids.map(id => slot_named(id)), [route("Ann", 4, ids)], noon, 30m)
}

test "a folder of logs becomes a plan" {
  write_logs()
  plan = plan_at_noon()

  // The 40 bolts that are left last 20 minutes, at 60 in half an hour.
  expect plan.forecasts.map(forecast => forecast.stock)
    == [:two_bins, :second_bin(40), :second_bin(1)]
  [only] = plan.timetables[0].loops else panic("one loop is enough")
  expect only.departs_at == noon
  expect only.stops.map(stop => (stop.slot, stop.margin)) == [("bolts", 17m + 30s)]

  expect plan.unsaveable == [Unsaveable { slot: "nuts", slot_index: 2, shortfall: :minutes(4) }]
  expect plan.unknown_slots == ["rivets"]
  expect plan.unfinished_logs == ["picks.csv"]
}

fn plan_bolts(lines: [Text], window: Window) -> Plan {
  Fs.write_file("logs/line.csv", "time,slot,quantity,event\n{lines.join("\n")}\n")
  plan_refills("logs", [slot_named("bolts")], [route("Ann", 1, ["bolts"])], noon, window)
}

test "steady use gives the same empty time, whatever the caller's window" {
  // Two bolts are picked each minute, so a full bin lasts 50 minutes.
  picks = List.filled_by(120, ago => "{noon - 1m * ago},bolts,2,pick")
  minutes = each(1, 10, 30, 60)
  forecast = plan_bolts(picks + ["{noon},bolts,,empty"], 1m * minutes).forecasts[0]
  expect (forecast.rate.parts, forecast.rate.per) == (u64(2 * minutes), 1m * minutes)
  expect forecast.empty_at == noon + 50m
}

test "equal picks in one second each count, and so does a copy of a log" {
  pick = "{noon - 1m},bolts,10,pick"
  Fs.write_file("logs/other.csv", "time,slot,quantity,event\n{pick}\n")
  forecast = plan_bolts(["{noon - 2m},bolts,,empty", pick, pick], 30m).forecasts[0]
  expect (forecast.stock, forecast.rate.parts) == (:second_bin(70), 30)

  Fs.write_file("logs/other copy.csv", Fs.files["logs/other.csv"])
  expect plan_at_noon().forecasts[1].stock == :second_bin(60)
}

test "unknown slots are sorted, and each is named once" {
  lines = ["rivets", "clips", "bolts", "rivets", "Bolts"].map(id => "{noon},{id},1,pick")
  expect plan_bolts(lines, 30m).unknown_slots == ["Bolts", "clips", "rivets"]
}

test "a failing disk gives a failure or the whole plan, and never part of one" {
  write_logs()
  expected = plan_at_noon()
  simulate(() => {
    plan = plan_at_noon() catch LogProblem(problem) {
      expect problem is :unreadable(_, _)
      return
    }

    expect plan == expected
  })
}

test "a route is refused if its late bins would run off the calendar" {
  card = "{noon - 1h},bolts,,empty"
  _ = plan_bolts([card, "{noon - 1m},bolts,100,pick"], 30m)

  // There's time for one loop, and the slot needs two.
  last_hour = Moment.epoch() + 1us * forecast.end_of_calendar - 1h
  ann = Route { ..route("Ann", 1, ["bolts"]), at_dock: last_hour, loading: 28m }
  expect plan_refills("logs", [slot_named("bolts")], [ann], noon, 30m) succeeds
  expect plan_refills_with_late_bins(
    "logs",
    [slot_named("bolts")],
    [ann],
    noon,
    30m,
  ) fails LayoutProblem.route_too_long("Ann")
}

// The ends of each range, and something ordinary between them.
test "the largest and smallest numbers give a plan or a refusal, and never a panic" {
  write_logs()
  longest = 1us * (1 << 60)
  now = each(noon - longest, noon, noon + longest - 10m, noon + longest)
  bin_size: u32 = each(1, 100, 4_294_967_295)
  unloading = each(0s, 1m, longest / 5, longest)
  slots = ["bolts", "nuts"].map(id => Slot { id, bin_size, unloading })
  ann = Route { ..route("Ann", 1, ["bolts", "nuts"]), loading: each(0s, longest / 7, longest) }

  with Travel = FakeFloor { legs: Map.of_pairs([(Place.dock, each(0s, longest / 5, longest))]) } {
    (window, with_late_bins) = (each(1us, 30m, longest), each(false, true))
    plan = make_plan(
      "logs",
      slots,
      [ann],
      now,
      window,
      with_late_bins,
    ) catch LayoutProblem(problem) {
      expect problem == :route_too_long("Ann")
      return
    }

    stops = plan.timetables[0].loops.sum(lap => lap.stops.size)
    expect stops + plan.unsaveable.size == if now < noon { 0 } else { 2 }
  }
}

test "the largest and smallest usual rates give a plan" {
  write_logs()
  longest = 1us * (1 << 60)
  now = each(noon, noon + 1h, Moment.epoch() + 1us * forecast.end_of_calendar - 1h)
  usual_rate = forecast.Rate { parts: each(1, u64.max_value()), per: each(1us, 1h, longest) }
  slots = ["bolts", "nuts"].map(id => Slot { ..slot_named(id), usual_rate })
  ann = route("Ann", 1, ["bolts", "nuts"])
  plan = make_plan("logs", slots, [ann], now, each(1us, 30m, longest), each(false, true))
  expect plan.timetables[0].loops.sum(lap => lap.stops.size) + plan.unsaveable.size == 2
}
