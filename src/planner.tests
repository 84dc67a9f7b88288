import ./forecast { fake_forecast }
import ./routes { FakeFloor, Route, Travel, route, time_routes }

// Every leg takes a minute, and so does unloading.
with Travel = FakeFloor {}

const now = Moment.epoch()

fn unloaded_in(unloading: Duration, id: Str, lasts: Duration?) -> Forecast {
  fake_forecast(id, unloading, :second_bin(1), lasts.map(time => now + time))
}

fn due(id: Str, lasts: Duration?) -> Forecast { unloaded_in(1m, id, lasts) }

// A line for each loop, with its times in minutes, and then one for each unsaveable slot.
fn outline(forecasts: [Forecast], runners: [Route]) -> List<Text> {
  courses = time_routes(runners, forecasts.map(forecast => forecast.slot), now)
  (timetables, unsaveable) = assign(forecasts, courses)

  var lines = List<Text>()
  for timetable in timetables {
    for lap in timetable.loops {
      stops = lap.stops.map(stop => "{stop.slot}@{(stop.restocked_at - now) / 1m}")
      lines.push("{timetable.runner} {(lap.departs_at - now) / 1m}: {stops.join(" ")}")
    }
  }

  lines + unsaveable.map(lost => "{lost.slot} {lost.shortfall}")
}

test "only slots whose first bin is empty are served, in the route's order" {
  forecasts = [due("C", 9m), fake_forecast("B", 1m, :two_bins, none), due("A", 30m)]
  expect outline(forecasts, [route("Ann", 5, ["A", "B", "C"])]) == ["Ann 0: A@2 C@5"]
}

test "with nothing to do, nobody leaves" {
  expect outline([], []).is_empty()
  expect outline([fake_forecast("A", 1m, :two_bins, none)], [route("Ann", 5, ["A"])]).is_empty()
}

test "what doesn't fit on the cart waits for the next loop, and an idle slot comes last" {
  forecasts = [due("A", none), due("B", 30m), due("C", 20m)]
  expect outline(forecasts, [route("Ann", 2, ["A", "B", "C"])]) == ["Ann 0: B@3 C@5", "Ann 6: A@8"]
}

test "a distant slot goes before a near one that will be empty sooner" {
  with Travel = FakeFloor { legs: Map.of_pairs([(routes.Place.slot("far"), 10m)]) } {
    forecasts = [due("near", 16m), due("far", 17m)]
    expect outline(forecasts, [route("Ann", 1, ["near", "far"])])
      == ["Ann 0: far@12", "Ann 13: near@15"]
  }
}

test "a slot on two routes goes to the runner who gets there first" {
  busy = Route { ..route("Ann", 5, ["B"]), at_dock: now + 2m }
  expect outline([due("A", 1h), due("B", 1h)], [busy, route("Bob", 5, ["B", "A"])])
    == ["Bob 0: B@2 A@4"]
}

test "a slot that two runners pass makes room for one that only one of them does" {
  runners = [
    route("Ann", 1, ["shared", "own"]),
    Route { ..route("Bob", 1, ["shared"]), loading: 1m },
  ]
  expect outline([due("shared", 3m + 1s), due("own", 5m)], runners)
    == ["Ann 0: own@3", "Bob 1: shared@3"]
}

test "a slot that's slow to unload waits a loop, if that saves one further along" {
  heavy = unloaded_in(10m, "heavy", 16m)
  expect outline([heavy, due("light", 9m)], [route("Ann", 2, ["heavy", "light"])])
    == ["Ann 0: light@3", "Ann 4: heavy@15"]
}

test "a slot that was given up on is served, if a later move makes room for it" {
  // B's turn comes while D is holding up the first loop. Then A takes D's place there.
  forecasts = [unloaded_in(0s, "A", 7m), due("B", 7m), due("C", 2m), unloaded_in(5m, "D", 9m)]
  ids: List<Text> = ["A", "B", "E", "C", "D"]
  with Travel = FakeFloor { legs: Map.of(ids, id => (routes.Place.slot(id), 0s)) } {
    expect outline(forecasts, [route("Ann", 2, ["A", "B", "C", "D"])])
      == ["Ann 0: A@0 C@1", "Ann 2: B@3 D@8"]

    // There's room for just one, and the more urgent has it.
    expect outline(forecasts + [due("E", 7m + 1s)], [route("Ann", 2, ids)])
      == ["Ann 0: A@0 C@1", "Ann 2: B@3 D@8", "E minutes(1)"]
  }
}

test "a slot that was given up on gets a loop ahead of the others, if only that's in time" {
  // B's turn comes while Ann has both heavy slots. Then A takes the shared one's place.
  forecasts = [
    unloaded_in(6m, "shared", 14m),
    unloaded_in(15m, "heavy", 22m),
    unloaded_in(0s, "A", 21m),
    unloaded_in(0s, "B", 12m),
  ]

  ids = forecasts.map(forecast => forecast.slot.id)
  with Travel = FakeFloor { legs: Map.of(ids, id => (routes.Place.slot(id), 0s)) } {
    expect outline(forecasts, [route("Ann", 2, ids), route("Bob", 2, ["shared"])])
      == ["Ann 0: B@0", "Ann 1: heavy@16 A@16", "Bob 0: shared@6"]
  }
}

test "a route that passes a slot twice serves it once, on the way back if need be" {
  expect outline([due("A", 1h), due("B", 3m + 1s)], [route("Ann", 5, ["A", "B", "A"])])
    == ["Ann 0: B@3 A@5"]
}

test "a shortfall is rounded up, and a tie is too late" {
  (lasts, line) = each(
    (2m + 1us, "Ann 0: A@2"),
    (2m, "A minutes(1)"),
    (1m, "A minutes(1)"),
    (1m - 1us, "A minutes(2)"),
  )
  expect outline([due("A", lasts)], [route("Ann", 5, ["A"])]) == [line]
}

test "a shortfall counts the wait for the more urgent slots" {
  expect outline([due("A", 3m), due("B", 5m)], [route("Ann", 1, ["A", "B"])])
    == ["Ann 0: A@2", "B minutes(2)"]
}

test "a slot that has run out is short from then on, and takes no room on the cart" {
  forecasts = [fake_forecast("A", 1m, :ran_out(now - 10m), now - 10m), due("B", 4m)]
  expect outline(forecasts, [route("Ann", 1, ["A", "B"])]) == ["Ann 0: B@3", "A minutes(12)"]
}

test "a slot that no route passes is unsaveable, even if it's idle" {
  expect outline([due("A", each<Duration?>(1h, none))], []) == ["A no_route"]
}
