with Travel = FakeFloor {}

const now = Moment.epoch()

const shelf: List<Slot> = [
  Slot { id: "A", bin_size: 10, unloading: 30s },
  Slot { id: "B", bin_size: 10, unloading: 30s },
]

test "walks add up along the route, and the lap ends at the dock" {
  floor = FakeFloor { legs: Map.of_pairs([(Place.slot("B"), 2m), (Place.dock, 4m)]) }
  with Travel = floor {
    course = time_routes([route("Ann", 2, ["B", "A"])], shelf, now)[0]
    expect course.waypoints == [
      Waypoint { slot_index: 1, walk: 120_000_000 },
      Waypoint { slot_index: 0, walk: 180_000_000 },
    ]
    expect course.lap == 420_000_000
  }
}

test "the caller is asked about each leg, in order" {
  _ = time_routes([route("Ann", 2, ["B", "A"])], shelf, now)
  expect Travel.time.calls.map(call => "{call.args.runner} {call.args.from} {call.args.to}")
    == [`Ann dock slot("B")`, `Ann slot("B") slot("A")`, `Ann slot("A") dock`]
}

test "a runner first leaves when they're at the dock and have loaded" {
  (at_dock, departure) = each((now - 1h, now + 2m), (now + 5m, now + 7m))
  ann = Route { ..route("Ann", 2, ["A"]), at_dock, loading: 2m }
  expect time_routes([ann], shelf, now)[0].first_departure == departure.micros()
}

test "names that are repeated or unknown are refused" {
  ann = route("Ann", 2, ["A"])
  expect time_routes([ann], shelf + [shelf[1]], now) fails :repeated_slot("B")
  expect time_routes([ann, ann], shelf, now) fails :repeated_runner("Ann")
  expect time_routes([route("Ann", 2, ["A", "a"])], shelf, now) fails :unknown_slot("Ann", "a")
}

test "a route that would run off the calendar is refused" {
  passes = each(1, 20)
  with Travel = FakeFloor { legs: Map.of_pairs([(Place.slot("A"), 1us * (1 << 60))]) } {
    expect time_routes(
      [route("Ann", 2, List.filled(passes, "A"))],
      shelf,
      now,
    ) fails :route_too_long("Ann")
  }
}

test "a route is accepted right up to the end of the calendar" {
  // Each of the two loops is an hour of loading, three minutes of walking and one unloading.
  last_start = Moment.epoch() + 1us * end_of_calendar - (1h + 3m + 30s) * 2
  ann = Route { ..route("Ann", 1, ["A", "B"]), loading: 1h }

  // The check leaves time to load once more, after the last loop.
  expect time_routes([ann], shelf, last_start - 1h) succeeds
  expect time_routes([ann], shelf, last_start - 1h + 1us) fails :route_too_long("Ann")

  // Two bins for each slot could take two more loops.
  earlier_start = last_start - 1h - (1h + 3m + 30s) * 2
  expect time_routes([ann], shelf, earlier_start, bins_per_slot: 2) succeeds
  expect time_routes([ann], shelf, earlier_start + 1us, bins_per_slot: 2) fails :route_too_long(
    "Ann"
  )
}

test "a problem's text says what to mend" {
  expect "{LayoutProblem.repeated_slot("A")}" == "two slots have the id A"
  expect "{LayoutProblem.repeated_runner("Ann")}" == "Ann has two routes"
  expect "{LayoutProblem.unknown_slot("Ann", "A")}"
    == "Ann's route passes A, which isn't in the slot list"
  expect "{LayoutProblem.route_too_long("Ann")}"
    == "Ann's route takes too long to put on a calendar"
}
