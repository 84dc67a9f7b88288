import ./forecast { fake_forecast }
import ./routes { Waypoint, route }
import ./trip { Job, no_deadline }

// The slots are listed in the opposite order to the route's. Times are in microseconds.
const course = Course {
  route: routes.Route { ..route("Ann", 3, ["A", "B", "C"]), loading: 7us },
  first_departure: 1000,
  lap: 100,
  waypoints: [
    Waypoint { slot_index: 2, walk: 10 },
    Waypoint { slot_index: 1, walk: 20 },
    Waypoint { slot_index: 0, walk: 30 },
  ],
}

const job_a = Job { slot_index: 2, position: 0, walk: 10, unloading: 1, deadline: 2000 }
const job_b = Job { slot_index: 1, position: 1, walk: 20, unloading: 4, deadline: 1135 }
const job_c = Job { slot_index: 0, position: 2, walk: 30, unloading: 2, deadline: no_deadline }

fn loops_for(trips: [List<Job>], b_empty_at: Int) -> List<Loop> {
  var schedule = Schedule(course)
  for index, jobs in trips { schedule.put(index, Trip(jobs)) }
  forecasts = [
    fake_forecast("C", 2us, :second_bin(1), none),
    fake_forecast("B", 4us, :second_bin(1), moment(b_empty_at)),
    fake_forecast("A", 1us, :second_bin(1), moment(2000)),
  ]

  Timetable(schedule, forecasts).loops
}

test "each loop leaves when the last is back and the cart is loaded" {
  [first, second] = loops_for([[job_a, job_c], [job_b]], 1135) else panic("there are two trips")
  expect (first.departs_at, first.returns_at) == (moment(1000), moment(1103))
  expect first.stops == [
    Stop { slot: "A", slot_index: 2, position: 0, restocked_at: moment(1011), margin: 989us },
    Stop { slot: "C", slot_index: 0, position: 2, restocked_at: moment(1033), margin: none },
  ]

  expect (second.departs_at, second.returns_at) == (moment(1110), moment(1214))
  expect second.stops
    == [Stop { slot: "B", slot_index: 1, position: 1, restocked_at: moment(1134), margin: 1us }]
}

test "a late bin is listed apart, and holds up what comes after it" {
  lap = loops_for([[job_a, job_b.as_late_bin(), job_c]], 1025)[0]
  expect lap.late_bins
    == [LateBin { slot: "B", slot_index: 1, position: 1, restocked_at: moment(1025) }]
  expect lap.stops.map(stop => stop.restocked_at) == [moment(1011), moment(1037)]
  expect lap.returns_at == moment(1107)
}

test "a late bin that's in time after all is a stop" {
  lap = loops_for([[job_a, job_b.as_late_bin(), job_c]], 1026)[0]
  expect lap.late_bins.is_empty()
  expect lap.stops[1]
    == Stop { slot: "B", slot_index: 1, position: 1, restocked_at: moment(1025), margin: 1us }
}
