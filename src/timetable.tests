import ./routes { route }
import ./trip { Job }

test "each loop leaves when the last is back and the cart is loaded" {
  ann = routes.Route { ..route("Ann", 2, ["A", "B", "C"]), loading: 7us }
  var schedule = Schedule(Course { route: ann, first_departure: 1000, lap: 100, waypoints: [] })
  schedule.put(0, Trip([
    Job { slot_index: 5, position: 0, walk: 10, unloading: 1, deadline: 2000 },
    Job { slot_index: 4, position: 2, walk: 30, unloading: 2, deadline: no_deadline },
  ]))
  schedule.put(1, Trip([
    Job { slot_index: 3, position: 1, walk: 20, unloading: 4, deadline: 1135 },
  ]))

  [first, second] = Timetable(schedule).loops else panic("there are two trips")
  expect (first.departs_at, first.returns_at) == (moment(1000), moment(1103))
  expect first.stops == [
    Stop { slot: "A", slot_index: 5, position: 0, restocked_at: moment(1011), margin: 989us },
    Stop { slot: "C", slot_index: 4, position: 2, restocked_at: moment(1033), margin: none },
  ]

  expect (second.departs_at, second.returns_at) == (moment(1110), moment(1214))
  expect second.stops
    == [Stop { slot: "B", slot_index: 3, position: 1, restocked_at: moment(1134), margin: 1us }]
}
