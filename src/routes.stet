// Checks the runners' routes against the slot list, and times them.

import ./forecast { Slot, WorkTime, end_of_calendar }

// A number of full bins.
pub type Bins = u32 where it >= 1

// A runner, and the one-way lap that they walk from the dock back to the dock.
pub data Route {
  runner: Text,
  // How many full bins the cart holds.
  cart_bins: Bins,
  // When the runner is next free at the dock. A time in the past means that they're there now.
  at_dock: Moment,
  // How long it takes to load the cart before each loop.
  loading: WorkTime,
  // The ids of the slots that the lap passes, in order.
  slots: List<Text>,
}

// One end of a leg of a route.
pub type Place = dock | slot(Text)

// The caller's knowledge of the floor.
pub port Travel {
  // How long the runner takes to walk between two places that are neighbors on their route. It's
  // asked once for each leg, in order. A negative time aborts the call.
  time(runner: Str, from: Place, to: Place) readonly -> Duration
    guarded claim result >= 0s
}

// Why the slots and routes can't be planned for.
pub type LayoutProblem =
  // Two slots have this id.
  | repeated_slot(Text)
  // This runner has two routes.
  | repeated_runner(Text)
  // A route passes a slot that isn't in the slot list.
  | unknown_slot(runner: Text, slot: Text)
  // This runner's loops could run past the end of the calendar, some 18,000 years from now.
  | route_too_long(Text)

LayoutProblem is Shown {
  fn text(self) -> Text {
    match self {
      :repeated_slot(id) => "two slots have the id {id}"
      :repeated_runner(runner) => "{runner} has two routes"
      :unknown_slot(runner, slot) => "{runner}'s route passes {slot}, which isn't in the slot list"
      :route_too_long(runner) => "{runner}'s route takes too long to put on a calendar"
    }
  }
}

// A route with its times worked out. They're counted in microseconds, and not as Moments and
// Durations, whose arithmetic would stop silently at the end of the calendar.
pub data Course {
  route: Route,
  first_departure: Int,
  // The walk from the dock all the way around.
  lap: Int,
  // One for each of the route's slots.
  waypoints: List<Waypoint>,
}

// `walk` is the whole walk from the dock.
pub data Waypoint { slot_index: Size, walk: Int }

pub fn time_routes(routes: [Route], slots: [Slot], now: Moment) -> List<Course>
    fails LayoutProblem {
  var slot_indexes = Map<Text, Size>()
  for index, slot in slots {
    if slot_indexes.has(slot.id) { fail :repeated_slot(slot.id) }
    slot_indexes[slot.id] = index
  }

  var runners = Set<Text>(), courses = List<Course>()
  for route in routes {
    if runners.has(route.runner) { fail :repeated_runner(route.runner) }
    runners.add(route.runner)

    course = Course(route, slot_indexes, now)
    if not course.fits_calendar(slots) { fail :route_too_long(route.runner) }
    courses.push(course)
  }

  courses
}

fn Course.new(route: Route, slot_indexes: Map<Text, Size>, now: Moment) -> Course
    fails LayoutProblem {
  var waypoints = List<Waypoint>(), walk = 0
  for position, id in route.slots {
    slot_index = slot_indexes.get(id) else fail :unknown_slot(route.runner, id)
    walk = walk.checked_add(route.leg(position)) else fail :route_too_long(route.runner)
    waypoints.push(Waypoint { slot_index, walk })
  }

  lap = walk.checked_add(route.leg(route.slots.size)) else fail :route_too_long(route.runner)
  first_departure = max(now.micros(), route.at_dock.micros()) + route.loading.micros()
  Course { route, first_departure, lap, waypoints }
}

// The walk to a position from the one before it. The dock is at both ends of the route.
fn Route.leg(self, position: Int) -> Int {
  Travel.time(@runner, @place(position - 1), @place(position)).micros()
}

fn Route.place(self, position: Int) -> Place {
  if @slots.get(position) is some(id) { :slot(id) } else { :dock }
}

// Whether the runner could finish even if each slot took a loop of its own. That keeps every time
// that the planner works out in range.
fn Course.fits_calendar(self, slots: [Slot]) -> Bool {
  var end = i128(@first_departure)
  for waypoint in @waypoints {
    end += i128(@lap) + slots[waypoint.slot_index].unloading.micros() + @route.loading.micros()
  }

  end <= end_of_calendar
}
