// Checks the runners' routes against the slot list, and times them.

import ./forecast { Slot, WorkTime, end_of_calendar }

// A number of full bins.
pub type Bins = u32 where it >= 1

// A runner, and the one-way lap that they walk from the dock back to the dock.
pub data Route {
  runner: Text,
  // How many full bins the cart holds.
  cart_bins: Bins,
  // When the runner is next free at the dock. A time in the past means that they're there now.
  at_dock: Moment,
  // How long it takes to load the cart before each loop.
  loading: WorkTime,
  // The ids of the slots that the lap passes, in order.
  slots: List<Text>,
}

// One end of a leg of a route.
pub type Place = dock | slot(Text)

// The caller's knowledge of the floor.
pub port Travel {
  // How long the runner takes to walk between two places that are neighbors on their route. It's
  // asked once for each leg, in order. A negative time aborts the call.
  time(runner: Str, from: Place, to: Place) readonly -> Duration
    guarded claim result >= 0s
}

// Why the slots and routes can't be planned for.
pub type LayoutProblem =
  // Two slots have this id.
  | repeated_slot(Text)
  // This runner has two routes.
  | repeated_runner(Text)
  // A route passes a slot that isn't in the slot list.
  | unknown_slot(runner: Text, slot: Text)
  // This runner's loops could run past the end of the calendar, some 18,000 years from now.
  | route_too_long(Text)

LayoutProblem is Shown {
  fn text(self) -> Text {
    match self {
      :repeated_slot(id) => "two slots have the id {id}"
      :repeated_runner(runner) => "{runner} has two routes"
      :unknown_slot(runner, slot) => "{runner}'s route passes {slot}, which isn't in the slot list"
      :route_too_long(runner) => "{runner}'s route takes too long to put on a calendar"
    }
  }
}

// A route with its times worked out. They're counted in microseconds, and not as Moments and
// Durations, whose arithmetic would stop silently at the end of the calendar.
pub data Course {
  route: Route,
  first_departure: Int,
  // The walk from the dock all the way around.
  lap: Int,
  // One for each of the route's slots.
  waypoints: List<Waypoint>,
}

// `walk` is the whole walk from the dock.
pub data Waypoint { slot_index: Size, walk: Int }

pub spec fn have_unique_ids(slots: [Slot]) -> Bool {
  every later in 0..slots.size {
    every earlier in 0..later { slots[earlier].id != slots[later].id }
  }
}

pub spec fn Course.passes_its_slots(self, slots: [Slot]) -> Bool {
  @waypoints.size == @route.slots.size and every position, waypoint in @waypoints {
    waypoint.slot_index < slots.size and slots[waypoint.slot_index].id == @route.slots[position]
  }
}

// Each slot is reached between the start of the lap and its end.
pub spec fn Course.is_forward(self) -> Bool {
  @lap >= 0 and every waypoint in @waypoints { 0 <= waypoint.walk <= @lap }
}

pub spec fn Course.starts_when_free(self, now: Moment) -> Bool {
  @first_departure == max(now.micros(), @route.at_dock.micros()) + @route.loading.micros()
}

// The walk to each slot is the sum of the legs up to it, and the lap is the sum of them all.
pub spec fn Course.has_legs(self, legs: [Int]) -> Bool {
  legs.size == @route.slots.size + 1
    and @waypoints.size == @route.slots.size
    and @lap == legs.sum()
    and every position, waypoint in @waypoints { waypoint.walk == legs[..position + 1].sum() }
}

spec fn Route.has_at(self, position: Int, place: Place) -> Bool {
  if 0 <= position < @slots.size { place == :slot(@slots[position]) } else { place == :dock }
}

// `bins_per_slot` is the most that the plan may take to one slot.
pub fn time_routes(
  routes: [Route],
  slots: [Slot],
  now: Moment,
  bins_per_slot: u8 = 1,
) -> List<Course> fails LayoutProblem {
  claim if succeeds { have_unique_ids(slots) }
  claim if succeeds {
    result.size == routes.size and every index, course in result {
      course.route == routes[index]
        and course.passes_its_slots(slots)
        and course.is_forward()
        and course.starts_when_free(now)
    }
  }

  claim if succeeds {
    every course in result {
      any Route.legs(asked) returned legs { asked == course.route and course.has_legs(legs) }
    }
  }

  var slot_indexes = Map<Text, Size>()
  for index, slot in slots {
    invariant every id, at in slot_indexes { at < slots.size and slots[at].id == id }
    invariant every at in 0..index { slot_indexes.get(slots[at].id) == at }

    if slot_indexes.has(slot.id) { fail :repeated_slot(slot.id) }
    slot_indexes[slot.id] = index
  }

  var runners = Set<Text>(), courses = List<Course>()
  for done, route in routes {
    invariant courses.size == done and every index, course in courses {
      course.route == routes[index]
        and course.passes_its_slots(slots)
        and course.is_forward()
        and course.starts_when_free(now)
    }

    if runners.has(route.runner) { fail :repeated_runner(route.runner) }
    runners.add(route.runner)

    course = Course(route, route.legs(), slot_indexes, now)
    if not course.fits_calendar(slots, bins_per_slot) { fail :route_too_long(route.runner) }
    courses.push(course)
  }

  courses
}

// Asks for the walk to each of the route's slots from the place before it, and then to the dock.
fn Route.legs(self) -> List<Int> {
  claim result.size == @slots.size + 1 and Travel.time.calls.size == result.size
  claim every leg in result { leg >= 0 }
  claim every position, call in Travel.time.calls {
    call.args.runner == @runner
      and @has_at(position - 1, call.args.from)
      and @has_at(position, call.args.to)
      and call.result is some(time)
      and result[position] == time.micros()
  }

  var legs = List<Int>()
  for position in 0..@slots.size + 1 {
    legs.push(Travel.time(@runner, @place(position - 1), @place(position)).micros())
  }

  legs
}

fn Course.new(route: Route, legs: [Int], slot_indexes: Map<Text, Size>, now: Moment) -> Course
    fails LayoutProblem {
  proved require legs.size == route.slots.size + 1 and every leg in legs { leg >= 0 }
  claim if succeeds {
    result.route == route
      and result.starts_when_free(now)
      and result.has_legs(legs)
      and every position, waypoint in result.waypoints {
        slot_indexes.get(route.slots[position]) == waypoint.slot_index
      }
  }

  claim if succeeds { result.is_forward() }

  var waypoints = List<Waypoint>(), walk = 0
  for position, id in route.slots {
    invariant waypoints.size == position and walk == legs[..position].sum() and walk >= 0

    slot_index = slot_indexes.get(id) else fail :unknown_slot(route.runner, id)
    walk = walk.checked_add(legs[position]) else fail :route_too_long(route.runner)
    waypoints.push(Waypoint { slot_index, walk })
  }

  lap = walk.checked_add(legs[route.slots.size]) else fail :route_too_long(route.runner)
  first_departure = max(now.micros(), route.at_dock.micros()) + route.loading.micros()
  Course { route, first_departure, lap, waypoints }
}

fn Route.place(self, position: Int) -> Place {
  if @slots.get(position) is some(id) { :slot(id) } else { :dock }
}

// Whether the runner could finish even if each bin took a loop of its own. That keeps every time
// that the planner works out in range.
fn Course.fits_calendar(self, slots: [Slot], bins_per_slot: u8) -> Bool {
  var end = i128(@first_departure)
  for waypoint in @waypoints {
    turnaround =
      i128(@lap) + slots[waypoint.slot_index].unloading.micros() + @route.loading.micros()
    end += turnaround * bins_per_slot
  }

  end <= end_of_calendar
}
