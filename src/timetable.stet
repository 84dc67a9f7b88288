// A runner's schedule as the caller sees it, with a time for each departure and each bin.

part lemmas/timetable

import ./forecast { Forecast }
import ./rules
import ./schedule { Schedule, departure }
import ./routes { Course }
import ./trip { Job, Trip, no_deadline }

// One runner's next loops, in the order that they leave.
pub data Timetable { runner: Text, loops: List<Loop> }

// One lap of the route, which carries a bin for each of its stops, and its late bins.
pub data Loop {
  // When the loaded cart leaves the dock.
  departs_at: Moment,
  // When it's back at the dock.
  returns_at: Moment,
  // The slots that it saves, in the order of the route.
  stops: List<Stop>,
  // In the order of the route. There are none unless they were asked for.
  late_bins: List<LateBin> = [],
}

pub data Stop {
  // The slot's id.
  slot: Text,
  // Where the slot is in the slot list, and in the plan's forecasts.
  slot_index: Size,
  // Where the slot is in the route's slots.
  position: Size,
  // When the bin has been unloaded.
  restocked_at: Moment,
  // The time from then until the slot's projected empty time, if it has one.
  margin: Duration?,
}

// A bin for an unsaveable slot, which is empty by the time that it comes.
pub data LateBin {
  // The slot's id.
  slot: Text,
  // Where the slot is in the slot list, and in the plan's forecasts.
  slot_index: Size,
  // Where the slot is in the route's slots.
  position: Size,
  // When the bin has been unloaded.
  restocked_at: Moment,
}

pub spec fn Timetable.shows(self, schedule: Schedule) -> Bool {
  @runner == schedule.course.route.runner
    and @loops.size == schedule.trips.size
    and every index, lap in @loops {
      lap.shows(
        schedule.course,
        schedule.trips[index],
        departure(schedule.course, schedule.trips, index),
      )
    }
}

spec fn Loop.shows(self, course: Course, trip: Trip, departs: Int) -> Bool {
  @departs_at.micros() == departs
    and @returns_at.micros() == departs + course.lap + trip.unloading
    and @stops.size == trip.jobs.size
    and every at, stop in @stops { stop.shows(course, trip, at, departs) }
}

spec fn Stop.shows(self, course: Course, trip: Trip, at: Int, departs: Int) -> Bool {
  job = trip.jobs.get(at) else return false
  restocked = departs + job.walk + trip.jobs[..at + 1].sum(done => done.unloading)
  course.route.slots.get(job.position) == @slot
    and @slot_index == job.slot_index
    and @position == job.position
    and @restocked_at.micros() == restocked
    and match @margin {
      some(margin) => job.deadline != no_deadline
        and (margin.micros() == job.deadline - restocked
          or not (0 <= job.deadline - restocked <= 1 << 60))
      none => job.deadline == no_deadline
    }
}

pub fn Timetable.new(schedule: Schedule, forecasts: [Forecast]) -> Timetable {
  claim result.shows(schedule)

  course = schedule.course
  var loops = List<Loop>(), departs = course.first_departure
  for index, trip in schedule.trips {
    invariant loops.size == index and departs == departure(course, schedule.trips, index)

    loops.push(Loop(course, trip, departs, forecasts))
    departs += schedule.turnaround(trip)
  }

  Timetable { runner: course.route.runner, loops }
}

// A bin that comes before its slot is empty is a stop, even if it was planned as a late one.
fn Loop.new(course: Course, trip: Trip, departs: Int, forecasts: [Forecast]) -> Loop {
  claim result.shows(course, trip, departs)

  var stops = List<Stop>(), late_bins = List<LateBin>(), unloading = 0
  for index, job in trip.jobs {
    invariant stops.size == index and unloading == trip.jobs[..index].sum(done => done.unloading)
    invariant every at, stop in stops { stop.shows(course, trip, at, departs) }

    unloading += job.unloading
    (slot, slot_index, position) = (course.route.slots[job.position], job.slot_index, job.position)
    restocked_at = moment(departs + job.walk + unloading)
    empty_at = forecasts[slot_index].empty_at
    if empty_at is some(at) and at <= restocked_at {
      late_bins.push(LateBin { slot, slot_index, position, restocked_at })
    } else {
      margin = empty_at.map(at => at - restocked_at)
      stops.push(Stop { slot, slot_index, position, restocked_at, margin })
    }
  }

  returns_at = moment(departs + course.lap + unloading)
  Loop { departs_at: moment(departs), returns_at, stops, late_bins }
}

fn moment(micros: Int) -> Moment {
  Moment.checked_from_micros(micros) else panic("a course that leaves the calendar is refused")
}
