// A runner's schedule as the caller sees it, with a time for each departure and each stop.

import ./schedule { Schedule }
import ./routes { Course }
import ./trip { Trip, no_deadline }

// One runner's next loops, in the order that they leave.
pub data Timetable { runner: Text, loops: List<Loop> }

// One lap of the route, which carries a bin for each of its stops.
pub data Loop {
  // When the loaded cart leaves the dock.
  departs_at: Moment,
  // When it's back at the dock.
  returns_at: Moment,
  // In the order of the route.
  stops: List<Stop>,
}

pub data Stop {
  // The slot's id.
  slot: Text,
  // Where the slot is in the slot list, and in the plan's forecasts.
  slot_index: Size,
  // Where the slot is in the route's slots.
  position: Size,
  // When the bin has been unloaded.
  restocked_at: Moment,
  // The time from then until the slot's projected empty time, if it has one.
  margin: Duration?,
}

pub fn Timetable.new(schedule: Schedule) -> Timetable {
  course = schedule.course
  var loops = List<Loop>(), departs = course.first_departure
  for trip in schedule.trips {
    loops.push(Loop(course, trip, departs))
    departs += schedule.turnaround(trip)
  }

  Timetable { runner: course.route.runner, loops }
}

fn Loop.new(course: Course, trip: Trip, departs: Int) -> Loop {
  var stops = List<Stop>(), unloading = 0
  for job in trip.jobs {
    unloading += job.unloading
    restocked = departs + job.walk + unloading
    stops.push(Stop {
      slot: course.route.slots[job.position],
      slot_index: job.slot_index,
      position: job.position,
      restocked_at: moment(restocked),
      margin: if job.deadline == no_deadline { none } else { (job.deadline - restocked) * 1us },
    })
  }

  Loop { departs_at: moment(departs), returns_at: moment(departs + course.lap + unloading), stops }
}

fn moment(micros: Int) -> Moment {
  Moment.checked_from_micros(micros) else panic("a course that leaves the calendar is refused")
}
