// A runner's schedule as the caller sees it, with a time for each departure and each bin.

part lemmas/timetable

import ./forecast { Forecast }
import ./rules
import ./schedule { Schedule, departs_after_all, departure }
import ./routes { Course }
import ./trip { Trip }

// One runner's next loops, in the order that they leave.
pub data Timetable { runner: Text, loops: List<Loop> }

// One lap of the route, which carries a bin for each of its stops, and its late bins.
pub data Loop {
  // When the loaded cart leaves the dock.
  departs_at: Moment,
  // When it's back at the dock.
  returns_at: Moment,
  // The slots that it saves, in the order of the route.
  stops: List<Stop>,
  // In the order of the route. There are none unless they were asked for.
  late_bins: List<LateBin> = [],
}

pub data Stop {
  // The slot's id.
  slot: Text,
  // Where the slot is in the slot list, and in the plan's forecasts.
  slot_index: Size,
  // Where the slot is in the route's slots.
  position: Size,
  // When the bin has been unloaded.
  restocked_at: Moment,
  // The time from then until the slot's projected empty time, if it has one.
  margin: Duration?,
}

// A bin for an unsaveable slot, which is empty by the time that it comes.
pub data LateBin {
  // The slot's id.
  slot: Text,
  // Where the slot is in the slot list, and in the plan's forecasts.
  slot_index: Size,
  // Where the slot is in the route's slots.
  position: Size,
  // When the bin has been unloaded.
  restocked_at: Moment,
}

// It keeps the rules, and has the schedule's bins. Only those that were planned as late ones are
// late.
pub spec fn Timetable.shows(self, schedule: Schedule, forecasts: [Forecast]) -> Bool {
  rules.is_sound(self, schedule.course, forecasts)
    and rules.next_departure(@loops, schedule.course) == schedule.free_at()
    and (every slot: Int {
      rules.stops_at(self, slot) + rules.late_bins_at(self, slot) == schedule.visits(slot)
    })
    and every lap in @loops {
      every bin in lap.late_bins { schedule.has_late_bin(bin.slot_index) }
    }
}

pub fn Timetable.new(schedule: Schedule, forecasts: [Forecast]) -> Timetable {
  proved require schedule.is_real(forecasts)
  claim result.shows(schedule, forecasts)

  proof departs_after_all(schedule)

  course = schedule.course
  var loops = List<Loop>(), departs = course.first_departure
  for index, trip in schedule.trips {
    invariant loops.size == index and departs == departure(course, schedule.trips, index)
    invariant departs == rules.next_departure(loops, course)
      and rules.leaves_when_loaded(loops, course)
    invariant every slot: Int {
      loops.sum(lap => lap.stops.count(stop => stop.slot_index == slot))
          + loops.sum(lap => lap.late_bins.count(bin => bin.slot_index == slot))
        == schedule.trips[..index].sum(done => done.visits(slot))
    }

    loops.push(Loop(course, trip, departs, forecasts))
    departs += schedule.turnaround(trip)
  }

  Timetable { runner: course.route.runner, loops }
}

// A bin that comes before its slot is empty is a stop, even if it was planned as a late one.
fn Loop.new(course: Course, trip: Trip, departs: Int, forecasts: [Forecast]) -> Loop {
  proved require course.is_forward() and every job in trip.jobs { job.is_real(course, forecasts) }
  proved require 1 <= trip.jobs.size <= course.route.cart_bins and departs < trip.leave_before
  claim rules.is_sound_loop(result, course, forecasts)
  claim result.departs_at.micros() == departs
    and result.returns_at.micros() == departs + course.lap + trip.unloading
  claim every slot: Int {
    result.stops.count(stop => stop.slot_index == slot)
        + result.late_bins.count(bin => bin.slot_index == slot)
      == trip.visits(slot)
  }

  claim every bin in result.late_bins { trip.has_late_bin(bin.slot_index) }

  var stops = List<Stop>(), late_bins = List<LateBin>(), unloading = 0
  for index, job in trip.jobs {
    invariant stops.size + late_bins.size == index
    invariant unloading == trip.jobs[..index].sum(done => done.unloading)
    invariant unloading
      == rules.unloading(stops, forecasts) + rules.late_unloading(late_bins, forecasts)

    invariant every stop in stops {
      every later in index..trip.jobs.size { stop.position <= trip.jobs[later].position }
    }

    invariant every bin in late_bins {
      every later in index..trip.jobs.size { bin.position <= trip.jobs[later].position }
    }

    // A bin that follows a late one at the same position is for the same slot, so it's late too.
    invariant every bin in late_bins {
      bin.position < course.waypoints.size
        and bin.slot_index == course.waypoints[bin.position].slot_index
        and departs
          <= bin.restocked_at.micros()
          <= departs + course.waypoints[bin.position].walk + unloading
    }

    invariant every stop in stops {
      departs <= stop.restocked_at.micros() <= departs + course.lap + unloading
    }

    invariant rules.late_bins_follow_route(late_bins, course, forecasts)
    invariant rules.stops_count_the_work(departs, stops, late_bins, course, forecasts)
    invariant rules.late_bins_count_the_work(departs, stops, late_bins, course, forecasts)

    unloading += job.unloading
    (slot, slot_index, position) = (course.route.slots[job.position], job.slot_index, job.position)
    restocked_at = moment(departs + job.walk + unloading)
    empty_at = forecasts[slot_index].empty_at
    if empty_at is some(at) and at <= restocked_at {
      late_bins.push(LateBin { slot, slot_index, position, restocked_at })
    } else {
      margin = empty_at.map(at => at - restocked_at)
      stops.push(Stop { slot, slot_index, position, restocked_at, margin })
    }
  }

  returns_at = moment(departs + course.lap + unloading)
  Loop { departs_at: moment(departs), returns_at, stops, late_bins }
}

fn moment(micros: Int) -> Moment {
  Moment.checked_from_micros(micros) else panic("a course that leaves the calendar is refused")
}
