// What a plan promises, in terms of what the caller sees. Only claims use these.

part lemmas/rules

import ./forecast { Forecast, end_of_calendar }
import ./planner { Unsaveable }
import ./routes { Course, Route }
import ./timetable { Loop, Stop, Timetable }

pub spec fn is_sound(timetable: Timetable, course: Course, forecasts: [Forecast]) -> Bool {
  timetable.runner == course.route.runner
    and leaves_when_loaded(timetable.loops, course)
    and every lap in timetable.loops {
      1 <= lap.stops.size <= course.route.cart_bins
        and follows_route(lap, course, forecasts)
        and counts_all_the_work(lap, course, forecasts)
        and is_in_time(lap, forecasts)
        and runs_forward(lap)
    }
}

// Each loop after the first leaves once the one before is back and the cart has been loaded.
pub spec fn leaves_when_loaded(loops: [Loop], course: Course) -> Bool {
  every index, lap in loops {
    lap.departs_at.micros()
      == if index == 0 {
        course.first_departure
      } else {
        loops[index - 1].returns_at.micros() + course.route.loading.micros()
      }
  }
}

// The stops are at slots that the route passes, in its order.
pub spec fn follows_route(lap: Loop, course: Course, forecasts: [Forecast]) -> Bool {
  every at, stop in lap.stops {
    stop.position < course.route.slots.size
      and stop.slot_index < forecasts.size
      and stop.slot == course.route.slots[stop.position]
      and stop.slot == forecasts[stop.slot_index].slot.id
      and (at == 0 or lap.stops[at - 1].position <= stop.position)
  }
}

// Each time is the departure, plus the walk so far, plus all the unloading so far.
pub spec fn counts_all_the_work(lap: Loop, course: Course, forecasts: [Forecast]) -> Bool {
  departs = lap.departs_at.micros()
  lap.returns_at.micros() == departs + course.lap + unloading(lap.stops, forecasts)
    and every at, stop in lap.stops {
      stop.position < course.waypoints.size
        and stop.restocked_at.micros()
          == departs
            + course.waypoints[stop.position].walk
            + unloading(lap.stops[..at + 1], forecasts)
    }
}

// Each slot has its bin strictly before it's empty, and its margin is the time between the two.
pub spec fn is_in_time(lap: Loop, forecasts: [Forecast]) -> Bool {
  every stop in lap.stops {
    stop.slot_index < forecasts.size and match forecasts[stop.slot_index].empty_at {
      some(empty_at) => stop.restocked_at < empty_at and stop.margin == empty_at - stop.restocked_at
      none => stop.margin is none
    }
  }
}

// No bin is delivered before its cart leaves, or after it's back.
pub spec fn runs_forward(lap: Loop) -> Bool {
  lap.departs_at <= lap.returns_at
    and every stop in lap.stops { lap.departs_at <= stop.restocked_at <= lap.returns_at }
}

// Nobody is sent out at a time that has passed, before they're at the dock, or to a slot that has
// already run out.
pub spec fn is_still_to_come(
  timetable: Timetable,
  route: Route,
  forecasts: [Forecast],
  now: Moment,
) -> Bool {
  every lap in timetable.loops {
    lap.departs_at >= max(now, route.at_dock) and every stop in lap.stops {
      stop.slot_index < forecasts.size and forecasts[stop.slot_index].stock is not :ran_out(_)
    }
  }
}

// Each slot whose first bin is empty has one stop or is listed once, and no other slot has either.
pub spec fn lists_each_once(
  timetables: [Timetable],
  unsaveable: [Unsaveable],
  forecasts: [Forecast],
) -> Bool {
  (every lost in unsaveable {
    lost.slot_index < forecasts.size and lost.slot == forecasts[lost.slot_index].slot.id
  })
    and every slot, forecast in forecasts {
      timetables.sum(timetable => stops_at(timetable, slot))
          + unsaveable.count(lost => lost.slot_index == slot)
        == if forecast.stock is :two_bins { 0 } else { 1 }
    }
}

// No runner could restock an unsaveable slot in time by making one more loop. A slot that has no
// empty time can wait until the calendar ends.
pub spec fn is_out_of_reach(forecast: Forecast, timetable: Timetable, course: Course) -> Bool {
  departs = if timetable.loops.last() is some(lap) {
    lap.returns_at.micros() + course.route.loading.micros()
  } else {
    course.first_departure
  }

  every position, waypoint in course.waypoints {
    restocked = departs + waypoint.walk + forecast.slot.unloading.micros()
    if course.route.slots.get(position) == forecast.slot.id {
      if forecast.empty_at is some(at) {
        restocked >= at.micros()
      } else {
        restocked > end_of_calendar
      }
    }
  }
}

// How many of a runner's stops are at the slot with this index.
pub spec fn stops_at(timetable: Timetable, slot: Int) -> Int {
  timetable.loops.sum(lap => lap.stops.count(stop => stop.slot_index == slot))
}

pub spec fn unloading(stops: [Stop], forecasts: [Forecast]) -> Int {
  stops.sum(stop => if forecasts.get(stop.slot_index) is some(it) {
    it.slot.unloading.micros()
  } else {
    0
  })
}
