// What a plan promises, in terms of what the caller sees. Only claims use these.

part lemmas/rules

import ./forecast { Forecast, end_of_calendar }
import ./planner { Unsaveable }
import ./routes { Course, Route }
import ./timetable { LateBin, Loop, Stop, Timetable }

pub spec fn is_sound(timetable: Timetable, course: Course, forecasts: [Forecast]) -> Bool {
  timetable.runner == course.route.runner
    and leaves_when_loaded(timetable.loops, course)
    and every lap in timetable.loops { is_sound_loop(lap, course, forecasts) }
}

pub spec fn is_sound_loop(lap: Loop, course: Course, forecasts: [Forecast]) -> Bool {
  1 <= lap.stops.size + lap.late_bins.size <= course.route.cart_bins
    and follows_route(lap.stops, course, forecasts)
    and late_bins_follow_route(lap.late_bins, course, forecasts)
    and counts_all_the_work(lap, course, forecasts)
    and is_in_time(lap.stops, forecasts)
    and runs_forward(lap)
}

// Each loop after the first leaves once the one before is back and the cart has been loaded.
pub spec fn leaves_when_loaded(loops: [Loop], course: Course) -> Bool {
  every index, lap in loops {
    lap.departs_at.micros()
      == if index == 0 {
        course.first_departure
      } else {
        loops[index - 1].returns_at.micros() + course.route.loading.micros()
      }
  }
}

// The stops are at slots that the route passes, in its order.
pub spec fn follows_route(stops: [Stop], course: Course, forecasts: [Forecast]) -> Bool {
  every at, stop in stops {
    stop.position < course.route.slots.size
      and stop.slot_index < forecasts.size
      and stop.slot == course.route.slots[stop.position]
      and stop.slot == forecasts[stop.slot_index].slot.id
      and (at == 0 or stops[at - 1].position <= stop.position)
  }
}

// Each time is the departure, plus the walk so far, plus all the unloading so far.
pub spec fn counts_all_the_work(lap: Loop, course: Course, forecasts: [Forecast]) -> Bool {
  departs = lap.departs_at.micros()
  lap.returns_at.micros()
      == departs
        + course.lap
        + unloading(lap.stops, forecasts)
        + late_unloading(lap.late_bins, forecasts)
    and stops_count_the_work(departs, lap.stops, lap.late_bins, course, forecasts)
    and late_bins_count_the_work(departs, lap.stops, lap.late_bins, course, forecasts)
}

pub spec fn stops_count_the_work(
  departs: Int,
  stops: [Stop],
  bins: [LateBin],
  course: Course,
  forecasts: [Forecast],
) -> Bool {
  every at, stop in stops {
    stop.position < course.waypoints.size
      and stop.restocked_at.micros()
        == departs
          + course.waypoints[stop.position].walk
          + unloading(stops[..at + 1], forecasts)
          + late_unloading_before(bins, stop.position, forecasts)
  }
}

pub spec fn late_bins_count_the_work(
  departs: Int,
  stops: [Stop],
  bins: [LateBin],
  course: Course,
  forecasts: [Forecast],
) -> Bool {
  every at, bin in bins {
    bin.position < course.waypoints.size
      and bin.restocked_at.micros()
        == departs
          + course.waypoints[bin.position].walk
          + unloading_up_to(stops, bin.position, forecasts)
          + late_unloading(bins[..at + 1], forecasts)
  }
}

// Each slot has its bin strictly before it's empty, and its margin is the time between the two.
pub spec fn is_in_time(stops: [Stop], forecasts: [Forecast]) -> Bool {
  every stop in stops {
    stop.slot_index < forecasts.size and match forecasts[stop.slot_index].empty_at {
      some(empty_at) => stop.restocked_at < empty_at and stop.margin == empty_at - stop.restocked_at
      none => stop.margin is none
    }
  }
}

// The late bins are for slots that the route passes, in its order, and that are empty by then.
pub spec fn late_bins_follow_route(bins: [LateBin], course: Course, forecasts: [Forecast]) -> Bool {
  every at, bin in bins {
    bin.position < course.route.slots.size
      and bin.slot_index < forecasts.size
      and bin.slot == course.route.slots[bin.position]
      and bin.slot == forecasts[bin.slot_index].slot.id
      and (at == 0 or bins[at - 1].position <= bin.position)
      and is_late(bin, forecasts)
  }
}

pub spec fn is_late(bin: LateBin, forecasts: [Forecast]) -> Bool {
  forecast = forecasts.get(bin.slot_index) else return false
  forecast.empty_at is some(empty_at) and empty_at <= bin.restocked_at
}

// No bin is delivered before its cart leaves, or after it's back.
pub spec fn runs_forward(lap: Loop) -> Bool {
  lap.departs_at <= lap.returns_at
    and (every stop in lap.stops { lap.departs_at <= stop.restocked_at <= lap.returns_at })
    and every bin in lap.late_bins { lap.departs_at <= bin.restocked_at <= lap.returns_at }
}

// Nobody is sent out at a time that has passed, before they're at the dock, and no stop is at a
// slot that has already run out.
pub spec fn is_still_to_come(
  timetable: Timetable,
  route: Route,
  forecasts: [Forecast],
  now: Moment,
) -> Bool {
  every lap in timetable.loops {
    lap.departs_at >= max(now, route.at_dock) and every stop in lap.stops {
      stop.slot_index < forecasts.size and forecasts[stop.slot_index].stock is not :ran_out(_)
    }
  }
}

// Each slot whose first bin is empty has one stop or is listed once, and no other slot has either.
pub spec fn lists_each_once(
  timetables: [Timetable],
  unsaveable: [Unsaveable],
  forecasts: [Forecast],
) -> Bool {
  (every lost in unsaveable {
    lost.slot_index < forecasts.size and lost.slot == forecasts[lost.slot_index].slot.id
  })
    and every slot, forecast in forecasts {
      timetables.sum(timetable => stops_at(timetable, slot))
          + unsaveable.count(lost => lost.slot_index == slot)
        == if forecast.stock is :two_bins { 0 } else { 1 }
    }
}

// No runner could restock an unsaveable slot in time by making one more loop. A slot that has no
// empty time can wait until the calendar ends.
pub spec fn is_out_of_reach(forecast: Forecast, timetable: Timetable, course: Course) -> Bool {
  departs = next_departure(timetable.loops, course)
  every position, waypoint in course.waypoints {
    restocked = departs + waypoint.walk + forecast.slot.unloading.micros()
    if course.route.slots.get(position) == forecast.slot.id {
      if forecast.empty_at is some(at) {
        restocked >= at.micros()
      } else {
        restocked > end_of_calendar
      }
    }
  }
}

// When one more loop could leave, after all of these.
pub spec fn next_departure(loops: [Loop], course: Course) -> Int {
  lap = loops.last() else return course.first_departure
  lap.returns_at.micros() + course.route.loading.micros()
}

pub spec fn has_no_late_bins(timetables: [Timetable]) -> Bool {
  every timetable in timetables {
    every lap in timetable.loops { lap.late_bins.is_empty() }
  }
}

// Each slot that a runner stops at in the first plan has as many stops by that runner in the other.
pub spec fn keeps_every_stop(first: [Timetable], other: [Timetable]) -> Bool {
  other.size == first.size and every runner, timetable in first {
    every slot: Int { stops_at(other[runner], slot) >= stops_at(timetable, slot) }
  }
}

// Each unsaveable slot on a route has a late bin for each empty bin, and no other slot has any.
pub spec fn replaces_each_empty_bin(
  timetables: [Timetable],
  unsaveable: [Unsaveable],
  forecasts: [Forecast],
) -> Bool {
  every slot, forecast in forecasts {
    timetables.sum(timetable => late_bins_at(timetable, slot))
      == if listed_on_route(unsaveable, slot) > 0 { empty_bins(forecast) } else { 0 }
  }
}

// The slot is short by the wait for its earliest late bin, rounded up, and by at least a minute.
pub spec fn is_short_until_late_bin(
  lost: Unsaveable,
  bins: [LateBin],
  forecasts: [Forecast],
) -> Bool {
  :minutes(minutes) = lost.shortfall else return true
  forecast = forecasts.get(lost.slot_index) else return false
  empty_at = forecast.empty_at else return false
  short_until = empty_at.micros() + minutes * 1m.micros()
  minutes >= 1
    and (any bin in bins {
      bin.slot_index == lost.slot_index and bin.restocked_at.micros() <= short_until
    })
    and every bin in bins {
      if bin.slot_index == lost.slot_index and minutes > 1 {
        bin.restocked_at.micros() > short_until - 1m.micros()
      }
    }
}

pub spec fn late_bins_in(timetables: [Timetable]) -> [LateBin] {
  timetables.flat_map(timetable => timetable.loops.flat_map(lap => lap.late_bins))
}

// How many times the slot with this index is listed as unsaveable, and a route passes it.
pub spec fn listed_on_route(unsaveable: [Unsaveable], slot: Int) -> Int {
  unsaveable.count(lost => lost.slot_index == slot and lost.shortfall is :minutes(_))
}

pub spec fn empty_bins(forecast: Forecast) -> Int {
  match forecast.stock {
    :two_bins => 0
    :second_bin(_) => 1
    :ran_out(_) => 2
  }
}

// How many of a runner's late bins are for the slot with this index.
pub spec fn late_bins_at(timetable: Timetable, slot: Int) -> Int {
  timetable.loops.sum(lap => lap.late_bins.count(bin => bin.slot_index == slot))
}

// How many of a runner's stops are at the slot with this index.
pub spec fn stops_at(timetable: Timetable, slot: Int) -> Int {
  timetable.loops.sum(lap => lap.stops.count(stop => stop.slot_index == slot))
}

pub spec fn unloading(stops: [Stop], forecasts: [Forecast]) -> Int {
  stops.sum(stop => unloading_at(stop.slot_index, forecasts))
}

pub spec fn late_unloading(bins: [LateBin], forecasts: [Forecast]) -> Int {
  bins.sum(bin => unloading_at(bin.slot_index, forecasts))
}

// At one position on a route, a stop would be unloaded before a late bin.
pub spec fn unloading_up_to(stops: [Stop], position: Int, forecasts: [Forecast]) -> Int {
  stops.sum(stop => if stop.position <= position {
    unloading_at(stop.slot_index, forecasts)
  } else {
    0
  })
}

pub spec fn late_unloading_before(bins: [LateBin], position: Int, forecasts: [Forecast]) -> Int {
  bins.sum(bin => if bin.position < position { unloading_at(bin.slot_index, forecasts) } else { 0 })
}

pub spec fn unloading_at(slot: Int, forecasts: [Forecast]) -> Int {
  if forecasts.get(slot) is some(forecast) { forecast.slot.unloading.micros() } else { 0 }
}
