// Why adding late bins to a plan keeps its promises.

part of planner

proof fn has_no_stop(timetables: [Timetable], courses: [Course], forecasts: [Forecast], slot: Int) {
  require timetables.size == courses.size and every runner, timetable in timetables {
    rules.is_sound(timetable, courses[runner], forecasts)
  }

  require 0 <= slot < forecasts.size and forecasts[slot].stock is :ran_out(_)
  require start_after_running_out(courses, forecasts)
  claim timetables.sum(timetable => rules.stops_at(timetable, slot)) == 0

  prove every runner, timetable in timetables { rules.stops_at(timetable, slot) == 0 } by {
    rules.never_stops_too_late(timetable, courses[runner], forecasts, slot)
  }
}

proof fn has_real_jobs(planner: Planner, forecasts: [Forecast], courses: [Course]) {
  require planner.is_consistent(with_late_bins: true)
    and planner.is_for(forecasts, courses)
    and are_timed(courses, forecasts)
  claim every schedule in planner.schedules { schedule.is_real(forecasts) }
}

// The slots that get late bins had no stops, and every other slot's bins are in time.
proof fn loses_no_stop(
  timetables: [Timetable],
  planner: Planner,
  stops_only: Planner,
  given_up: [Unsaveable],
  turns: [Size],
  forecasts: [Forecast],
) {
  require planner.is_shown_by(timetables, forecasts) and planner.builds_on(stops_only, turns)
  require stops_only.has_no_late_bins() and stops_only.serves_all_but(given_up, forecasts)
  require are_turns_for(turns, given_up) and every index in turns { index < forecasts.size }
  claim every runner, timetable in timetables {
    every slot: Int {
      rules.stops_at(timetable, slot) >= stops_only.schedules[runner].visits(slot)
    }
  } by {
    if turns.any(index => index == slot) {
      prove 1
        <= rules.listed_on_route(given_up, slot)
        <= given_up.count(lost => lost.slot_index == slot)
      prove every schedule in stops_only.schedules { schedule.visits(slot) >= 0 }
      prove stops_only.schedules[runner].visits(slot) == 0
    } else {
      // The runner has as many bins for it as before, and none was planned as a late one.
      keeps_its_stops(timetable, planner.schedules[runner], forecasts, slot)
    }
  }
}

proof fn stays_out_of_reach(
  timetables: [Timetable],
  planner: Planner,
  unsaveable: [Unsaveable],
  forecasts: [Forecast],
  courses: [Course],
) {
  require planner.is_shown_by(timetables, forecasts) and planner.cannot_save(unsaveable)
  require planner.is_for(forecasts, courses) and are_timed(courses, forecasts)
  claim every lost in unsaveable {
    every runner, timetable in timetables {
      rules.is_out_of_reach(forecasts[lost.slot_index], timetable, courses[runner])
    }
  }
}

// Once the slots whose late bins came in time are dropped from the list, each bin is accounted for.
proof fn counts_each_bin(
  timetables: [Timetable],
  unsaveable: [Unsaveable],
  planner: Planner,
  stops_only: Planner,
  given_up: [Unsaveable],
  turns: [Size],
  forecasts: [Forecast],
  courses: [Course],
) {
  require planner.is_for(forecasts, courses) and start_after_running_out(courses, forecasts)
  require stops_only.has_no_late_bins()
  require stops_only.serves_all_but(given_up, forecasts) and are_turns_for(turns, given_up)
  require planner.builds_on(stops_only, turns)
    and planner.adds_bins_for(stops_only, turns, forecasts)
  require planner.is_shown_by(timetables, forecasts) and planner.has_bins_of(timetables)
  require every slot: Int {
    drops_if_saved(given_up, unsaveable, rules.late_bins_in(timetables), slot)
  }

  claim every slot, forecast in forecasts {
    stops = timetables.sum(timetable => rules.stops_at(timetable, slot))
    late = timetables.sum(timetable => rules.late_bins_at(timetable, slot))
    stops + unsaveable.count(lost => lost.slot_index == slot)
        == (if forecast.stock is :two_bins { 0 } else { 1 })
      and late
        == if rules.listed_on_route(unsaveable, slot) > 0 { rules.empty_bins(forecast) } else { 0 }
  } by {
    rules.counts_late_bins(timetables, slot)
    prove rules.listed_on_route(given_up, slot) <= given_up.count(lost => lost.slot_index == slot)
    has_no_negative_visits(stops_only, slot)
    if not turns.any(index => index == slot) { has_none_late(timetables, planner, forecasts, slot) }
    if forecast.stock is :ran_out(_) { has_no_stop(timetables, courses, forecasts, slot) }
  }
}

proof fn has_no_negative_visits(planner: Planner, slot: Int) { claim planner.visits(slot) >= 0 }
