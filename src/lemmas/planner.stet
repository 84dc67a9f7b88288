// What a planner's timetables have, with late bins and without.

part of planner

proof fn has_only_stops(planner: Planner, forecasts: [Forecast], courses: [Course]) {
  require planner.is_consistent(with_late_bins: false)
    and planner.is_for(forecasts, courses)
    and are_timed(courses, forecasts)
  claim every schedule in planner.schedules { schedule.is_real(forecasts) }
  claim every schedule in planner.schedules {
    every slot: Int { not schedule.has_late_bin(slot) }
  }
}

spec fn Planner.is_shown_by(self, timetables: [Timetable], forecasts: [Forecast]) -> Bool {
  timetables.size == @schedules.size
    and every runner, timetable in timetables { timetable.shows(@schedules[runner], forecasts) }
}

proof fn has_none_late(
  timetables: [Timetable],
  planner: Planner,
  forecasts: [Forecast],
  slot: Int,
) {
  require planner.is_shown_by(timetables, forecasts)
  require every schedule in planner.schedules { not schedule.has_late_bin(slot) }
  claim timetables.sum(timetable => rules.late_bins_at(timetable, slot)) == 0

  prove every runner, timetable in timetables { rules.late_bins_at(timetable, slot) == 0 } by {
    keeps_its_stops(timetable, planner.schedules[runner], forecasts, slot)
  }
}

proof fn has_no_stop(timetables: [Timetable], courses: [Course], forecasts: [Forecast], slot: Int) {
  require timetables.size == courses.size and every runner, timetable in timetables {
    rules.is_sound(timetable, courses[runner], forecasts)
  }

  require 0 <= slot < forecasts.size and forecasts[slot].stock is :ran_out(_)
  require start_after_running_out(courses, forecasts)
  claim timetables.sum(timetable => rules.stops_at(timetable, slot)) == 0

  prove every runner, timetable in timetables { rules.stops_at(timetable, slot) == 0 } by {
    rules.never_stops_too_late(timetable, courses[runner], forecasts, slot)
  }
}

proof fn has_real_jobs(planner: Planner, forecasts: [Forecast], courses: [Course]) {
  require planner.is_consistent(with_late_bins: true)
    and planner.is_for(forecasts, courses)
    and are_timed(courses, forecasts)
  claim every schedule in planner.schedules { schedule.is_real(forecasts) }
}

// The slots that get late bins had no stops, and every other slot's bins are in time.
proof fn loses_no_stop(
  timetables: [Timetable],
  planner: Planner,
  stops_only: Planner,
  turns: [Size],
  forecasts: [Forecast],
) {
  require planner.is_shown_by(timetables, forecasts) and planner.builds_on(stops_only, turns)
  require every schedule in stops_only.schedules {
    every slot: Int { not schedule.has_late_bin(slot) }
  }

  require every slot in turns { stops_only.visits(slot) == 0 }
  claim every runner, timetable in timetables {
    every slot: Int {
      rules.stops_at(timetable, slot) >= stops_only.schedules[runner].visits(slot)
    }
  } by {
    if turns.any(index => index == slot) {
      prove every schedule in stops_only.schedules { schedule.visits(slot) >= 0 }
      prove stops_only.schedules[runner].visits(slot) == 0
    } else {
      // The runner has as many bins for it as before, and none was planned as a late one.
      keeps_its_stops(timetable, planner.schedules[runner], forecasts, slot)
    }
  }
}

proof fn stays_out_of_reach(
  timetables: [Timetable],
  planner: Planner,
  unsaveable: [Unsaveable],
  forecasts: [Forecast],
  courses: [Course],
) {
  require planner.is_shown_by(timetables, forecasts) and planner.cannot_save(unsaveable)
  require planner.is_for(forecasts, courses) and are_timed(courses, forecasts)
  claim every lost in unsaveable {
    every runner, timetable in timetables {
      rules.is_out_of_reach(forecasts[lost.slot_index], timetable, courses[runner])
    }
  }
}

proof fn has_no_negative_visits(planner: Planner, slot: Int) { claim planner.visits(slot) >= 0 }
