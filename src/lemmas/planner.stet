// What a planner's timetables have, with late bins and without.

part of planner

proof fn has_only_stops(planner: Planner, forecasts: [Forecast], courses: [Course]) {
  require planner.is_consistent(with_late_bins: false)
    and planner.is_for(forecasts, courses)
    and are_timed(courses, forecasts)
  claim every schedule in planner.schedules { schedule.is_real(forecasts) }
  claim planner.has_no_late_bins()
}

spec fn Planner.has_no_late_bins(self) -> Bool {
  every schedule in @schedules {
    every slot: Int { not schedule.has_late_bin(slot) }
  }
}

spec fn Planner.is_shown_by(self, timetables: [Timetable], forecasts: [Forecast]) -> Bool {
  timetables.size == @schedules.size
    and every runner, timetable in timetables { timetable.shows(@schedules[runner], forecasts) }
}

// Each bin that it has is a stop or a late bin in the timetables.
spec fn Planner.has_bins_of(self, timetables: [Timetable]) -> Bool {
  every slot: Int {
    timetables.sum(timetable => rules.stops_at(timetable, slot))
        + timetables.sum(timetable => rules.late_bins_at(timetable, slot))
      == @visits(slot)
  }
}

proof fn has_none_late(
  timetables: [Timetable],
  planner: Planner,
  forecasts: [Forecast],
  slot: Int,
) {
  require planner.is_shown_by(timetables, forecasts)
  require every schedule in planner.schedules { not schedule.has_late_bin(slot) }
  claim timetables.sum(timetable => rules.late_bins_at(timetable, slot)) == 0

  prove every runner, timetable in timetables { rules.late_bins_at(timetable, slot) == 0 } by {
    keeps_its_stops(timetable, planner.schedules[runner], forecasts, slot)
  }
}
