// What follows from a timetable that shows a schedule.

part of timetable

// A slot that was given no late bin has all its bins in time.
pub proof fn keeps_its_stops(
  timetable: Timetable,
  schedule: Schedule,
  forecasts: [Forecast],
  slot: Int,
) {
  require timetable.shows(schedule, forecasts) and not schedule.has_late_bin(slot)
  claim rules.late_bins_at(timetable, slot) == 0
    and rules.stops_at(timetable, slot) == schedule.visits(slot)

  prove every lap in timetable.loops { lap.late_bins.count(bin => bin.slot_index == slot) == 0 }
}
