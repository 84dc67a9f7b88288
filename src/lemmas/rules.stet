// What follows from the rules.

part of rules

// Each loop follows the one before, so none is earlier than the first.
pub proof fn is_still_to_come_if_sound(
  timetable: Timetable,
  course: Course,
  forecasts: [Forecast],
  now: Moment,
) {
  require is_sound(timetable, course, forecasts) and course.starts_when_free(now)
  require every forecast in forecasts {
    if forecast.stock is :ran_out(at) { forecast.empty_at == at and at <= now }
  }

  claim is_still_to_come(timetable, course.route, forecasts, now)
}

// A slot that's empty before the runner first leaves can't be one of their stops.
pub proof fn never_stops_too_late(
  timetable: Timetable,
  course: Course,
  forecasts: [Forecast],
  slot: Int,
) {
  require is_sound(timetable, course, forecasts) and 0 <= slot < forecasts.size
  require forecasts[slot].empty_at is some(at) and at.micros() <= course.first_departure
  claim stops_at(timetable, slot) == 0

  prove every lap in timetable.loops { lap.departs_at.micros() >= course.first_departure }
}

pub proof fn counts_late_bins(timetables: [Timetable], slot: Int) {
  claim late_bins_in(timetables).count(bin => bin.slot_index == slot)
    == timetables.sum(timetable => late_bins_at(timetable, slot))

  last = timetables.last() else return
  counts_late_bins(timetables[..timetables.size - 1], slot)
  counts_late_bins_on(last.loops, slot)
}

proof fn counts_late_bins_on(loops: [Loop], slot: Int) {
  claim loops.flat_map(lap => lap.late_bins).count(bin => bin.slot_index == slot)
    == loops.sum(lap => lap.late_bins.count(bin => bin.slot_index == slot))

  if not loops.is_empty() { counts_late_bins_on(loops[..loops.size - 1], slot) }
}
