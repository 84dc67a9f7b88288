// What follows from the rules.

part of rules

// Each loop follows the one before, so none is earlier than the first.
pub proof fn is_still_to_come_if_sound(
  timetable: Timetable,
  course: Course,
  forecasts: [Forecast],
  now: Moment,
) {
  require is_sound(timetable, course, forecasts) and course.starts_when_free(now)
  require every forecast in forecasts {
    if forecast.stock is :ran_out(at) { forecast.empty_at == at and at <= now }
  }

  claim is_still_to_come(timetable, course.route, forecasts, now)
}
