// Why a timetable that shows a schedule keeps the rules.

part of timetable

// A schedule of real jobs makes a timetable that keeps the rules, and has the same bins.
pub proof fn keeps_the_rules(timetable: Timetable, schedule: Schedule, forecasts: [Forecast]) {
  require timetable.shows(schedule) and schedule.course.is_forward()
  require every trip in schedule.trips {
    every job in trip.jobs { job.is_real(schedule.course, forecasts) }
  }

  claim rules.is_sound(timetable, schedule.course, forecasts)

  course = schedule.course
  prove every index, lap in timetable.loops {
    rules.follows_route(lap, course, forecasts)
      and rules.counts_all_the_work(lap, course, forecasts)
      and rules.is_in_time(lap, forecasts)
      and rules.runs_forward(lap)
  } by {
    loop_keeps_the_rules(
      lap,
      course,
      schedule.trips[index],
      departure(course, schedule.trips, index),
      forecasts,
    )
  }
}

proof fn loop_keeps_the_rules(
  lap: Loop,
  course: Course,
  trip: Trip,
  departs: Int,
  forecasts: [Forecast],
) {
  require lap.shows(course, trip, departs) and departs < trip.leave_before and course.is_forward()
  require every job in trip.jobs { job.is_real(course, forecasts) }

  claim rules.follows_route(lap, course, forecasts)
  claim rules.counts_all_the_work(lap, course, forecasts)
  claim rules.is_in_time(lap, forecasts)
  claim rules.runs_forward(lap)

  prove every size in 0..=lap.stops.size {
    rules.unloading(lap.stops[..size], forecasts) == trip.jobs[..size].sum(job => job.unloading)
  }
}

pub proof fn has_the_same_bins(timetable: Timetable, schedule: Schedule, slot: Int) {
  require timetable.shows(schedule)
  claim rules.stops_at(timetable, slot) == schedule.visits(slot)
}
