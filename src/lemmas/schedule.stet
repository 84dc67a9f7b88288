// How a schedule's departures follow from its trips.

part of schedule

proof fn stays_workable(course: Course, trips: [Trip], index: Int, trip: Trip) {
  require is_workable(course, trips) and 1 <= trip.jobs.size <= course.route.cart_bins
  require has_gap(course, trips, index, trip, trips.size)
  claim is_workable(course, trips[..index] + [trip] + trips[index..])

  longer = trips[..index] + [trip] + trips[index..]
  delay = course.lap + trip.unloading + course.route.loading.micros()

  prove every at in index..=trips.size {
    departure(course, longer, at + 1) == departure(course, trips, at) + delay
  }
}

pub proof fn departs_after_all(schedule: Schedule) {
  claim schedule.free_at() == departure(schedule.course, schedule.trips, schedule.trips.size)
}

proof fn is_free_last(schedule: Schedule) {
  claim if schedule.runs_forward() {
    every index in 0..=schedule.trips.size {
      departure(schedule.course, schedule.trips, index)
        <= departure(schedule.course, schedule.trips, schedule.trips.size)
    }
  }
}
