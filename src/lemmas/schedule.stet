// How a schedule's departures follow from its trips.

part of schedule

proof fn stays_workable(course: Course, trips: [Trip], index: Int, trip: Trip) {
  require is_workable(course, trips) and trip.jobs.size <= course.route.cart_bins
  require has_gap(course, trips, index, trip, trips.size)
  claim is_workable(course, trips[..index] + [trip] + trips[index..])

  longer = trips[..index] + [trip] + trips[index..]
  delay = course.lap + trip.unloading + course.route.loading.micros()
  prove every at in 0..=index {
    departure(course, longer, at) == departure(course, trips, at)
  }

  prove every at in index..=trips.size {
    departure(course, longer, at + 1) == departure(course, trips, at) + delay
  }
}

pub proof fn departs_after_all(schedule: Schedule) {
  claim schedule.free_at() == departure(schedule.course, schedule.trips, schedule.trips.size)

  course = schedule.course
  prove every size in 0..=schedule.trips.size {
    departure(course, schedule.trips, size)
      == course.first_departure + schedule.trips[..size].sum(
        trip => course.lap + trip.unloading + course.route.loading.micros()
      )
  }
}

proof fn is_free_last(schedule: Schedule) {
  claim if schedule.runs_forward() {
    every index in 0..=schedule.trips.size {
      departure(schedule.course, schedule.trips, index)
        <= departure(schedule.course, schedule.trips, schedule.trips.size)
    }
  }
}
