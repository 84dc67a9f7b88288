// How a schedule's departures follow from its trips.

part of schedule

proof fn stays_workable(course: Course, trips: [Trip], index: Int, trip: Trip) {
  require is_workable(course, trips) and trip.jobs.size <= course.route.cart_bins
  require has_gap(course, trips, index, trip, trips.size)
  claim is_workable(course, trips[..index] + [trip] + trips[index..])

  longer = trips[..index] + [trip] + trips[index..]
  delay = course.lap + trip.unloading + course.route.loading.micros()
  prove every at in 0..=index {
    departure(course, longer, at) == departure(course, trips, at)
  }

  prove every at in index..=trips.size {
    departure(course, longer, at + 1) == departure(course, trips, at) + delay
  }
}
