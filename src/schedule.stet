// One runner's trips, which follow each other with no wait but to load the cart.

import ./routes { Course }
import ./trip { Job, Trip }

pub type Schedule { pub readonly course: Course, pub readonly trips: List<Trip> }

// A way to fit in a job: make `trip` the one at `index`, which may be one past the last.
pub data Opening { index: Size, trip: Trip, restocked_at: Int }

pub fn Schedule.new(course: Course) -> Schedule { Schedule { course, trips: [] } }

// Finds the first trip that can take the job with nothing late. That may be a new one at the end.
pub fn Schedule.opening(self, job: Job) -> Opening? {
  var departs = @course.first_departure
  for index, existing in @trips {
    if existing.jobs.size < @course.route.cart_bins {
      trip = existing.adding(job)
      if @allows(index, trip) {
        return Opening { index, trip, restocked_at: departs + trip.time_to_finish(job) }
      }
    }

    departs += @turnaround(existing)
  }

  trip = Trip([job])
  if departs >= trip.leave_before { return none }
  Opening { index: @trips.size, trip, restocked_at: departs + trip.time_to_finish(job) }
}

// Whether every job would be on time with this trip in place of the one at `index`.
pub fn Schedule.allows(self, index: Size, trip: Trip) -> Bool {
  var departs = @course.first_departure
  for at, existing in @trips {
    next = if at == index { trip } else { existing }
    if departs >= next.leave_before { return false }
    departs += @turnaround(next)
  }

  true
}

pub fn Schedule.put(edit self, index: Size, take trip: Trip) {
  if index == @trips.size { @trips.push(trip) } else { @trips[index] = trip }
}

// The time from this trip's departure to the next one's.
pub fn Schedule.turnaround(self, trip: Trip) -> Int {
  @course.lap + trip.unloading + @course.route.loading.micros()
}
