// One runner's trips, which follow each other with no wait but to load the cart.

part lemmas/schedule

import ./forecast { Forecast }
import ./routes { Course }
import ./trip { Job, Trip }

pub type Schedule { pub readonly course: Course, pub readonly trips: List<Trip> }
  claim is_workable(@course, @trips)

// Every trip has a job, fits the cart, and leaves in time.
pub spec fn is_workable(course: Course, trips: [Trip]) -> Bool {
  every index, trip in trips {
    1 <= trip.jobs.size <= course.route.cart_bins
      and departure(course, trips, index) < trip.leave_before
  }
}

pub spec fn departure(course: Course, trips: [Trip], index: Int) -> Int {
  if index <= 0 or index > trips.size { return course.first_departure }
  departure(course, trips, index - 1)
    + course.lap
    + trips[index - 1].unloading
    + course.route.loading.micros()
}

// When one more trip could leave, after all of these.
pub spec fn Schedule.free_at(self) -> Int {
  @course.first_departure
    + @trips.sum(trip => @course.lap + trip.unloading + @course.route.loading.micros())
}

// No trip takes less than no time.
pub spec fn Schedule.runs_forward(self) -> Bool {
  @course.lap >= 0 and every trip in @trips { trip.unloading >= 0 }
}

pub spec fn Schedule.trips_with(self, index: Size, trip: Trip) -> [Trip] {
  if index < @trips.size { @trips.with_item_at(index, trip) } else { @trips + [trip] }
}

pub spec fn Schedule.can_take(self, index: Size, trip: Trip) -> Bool {
  index <= @trips.size and is_workable(@course, @trips_with(index, trip))
}

// How many bins it leaves at the slot with this index.
pub spec fn Schedule.visits(self, slot: Int) -> Int { @trips.sum(trip => trip.visits(slot)) }

pub spec fn Schedule.carries(self, job: Job) -> Bool {
  any trip in @trips { trip.jobs.has(job) }
}

pub spec fn Schedule.has_late_bin(self, slot: Int) -> Bool {
  any trip in @trips { trip.has_late_bin(slot) }
}

pub spec fn Schedule.is_real(self, forecasts: [Forecast]) -> Bool {
  @course.is_forward() and every trip in @trips {
    every job in trip.jobs { job.is_real(@course, forecasts) }
  }
}

// It has the earlier schedule's jobs and this one, though they may be on other trips.
pub spec fn Schedule.adds(self, earlier: Schedule, job: Job) -> Bool {
  @course == earlier.course
    and (@course.lap < 0 or @free_at() >= earlier.free_at() + job.unloading)
    and (every trip in @trips {
      every other in trip.jobs { other == job or earlier.carries(other) }
    })
    and every slot: Int { @visits(slot) == earlier.visits(slot) + job.visits(slot) }
}

pub spec fn Schedule.jobs_at(self, index: Size) -> [Job] {
  if index < @trips.size { @trips[index].jobs } else { [] }
}

// The opening keeps the schedule workable, and adds just this job to it.
pub spec fn Schedule.is_opening(self, opening: Opening, job: Job) -> Bool {
  before = @jobs_at(opening.index)
  @can_take(opening.index, opening.trip)
    and opening.trip.unloading == before.sum(other => other.unloading) + job.unloading
    and (every other in opening.trip.jobs { other == job or before.has(other) })
    and every slot: Int {
      opening.trip.visits(slot) == before.sum(other => other.visits(slot)) + job.visits(slot)
    }
}

// A way to fit in a job: make `trip` the one at `index`, which may be one past the last.
pub data Opening { index: Size, trip: Trip, restocked_at: Int }

pub fn Schedule.new(course: Course) -> Schedule { Schedule { course, trips: [] } }

// Finds the first trip, from this index on, that can take the job with nothing late. That may be a
// new one at the end.
pub fn Schedule.opening(self, job: Job, from: Size = 0) -> Opening? {
  claim if result is some(opening) { @is_opening(opening, job) }
  claim if result is none and @runs_forward() { @free_at() >= job.leave_before() }

  proof departs_after_all(self)

  // Once a trip leaves too late for the job, a new one at the end would too.
  proof is_free_last(self)

  var departs = @course.first_departure
  for index, existing in @trips {
    // The loop adds up the same departures that `is_workable` is about.
    invariant departs == departure(@course, @trips, index)

    if job.is_late_from(departs) { return none }
    if index >= from and existing.jobs.size < @course.route.cart_bins {
      trip = existing.adding(job)
      if @allows(index, trip) {
        return Opening { index, trip, restocked_at: departs + trip.time_to_finish(job) }
      }
    }

    departs += @turnaround(existing)
  }

  trip = Trip([job])
  if departs >= trip.leave_before { return none }
  prove every index in 0..=@trips.size {
    departure(@course, @trips + [trip], index) == departure(@course, @trips, index)
  }

  Opening { index: @trips.size, trip, restocked_at: departs + trip.time_to_finish(job) }
}

// Whether every job would be on time with this trip in place of the one at `index`.
pub fn Schedule.allows(self, index: Size, trip: Trip) -> Bool {
  proved require index < @trips.size and 1 <= trip.jobs.size <= @course.route.cart_bins
  claim if result { @can_take(index, trip) }

  spec changed = @trips_with(index, trip)
  var departs = @course.first_departure
  for at, existing in @trips {
    invariant departs == departure(@course, changed, at)

    next = if at == index { trip } else { existing }
    if departs >= next.leave_before { return false }
    departs += @turnaround(next)
  }

  true
}

pub fn Schedule.put(edit self, index: Size, take trip: Trip) {
  proved require @can_take(index, trip)
  claim @course == old @course and @trips == (old self).trips_with(index, old trip)
  claim every slot: Int {
    @visits(slot)
      == (old self).visits(slot)
        + (old trip).visits(slot)
        - (old self).jobs_at(index).sum(job => job.visits(slot))
  }

  claim @free_at()
    == (old self).free_at()
      + (old trip).unloading
      + if index < old @trips.size {
        -(old @trips)[index].unloading
      } else {
        @course.lap + @course.route.loading.micros()
      }

  if index == @trips.size { @trips.push(trip) } else { @trips[index] = trip }
}

// Puts the job on the first trip, from this index on, that can take it. Returns false if none can.
pub fn Schedule.add(edit self, job: Job, from: Size) -> Bool {
  claim if result { @adds(old self, job) } else { self == old self }

  opening = @opening(job, from) else return false
  @put(opening.index, opening.trip)
  true
}

// Gives the job the place of the one `at` on a trip, which moves to the first later trip that can
// take it. Returns false if that would leave anything late.
pub fn Schedule.displace(edit self, index: Size, at: Size, job: Job) -> Bool {
  require index < @trips.size and at < @trips[index].jobs.size
  claim if result { @adds(old self, job) } else { self == old self }

  original = copy @trips[index]
  swapped = original.dropping(at).adding(job)
  if not @allows(index, swapped) { return false }
  @put(index, swapped)
  if @add(original.jobs[at], from: index + 1) { return true }
  @put(index, original)
  false
}

// Gives the job a new trip ahead of one of the others, as early as leaves nothing late. Returns
// false if there's no such place.
pub fn Schedule.squeeze_in(edit self, job: Job) -> Bool {
  claim if result { @adds_trip_for(old self, job) } else { self == old self }

  if job.is_late_from(@course.first_departure) { return false }
  trip = Trip([job])
  index = @gap_for(trip) else return false
  proof stays_workable(@course, @trips, index, trip)
  @trips.insert(index, trip)
  true
}

// It's the earlier schedule with one more trip, which has just this job.
pub spec fn Schedule.adds_trip_for(self, earlier: Schedule, job: Job) -> Bool {
  @course == earlier.course
    and @free_at()
      == earlier.free_at() + @course.lap + job.unloading + @course.route.loading.micros()
    and (every trip in @trips { trip.jobs == [job] or earlier.trips.has(trip) })
    and every slot: Int { @visits(slot) == earlier.visits(slot) + job.visits(slot) }
}

// The trip would be in time at this index, and those from there to `until` could wait for it.
spec fn has_gap(course: Course, trips: [Trip], index: Int, trip: Trip, until: Int) -> Bool {
  delay = course.lap + trip.unloading + course.route.loading.micros()
  0 <= index < until <= trips.size
    and departure(course, trips, index) < trip.leave_before
    and every later in index..until {
      departure(course, trips, later) + delay < trips[later].leave_before
    }
}

// The first index where the trip would be in time, and every trip from there on could wait for it.
fn Schedule.gap_for(self, trip: Trip) -> Size? {
  claim if result is some(at) { has_gap(@course, @trips, at, trip, @trips.size) }

  var gap: Size? = none, departs = @course.first_departure
  for index, existing in @trips {
    invariant departs == departure(@course, @trips, index)
    invariant if gap is some(at) { has_gap(@course, @trips, at, trip, index) }

    if gap is none and departs < trip.leave_before { gap = index }
    if departs + @turnaround(trip) >= existing.leave_before { gap = none }
    departs += @turnaround(existing)
  }

  gap
}

// The time from this trip's departure to the next one's.
pub fn Schedule.turnaround(self, trip: Trip) -> Int {
  @course.lap + trip.unloading + @course.route.loading.micros()
}
