// One cartload, before it's given a time to leave. Times are in microseconds, as in a Course.

import ./forecast { Forecast, end_of_calendar }
import ./routes { Course }

// The deadline of a slot that has no projected empty time.
pub const no_deadline = end_of_calendar + 1

// A late bin has no deadline either. A flag in each job would slow down every plan, so this marks
// one.
const late_bin_deadline = no_deadline + 1

// A bin to leave at a position on a route, strictly before its deadline.
pub data Job { slot_index: Size, position: Size, walk: Int, unloading: Int, deadline: Int }

pub type Trip {
  // In the order of the route.
  pub readonly jobs: List<Job>,
  // The time that all of its jobs take to unload.
  pub readonly unloading: Int,
  // Leaving the dock at this time or later would make a job late.
  pub readonly leave_before: Int,
}
  claim in_route_order(@jobs)
  claim @unloading == @jobs.sum(job => job.unloading)
  claim every at, job in @jobs {
    @leave_before + job.walk + @jobs[..at + 1].sum(done => done.unloading) <= job.deadline
  }

spec fn in_route_order(jobs: [Job]) -> Bool {
  every later in 0..jobs.size {
    every earlier in 0..later { jobs[earlier].position <= jobs[later].position }
  }
}

// The job is the one that the course and the forecasts call for at its position.
pub spec fn Job.is_real(self, course: Course, forecasts: [Forecast]) -> Bool {
  waypoint = course.waypoints.get(@position) else return false
  forecast = forecasts.get(@slot_index) else return false
  @slot_index == waypoint.slot_index
    and @walk == waypoint.walk
    and course.route.slots.get(@position) == forecast.slot.id
    and @unloading == forecast.slot.unloading.micros()
    and (@is_late_bin()
      or @deadline == if forecast.empty_at is some(at) { at.micros() } else { no_deadline })
}

// With no other job on the cart, leaving the dock at this time or later would make it late.
pub spec fn Job.leave_before(self) -> Int { min(no_deadline, @deadline - @walk - @unloading) }

// How many bins it leaves at the slot with this index.
pub spec fn Job.visits(self, slot: Int) -> Int {
  if @slot_index == slot { 1 } else { 0 }
}

pub spec fn Trip.visits(self, slot: Int) -> Int { @jobs.sum(job => job.visits(slot)) }

pub spec fn Trip.has_late_bin(self, slot: Int) -> Bool {
  any job in @jobs { job.is_late_bin() and job.slot_index == slot }
}

// Whether it would be late on any trip that leaves at this time, or after it.
pub fn Job.is_late_from(self, departs: Int) -> Bool { departs + @walk + @unloading >= @deadline }

pub fn Job.as_late_bin(self) -> Job { Job { ..self, deadline: late_bin_deadline } }

pub fn Job.is_late_bin(self) -> Bool { @deadline == late_bin_deadline }

pub fn Trip.new(take jobs: List<Job>) -> Trip {
  proved require in_route_order(jobs)
  claim result.jobs == old jobs
  claim if result.jobs is [only] { result.leave_before == only.leave_before() }

  var unloading = 0, leave_before = no_deadline
  for index, job in jobs {
    // A job waits for the unloading of all those before it.
    invariant unloading == jobs[..index].sum(done => done.unloading)

    unloading += job.unloading
    leave_before = min(leave_before, job.deadline - job.walk - unloading)
  }

  Trip { jobs, unloading, leave_before }
}

pub fn Trip.adding(self, job: Job) -> Trip {
  claim result.jobs.size == @jobs.size + 1 and result.unloading == @unloading + job.unloading
  claim every other in result.jobs { other == job or @jobs.has(other) }
  claim every slot: Int { result.visits(slot) == @visits(slot) + job.visits(slot) }

  var jobs = @jobs
  jobs.insert(@jobs.find_where(other => other.position > job.position) else @jobs.size, job)
  Trip(jobs)
}

pub fn Trip.dropping(self, at: Size) -> Trip {
  require at < @jobs.size
  claim result.jobs.size == @jobs.size - 1 and result.unloading == @unloading - @jobs[at].unloading
  claim every other in result.jobs { @jobs.has(other) }
  claim every slot: Int {
    result.visits(slot) == @visits(slot) - @jobs[at].visits(slot)
  }

  var jobs = @jobs
  _ = jobs.remove(at)
  Trip(jobs)
}

// Where its stop with the latest deadline is among its jobs. On a tie, that's the later in the slot
// list. A late bin isn't a stop.
pub fn Trip.last_to_empty(self) -> Size? {
  at = try @jobs.find_max_by(job => (not job.is_late_bin(), job.deadline, job.slot_index))
  if @jobs[at].is_late_bin() { none } else { at }
}

// How long after leaving the dock one of its jobs is done.
pub fn Trip.time_to_finish(self, job: Job) -> Int {
  job.walk + @jobs.sum(other => if other.position <= job.position { other.unloading } else { 0 })
}
