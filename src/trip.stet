// One cartload, before it's given a time to leave. Times are in microseconds, as in a Course.

import ./forecast { end_of_calendar }

// The deadline of a slot that has no projected empty time.
pub const no_deadline = end_of_calendar + 1

// A bin to leave at a position on a route, strictly before its deadline.
pub data Job { slot_index: Size, position: Size, walk: Int, unloading: Int, deadline: Int }

pub type Trip {
  // In the order of the route.
  pub readonly jobs: List<Job>,
  // The time that all of its jobs take to unload.
  pub readonly unloading: Int,
  // Leaving the dock at this time or later would make a job late.
  pub readonly leave_before: Int,
}

pub fn Trip.new(take jobs: List<Job>) -> Trip {
  var unloading = 0, leave_before = no_deadline
  for job in jobs {
    unloading += job.unloading
    leave_before = min(leave_before, job.deadline - job.walk - unloading)
  }

  Trip { jobs, unloading, leave_before }
}

pub fn Trip.adding(self, job: Job) -> Trip {
  var jobs = @jobs
  jobs.insert(@jobs.find_where(other => other.position > job.position) else @jobs.size, job)
  Trip(jobs)
}

pub fn Trip.dropping(self, at: Size) -> Trip {
  var jobs = @jobs
  _ = jobs.remove(at)
  Trip(jobs)
}

// How long after leaving the dock one of its jobs is done.
pub fn Trip.time_to_finish(self, job: Job) -> Int {
  job.walk + @jobs.sum(other => if other.position <= job.position { other.unloading } else { 0 })
}
