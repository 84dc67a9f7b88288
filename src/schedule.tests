import ./routes { route }

// A lap takes 100, and the first trip leaves at 0.
fn schedule_with(cart_bins: u32, jobs: [Job]) -> Schedule {
  course = Course {
    route: route("Ann", cart_bins, []),
    first_departure: 0,
    lap: 100,
    waypoints: [],
  }

  var schedule = Schedule(course)
  for job in jobs {
    opening = schedule.opening(job) else panic("the test's jobs fit")
    schedule.put(opening.index, opening.trip)
  }

  schedule
}

// Positions are 10 apart, and unloading takes 5.
fn job_at(position: Size, deadline: Int) -> Job {
  Job { slot_index: position, position, walk: 10 * position, unloading: 5, deadline }
}

fn Schedule.offer(self, job: Job) -> (Int, Int)? {
  @opening(job).map(opening => (Int(opening.index), opening.restocked_at))
}

test "a job has to be unloaded strictly before its deadline" {
  expect schedule_with(2, []).offer(job_at(3, 36)) == (0, 35)
  expect schedule_with(2, []).offer(job_at(3, 35)) is none
}

test "a trip keeps the route's order, and a job waits only for the unloading before it" {
  schedule = schedule_with(3, [job_at(3, 999), job_at(1, 999)])
  expect schedule.trips[0].jobs.map(job => job.position) == [1, 3]
  expect schedule.offer(job_at(2, 999)) == (0, 30)
}

test "a full cart sends a job to the next trip" {
  expect schedule_with(1, [job_at(1, 999)]).offer(job_at(2, 999)) == (1, 130)
}

test "a job doesn't join a trip if its unloading would make a later stop late" {
  expect schedule_with(2, [job_at(3, 41)]).offer(job_at(1, 999)) == (0, 15)
  expect schedule_with(2, [job_at(3, 40)]).offer(job_at(1, 999)) == (1, 120)
}

test "a job doesn't join a trip if its unloading would make a later trip late" {
  schedule = schedule_with(2, [job_at(3, 36), job_at(1, 121)])
  expect schedule.offer(job_at(4, 999)) == (1, 155)
}

// The positions that each trip serves, once a job at position 3 has been squeezed in.
fn squeezed(first_deadline: Int, second_deadline: Int, own_deadline: Int) -> List<Size>? {
  var schedule = schedule_with(1, [job_at(1, first_deadline), job_at(2, second_deadline)])
  if not schedule.squeeze_in(job_at(3, own_deadline)) { return none }
  schedule.trips.map(trip => trip.jobs[0].position)
}

// Each trip puts off those after it by 105, and the first two are done at 15 and 130 without it.
test "a job is squeezed in ahead of the first trips that can all wait for it" {
  expect squeezed(121, 236, 36) == [3, 1, 2]
  expect squeezed(120, 236, 141) == [1, 3, 2]
  expect squeezed(120, 236, 140) is none
  expect squeezed(121, 235, 999) is none
}
