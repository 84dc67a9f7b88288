// Takes bins to the unsaveable slots, in the room and the time that the stops can spare.

part of planner

// A way to take a late bin, on a runner's trip at this index. If the trip is full, `displaces` is
// where the stop that gives way is among its jobs.
data Way { runner: Size, job: Job, index: Size, displaces: Size? = none, restocked_at: Int }

// Adds late bins to the plan that `assign` makes.
pub fn assign_with_late_bins(
  forecasts: [Forecast],
  courses: [Course],
) -> (List<Timetable>, List<Unsaveable>) {
  (stops_only, given_up) = schedule_stops(forecasts, courses)
  var planner = stops_only
  var turns = given_up.filter(lost => lost.shortfall is :minutes(_)).map(lost => lost.slot_index)
  turns.sort_by(slot_index => by_empty_time(forecasts, slot_index))

  for slot_index in turns { planner.place_late(slot_index, is_first: true) }
  for slot_index in turns {
    if forecasts[slot_index].stock is :ran_out(_) {
      planner.place_late(slot_index, is_first: false)
    }
  }

  timetables = planner.timetables(forecasts)
  (timetables, still_unsaveable(given_up, timetables, forecasts))
}

// Orders slots by their empty time, with none as the latest, and then as they're listed.
fn by_empty_time(forecasts: [Forecast], slot_index: Size) -> (Int, Size) {
  (forecasts[slot_index].empty_at.map(at => at.micros()) else no_deadline, slot_index)
}

// Gives a slot one late bin, by the way that unloads it soonest and leaves every stop in time.
fn Planner.place_late(edit self, slot_index: Size, is_first: Bool) {
  var ways = List<Way>()
  for choice in @choices[slot_index] {
    (runner, job) = (choice.runner, choice.job.as_late_bin())

    // A later trip couldn't unload it any sooner than the first that can take it.
    opening = @schedules[runner].opening(job) else continue
    ways.push(Way { runner, job, index: opening.index, restocked_at: opening.restocked_at })
    if is_first { ways.append(@displacements(runner, job, opening.index)) }
  }

  ways.sort_by(way => (way.restocked_at, way.runner, way.index, way.job.position))
  for way in ways {
    edit schedule = @schedules[way.runner]
    is_placed = match way.displaces {
      some(at) => schedule.displace(way.index, at, way.job)
      none => schedule.add(way.job, from: way.index)
    }

    if is_placed { return }
  }

  panic("a job with no deadline fits in a new trip")
}

// The ways to take a stop's place on a full trip before this index. They may leave a stop late.
fn Planner.displacements(self, runner: Size, job: Job, before: Size) -> List<Way> {
  schedule = @schedules[runner]
  var ways = List<Way>(), departs = schedule.course.first_departure
  for index, trip in schedule.trips[..before] {
    if trip.jobs.size == schedule.course.route.cart_bins and trip.last_to_empty() is some(at) {
      restocked_at = departs + trip.dropping(at).adding(job).time_to_finish(job)
      ways.push(Way { runner, job, index, displaces: at, restocked_at })
    }

    departs += schedule.turnaround(trip)
  }

  ways
}

// Measures each slot to its earliest late bin. One whose bin came in time has none, and is left
// out.
fn still_unsaveable(
  given_up: [Unsaveable],
  timetables: [Timetable],
  forecasts: [Forecast],
) -> List<Unsaveable> {
  late_bins = timetables.flat_map(timetable => timetable.loops.flat_map(lap => lap.late_bins))
  var unsaveable = List<Unsaveable>()
  for lost in given_up {
    if lost.shortfall is :no_route {
      unsaveable.push(lost)
      continue
    }

    own = late_bins.filter(bin => bin.slot_index == lost.slot_index)
    earliest = own.min_by(bin => bin.restocked_at.micros()) else continue
    empty_at = forecasts[lost.slot_index].empty_at else panic("a late bin's slot has an empty time")
    shortfall = short_by(earliest.restocked_at.micros() - empty_at.micros())
    unsaveable.push(Unsaveable { ..lost, shortfall })
  }

  unsaveable
}
