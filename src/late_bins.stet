// Takes bins to the unsaveable slots, in the room and the time that the stops can spare.

part of planner

// A place to try for a late bin, on a runner's trip at this index. If the trip is full, `displaces`
// is where the stop that gives way is among its jobs. Unlike an Offer, it may leave a stop late.
data Attempt { runner: Size, job: Job, index: Size, displaces: Size? = none, restocked_at: Int }

// Each runner has all the bins that they had in the earlier planner, and any new late ones are for
// these slots.
spec fn Planner.builds_on(self, earlier: Planner, slots: [Size]) -> Bool {
  @is_consistent(with_late_bins: true)
    and @choices == earlier.choices
    and @is_as_busy_as(earlier)
    and every runner, schedule in @schedules {
      before = earlier.schedules[runner]
      schedule.course == before.course
        and (every slot: Int { schedule.visits(slot) >= before.visits(slot) })
        and every slot: Int {
          if schedule.has_late_bin(slot) {
            before.has_late_bin(slot) or slots.any(index => index == slot)
          }
        }
    }
}

// It has one more bin than the earlier planner for each turn, or two if the slot has run out.
spec fn Planner.adds_bins_for(
  self,
  earlier: Planner,
  turns: [Size],
  forecasts: [Forecast],
) -> Bool {
  every slot, forecast in forecasts {
    bins = turns.count(index => index == slot)
    @visits(slot)
      == earlier.visits(slot) + bins + if forecast.stock is :ran_out(_) { bins } else { 0 }
  }
}

// A slot that has run out is empty from then on, and no cart leaves before that.
spec fn start_after_running_out(courses: [Course], forecasts: [Forecast]) -> Bool {
  every forecast in forecasts {
    if forecast.stock is :ran_out(at) {
      forecast.empty_at == at and every course in courses { at.micros() <= course.first_departure }
    }
  }
}

// Adds late bins to the plan that `assign` makes.
pub fn assign_with_late_bins(
  forecasts: [Forecast],
  courses: [Course],
) -> (List<Timetable>, List<Unsaveable>) {
  proved require are_timed(courses, forecasts) and start_after_running_out(courses, forecasts)
  claim result.0.size == courses.size and every runner, timetable in result.0 {
    rules.is_sound(timetable, courses[runner], forecasts)
  }

  claim if assign(forecasts, courses) returns without {
    rules.keeps_every_stop(without.0, result.0)
  }

  claim rules.lists_each_once(result.0, result.1, forecasts)
  claim rules.replaces_each_empty_bin(result.0, result.1, forecasts)
  claim every lost in result.1 {
    lost.is_real(forecasts, courses)
      and rules.is_short_until_late_bin(lost, rules.late_bins_in(result.0), forecasts)
  }

  claim every lost in result.1 {
    every runner, timetable in result.0 {
      rules.is_out_of_reach(forecasts[lost.slot_index], timetable, courses[runner])
    }
  }

  (stops_only, given_up) = schedule_stops(forecasts, courses)
  turns = in_turn(given_up, forecasts)
  var planner = copy stops_only
  planner.place_late_bins(turns, forecasts)

  proof has_real_jobs(planner, forecasts, courses)
  timetables = planner.timetables(forecasts)
  late_bins = timetables.flat_map(timetable => timetable.loops.flat_map(lap => lap.late_bins))
  unsaveable = still_unsaveable(given_up, late_bins, forecasts)

  proof has_only_stops(stops_only, forecasts, courses)
  proof loses_no_stop(timetables, planner, stops_only, given_up, turns, forecasts)
  proof stays_out_of_reach(timetables, planner, unsaveable, forecasts, courses)
  proof counts_each_bin(
    timetables, unsaveable, planner, stops_only, given_up, turns, forecasts, courses,
  )
  (timetables, unsaveable)
}

// Each slot that was given up on has a turn if a route passes it, and no other slot has one.
spec fn are_turns_for(turns: [Size], given_up: [Unsaveable]) -> Bool {
  every slot: Int {
    turns.count(index => index == slot) == rules.listed_on_route(given_up, slot)
  }
}

// The indexes of the slots that get late bins, by their empty times and then as they're listed.
fn in_turn(given_up: [Unsaveable], forecasts: [Forecast]) -> List<Size> {
  proved require every lost in given_up { lost.slot_index < forecasts.size }
  claim every index in result { index < forecasts.size }
  claim are_turns_for(result, given_up)

  var turns = given_up.filter(lost => lost.shortfall is :minutes(_)).map(lost => lost.slot_index)
  turns.sort_by(slot_index => (deadline_for(forecasts[slot_index]), slot_index))
  turns
}

// Gives each of these slots a late bin, and then another to each that has run out.
fn Planner.place_late_bins(edit self, turns: [Size], forecasts: [Forecast]) {
  proved require @is_consistent(with_late_bins: true) and @choices.size == forecasts.size
  proved require every index in turns { index < forecasts.size }
  claim @builds_on(old self, turns) and @adds_bins_for(old self, turns, forecasts)

  for done, slot_index in turns {
    invariant every slot: Int {
      @visits(slot) == (old self).visits(slot) + turns[..done].count(index => index == slot)
    }

    @place_late(slot_index, is_first: true)
  }

  for done, slot_index in turns {
    invariant every slot, forecast in forecasts {
      @visits(slot)
        == (old self).visits(slot)
          + turns.count(index => index == slot)
          + if forecast.stock is :ran_out(_) {
            turns[..done].count(index => index == slot)
          } else {
            0
          }
    }

    if forecasts[slot_index].stock is :ran_out(_) { @place_late(slot_index, is_first: false) }
  }
}

// Gives a slot one late bin, wherever it's unloaded soonest and leaves every stop in time.
fn Planner.place_late(edit self, slot_index: Size, is_first: Bool) {
  proved require @is_consistent(with_late_bins: true) and slot_index < @choices.size
  claim @builds_on(old self, [slot_index])
  claim every slot: Int {
    @visits(slot) == (old self).visits(slot) + if slot == slot_index { 1 } else { 0 }
  }

  for attempt in @attempts_for(slot_index, is_first) {
    invariant self == old self

    if @carry_out(attempt) { return }
  }

  panic("a job with no deadline fits in a new trip")
}

// Returns false, and changes nothing, if it would leave a stop late.
fn Planner.carry_out(edit self, attempt: Attempt) -> Bool {
  proved require @is_consistent(with_late_bins: true)
    and @has_late_choice(attempt.runner, attempt.job)
  claim if result { @builds_on(old self, [attempt.job.slot_index]) } else { self == old self }
  claim if result {
    every slot: Int {
      @visits(slot) == (old self).visits(slot) + attempt.job.visits(slot)
    }
  }

  match attempt.displaces {
    some(at) => @schedules[attempt.runner].displace(attempt.index, at, attempt.job)
    none => @schedules[attempt.runner].add(attempt.job, from: attempt.index)
  }
}

// The places to try for a late bin to this slot, the best first.
fn Planner.attempts_for(self, slot_index: Size, is_first: Bool) -> List<Attempt> {
  proved require @is_consistent(with_late_bins: true) and slot_index < @choices.size
  claim every attempt in result {
    attempt.job.slot_index == slot_index and @has_late_choice(attempt.runner, attempt.job)
  }

  var attempts = List<Attempt>()
  for choice in @choices[slot_index] {
    (runner, job) = (choice.runner, choice.job.as_late_bin())

    // A later trip couldn't unload it any sooner than the first that can take it.
    opening = @schedules[runner].opening(job) else continue
    attempts.push(Attempt { runner, job, index: opening.index, restocked_at: opening.restocked_at })
    if is_first { attempts.append(@displacements(runner, job, opening.index)) }
  }

  attempts.sort_by(
    attempt => (attempt.restocked_at, attempt.runner, attempt.index, attempt.job.position)
  )
  attempts
}

// The attempts to take a stop's place on a full trip before this index.
fn Planner.displacements(self, runner: Size, job: Job, before: Size) -> List<Attempt> {
  claim every attempt in result { attempt.runner == runner and attempt.job == job }

  schedule = @schedules[runner]
  var attempts = List<Attempt>(), departs = schedule.course.first_departure
  for index, trip in schedule.trips[..before] {
    if trip.jobs.size == schedule.course.route.cart_bins and trip.last_to_empty() is some(at) {
      restocked_at = departs + trip.dropping(at).adding(job).time_to_finish(job)
      attempts.push(Attempt { runner, job, index, displaces: at, restocked_at })
    }

    departs += schedule.turnaround(trip)
  }

  attempts
}

// The slot is listed as it was, unless it's on a route and has no late bin.
spec fn drops_if_saved(
  before: [Unsaveable],
  after: [Unsaveable],
  late_bins: [LateBin],
  slot: Int,
) -> Bool {
  dropped = if late_bins.count(bin => bin.slot_index == slot) == 0 {
    rules.listed_on_route(before, slot)
  } else {
    0
  }

  rules.listed_on_route(after, slot) == rules.listed_on_route(before, slot) - dropped
    and after.count(lost => lost.slot_index == slot)
      == before.count(lost => lost.slot_index == slot) - dropped
}

// Measures each slot to its earliest late bin. One whose bin came in time has none, and is left
// out.
fn still_unsaveable(
  given_up: [Unsaveable],
  late_bins: [LateBin],
  forecasts: [Forecast],
) -> List<Unsaveable> {
  proved require every bin in late_bins { rules.is_late(bin, forecasts) }
  claim every lost in result { rules.is_short_until_late_bin(lost, late_bins, forecasts) }
  claim every lost in result {
    any before in given_up {
      (lost.slot, lost.slot_index) == (before.slot, before.slot_index)
        and (lost.shortfall is :no_route) == (before.shortfall is :no_route)
    }
  }

  claim every slot: Int { drops_if_saved(given_up, result, late_bins, slot) }

  var unsaveable = List<Unsaveable>()
  for done, lost in given_up {
    invariant every slot: Int {
      drops_if_saved(given_up[..done], unsaveable, late_bins, slot)
    }

    if lost.shortfall is :no_route {
      unsaveable.push(lost)
      continue
    }

    own = late_bins.filter(bin => bin.slot_index == lost.slot_index)
    earliest = own.min_by(bin => bin.restocked_at.micros()) else continue
    empty_at = forecasts[lost.slot_index].empty_at else panic("a late bin's slot has an empty time")
    shortfall = short_by(earliest.restocked_at.micros() - empty_at.micros())
    unsaveable.push(Unsaveable { ..lost, shortfall })
  }

  unsaveable
}
