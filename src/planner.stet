// Shares out the slots that need a bin among the runners, the most urgent first.

part late_bins, lemmas/planner, lemmas/late_bins

import ./forecast { Forecast }
import ./routes { Course, Waypoint, have_unique_ids }
import ./rules
import ./schedule { Opening, Schedule }
import ./timetable { LateBin, Timetable, keeps_its_stops }
import ./trip { Job, no_deadline }

// A slot that needs a bin, and that the plan can't restock in time.
pub data Unsaveable {
  // The slot's id.
  slot: Text,
  // Where the slot is in the slot list, and in the plan's forecasts.
  slot_index: Size,
  shortfall: Shortfall,
}

pub type Shortfall =
  // How long the slot would stand empty if it got the soonest delivery that keeps the more urgent
  // slots on time, or, if it has late bins, until the first comes. It's rounded up, and is at
  // least 1.
  | minutes(Int)
  // No route passes the slot.
  | no_route

// One of the times that a route passes a slot: the runner with this index could do this job there.
// It doesn't say on which trip.
data Choice { runner: Size, job: Job }

// Where a choice fits into its runner's schedule as it stands, with nothing late.
data Offer { runner: Size, opening: Opening }

// The plan so far: each slot's choices, and each runner's schedule.
type Planner { choices: List<List<Choice>>, schedules: List<Schedule> }

// Each choice is filed under its own slot. Each scheduled job is one of the choices or, if late
// bins are allowed, a late bin for one.
spec fn Planner.is_consistent(self, with_late_bins: Bool) -> Bool {
  (every slot, list in @choices {
    every choice in list {
      choice.job.slot_index == slot
        and choice.job.unloading >= 0
        and choice.runner < @schedules.size
    }
  })
    and every runner, schedule in @schedules {
      schedule.course.lap >= 0 and every trip in schedule.trips {
        every job in trip.jobs {
          @has_choice(runner, job) or (with_late_bins and @has_late_choice(runner, job))
        }
      }
    }
}

spec fn Planner.has_choice(self, runner: Int, job: Job) -> Bool {
  job.slot_index < @choices.size
    and any choice in @choices[job.slot_index] { choice.runner == runner and choice.job == job }
}

spec fn Planner.has_late_choice(self, runner: Int, job: Job) -> Bool {
  job.slot_index < @choices.size and any choice in @choices[job.slot_index] {
    choice.runner == runner and choice.job.as_late_bin() == job
  }
}

spec fn Planner.visits(self, slot: Int) -> Int { @schedules.sum(schedule => schedule.visits(slot)) }

// It's consistent, and has the earlier planner's choices and courses.
spec fn Planner.follows(self, earlier: Planner) -> Bool {
  @is_consistent(with_late_bins: false)
    and @choices == earlier.choices
    and @schedules.size == earlier.schedules.size
    and every runner, schedule in @schedules { schedule.course == earlier.schedules[runner].course }
}

// It's the earlier planner with one more bin for this slot, and as many as before for every other.
spec fn Planner.adds(self, earlier: Planner, added: Int) -> Bool {
  @follows(earlier) and every slot: Int {
    @visits(slot) == earlier.visits(slot) + if slot == added { 1 } else { 0 }
  }
}

// No runner is free any sooner than in the earlier planner.
spec fn Planner.is_as_busy_as(self, earlier: Planner) -> Bool {
  @schedules.size == earlier.schedules.size and every runner, schedule in @schedules {
    schedule.free_at() >= earlier.schedules[runner].free_at()
  }
}

// For each of these choices, a trip after the runner's others would be too late.
spec fn Planner.is_too_busy_for(self, choices: [Choice]) -> Bool {
  every choice in choices {
    choice.runner < @schedules.size
      and @schedules[choice.runner].free_at() >= choice.job.leave_before()
  }
}

spec fn Planner.cannot_save(self, unsaveable: [Unsaveable]) -> Bool {
  every lost in unsaveable {
    lost.slot_index < @choices.size and @is_too_busy_for(@choices[lost.slot_index])
  }
}

// Each slot that needs a bin is on one cart or listed once, and no other slot is either.
spec fn Planner.serves_all_but(self, unsaveable: [Unsaveable], forecasts: [Forecast]) -> Bool {
  every slot, forecast in forecasts {
    @visits(slot) + unsaveable.count(lost => lost.slot_index == slot)
      == if forecast.stock is :two_bins { 0 } else { 1 }
  }
}

// It has a schedule for each course, and a choice for each time that a course passes a slot.
spec fn Planner.is_for(self, forecasts: [Forecast], courses: [Course]) -> Bool {
  are_real(@choices, forecasts, courses)
    and @schedules.size == courses.size
    and every runner, course in courses {
      @schedules[runner].course == course and has_choices_for(@choices, runner, course.waypoints)
    }
}

spec fn Unsaveable.is_real(self, forecasts: [Forecast], courses: [Course]) -> Bool {
  @slot_index < forecasts.size
    and @slot == forecasts[@slot_index].slot.id
    and (@shortfall is :no_route) == courses.all(course => not course.route.slots.has(@slot))
}

spec fn are_timed(courses: [Course], forecasts: [Forecast]) -> Bool {
  slots = forecasts.map(forecast => forecast.slot)
  have_unique_ids(slots)
    and every course in courses { course.is_forward() and course.passes_its_slots(slots) }
}

// Returns a timetable for each course, and the slots that are on none of them.
pub fn assign(forecasts: [Forecast], courses: [Course]) -> (List<Timetable>, List<Unsaveable>) {
  proved require are_timed(courses, forecasts)
  claim result.0.size == courses.size and every runner, timetable in result.0 {
    rules.is_sound(timetable, courses[runner], forecasts)
  }

  claim rules.lists_each_once(result.0, result.1, forecasts)
  claim rules.has_no_late_bins(result.0)
  claim every lost in result.1 {
    every runner, timetable in result.0 {
      rules.is_out_of_reach(forecasts[lost.slot_index], timetable, courses[runner])
    }
  }

  claim every lost in result.1 {
    (lost.shortfall is :no_route) == courses.all(course => not course.route.slots.has(lost.slot))
  }

  (planner, unsaveable) = schedule_stops(forecasts, courses)
  proof has_only_stops(planner, forecasts, courses)
  timetables = planner.timetables(forecasts)
  prove every slot: Int {
    timetables.sum(timetable => rules.late_bins_at(timetable, slot)) == 0
  } by {
    has_none_late(timetables, planner, forecasts, slot)
  }

  (timetables, unsaveable)
}

// Places each slot that needs a bin and can be saved, and lists the rest.
fn schedule_stops(forecasts: [Forecast], courses: [Course]) -> (Planner, List<Unsaveable>) {
  proved require are_timed(courses, forecasts)
  claim result.0.is_consistent(with_late_bins: false)
    and result.0.is_for(forecasts, courses)
    and result.0.cannot_save(result.1)
  claim result.0.serves_all_but(result.1, forecasts)
  claim every lost in result.1 { lost.is_real(forecasts, courses) }

  var planner = Planner {
    choices: choices_by_slot(forecasts, courses),
    schedules: courses.map(course => Schedule(course)),
  }

  var unsaveable = List<Unsaveable>()
  due = most_urgent_first(forecasts, planner.choices)
  for done, slot_index in due {
    // Each slot that's been dealt with is on one cart or in the list.
    invariant every slot: Int {
      planner.visits(slot) + unsaveable.count(lost => lost.slot_index == slot)
        == due[..done].count(index => index == slot)
    }

    if planner.place(slot_index) { continue }
    if planner.place_by_moving_another(slot_index) {
      // The slot that moved may have been what held up one that was given up on.
      unsaveable = planner.reconsider(unsaveable)
      continue
    }

    unsaveable.push(Unsaveable {
      slot: forecasts[slot_index].slot.id,
      slot_index,
      shortfall: planner.shortfall(slot_index),
    })
  }

  // A move since a slot's turn may have shortened its wait.
  for edit lost in unsaveable {
    if lost.shortfall is :minutes(short_at_turn)
        and planner.shortfall(lost.slot_index) is :minutes(short_at_end) {
      lost.shortfall = :minutes(min(short_at_turn, short_at_end))
    }
  }

  (planner, unsaveable)
}

fn Planner.timetables(self, forecasts: [Forecast]) -> List<Timetable> {
  proved require every schedule in @schedules { schedule.is_real(forecasts) }
  claim @is_shown_by(result, forecasts)
  claim @has_bins_of(result)

  @schedules.map(schedule => Timetable(schedule, forecasts))
}

fn choices_by_slot(forecasts: [Forecast], courses: [Course]) -> List<List<Choice>> {
  proved require every course in courses {
    course.passes_its_slots(forecasts.map(forecast => forecast.slot))
  }

  claim are_real(result, forecasts, courses)
  claim every runner, course in courses { has_choices_for(result, runner, course.waypoints) }

  var choices = List.filled(forecasts.size, List<Choice>())
  for runner, course in courses {
    invariant are_real(choices, forecasts, courses)

    for position, waypoint in course.waypoints {
      invariant has_choices_for(choices, runner, course.waypoints[..position])

      forecast = forecasts[waypoint.slot_index]
      job = Job {
        slot_index: waypoint.slot_index,
        position,
        walk: waypoint.walk,
        unloading: forecast.slot.unloading.micros(),
        deadline: deadline_for(forecast),
      }

      choices[waypoint.slot_index].push(Choice { runner, job })
    }
  }

  choices
}

fn deadline_for(forecast: Forecast) -> Int {
  forecast.empty_at.map(at => at.micros()) else no_deadline
}

// Each of these waypoints of a runner's is among the choices for its slot.
spec fn has_choices_for(choices: [List<Choice>], runner: Int, waypoints: [Waypoint]) -> Bool {
  every position, waypoint in waypoints {
    waypoint.slot_index < choices.size and any choice in choices[waypoint.slot_index] {
      choice.runner == runner and choice.job.position == position
    }
  }
}

spec fn are_real(choices: [List<Choice>], forecasts: [Forecast], courses: [Course]) -> Bool {
  choices.size == forecasts.size and every slot, list in choices {
    every choice in list {
      choice.job.slot_index == slot
        and not choice.job.is_late_bin()
        and choice.runner < courses.size
        and choice.job.is_real(courses[choice.runner], forecasts)
    }
  }
}

// The indexes of the slots that need a bin, by how soon a cart has to leave the dock for each. So a
// distant slot can come before a near one that will be empty sooner.
fn most_urgent_first(forecasts: [Forecast], choices: [List<Choice>]) -> List<Size> {
  claim every index in result { index < forecasts.size }
  claim every slot, forecast in forecasts {
    result.count(index => index == slot) == if forecast.stock is :two_bins { 0 } else { 1 }
  }

  var due = List<Size>()
  for slot_index, forecast in forecasts {
    if forecast.needs_bin() { due.push(slot_index) }
  }

  due.sort_by(slot_index => last_departure(choices[slot_index]))
  due
}

fn last_departure(choices: [Choice]) -> Int {
  choices.map(choice => choice.job.deadline - choice.job.walk - choice.job.unloading).max()
    else no_deadline
}

// Gives a slot to the runner who can restock it soonest. Returns false if none can in time.
fn Planner.place(edit self, slot_index: Size) -> Bool {
  proved require @is_consistent(with_late_bins: false) and slot_index < @choices.size
  claim if result { @adds(old self, slot_index) } else { self == old self }
  claim if result { @is_as_busy_as(old self) } else { @is_too_busy_for(@choices[slot_index]) }

  offer = @soonest(@choices[slot_index]) else return false
  @schedules[offer.runner].put(offer.opening.index, offer.opening.trip)
  true
}

// Gives a slot another's place on a cart, if that one can still be served in time some other way.
// Otherwise a slot that two runners pass could fill the only cart that passes this one.
fn Planner.place_by_moving_another(edit self, slot_index: Size) -> Bool {
  proved require @is_consistent(with_late_bins: false) and slot_index < @choices.size
  claim if result { @adds(old self, slot_index) } else { self == old self }

  for choice in copy @choices[slot_index] {
    invariant self == old self

    for index in 0..@schedules[choice.runner].trips.size {
      if @swap_into_trip(choice, index) { return true }
    }
  }

  false
}

// Places each of these slots that there's now room for, in order, and returns the rest.
fn Planner.reconsider(edit self, unsaveable: [Unsaveable]) -> List<Unsaveable> {
  proved require @is_consistent(with_late_bins: false)
    and every lost in unsaveable { lost.slot_index < @choices.size }
  claim @follows(old self) and every lost in result { unsaveable.has(lost) }
  claim @cannot_save(result)
  claim every slot: Int {
    @visits(slot) + result.count(lost => lost.slot_index == slot)
      == (old self).visits(slot) + unsaveable.count(lost => lost.slot_index == slot)
  }

  var rest = List<Unsaveable>()
  for lost in unsaveable {
    if not (@place(lost.slot_index) or @place_ahead(lost.slot_index)) { rest.push(lost) }
  }

  rest
}

// Gives a slot a trip of its own, ahead of trips that can wait. On a slot's own turn there's no
// need to try that, since all that's been planned is more urgent, and a move would do as well.
fn Planner.place_ahead(edit self, slot_index: Size) -> Bool {
  proved require @is_consistent(with_late_bins: false) and slot_index < @choices.size
  claim if result { @adds(old self, slot_index) } else { self == old self }
  claim @is_as_busy_as(old self)

  for choice in @choices[slot_index] {
    invariant self == old self

    if @schedules[choice.runner].squeeze_in(choice.job) { return true }
  }

  false
}

// Tries the choice in place of each job on one of its runner's trips.
fn Planner.swap_into_trip(edit self, choice: Choice, index: Size) -> Bool {
  proved require @is_consistent(with_late_bins: false) and @has_choice(choice.runner, choice.job)
  proved require choice.runner < @schedules.size and index < @schedules[choice.runner].trips.size
  claim if result { @adds(old self, choice.job.slot_index) } else { self == old self }

  original = copy @schedules[choice.runner].trips[index]
  for at, moved in original.jobs {
    invariant self == old self

    swapped = original.dropping(at).adding(choice.job)
    if not @schedules[choice.runner].allows(index, swapped) { continue }
    @schedules[choice.runner].put(index, swapped)
    if @place(moved.slot_index) { return true }
    @schedules[choice.runner].put(index, original)
  }

  false
}

fn Planner.soonest(self, choices: [Choice]) -> Offer? {
  claim if result is some(offer) { @is_offer(offer, choices) }
  claim if result is none and @is_consistent(with_late_bins: false) { @is_too_busy_for(choices) }

  var best: Offer? = none
  for choice in choices {
    opening = @schedules[choice.runner].opening(choice.job) else continue
    if best is some(offer) and offer.opening.restocked_at <= opening.restocked_at { continue }
    best = Offer { runner: choice.runner, opening }
  }

  best
}

spec fn Planner.is_offer(self, offer: Offer, choices: [Choice]) -> Bool {
  offer.runner < @schedules.size and any choice in choices {
    choice.runner == offer.runner and @schedules[offer.runner].is_opening(offer.opening, choice.job)
  }
}

// Measures a slot that couldn't be placed, by when it would be restocked if it had no deadline.
fn Planner.shortfall(self, slot_index: Size) -> Shortfall {
  claim (result is :no_route) == @choices[slot_index].is_empty()

  choices = @choices[slot_index]
  first = choices.first() else return :no_route
  patient =
    choices.map(choice => Choice { ..choice, job: Job { ..choice.job, deadline: no_deadline } })
  offer = @soonest(patient) else panic("a job with no deadline fits in a new trip")
  short_by(offer.opening.restocked_at - first.job.deadline)
}

fn short_by(late: Int) -> Shortfall {
  // A bin that comes just as the slot empties is too late, so that's reported as a minute.
  :minutes(if late == 0 { 1 } else { late.ceil_div(1m.micros()) })
}
