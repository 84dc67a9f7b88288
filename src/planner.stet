// Shares out the slots that need a bin among the runners, the most urgent first.

import ./forecast { Forecast }
import ./routes { Course }
import ./schedule { Opening, Schedule }
import ./timetable { Timetable }
import ./trip { Job, no_deadline }

// A slot that needs a bin, and that the plan can't restock in time.
pub data Unsaveable {
  // The slot's id.
  slot: Text,
  // Where the slot is in the slot list, and in the plan's forecasts.
  slot_index: Size,
  shortfall: Shortfall,
}

pub type Shortfall =
  // How long the slot would stand empty if it got the soonest delivery that keeps the more urgent
  // slots on time. It's rounded up, and is at least 1.
  | minutes(Int)
  // No route passes the slot.
  | no_route

// A way to serve a slot: as this job, by the runner with this index.
data Choice { runner: Size, job: Job }

data Offer { runner: Size, opening: Opening }

// Returns a timetable for each course, and the slots that are on none of them.
pub fn assign(forecasts: [Forecast], courses: [Course]) -> (List<Timetable>, List<Unsaveable>) {
  choices = choices_by_slot(forecasts, courses)
  var schedules = courses.map(course => Schedule(course)), unsaveable = List<Unsaveable>()
  for slot_index in most_urgent_first(forecasts, choices) {
    if place(edit schedules, choices[slot_index]) { continue }
    if place_by_moving_another(edit schedules, choices, slot_index) { continue }
    unsaveable.push(Unsaveable {
      slot: forecasts[slot_index].slot.id,
      slot_index,
      shortfall: shortfall(schedules, choices[slot_index]),
    })
  }

  (schedules.map(schedule => Timetable(schedule)), unsaveable)
}

fn choices_by_slot(forecasts: [Forecast], courses: [Course]) -> List<List<Choice>> {
  var choices = List.filled(forecasts.size, List<Choice>())
  for runner, course in courses {
    for position, waypoint in course.waypoints {
      forecast = forecasts[waypoint.slot_index]
      job = Job {
        slot_index: waypoint.slot_index,
        position,
        walk: waypoint.walk,
        unloading: forecast.slot.unloading.micros(),
        deadline: forecast.empty_at.map(at => at.micros()) else no_deadline,
      }

      choices[waypoint.slot_index].push(Choice { runner, job })
    }
  }

  choices
}

// The indexes of the slots that need a bin, by how soon a cart has to leave the dock for each. So a
// distant slot can come before a near one that will be empty sooner.
fn most_urgent_first(forecasts: [Forecast], choices: [List<Choice>]) -> List<Size> {
  var due = List<Size>()
  for slot_index, forecast in forecasts {
    if forecast.needs_bin() { due.push(slot_index) }
  }

  due.sort_by(slot_index => last_departure(choices[slot_index]))
  due
}

fn last_departure(choices: [Choice]) -> Int {
  choices.map(choice => choice.job.deadline - choice.job.walk - choice.job.unloading).max()
    else no_deadline
}

// Gives a slot to the runner who can restock it soonest. Returns false if none can in time.
fn place(edit schedules: [Schedule], choices: [Choice]) -> Bool {
  offer = soonest(schedules, choices) else return false
  schedules[offer.runner].put(offer.opening.index, offer.opening.trip)
  true
}

// Gives a slot another's place on a cart, if that one can still be served in time some other way.
// Otherwise a slot that two runners pass could fill the only cart that passes this one.
fn place_by_moving_another(
  edit schedules: [Schedule],
  choices: [List<Choice>],
  slot_index: Size,
) -> Bool {
  for choice in choices[slot_index] {
    for index in 0..schedules[choice.runner].trips.size {
      if swap_into_trip(edit schedules, choices, choice, index) { return true }
    }
  }

  false
}

// Tries the choice in place of each job on one trip. If none can move, nothing is changed.
fn swap_into_trip(
  edit schedules: [Schedule],
  choices: [List<Choice>],
  choice: Choice,
  index: Size,
) -> Bool {
  original = copy schedules[choice.runner].trips[index]
  for at, moved in original.jobs {
    swapped = original.dropping(at).adding(choice.job)
    if not schedules[choice.runner].allows(index, swapped) { continue }
    schedules[choice.runner].put(index, swapped)
    if place(edit schedules, choices[moved.slot_index]) { return true }
    schedules[choice.runner].put(index, original)
  }

  false
}

fn soonest(schedules: [Schedule], choices: [Choice]) -> Offer? {
  var best: Offer? = none
  for choice in choices {
    opening = schedules[choice.runner].opening(choice.job) else continue
    if best is some(offer) and offer.opening.restocked_at <= opening.restocked_at { continue }
    best = Offer { runner: choice.runner, opening }
  }

  best
}

// Measures a slot that couldn't be placed, by when it would be restocked if it had no deadline.
fn shortfall(schedules: [Schedule], choices: [Choice]) -> Shortfall {
  first = choices.first() else return :no_route
  patient =
    choices.map(choice => Choice { ..choice, job: Job { ..choice.job, deadline: no_deadline } })
  offer = soonest(schedules, patient) else panic("a job with no deadline fits in a new trip")
  late = offer.opening.restocked_at - first.job.deadline

  // A bin that comes just as the slot empties is too late, so that's reported as a minute.
  :minutes(if late == 0 { 1 } else { late.ceil_div(1m.micros()) })
}
