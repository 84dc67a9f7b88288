// Times runners' loops, so that each two-bin slot is restocked before its second bin empties.

import system
import ./src/forecast { Forecast, Report, Slot, Window }
import ./src/logs { LogProblem, Logs, read_folder }
import ./src/planner { Unsaveable, assign, assign_with_late_bins }
import ./src/promises
import ./src/routes { LayoutProblem, Route, time_routes }
import ./src/rules
import ./src/timetable { Timetable }

pub data Plan {
  // The next loops of each route's runner, in the order of the routes.
  timetables: List<Timetable>,
  // The slots that need a bin and that no loop reaches in time.
  unsaveable: List<Unsaveable>,
  // The stock, rate of use and projected empty time of each slot, in the order of the slot list.
  forecasts: List<Forecast>,
  // The slots whose card has probably been missed, in the order of the slot list. Each is thought
  // to have both bins, so it gets no bin, but more has been picked than its first could hold.
  overdue_cards: List<Text>,
  // The slots that the logs mention and the slot list doesn't, sorted. Nothing is planned for them.
  unknown_slots: List<Text>,
  // The logs whose last line was left out, because it was only partly written.
  unfinished_logs: List<Text>,
}

// Reads the logs in a folder, and plans the runners' next loops as of `now`. Each slot's rate
// of use is taken from its picks in the `window` that ends then.
export fn plan_refills(
  log_folder: Str,
  slots: [Slot],
  routes: [Route],
  now: Moment,
  window: Window,
) waits -> Plan fails LayoutProblem | LogProblem {
  claim if succeeds {
    promises.hold_for(result, log_folder, slots, routes, now, window)
  }

  claim if succeeds { rules.has_no_late_bins(result.timetables) }

  make_plan(log_folder, slots, routes, now, window, with_late_bins: false)
}

// Makes the same plan as `plan_refills`, and then adds a late bin for each empty bin of each
// unsaveable slot that a route passes. They may hold up a stop, but never make it late.
export fn plan_refills_with_late_bins(
  log_folder: Str,
  slots: [Slot],
  routes: [Route],
  now: Moment,
  window: Window,
) waits -> Plan fails LayoutProblem | LogProblem {
  claim if succeeds {
    promises.hold_for(result, log_folder, slots, routes, now, window)
  }

  // Late bins cost no stop. `assign` makes the plan that `plan_refills` would return.
  claim if succeeds {
    any time_routes returned timed {
      if assign(result.forecasts, timed) returns without {
        rules.keeps_every_stop(without.0, result.timetables)
      }
    }
  }

  // Each unsaveable slot on a route has a late bin for each empty bin, and no other has any.
  claim if succeeds {
    rules.replaces_each_empty_bin(result.timetables, result.unsaveable, result.forecasts)
  }

  // A shortfall is the wait for the slot's earliest late bin.
  claim if succeeds {
    every lost in result.unsaveable {
      rules.is_short_until_late_bin(lost, rules.late_bins_in(result.timetables), result.forecasts)
    }
  }

  make_plan(log_folder, slots, routes, now, window, with_late_bins: true)
}

fn make_plan(
  log_folder: Str,
  slots: [Slot],
  routes: [Route],
  now: Moment,
  window: Window,
  with_late_bins: Bool,
) -> Plan {
  claim if succeeds {
    promises.hold_for(result, log_folder, slots, routes, now, window)
  }

  courses = time_routes(routes, slots, now, bins_per_slot: if with_late_bins { 2 } else { 1 })
  logs = read_folder(system.any_path(log_folder))
  (forecasts, overdue_cards) = report_on(slots, logs, now, window)
  (timetables, unsaveable) = if with_late_bins {
    assign_with_late_bins(forecasts, courses)
  } else {
    assign(forecasts, courses)
  }

  prove every index, timetable in timetables {
    rules.is_still_to_come(timetable, routes[index], forecasts, now)
  } by {
    rules.is_still_to_come_if_sound(timetable, courses[index], forecasts, now)
  }

  Plan {
    timetables,
    unsaveable,
    forecasts,
    overdue_cards,
    unknown_slots: logs.slots_other_than(Set.of(slots.map(slot => slot.id))),
    unfinished_logs: logs.unfinished,
  }
}

// Returns each slot's forecast, and the slots whose cards are overdue.
fn report_on(
  slots: [Slot],
  read: Logs,
  now: Moment,
  window: Window,
) -> (List<Forecast>, List<Text>) {
  claim promises.lists_overdue(result.1, slots, read, now)

  var forecasts = List<Forecast>(), overdue_cards = List<Text>()
  for slot in slots {
    report = Report(slot, read.events_at(slot.id), now, window)
    forecasts.push(report.forecast)
    if report.is_card_overdue { overdue_cards.push(slot.id) }
  }

  (forecasts, overdue_cards)
}
