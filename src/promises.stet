// What both exports promise of a plan, in terms of their arguments. Only claims use these.

import system
import ../refill { Plan }
import ./forecast { Slot, Window }
import ./history
import ./logs { Logs, read_folder }
import ./routes { Route, time_routes }
import ./rules

// All that holds of a plan, with late bins or without.
pub spec fn hold_for(
  plan: Plan,
  log_folder: Str,
  slots: [Slot],
  routes: [Route],
  now: Moment,
  window: Window,
) -> Bool {
  projects_each_slot(plan, slots, now)
    and forecasts_follow_the_logs(plan, log_folder, now, window)
    and warns_of_overdue_cards(plan, log_folder, slots, now)
    and names_what_was_left_out(plan, slots)
    and sorts_unknown_slots(plan)
    and rules.lists_each_once(plan.timetables, plan.unsaveable, plan.forecasts)
    and says_when_no_route_passes(plan, routes)
    and follows_the_timed_routes(plan, routes, now)
    and sends_nobody_into_the_past(plan, routes, now)
}

// Each slot has a forecast, in order, and is projected to empty when its stock runs out at its
// rate.
spec fn projects_each_slot(plan: Plan, slots: [Slot], now: Moment) -> Bool {
  plan.forecasts.size == slots.size and every index, forecast in plan.forecasts {
    forecast.slot == slots[index]
      and forecast.empty_at == forecast.stock.empty_at(forecast.rate, now)
  }
}

// Each stock and rate comes from that slot's events in the caller's folder, over their window.
spec fn forecasts_follow_the_logs(
  plan: Plan,
  log_folder: Str,
  now: Moment,
  window: Window,
) -> Bool {
  any read_folder(folder) returned read {
    folder == system.any_path(log_folder) and every forecast in plan.forecasts {
      history.supports(read.events.get(forecast.slot.id) else [], forecast, now, window)
    }
  }
}

// The overdue cards are just those that the caller's folder shows.
spec fn warns_of_overdue_cards(plan: Plan, log_folder: Str, slots: [Slot], now: Moment) -> Bool {
  any read_folder(folder) returned read {
    folder == system.any_path(log_folder) and lists_overdue(plan.overdue_cards, slots, read, now)
  }
}

// These are the ids of the slots whose cards are overdue, in the order of the slot list.
pub spec fn lists_overdue(ids: [Text], slots: [Slot], read: Logs, now: Moment) -> Bool {
  ids
    == slots
      .filter(slot => history.is_card_overdue(read.events.get(slot.id) else [], slot.bin_size, now))
      .map(slot => slot.id)
}

// It names the unfinished logs, and just those slots that are in the logs and not in the slot list.
spec fn names_what_was_left_out(plan: Plan, slots: [Slot]) -> Bool {
  any read_folder returned read {
    plan.unfinished_logs == read.unfinished and every id: Text {
      plan.unknown_slots.has(id) == (read.events.has(id) and slots.all(slot => slot.id != id))
    }
  }
}

// The unknown slots are in order, and none is named twice.
spec fn sorts_unknown_slots(plan: Plan) -> Bool {
  every index in 1..plan.unknown_slots.size {
    plan.unknown_slots[index - 1] < plan.unknown_slots[index]
  }
}

// An unsaveable slot has `:no_route` in place of minutes just when no route passes it.
spec fn says_when_no_route_passes(plan: Plan, routes: [Route]) -> Bool {
  every lost in plan.unsaveable {
    (lost.shortfall is :no_route) == routes.all(route => not route.slots.has(lost.slot))
  }
}

// Each runner's loops fit their cart and are in time, and one more couldn't save an unsaveable
// slot. The walks are those that `time_routes` got from the caller during this call.
spec fn follows_the_timed_routes(plan: Plan, routes: [Route], now: Moment) -> Bool {
  plan.timetables.size == routes.size and any time_routes returned timed {
    timed.size == routes.size and every index, course in timed {
      course.route == routes[index]
        and course.starts_when_free(now)
        and rules.is_sound(plan.timetables[index], course, plan.forecasts)
        and every lost in plan.unsaveable {
          lost.slot_index < plan.forecasts.size
            and rules.is_out_of_reach(
              plan.forecasts[lost.slot_index],
              plan.timetables[index],
              course,
            )
        }
    }
  }
}

// No loop leaves before now or before its runner is at the dock, or stops at a slot that has run
// out.
spec fn sends_nobody_into_the_past(plan: Plan, routes: [Route], now: Moment) -> Bool {
  plan.timetables.size == routes.size and every index, timetable in plan.timetables {
    rules.is_still_to_come(timetable, routes[index], plan.forecasts, now)
  }
}
