// Works out, from what has happened at a slot, how fast it's being used and when it will be empty.

part lemmas/forecast

import ./history
import ./ledger { Ledger }

// How many parts are in a bin that isn't empty.
pub type Parts = u32 where it >= 1

// How far back from now a pick still counts toward the rate of use.
pub type Window = Duration where it > 0s

// How long a piece of a runner's work takes.
pub type WorkTime = Duration where it >= 0s

// The latest Moment, in microseconds since 1970.
pub const end_of_calendar = 1 << 59

// A place in the supermarket that holds one part in two bins.
pub data Slot {
  // The name that the logs and the routes use for it.
  id: Text,
  // How many parts a full bin holds.
  bin_size: Parts,
  // How long a runner takes to unload a bin here.
  unloading: WorkTime,
  // How fast its parts usually go. This is its rate when none were picked in the window, and also
  // while it's on its second bin and its picks are slower.
  usual_rate: UsualRate? = none,
}

pub data Event { at: Moment, change: Change }
pub type Change = pick(u32) | empty | refill

// What a slot holds.
pub type Stock =
  // The first bin still has parts.
  | two_bins
  // The first bin is empty, and the second has this many parts left.
  | second_bin(Parts)
  // Both bins have been empty since this time.
  | ran_out(Moment)

// A rate of use, as an exact fraction: so many parts per so much time.
pub data Rate { parts: u64, per: Window }

// A rate of at least one part.
pub type UsualRate = Rate where it.parts >= 1

// Where a slot stands now.
pub data Forecast {
  slot: Slot,
  stock: Stock,
  rate: Rate,
  // Whether `rate` is the slot's usual rate, and not that of its picks in the window.
  is_usual_rate: Bool,
  // When the second bin is projected to be empty, or when it ran out. There's no such time while
  // the first bin has parts, or while the rate is zero.
  empty_at: Moment?,
}

// All that a slot's events say about it. The warning isn't part of the forecast, because it can
// depend on events that are too old for any forecast to need.
pub data Report { forecast: Forecast, is_card_overdue: Bool }

// The events may be in any order.
pub fn Report.new(slot: Slot, events: [Event], now: Moment, window: Window) -> Report {
  spec forecast = result.forecast
  claim forecast.slot == slot
  claim history.supports(events, forecast, now, window)
  claim if forecast.stock is :ran_out(at) { forecast.empty_at == at and at <= now }
  claim forecast.empty_at == forecast.stock.empty_at(forecast.rate, now)
  claim result.is_card_overdue == history.is_card_overdue(events, slot.bin_size, now)

  so_far = events_so_far(events, now)
  ledger = Ledger(so_far, slot.bin_size)
  Report {
    forecast: Forecast(slot, ledger.stock, recent_rate(so_far, now, window), now),
    is_card_overdue: ledger.is_card_overdue(),
  }
}

// Projects the stock at the rate of the recent picks, or at the usual rate if those give way to it.
fn Forecast.new(slot: Slot, stock: Stock, recent: Rate, now: Moment) -> Forecast {
  claim history.has_rate_for(result, recent.parts, recent.per)

  (rate, is_usual_rate) = match slot.usual_rate {
    some(usual) if recent.gives_way_to(usual, stock) => (usual, true)
    else => (recent, false)
  }

  Forecast { slot, stock, rate, is_usual_rate, empty_at: stock.empty_at(rate, now) }
}

pub fn Forecast.needs_bin(self) -> Bool { @stock is not :two_bins }

// The events up to now, in the order that they count.
fn events_so_far(events: [Event], now: Moment) -> List<Event> {
  claim result == history.in_order(events, now)

  var so_far = events.filter(event => event.at <= now)
  spec unsorted = so_far
  so_far.sort_by_int(event => event.turn())
  proof stable_sorts_agree(
    so_far,
    history.in_order(events, now),
    unsorted,
    (a, b) => history.comes_before(a, b),
  )

  so_far
}

// Events count in the order of their times. At one time, the pick that emptied a bin comes before
// the bin's card, and the card before its refill.
fn Event.turn(self) -> Int {
  3 * @at.micros() + match @change {
    :pick(_) => 0
    :empty => 1
    :refill => 2
  }
}

fn recent_rate(events: [Event], now: Moment, window: Window) -> Rate {
  proved require every event in events { event.at <= now }
  claim result.per == window
  claim result.parts == history.picked_between(events, now.micros() - window.micros(), now.micros())

  var parts: u64 = 0
  for event in events {
    if event.change is :pick(picked) and now - event.at < window { parts += picked }
  }

  Rate { parts, per: window }
}

// Whether the usual rate is used in place of this rate of recent picks. On a second bin, slower
// picks give way too, or the first pick after a stop would make the bin seem to last longer.
fn Rate.gives_way_to(self, usual: Rate, stock: Stock) -> Bool {
  is_slower = i128(@parts) * usual.per.micros() < i128(usual.parts) * @per.micros()
  @parts == 0 or (is_slower and stock is :second_bin(_))
}

// Rounds down to a microsecond. A time beyond the end of the calendar counts as never.
pub fn Stock.empty_at(self, rate: Rate, now: Moment) -> Moment? {
  claim if self is :two_bins { result is none }
  claim if self is :ran_out(at) { result == at }

  // It's the last microsecond by which no more than what's left has been used.
  claim if self is :second_bin(left) {
    match result {
      some(at) => {
        lasts = at.micros() - now.micros()
        lasts * rate.parts <= left * rate.per.micros() < (lasts + 1) * rate.parts
      }
      none => (end_of_calendar - now.micros() + 1) * rate.parts <= left * rate.per.micros()
    }
  }

  match self {
    :two_bins => none
    :ran_out(at) => at
    :second_bin(_) if rate.parts == 0 => none
    :second_bin(left) => {
      lasts = i128(left) * rate.per.micros() / rate.parts
      Moment.checked_from_micros(try Int.of(now.micros() + lasts))
    }
  }
}

// A slot's projected empty time never moves later, or to never, when its rate of use rises.
pub proof fn faster_use_never_lasts_longer(stock: Stock, slow: Rate, fast: Rate, now: Moment) {
  require slow.parts * fast.per.micros() <= fast.parts * slow.per.micros()

  claim if stock.empty_at(slow, now) is some(before) {
    stock.empty_at(fast, now) is some(after) and after <= before
  }
}

// The same events give the same report, whatever order they were read in.
pub proof fn order_of_reading_is_ignored(
  slot: Slot,
  events: [Event],
  moved: [Event],
  now: Moment,
  window: Window,
) {
  require is_permutation(events, moved)

  claim if Report(slot, events, now, window) returns one
      and Report(slot, moved, now, window) returns other {
    one == other
  }

  history.ties_commute(history.in_order(events, now), history.in_order(moved, now), slot.bin_size)
}

// Scanning a card again changes nothing.
pub proof fn second_scan_is_ignored(
  slot: Slot,
  events: [Event],
  card: Event,
  again: Event,
  more: [Event],
  now: Moment,
  window: Window,
) {
  require events.has(card) and more == events + [again]
  require history.is_second_scan(events, card, again)

  claim if Report(slot, events, now, window) returns once
      and Report(slot, more, now, window) returns twice {
    once == twice
  }

  if again.at <= now {
    history.one_more_event(events, again, more, now, slot.bin_size)
    history.repeat_is_passed_over(history.in_order(events, now), card, again, slot.bin_size)
  } else {
    history.ties_commute(history.in_order(events, now), history.in_order(more, now), slot.bin_size)
  }
}

// Removing a slot's oldest events doesn't change its forecast, once they're too old for the window
// and it has had both bins since. The events that are kept include any that are logged afterward.
pub proof fn old_events_can_be_removed(
  slot: Slot,
  events: [Event],
  removed: [Event],
  kept: [Event],
  had_both_at: Moment,
  now: Moment,
  window: Window,
) {
  require is_permutation(events, removed + kept) and had_both_at <= now
  require every gone in removed {
    now - gone.at >= window and gone.at <= had_both_at and kept.all(event => gone.at < event.at)
  }

  claim if Report(slot, events, had_both_at, window) returns earlier
      and earlier.forecast.stock is :two_bins
      and Report(slot, events, now, window) returns with_all
      and Report(slot, kept, now, window) returns without {
    with_all.forecast == without.forecast
  }

  history.both_bins_clear_the_past(events, removed, kept, had_both_at, now, slot.bin_size)
  history.old_picks_are_left_out(
    events,
    removed,
    kept,
    now.micros() - window.micros(),
    now.micros(),
  )
}

// A usual rate never changes what a slot holds or whether it needs a bin, and never hides a
// shortage that its picks show.
pub proof fn usual_rate_only_warns_sooner(
  slot: Slot,
  usual: UsualRate,
  events: [Event],
  now: Moment,
  window: Window,
) {
  require slot.usual_rate is none

  claim if Report(slot, events, now, window) returns without
      and Report(Slot { ..slot, usual_rate: usual }, events, now, window) returns with_usual {
    with_usual.forecast.stock == without.forecast.stock
      and with_usual.forecast.needs_bin() == without.forecast.needs_bin()
      and if without.forecast.empty_at is some(before) {
        with_usual.forecast.empty_at is some(after) and after <= before
      }
  }

  if Report(slot, events, now, window) returns without
      and Report(Slot { ..slot, usual_rate: usual }, events, now, window) returns with_usual {
    faster_use_never_lasts_longer(
      without.forecast.stock, without.forecast.rate, with_usual.forecast.rate, now,
    )
  }
}

// One more pick never moves a slot's empty time later, or to never.
pub proof fn more_picks_never_last_longer(
  slot: Slot,
  events: [Event],
  pick: Event,
  more: [Event],
  now: Moment,
  window: Window,
) {
  require pick.change is :pick(_) and more == events + [pick]

  claim if Report(slot, events, now, window) returns without
      and Report(slot, more, now, window) returns with_pick
      and without.forecast.empty_at is some(before) {
    with_pick.forecast.empty_at is some(after) and after <= before
  }

  history.pick_never_adds_stock(events, pick, more, now, slot.bin_size)
  if Report(slot, events, now, window) returns without
      and Report(slot, more, now, window) returns with_pick
      and without.forecast.stock is :second_bin(_)
      and with_pick.forecast.stock is :second_bin(_) {
    faster_use_never_lasts_longer(
      without.forecast.stock, without.forecast.rate, with_pick.forecast.rate, now,
    )
    less_stock_never_lasts_longer(
      without.forecast.stock, with_pick.forecast.stock, with_pick.forecast.rate, now,
    )
  }
}
