// What a slot's events say about it. Only claims use these, and they share no code with a Report.

part lemmas/history, lemmas/removal

import ./forecast { Event, Forecast, Stock }

// The forecast's stock and rate are those that the events call for.
pub spec fn supports(events: [Event], forecast: Forecast, now: Moment, window: Duration) -> Bool {
  has_rate_for(
    forecast,
    picked_between(events, now.micros() - window.micros(), now.micros()),
    window,
  )
    and tally(in_order(events, now), forecast.slot.bin_size)
      .shows(forecast.stock, forecast.slot.bin_size)
}

// The slot is thought to have both bins, but more has been picked than its first could hold.
pub spec fn is_card_overdue(events: [Event], bin_size: Int, now: Moment) -> Bool {
  total = tally(in_order(events, now), bin_size)
  total.empty_bins == 0 and total.used > bin_size
}

// The rate is these parts per the window, unless it's marked as the slot's usual rate. That's when
// the slot has one and no parts were picked, or, on a second bin, fewer than usual.
pub spec fn has_rate_for(forecast: Forecast, parts: Int, window: Duration) -> Bool {
  if forecast.slot.usual_rate is some(usual)
      and (parts == 0
        or (forecast.stock is :second_bin(_)
          and parts * usual.per.micros() < usual.parts * window.micros())) {
    return forecast.is_usual_rate and forecast.rate == usual
  }

  not forecast.is_usual_rate and forecast.rate.parts == parts and forecast.rate.per == window
}

// The parts that were picked after one time, and up to and at another.
pub spec fn picked_between(events: [Event], after: Int, until: Int) -> Int {
  events.sum(event => if after < event.at.micros() <= until { picked(event) } else { 0 })
}

pub spec fn picked(event: Event) -> Int {
  if event.change is :pick(parts) { parts } else { 0 }
}

// Events count in the order of their times. At one time, it's picks, then cards, then refills.
pub spec fn comes_before(a: Event, b: Event) -> Bool {
  if a.at != b.at { return a.at < b.at }
  (a.change, b.change) is (:pick(_), :empty | :refill) | (:empty, :refill)
}

// The events up to now, in the order that they count.
pub spec fn in_order(events: [Event], now: Moment) -> [Event] {
  var history = events.filter(event => event.at <= now)
  history.sort_with((a, b) => comes_before(a, b))
  history
}

// How many bins are empty, the parts taken from a lone bin, and when the count last changed.
// `is_unscanned` says that the picks have emptied a bin since the last card, and since the slot
// last had both. `last_card` is the time of the last card that wasn't a repeat, until a refill.
// `used` is the parts picked since the latest of the start, a card that wasn't a repeat, and a
// refill that found both bins.
pub spec data Tally {
  empty_bins: Int,
  taken: Int,
  since: Moment,
  is_unscanned: Bool,
  last_card: Moment?,
  used: Int,
}

pub spec fn tally(history: [Event], bin_size: Int) -> Tally {
  claim 0 <= result.empty_bins <= 2 and result.taken >= 0
  claim if result.is_unscanned { result.empty_bins > 0 }
  claim if result.last_card is not none { result.empty_bins > 0 }

  event = history.last() else return Tally {
    empty_bins: 0,
    taken: 0,
    since: Moment.epoch(),
    is_unscanned: false,
    last_card: none,
    used: 0,
  }

  tally(history[..history.size - 1], bin_size).after(event, bin_size)
}

spec fn Tally.after(self, event: Event, bin_size: Int) -> Tally {
  match event.change {
    :pick(parts) => Tally { ..@count(event, bin_size), used: @used + parts }
    :empty if @last_card is some(at) and event.at - at < 30s => self
    :empty => Tally { ..@count(event, bin_size), last_card: event.at, used: 0 }
    :refill if @empty_bins == 0 => Tally { ..self, used: 0 }
    :refill => Tally { ..@count(event, bin_size), last_card: none }
  }
}

spec fn Tally.count(self, event: Event, bin_size: Int) -> Tally {
  if event.change is :empty and @is_unscanned { return Tally { ..self, is_unscanned: false } }

  taken = if @empty_bins == 1 { @taken + picked(event) } else { 0 }
  empty_bins = match event.change {
    :empty => min(@empty_bins + 1, 2)
    :refill => max(@empty_bins - 1, 0)
    :pick(_) => if @empty_bins == 1 and taken >= bin_size { 2 } else { @empty_bins }
  }

  if empty_bins == @empty_bins { return Tally { ..self, taken } }
  is_unscanned = empty_bins > 0 and (@is_unscanned or event.change is :pick(_))
  Tally { ..self, empty_bins, taken: 0, since: event.at, is_unscanned }
}

pub spec fn Tally.shows(self, stock: Stock, bin_size: Int) -> Bool {
  match stock {
    :two_bins => @empty_bins == 0
    :second_bin(left) => @empty_bins == 1 and left == bin_size - @taken
    :ran_out(at) => @empty_bins == 2 and at == @since
  }
}

// The rest is about the harm that a wrong stock would do. It doesn't depend on how `tally` counts.

// One card comes less than 30 seconds after another, with no refill between them. The first has no
// card in the 30 seconds before it, so it's no repeat itself.
pub spec fn is_second_scan(events: [Event], card: Event, again: Event) -> Bool {
  card.change is :empty
    and again.change is :empty
    and 0s <= again.at - card.at < 30s
    and every event in events {
      not (event.change is :empty and 0s < card.at - event.at < 30s)
        and not (event.change is :refill and card.at <= event.at < again.at)
    }
}

// Until a refill follows a card, the slot needs a bin, and is never thought to hold more than a
// full one less what's been picked since.
pub proof fn no_card_is_overlooked(
  events: [Event],
  forecast: Forecast,
  now: Moment,
  window: Duration,
  card: Event,
) {
  require supports(events, forecast, now, window)
  require events.has(card) and card.change is :empty and card.at <= now
  require every event in events { not (event.change is :refill and card.at <= event.at <= now) }

  claim forecast.stock is not :two_bins
  claim if forecast.stock is :second_bin(left) {
    left <= forecast.slot.bin_size - picked_between(events, card.at.micros(), now.micros())
  }

  history = in_order(events, now)
  card_is_counted(history, forecast.slot.bin_size, card, now)
  sorting_keeps_the_picks(events, card.at.micros(), now)
}

// If more than a bin has been picked since some time, with no card or refill, the slot never passes
// unnoticed. It needs a bin, or its card is overdue.
pub proof fn no_empty_bin_goes_unseen(
  events: [Event],
  forecast: Forecast,
  now: Moment,
  window: Duration,
  since: Moment,
) {
  require supports(events, forecast, now, window)
  require every event in events { event.change is :pick(_) or not (since < event.at <= now) }
  require picked_between(events, since.micros(), now.micros()) > forecast.slot.bin_size

  claim forecast.stock is not :two_bins or is_card_overdue(events, forecast.slot.bin_size, now)

  picks_are_used(in_order(events, now), forecast.slot.bin_size, since, now)
  sorting_keeps_the_picks(events, since.micros(), now)
}

// No bin is sent to a slot that hasn't had a card, and no slot has run out at a time that's to
// come.
pub proof fn no_need_is_invented(
  events: [Event],
  forecast: Forecast,
  now: Moment,
  window: Duration,
) {
  require supports(events, forecast, now, window)

  claim forecast.stock is :two_bins
    or any event in events { event.change is :empty and event.at <= now }
  claim if forecast.stock is :ran_out(at) { at <= now }

  empty_bins_have_causes(in_order(events, now), forecast.slot.bin_size, now)
}
