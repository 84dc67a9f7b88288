// Removes a slot's old events when README.md allows it, and checks that no forecast changes. Slot A
// has bins of 100, and the window is 30 minutes.

import time
import /src/forecast { Event, Forecast, Rate, Report, Slot }

const window = 30m

fn at(clock: Str) -> Moment {
  time.parse("2027-01-07T{clock}:00Z") else panic("that isn't a time")
}

fn card(clock: Str) -> Event { Event { at: at(clock), change: :empty } }
fn refill(clock: Str) -> Event { Event { at: at(clock), change: :refill } }
fn pick(clock: Str, parts: u32) -> Event { Event { at: at(clock), change: :pick(parts) } }

fn forecast_of(events: [Event], now: Moment) -> Forecast {
  Report(Slot { id: "A", bin_size: 100, unloading: 30s }, events, now, window).forecast
}

// README.md's rule for when a slot's events may be removed.
fn may_remove(removed: [Event], kept: [Event], now: Moment) -> Bool {
  removed.all(event => {
    event.change != :empty
      or (removed + kept).any(later => later.change == :refill and event.at <= later.at <= now)
  })
}

// Returns whether the events may be removed. If so, the forecast has to be the same without them.
fn try_removing(removed: [Event], kept: [Event], now: Moment) -> Bool {
  if not may_remove(removed, kept, now) { return false }
  expect (removed, kept, forecast_of(kept, now))
    == (removed, kept, forecast_of(removed + kept, now))
  true
}

test "a log stays until the slot has had both bins again, though its card has been refilled" {
  older: List<Event> = [card("07:00")]
  var newer: List<Event> = [pick("07:35", 100), card("07:36"), refill("07:50"), pick("07:55", 90)]
  expect forecast_of(older + newer, at("08:00")).stock == :second_bin(10)
  expect not try_removing(older, newer, at("08:00"))

  newer.push(refill("07:56"))
  expect try_removing(older, newer, at("08:00"))
  without = forecast_of(newer, at("08:00"))
  expect (without.stock, without.rate) == (:two_bins, Rate { parts: 190, per: window })
}

test "a log stays while it has events in the window" {
  older: List<Event> = [card("07:31"), refill("07:35"), pick("07:45", 90)]
  newer: List<Event> = [pick("07:50", 10), card("07:50"), pick("07:58", 80)]
  both = forecast_of(older + newer, at("08:00"))
  expect (both.stock, both.empty_at) == (:second_bin(20), at("08:03") + 20s)
  expect not try_removing(older, newer, at("08:00"))

  expect try_removing(older, newer, at("08:15"))
  without = forecast_of(newer, at("08:15"))
  expect (without.stock, without.empty_at) == (:second_bin(20), at("08:21") + 40s)
}
