// Removes a slot's old events when README.md allows it, and checks that no forecast changes. Slot A
// has bins of 100, and the window is 30 minutes.

import random
import system { FakeDisk }
import /src/forecast { Change, Event, Forecast, Rate, Report, Slot }
import /src/logs { read_folder }
import ./log_lines { at, card, pick, refill, write_log }

with Fs, Disk, FileInfo, FileControl = FakeDisk.new()

const window = 30m

fn logged(lines: [Text]) -> List<Event> {
  write_log("line.csv", lines)
  copy read_folder("logs").events_at("A")
}

fn report_of(events: [Event], now: Moment) -> Report {
  Report(Slot { id: "A", bin_size: 100, unloading: 30s }, events, now, window)
}

fn forecast_of(events: [Event], now: Moment) -> Forecast { report_of(events, now).forecast }

// README.md's rule for when a slot's events may be removed.
fn may_remove(removed: [Event], kept: [Event], now: Moment) -> Bool {
  last = removed.map(event => event.at).max() else return true
  times_since = kept.map(event => event.at).filter(time => time <= now) + [last]
  last <= now - window
    and kept.all(event => last < event.at)
    and times_since.any(time => forecast_of(removed + kept, time).stock == :two_bins)
}

// Returns whether the events may be removed. If so, the forecast has to be the same without them.
fn try_removing(removed: [Event], kept: [Event], now: Moment) -> Bool {
  if not may_remove(removed, kept, now) { return false }
  expect (removed, kept, forecast_of(kept, now))
    == (removed, kept, forecast_of(removed + kept, now))
  true
}

test "a log stays until the slot has had both bins again, though its card has been refilled" {
  older = logged([card("07:00")])
  var newer = logged([pick("07:35", 100), card("07:36"), refill("07:50"), pick("07:55", 90)])
  expect forecast_of(older + newer, at("08:00")).stock == :second_bin(10)
  expect not try_removing(older, newer, at("08:00"))

  newer.append(logged([refill("07:56")]))
  expect try_removing(older, newer, at("08:00"))
  without = forecast_of(newer, at("08:00"))
  expect (without.stock, without.rate) == (:two_bins, Rate { parts: 190, per: window })
}

test "a log stays while it has events in the window" {
  older = logged([card("07:31"), refill("07:35"), pick("07:45", 90)])
  newer = logged([pick("07:50", 10), card("07:50"), pick("07:58", 80)])
  both = forecast_of(older + newer, at("08:00"))
  expect (both.stock, both.empty_at) == (:second_bin(20), at("08:03") + 20s)
  expect not try_removing(older, newer, at("08:00"))

  expect try_removing(older, newer, at("08:15"))
  without = forecast_of(newer, at("08:15"))
  expect (without.stock, without.empty_at) == (:second_bin(20), at("08:21") + 40s)
}

// Whether the card is overdue at 08:00 with the older events, and once they've been removed.
fn warnings(older_lines: [Text], newer_lines: [Text]) -> (Bool, Bool) {
  (older, newer, now) = (logged(older_lines), logged(newer_lines), at("08:00"))
  expect try_removing(older, newer, now)
  (report_of(older + newer, now).is_card_overdue, report_of(newer, now).is_card_overdue)
}

test "a removal can put off the warning of an overdue card" {
  expect warnings([pick("07:00", 80)], [pick("07:50", 21)]) == (true, false)
}

test "a removal that parts a card from its repeat can bring on the warning of an overdue card" {
  newer: List<Text> = [
    card("07:00:20"),
    pick("07:00:30", 100),
    card("07:00:40"),
    refill("07:10"),
    refill("07:11"),
    pick("07:50", 50),
  ]
  expect warnings([card("07:00")], newer) == (false, true)
}

// Some events tie, some cards are repeats, and some events are just a window apart.
fn random_events(edit rng: random.Rng) -> List<Event> {
  changes: List<Change> = [:empty, :empty, :refill, :refill, :pick(50), :pick(100)]
  var time = at("07:00"), events = List<Event>()
  for _ in 0..12 {
    time += [0s, 10s, 20s, 30s, 10m, window][rng.below(6)]
    events.push(Event { at: time, change: changes[rng.below(changes.size)] })
  }

  events
}

// Tries removing the first events, or all of those but one, at the time of each event and a window
// later. Returns how many of those removals were allowed.
fn check_removals(seed: Int) -> Int {
  var rng = random.new(seed), allowed = 0
  events = random_events(edit rng)
  times = events.flat_map(event => [event.at, event.at + window]).sorted()
  for count in 1..=events.size {
    var removed = copy events[..count], kept = copy events[count..]
    if count > 1 and rng.below(4) == 0 { kept.push(removed.remove(rng.below(count))) }

    first = times.find_where(now => may_remove(removed, kept, now)) else continue
    for now in times[first..] { expect try_removing(removed, kept, now) }
    allowed += 1
  }

  allowed
}

test "a removal that's allowed never changes a forecast, then or later" {
  var allowed = 0
  for seed in 0..1000 { allowed += check_removals(seed) }
  expect allowed > 3000
}

// `stet test --for` keeps this one looking at new events.
test "a removal that's allowed never changes a forecast, with any seed" (seed: Int) {
  _ = check_removals(seed)
}
