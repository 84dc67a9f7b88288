const bolts = Slot { id: "bolts", bin_size: 100, unloading: 30s }

fn minute(n: Int) -> Moment { Moment.epoch() + 1m * n }

// The forecast at minute 60, with a window of 30 minutes.
fn forecast_of(events: [(Int, Change)], slot: Slot = bolts) -> Forecast {
  timed = events.map(((at, change)) => Event { at: minute(at), change })
  Report(slot, timed, minute(60), 30m).forecast
}

test "a slot with no card needs nothing, however much is picked" {
  forecast = forecast_of([(40, :pick(500))])
  expect not forecast.needs_bin()
  expect forecast.empty_at is none
}

test "picks after the card come from the second bin, and all recent picks set the rate" {
  forecast = forecast_of([(35, :pick(40)), (40, :empty), (50, :pick(20))])
  expect forecast.stock == :second_bin(80)
  expect forecast.rate == Rate { parts: 60, per: 30m }
  expect forecast.empty_at == minute(100)
}

test "the window leaves out its start and includes now" {
  forecast = forecast_of([(30, :pick(1)), (31, :pick(2)), (60, :pick(4)), (61, :pick(8))])
  expect forecast.rate.parts == 6
}

test "events are applied by their time, and those after now are left out" {
  expect forecast_of([(50, :refill), (40, :empty)]).stock == :two_bins
  expect forecast_of([(40, :empty), (61, :refill)]).stock == :second_bin(100)
}

test "at the same time, picks count first, then cards, then refills" {
  expect forecast_of([(40, :pick(10)), (40, :empty)]).stock == :second_bin(100)
  expect forecast_of([(40, :empty), (40, :pick(10))]).stock == :second_bin(100)
  expect forecast_of([(40, :refill), (40, :empty)]).stock == :two_bins
  expect forecast_of([(30, :empty), (40, :refill), (40, :pick(100))]).stock == :second_bin(100)
}

test "a microsecond between two events outweighs their kinds" {
  events = [
    Event { at: minute(40), change: :refill },
    Event { at: minute(40) + 1us, change: :empty },
    Event { at: minute(40) + 2us, change: :pick(10) },
  ]
  expect Report(bolts, events, minute(60), 30m).forecast.stock == :second_bin(90)
}

test "an idle slot needs its bin, but has no empty time" {
  forecast = forecast_of([(10, :empty), (20, :pick(99))])
  expect forecast.needs_bin()
  expect forecast.empty_at is none
}

test "a slot runs out at its last part or its second card" {
  last = each(Change.pick(100), Change.pick(101), Change.empty)
  forecast = forecast_of([(10, :empty), (20, last), (25, :pick(1)), (26, :empty)])
  expect forecast.stock == :ran_out(minute(20))
  expect forecast.empty_at == minute(20)
}

test "a slot that ran out needs two refills" {
  expect forecast_of([(10, :empty), (20, :empty), (30, :refill)]).stock == :second_bin(100)
  expect forecast_of([(10, :empty), (20, :empty), (30, :refill), (31, :refill)]).stock == :two_bins
}

test "a bin that the picks emptied isn't counted again when its card follows the refill" {
  forecast = forecast_of([(10, :empty), (20, :pick(100)), (30, :refill), (31, :empty)])
  expect forecast.stock == :second_bin(100)
}

test "the empty time rounds down, and is never if it's beyond the calendar" {
  now = minute(0)
  expect Stock.second_bin(2).empty_at(Rate { parts: 3, per: 1s }, now) == now + 666_666us
  expect Stock.second_bin(4_000_000_000).empty_at(Rate { parts: 1, per: 24h }, now) is none
}

test "the largest and smallest usual rates are compared and projected exactly" {
  (most, longest) = (u64.max_value(), 1us * (1 << 60))
  fast = Slot { ..bolts, usual_rate: Rate { parts: most, per: each(1us, 30m) } }
  slow = Slot { ..bolts, usual_rate: Rate { parts: 1, per: longest } }
  quiet: List<(Int, Change)> = [(10, :empty)]
  busy = quiet + [(40, :pick(50))]

  expect forecast_of(quiet, fast).empty_at == minute(60)
  expect forecast_of(busy, fast).empty_at == minute(60)
  expect forecast_of(quiet, slow).empty_at is none
  expect forecast_of(busy, slow).empty_at == minute(90)
}

test "one more pick never makes a slot last longer" (steps: [(u8, Change)], at: u8, parts: Parts) {
  events = steps.map(((time, change)) => (Int(time % 64), change))
  before = forecast_of(events).empty_at else return
  expect forecast_of(events + [(Int(at % 64), :pick(parts))]).empty_at is some(after)
    and after <= before
}

test "one more pick never makes a slot with a usual rate last longer" (
  steps: [(u8, u8)],
  at: u8,
  parts: u8,
  usual: u8,
) {
  // The picks are small, so that the slot is often on its second bin, and slower than usual.
  picks = steps.map(((time, picked)) => (Int(time % 64), Change.pick(picked % 16)))
  events = picks + [(each(0, 45), Change.empty)]
  slot = Slot { ..bolts, usual_rate: Rate { parts: 1 + u64(usual), per: 1h } }
  before = forecast_of(events, slot).empty_at else panic("it has a card and a usual rate")
  expect forecast_of(events + [(Int(at % 64), :pick(parts % 16))], slot).empty_at is some(after)
    and after <= before
}

test "one more pick anywhere in any short history never makes a slot last longer" {
  changes: List<Change> = [:empty, :refill, :pick(50), :pick(100)]
  for number in 0..changes.size.pow(7) {
    // Each of the number's digits chooses an event, and they're two minutes apart.
    events =
      List.filled_by(7, at => (40 + 2 * at, changes[number / changes.size.pow(at) % changes.size]))
    before = forecast_of(events).empty_at else continue
    for at in 39..=53 by 2 {
      for parts in [50, 100] {
        more = events + [(at, Change.pick(u32(parts)))]
        expect (more, forecast_of(more).empty_at is some(after) and after <= before) == (more, true)
      }
    }
  }
}

test "one more pick doesn't turn two later cards into old ones" {
  events: List<(Int, Change)> = [
    (1, :empty),
    (2, :pick(100)),
    (3, :refill),
    (5, :refill),
    (6, :empty),
    (7, :empty),
  ]
  expect forecast_of(events).empty_at == minute(7)
  expect forecast_of(events + [(4, :pick(100))]).empty_at == minute(7)
}
