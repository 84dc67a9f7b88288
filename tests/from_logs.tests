// Compares `plan_refills` with a slow model that begins from the lines of the logs, and goes
// through them a tick at a time. The model is written from SPEC.md, README.md and NOTES.md, and
// calls none of the library's code.

import random
import system { FakeDisk }
import /refill { Plan, plan_refills }
import /src/forecast { Forecast, Rate, Slot, Stock }
import /src/planner { Shortfall }
import /src/routes { FakeFloor, Route, Travel }
import ./log_lines { write_log }

with Fs, Disk, FileInfo, FileControl = FakeDisk.new()

// Times are in ticks since the start of the shift.
const shift_start = Moment.from_seconds(1_799_308_800)
const shift_length = 20

const file_names: List<Text> = ["Press.CSV", "line-10.csv", "line-9.csv"]

// These are in sorted order, which puts capitals first, and 10 before 9.
const slot_ids: List<Text> = ["B10", "B9", "Z", "a", "ü"]

type Kind = pick | empty | refill
data Line { file: Text, tick: Int, slot: Text, kind: Kind, quantity: Int }

// Each slot has a runner to itself, so that what the plan does for it follows from its forecast.
data Shift {
  lines: List<Line>,
  slots: List<Slot>,
  tick_length: Duration,
  now: Int,
  window: Duration,
  walk: Duration,
}

fn Shift.moment(self, tick: Int) -> Moment { shift_start + @tick_length * tick }

// The numbers are small, so that there are many ties, and picks that just empty a bin.
fn random_shift(seed: Int) -> Shift {
  var rng = random.new(seed), lines = List<Line>()
  for _ in 0..rng.below(60) {
    line = Line {
      file: file_names[rng.below(file_names.size)],
      tick: rng.below(shift_length),
      slot: slot_ids[rng.below(slot_ids.size)],
      kind: [Kind.pick, :pick, :pick, :pick, :empty, :empty, :refill][rng.below(7)],
      quantity: rng.below(5),
    }

    lines.push(line)
    if rng.below(6) == 0 { lines.push(line) }
    if rng.below(6) == 0 { lines.push(Line { ..line, file: file_names[0] }) }
  }

  var ids = slot_ids.filter(_ => rng.below(3) > 0)
  rng.shuffle(edit ids)

  // Some cards come just soon enough to be repeats, and some just too late.
  tick_length = [1s, 10s, 30s - 1us, 30s][rng.below(4)]
  Shift {
    lines,
    slots: ids.map(id => Slot { id, bin_size: u32(1 + rng.below(12)), unloading: tick_length }),
    tick_length,
    now: rng.below(shift_length + 2),
    window: [1us, tick_length / 2, tick_length, 10m][rng.below(4)] * (1 + rng.below(shift_length)),
    walk: [tick_length, 1m][rng.below(2)] * rng.below(4),
  }
}

// Most of the slots get a usual rate, which is often exactly that of their picks.
fn Shift.with_usual_rates(self, seed: Int) -> Shift {
  var rng = random.new(seed), slots = copy @slots
  for edit slot in slots {
    per = [@window, @window * 2, @tick_length, 7m][rng.below(4)]
    if rng.below(4) > 0 { slot.usual_rate = Rate { parts: u64(1 + rng.below(8)), per } }
  }

  Shift { ..self, slots }
}

fn Shift.text_of(self, line: Line) -> Text {
  "{@moment(line.tick)},{line.slot},{line.quantity},{line.kind.name}\n"
}

fn Shift.plan(self) -> Plan {
  for name in file_names {
    write_log(name, @lines.filter(line => line.file == name).map(line => @text_of(line)))
  }

  laps = @slots.map(slot => Route {
    runner: slot.id,
    cart_bins: 1,
    at_dock: shift_start,
    loading: 0s,
    slots: [slot.id],
  })

  with Travel = FakeFloor { legs: Map.of(@slots, slot => (routes.Place.slot(slot.id), @walk)) } {
    plan_refills("logs", @slots, laps, @moment(@now), @window)
  }
}

// The slot's lines up to now, by time, and at each time picks, then cards, then refills.
fn Shift.history(self, slot: Slot) -> List<Line> {
  own = @lines.filter(line => line.slot == slot.id)
  var history = List<Line>()
  for tick in 0..=@now {
    for kind in [Kind.pick, :empty, :refill] {
      history.append(own.filter(line => line.tick == tick and line.kind == kind))
    }
  }

  history
}

// A card is a repeat if it comes less than 30 seconds after the last card that wasn't a repeat,
// with no refill between them.
fn Shift.without_repeats(self, history: [Line]) -> List<Line> {
  var kept = List<Line>()
  for line in history {
    is_repeat = line.kind == :empty
      and kept.last_where(earlier => earlier.kind != :pick) is some(last)
      and last.kind == :empty
      and @moment(line.tick) < @moment(last.tick) + 30s
    if not is_repeat { kept.push(line) }
  }

  kept
}

// Counts the bins that are empty, and takes parts out of the last one singly.
fn Shift.stock(self, slot: Slot, history: [Line]) -> Stock {
  var empty_bins = 0, taken = 0, last_emptied = 0, is_unscanned = false
  for line in @without_repeats(history) {
    before = empty_bins
    match line.kind {
      :empty if is_unscanned => is_unscanned = false
      :empty => empty_bins = min(empty_bins + 1, 2)
      :refill => empty_bins = max(empty_bins - 1, 0)
      :pick => for _ in 0..line.quantity {
        if empty_bins == 1 { taken += 1 }
        if taken == slot.bin_size { empty_bins = 2 }
      }
    }

    if empty_bins != 1 { taken = 0 }
    if empty_bins > before { last_emptied = line.tick }
    if empty_bins > before and line.kind == :pick { is_unscanned = true }
    if empty_bins == 0 { is_unscanned = false }
  }

  match empty_bins {
    0 => :two_bins
    1 => :second_bin(u32(slot.bin_size - taken))
    else => :ran_out(@moment(last_emptied))
  }
}

fn Shift.forecast(self, slot: Slot) -> Forecast {
  parts = @history(slot)
    .filter(line => line.kind == :pick and @moment(line.tick) > @moment(@now) - @window)
    .sum(line => line.quantity)

  stock = @stock(slot, @history(slot))
  var rate = Rate { parts: u64(parts), per: @window }, is_usual_rate = false
  if slot.usual_rate is some(usual) {
    // Picks are slower if there are fewer than the window would usually have.
    usual_parts = (Int(usual.parts) * @window.micros()).ceil_div(usual.per.micros())
    is_usual_rate = if stock is :second_bin(_) { parts < usual_parts } else { parts == 0 }
    if is_usual_rate { rate = usual }
  }

  empty_at: Moment? = match stock {
    :ran_out(at) => at
    :second_bin(left) if rate.parts > 0 => @moment(@now) + rate.per * Int(left) / Int(rate.parts)
    else => none
  }

  Forecast { slot, stock, rate, is_usual_rate, empty_at }
}

// Adds up the picks backward, as far as a card, or a refill that found both bins.
fn Shift.is_card_overdue(self, slot: Slot) -> Bool {
  history = @without_repeats(@history(slot))
  var parts = 0
  for at, line in reverse history {
    match line.kind {
      :pick => parts += line.quantity
      :empty => break
      :refill => if @stock(slot, history[..at]) == :two_bins { break }
    }
  }

  @stock(slot, history) == :two_bins and parts > slot.bin_size
}

// A stop's time and margin, or a shortfall.
type Outcome = restocked(Moment, Duration?) | short(Shortfall)

fn Shift.outcomes(self, forecast: Forecast) -> List<Outcome> {
  if forecast.stock == :two_bins { return [] }
  arrives = @moment(@now) + @walk + forecast.slot.unloading
  empty_at = forecast.empty_at else return [:restocked(arrives, none)]
  if arrives < empty_at { return [:restocked(arrives, empty_at - arrives)] }

  var minutes = 1
  while empty_at + 1m * minutes < arrives { minutes += 1 }
  [:short(:minutes(minutes))]
}

fn outcomes_in(plan: Plan, id: Str) -> List<Outcome> {
  stops = plan.timetables.flat_map(timetable => timetable.loops.flat_map(lap => lap.stops))
  stops
      .filter(stop => stop.slot == id)
      .map(stop => Outcome.restocked(stop.restocked_at, stop.margin))
    + plan.unsaveable.filter(lost => lost.slot == id).map(lost => Outcome.short(lost.shortfall))
}

fn check_shift(seed: Int) {
  shift = random_shift(seed)
  check_plan(shift, seed)
  check_plan(shift.with_usual_rates(seed), seed)
}

fn check_plan(shift: Shift, seed: Int) {
  plan = shift.plan()
  forecasts = shift.slots.map(slot => shift.forecast(slot))
  expect (seed, plan.forecasts) == (seed, forecasts)
  for forecast in forecasts {
    expect (seed, outcomes_in(plan, forecast.slot.id)) == (seed, shift.outcomes(forecast))
  }

  overdue = shift.slots.filter(slot => shift.is_card_overdue(slot)).map(slot => slot.id)
  expect (seed, plan.overdue_cards) == (seed, overdue)

  unknown = slot_ids.filter(id => {
    shift.lines.any(line => line.slot == id) and not shift.slots.any(slot => slot.id == id)
  })

  expect (seed, plan.unknown_slots) == (seed, unknown)
  expect plan.unfinished_logs.is_empty()
}

test "the plan is the one that the lines of the logs call for" {
  for seed in 0..2000 { check_shift(seed) }
}

// `stet test --for` keeps this one looking at new shifts.
test "the plan is the one that the lines of the logs call for, with any seed" (seed: Int) {
  check_shift(seed)
}

fn check_moves(seed: Int) {
  shift = random_shift(seed)
  var rng = random.new(seed), lines = copy shift.lines
  rng.shuffle(edit lines)
  for edit line in lines { line.file = file_names[rng.below(file_names.size)] }
  expect (seed, Shift { ..shift, lines }.plan()) == (seed, shift.plan())
}

test "moving lines within and between the logs never changes the plan" {
  for seed in 0..300 { check_moves(seed) }
}

test "moving lines within and between the logs never changes the plan, with any seed" (seed: Int) {
  check_moves(seed)
}
