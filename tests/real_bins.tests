// Empties and refills a slot's real bins, logs what happens, and compares each report with what's
// on the shelf. It knows nothing of how the library counts events.

import random
import /src/forecast { Change, Event, Report, Slot, Stock }

const bolts = Slot { id: "bolts", bin_size: 3, unloading: 0s }

data Shelf {
  // The parts in each bin that isn't empty, in the order that they'll be used.
  bins: List<u32> = [bolts.bin_size, bolts.bin_size],
  last_emptied: Moment = Moment.epoch(),
  // A first bin's card is scanned at once. A second bin's may wait, or be lost, but isn't scanned
  // once the slot has both bins again, or has run out again.
  has_waiting_card: Bool = false,
  // A card may be scanned again until this time. Another bin's isn't scanned until then, since no
  // log could tell the two apart.
  card_in_hand_until: Moment = Moment.epoch(),
  has_lost_a_card: Bool = false,
  // The parts that had been picked from the bin in use when the last card was scanned.
  picked_before_card: u32 = 0,
  // The parts that the first bin's last pick took from the second, until the next refill.
  taken_across: u32 = 0,
  log: List<Event> = [],
}

type Step =
  | pick_one
  | pick_the_rest
  | pick_across
  | pick_across_in_two
  | refill
  | scan_card
  | scan_again
  | lose_card

// How long it is from one step to the next.
table Pause | length: Duration {
  brief     | 1s
  short     | 14s
  long      | 1m
}

fn Shelf.record(edit self, at: Moment, change: Change) { @log.push(Event { at, change }) }

fn Shelf.scan(edit self, at: Moment) {
  @record(at, :empty)
  @card_in_hand_until = at + 30s
  @picked_before_card = if @bins is [left] { bolts.bin_size - left } else { 0 }
}

fn Shelf.pick(edit self, at: Moment, parts: u32) {
  @record(at, :pick(parts))
  @bins[0] -= parts
  if @bins[0] > 0 { return }

  _ = @bins.remove(0)
  @last_emptied = at
  if @bins.is_empty() { @has_waiting_card = true } else { @scan(at) }
}

// Takes the rest of the first bin and some of the second, and logs it as one pick.
fn Shelf.pick_across(edit self, at: Moment, from_second: u32) {
  @record(at, :pick(@bins.remove(0) + from_second))
  @bins[0] -= from_second
  @taken_across = from_second
  @scan(at)
}

// A step that can't be taken now does nothing.
fn Shelf.act(edit self, at: Moment, step: Step) {
  match step {
    // README.md promises nothing once such a bin is used up. one_slot.tests shows what happens.
    :pick_one if @taken_across > 0 and @bins[0] == 1 => {}
    :pick_the_rest if @taken_across > 0 => {}
    :pick_one if not @bins.is_empty() => @pick(at, 1)
    :pick_the_rest if not @bins.is_empty() => @pick(at, @bins[0])
    :pick_across if @bins is [left, _] => @pick_across(at, 1 + left % 2)
    :pick_across_in_two if @bins is [left, _] => {
      @pick(at - 1ms, left)
      @pick(at, 1 + left % 2)
    }
    :refill if @bins.is_empty() or (@bins.size == 1 and not @has_waiting_card) => {
      @bins.push(bolts.bin_size)
      @card_in_hand_until = at
      @taken_across = 0
      @record(at, :refill)
    }
    :scan_card if @has_waiting_card and at >= @card_in_hand_until => {
      @has_waiting_card = false
      @scan(at)
    }
    :scan_again if at < @card_in_hand_until => @record(at, :empty)
    :lose_card if @has_waiting_card => {
      @has_waiting_card = false
      @has_lost_a_card = true
    }
    else => {}
  }
}

// What's on the shelf, and the parts that a pick across both bins leaves in the count.
fn Shelf.stock(self) -> Stock {
  match @bins {
    [] => :ran_out(@last_emptied)
    [left] => :second_bin(left + @taken_across)
    else => :two_bins
  }
}

fn check_steps(steps: [(Pause, Step)]) {
  var shelf = Shelf {}, now = Moment.epoch()
  for (pause, step) in steps {
    now += pause.length
    shelf.act(now, step)
    report = Report(bolts, shelf.log, now, 1h)
    expect (shelf.log, report.forecast.stock) == (shelf.log, shelf.stock())
    if not shelf.has_lost_a_card {
      expect (shelf.log, report.is_card_overdue) == (shelf.log, false)
    }

    check_missed_card(shelf, now)
  }
}

// If the first bin's card were now missed, the first pick from the second would bring a warning.
// That's put off by just the picks that came before the last card, from the bin that was then in
// use.
fn check_missed_card(shelf: Shelf, now: Moment) {
  [left, _] = shelf.bins else return
  pick = Event { at: now + 1s, change: :pick(left + shelf.picked_before_card + 1) }
  report = Report(bolts, shelf.log + [pick], pick.at, 1h)
  expect (shelf.log, report.is_card_overdue) == (shelf.log, true)
}

test "a report has the stock that's really on the shelf, and warns of just the missed cards" {
  var rng = random.new(0)
  for _ in 0..2000 {
    check_steps(
      List.filled_by(
        40,
        _ => (Pause.all[rng.below(Pause.all.size)], Step.all[rng.below(Step.all.size)]),
      )
    )
  }
}

// `stet test --for` keeps this one looking at new steps.
test "a report has the real stock and warns of just the missed cards, after any steps" (
  steps: List<(Pause, Step)>,
) {
  check_steps(steps)
}
