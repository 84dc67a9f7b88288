// Empties and refills a slot's real bins, logs what happens, and compares each forecast with what's
// on the shelf. It knows nothing of how the library counts events.

import random
import /src/forecast { Change, Event, Forecast, Slot, Stock }

const bolts = Slot { id: "bolts", bin_size: 3, unloading: 0s }

data Shelf {
  // The parts in each bin that isn't empty, in the order that they'll be used.
  bins: List<u32> = [bolts.bin_size, bolts.bin_size],
  last_emptied: Moment = Moment.epoch(),
  // A first bin's card is scanned at once. A second bin's may wait, or be lost, but isn't scanned
  // once the slot has both bins again, or has run out again.
  has_waiting_card: Bool = false,
  log: List<Event> = [],
}

type Step = pick_one | pick_the_rest | refill | scan_card | lose_card

fn Shelf.record(edit self, at: Moment, change: Change) { @log.push(Event { at, change }) }

fn Shelf.pick(edit self, at: Moment, parts: u32) {
  @record(at, :pick(parts))
  @bins[0] -= parts
  if @bins[0] > 0 { return }

  _ = @bins.remove(0)
  @last_emptied = at
  if @bins.is_empty() { @has_waiting_card = true } else { @record(at, :empty) }
}

// A step that can't be taken now does nothing.
fn Shelf.act(edit self, at: Moment, step: Step) {
  match step {
    :pick_one if not @bins.is_empty() => @pick(at, 1)
    :pick_the_rest if not @bins.is_empty() => @pick(at, @bins[0])
    :refill if @bins.is_empty() or (@bins.size == 1 and not @has_waiting_card) => {
      @bins.push(bolts.bin_size)
      @record(at, :refill)
    }
    :scan_card if @has_waiting_card => {
      @has_waiting_card = false
      @record(at, :empty)
    }
    :lose_card => @has_waiting_card = false
    else => {}
  }
}

fn Shelf.stock(self) -> Stock {
  match @bins {
    [] => :ran_out(@last_emptied)
    [left] => :second_bin(left)
    else => :two_bins
  }
}

fn check_steps(steps: [Step]) {
  var shelf = Shelf {}
  for minute, step in steps {
    now = Moment.epoch() + 1m * minute
    shelf.act(now, step)
    expect (shelf.log, Forecast(bolts, shelf.log, now, 1h).stock) == (shelf.log, shelf.stock())
  }
}

test "a forecast has the stock that's really on the shelf" {
  var rng = random.new(0)
  for _ in 0..1000 {
    check_steps(List.filled_by(40, _ => Step.all[rng.below(Step.all.size)]))
  }
}

// `stet test --for` keeps this one looking at new steps.
test "so does one after any other steps" (steps: List<Step>) { check_steps(steps) }
