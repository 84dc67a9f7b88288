// Follows a slot's stock through its events. src/history.stet checks this, so they share no code.

import ./forecast { Event, Parts, Stock }
import ./history

// A card that comes sooner than this after the last that counted is the same card, scanned again.
const repeat_within = 30s

// What a slot's events have shown so far.
pub type Ledger {
  bin_size: Parts,
  pub readonly stock: Stock = :two_bins,
  // When the last card that wasn't a repeat came, unless there's been a refill since.
  last_card: Moment? = none,
  // Whether the picks have emptied a second bin whose card hasn't been scanned.
  awaits_card: Bool = false,
  // The parts picked since a bin was last known to be started.
  used: u64 = 0,
}

spec fn Ledger.matches(self, tally: history.Tally) -> Bool {
  tally.shows(@stock, @bin_size)
    and tally.last_card == @last_card
    and tally.is_unscanned == @awaits_card
    and tally.used == @used
}

// The events are in the order that they count.
pub fn Ledger.new(events: [Event], bin_size: Parts) -> Ledger {
  claim result.bin_size == bin_size and result.matches(history.tally(events, bin_size))

  var ledger = Ledger { bin_size }
  for done, event in events {
    invariant ledger.matches(history.tally(events[..done], bin_size))

    ledger = ledger.after(event)
  }

  ledger
}

// A card that's scanned again soon, with no refill between, is a repeat. Every other event counts.
fn Ledger.after(self, event: Event) -> Ledger {
  match event.change {
    :pick(_) => @counting(event)
    :empty if @last_card is some(at) and event.at - at < repeat_within => self
    :empty => Ledger { ..@counting(event), last_card: event.at }
    :refill => Ledger { ..@counting(event), last_card: none }
  }
}

fn Ledger.counting(self, event: Event) -> Ledger {
  stock = if @is_awaited_card(event) { @stock } else { @stock_after(event) }
  Ledger { ..self, stock, awaits_card: @awaits_card_after(event, stock), used: @used_after(event) }
}

fn Ledger.stock_after(self, event: Event) -> Stock {
  match (@stock, event.change) {
    (:two_bins, :empty) => :second_bin(@bin_size)
    (:two_bins, :pick(_) | :refill) => :two_bins
    (:second_bin(left), :pick(parts)) if parts < left => :second_bin(left - parts)
    (:second_bin(_), :pick(_) | :empty) => :ran_out(event.at)
    (:second_bin(_), :refill) => :two_bins
    (:ran_out(_), :pick(_) | :empty) => @stock
    // One bin came and both were empty, so the slot is still a bin short.
    (:ran_out(_), :refill) => :second_bin(@bin_size)
  }
}

// The picks may show that a second bin is empty before its card is scanned. That card can come even
// after a refill, and isn't news of another empty bin.
fn Ledger.is_awaited_card(self, event: Event) -> Bool { event.change is :empty and @awaits_card }

// Only one card is waited for, or more picks could hide more cards, and make the slot seem to last
// longer. The wait ends with a card, or once the slot has both bins again.
fn Ledger.awaits_card_after(self, event: Event, next: Stock) -> Bool {
  match (@stock, event.change, next) {
    (:second_bin(_), :pick(_), :ran_out(_)) => true
    (_, :empty, _) | (_, _, :two_bins) => false
    else => @awaits_card
  }
}

// A card is overdue if the slot seems to have both bins, but more than one has been used.
pub fn Ledger.is_card_overdue(self) -> Bool { @stock is :two_bins and @used > @bin_size }

// A card shows that a bin was started. So does a refill that finds both bins, since it must replace
// one whose card was missed.
fn Ledger.used_after(self, event: Event) -> u64 {
  match event.change {
    :pick(parts) => @used + parts
    :empty => 0
    :refill if @stock is :two_bins => 0
    :refill => @used
  }
}
