// What a tally shows, by induction over the events.

part of history

proof fn card_is_counted(history: [Event], bin_size: Int, card: Event, now: Moment) {
  require history.sorted((a, b) => comes_before(a, b))
  require history.has(card) and card.change is :empty
  require every event in history { not (event.change is :refill and card.at <= event.at) }

  spec total = tally(history, bin_size)
  claim total.empty_bins == 2
    or (total.empty_bins == 1
      and total.taken >= picked_between(history, card.at.micros(), now.micros()))

  earlier = history[..history.size - 1]
  if earlier.has(card) { card_is_counted(earlier, bin_size, card, now) }
}

proof fn picks_are_used(history: [Event], bin_size: Int, since: Moment, now: Moment) {
  require history.sorted((a, b) => comes_before(a, b))
  require every event in history { event.change is :pick(_) or event.at <= since }

  claim tally(history, bin_size).used >= picked_between(history, since.micros(), now.micros())

  if history.size > 0 {
    picks_are_used(history[..history.size - 1], bin_size, since, now)
  }
}

proof fn sorting_keeps_the_picks(events: [Event], after: Int, now: Moment) {
  claim picked_between(in_order(events, now), after, now.micros())
    == picked_between(events, after, now.micros())

  permutation_sum(
    in_order(events, now),
    events.filter(event => event.at <= now),
    event => if after < event.at.micros() <= now.micros() { picked(event) } else { 0 },
  )
}

proof fn empty_bins_have_causes(history: [Event], bin_size: Int, now: Moment) {
  require every event in history { event.at <= now }

  claim if tally(history, bin_size).empty_bins > 0 {
    tally(history, bin_size).since <= now and any event in history { event.change is :empty }
  }
}

// Only picks can tie and differ, and they come to the same in any order.
pub proof fn ties_commute(history: [Event], other: [Event], bin_size: Int) {
  require is_permutation(history, other)
  require history.sorted((a, b) => comes_before(a, b)), other.sorted((a, b) => comes_before(a, b))

  claim tally(history, bin_size) == tally(other, bin_size)

  if history.last() is some(last) and other.find(last) is some(at) {
    tie_can_go_last(other, at, bin_size)
    ties_commute(history[..history.size - 1], other.without(at), bin_size)
  }
}

proof fn tie_can_go_last(history: [Event], at: Int, bin_size: Int) {
  require 0 <= at < history.size
  require every i in at..history.size {
    not comes_before(history[at], history[i]) and not comes_before(history[i], history[at])
  }

  claim tally(history, bin_size)
    == tally(history.without(at), bin_size).after(history[at], bin_size)

  if at < history.size - 1 {
    earlier = history[..history.size - 1]
    tie_can_go_last(earlier, at, bin_size)
    prove history.without(at) == earlier.without(at) + [history[history.size - 1]]
  }
}

// The history with one more event, after all those that it doesn't come before.
pub spec fn inserted(history: [Event], event: Event) -> [Event] {
  if history.last() is some(last) and comes_before(event, last) {
    return inserted(history[..history.size - 1], event) + [last]
  }

  history + [event]
}

proof fn insertion_keeps_order(history: [Event], event: Event) {
  require history.sorted((a, b) => comes_before(a, b))

  claim is_permutation(inserted(history, event), history + [event])
  claim inserted(history, event).sorted((a, b) => comes_before(a, b))

  if history.size > 0 { insertion_keeps_order(history[..history.size - 1], event) }
}

pub proof fn one_more_event(
  events: [Event],
  event: Event,
  more: [Event],
  now: Moment,
  bin_size: Int,
) {
  require more == events + [event] and event.at <= now

  claim tally(in_order(more, now), bin_size)
    == tally(inserted(in_order(events, now), event), bin_size)

  insertion_keeps_order(in_order(events, now), event)
  ties_commute(in_order(more, now), inserted(in_order(events, now), event), bin_size)
}

pub proof fn repeat_is_passed_over(history: [Event], card: Event, again: Event, bin_size: Int) {
  require history.sorted((a, b) => comes_before(a, b))
  require history.has(card) and is_second_scan(history, card, again)

  claim tally(inserted(history, again), bin_size) == tally(history, bin_size)

  if comes_before(again, history[history.size - 1]) {
    repeat_is_passed_over(history[..history.size - 1], card, again, bin_size)
  } else {
    first_scan_is_remembered(history, card, again, bin_size)
  }
}

proof fn first_scan_is_remembered(history: [Event], card: Event, again: Event, bin_size: Int) {
  require history.sorted((a, b) => comes_before(a, b))
  require is_second_scan(history, card, again)
  require every event in history { not comes_before(again, event) }

  spec last_card = tally(history, bin_size).last_card
  claim if history.has(card) { last_card == card.at }
  claim if not history.has(card)
      and last_card is some(at)
      and history.all(event => not comes_before(card, event)) {
    card.at - at >= 30s
  }

  if history.size > 0 {
    first_scan_is_remembered(history[..history.size - 1], card, again, bin_size)
  }
}

// It has no more on the shelf than the other, and later events can't change that. For that, the two
// have to agree on which cards are repeats, and only its own lack can make it wait for a card.
pub spec fn Tally.is_no_fuller(self, other: Tally) -> Bool {
  @last_card == other.last_card
    and @empty_bins >= other.empty_bins
    and (@empty_bins > other.empty_bins or other.is_unscanned or not @is_unscanned)
    and (@empty_bins != 1 or other.empty_bins != 1 or @taken >= other.taken)
    and (other.empty_bins < 2 or @since <= other.since)
}

pub proof fn pick_never_adds_stock(
  events: [Event],
  pick: Event,
  more: [Event],
  now: Moment,
  bin_size: Int,
) {
  require pick.change is :pick(_) and more == events + [pick]

  claim tally(in_order(more, now), bin_size).is_no_fuller(tally(in_order(events, now), bin_size))

  if pick.at <= now {
    one_more_event(events, pick, more, now, bin_size)
    pick_is_never_made_up(in_order(events, now), pick, bin_size)
  }
}

proof fn pick_is_never_made_up(history: [Event], pick: Event, bin_size: Int) {
  require history.sorted((a, b) => comes_before(a, b)) and pick.change is :pick(_)

  claim tally(inserted(history, pick), bin_size).is_no_fuller(tally(history, bin_size))

  if history.last() is some(last) and comes_before(pick, last) {
    earlier = history[..history.size - 1]
    pick_is_never_made_up(earlier, pick, bin_size)
    insertion_keeps_order(earlier, pick)
    empty_bins_have_causes(inserted(earlier, pick), bin_size, last.at)
  }
}
