// Why a slot's oldest events stop mattering once it has had both bins. The events that follow them
// never show less stock alone than with them, so when both bins are there, the two tallies meet.

part of history

pub proof fn old_picks_are_left_out(
  events: [Event],
  removed: [Event],
  kept: [Event],
  after: Int,
  until: Int,
) {
  require is_permutation(events, removed + kept)
  require every gone in removed { gone.at.micros() <= after }

  claim picked_between(events, after, until) == picked_between(kept, after, until)
}

// The two show the same stock, and will after any events.
pub spec fn Tally.agrees_with(self, other: Tally) -> Bool {
  @empty_bins == other.empty_bins
    and @is_unscanned == other.is_unscanned
    and @last_card == other.last_card
    and (@empty_bins != 1 or @taken == other.taken)
    and (@empty_bins != 2 or @since == other.since)
}

pub proof fn both_bins_clear_the_past(
  events: [Event],
  removed: [Event],
  kept: [Event],
  had_both_at: Moment,
  now: Moment,
  bin_size: Int,
) {
  require is_permutation(events, removed + kept) and had_both_at <= now
  require every gone in removed {
    gone.at <= had_both_at and kept.all(event => gone.at < event.at)
  }

  claim if tally(in_order(events, had_both_at), bin_size).empty_bins == 0 {
    tally(in_order(events, now), bin_size).agrees_with(tally(in_order(kept, now), bin_size))
  }

  past = in_order(removed, had_both_at)
  between = in_order(kept, had_both_at)
  later = in_order(kept.filter(event => event.at > had_both_at), now)

  ties_commute(in_order(events, had_both_at), past + between, bin_size)
  ties_commute(in_order(events, now), past + between + later, bin_size)
  ties_commute(in_order(kept, now), between + later, bin_size)
  past_never_adds_stock(past, between, bin_size)
  agreement_lasts(past + between, between, later, bin_size)
}

proof fn agreement_lasts(history: [Event], other: [Event], later: [Event], bin_size: Int) {
  claim if tally(history, bin_size).agrees_with(tally(other, bin_size)) {
    tally(history + later, bin_size).agrees_with(tally(other + later, bin_size))
  }

  if later.size > 0 {
    agreement_lasts(history, other, later[..later.size - 1], bin_size)
  }
}

// It has no more on the shelf than the other. Until a refill, the two may differ on which cards are
// repeats, but then its own come sooner, so it's the first to count a second one.
spec fn Tally.is_ahead_of(self, other: Tally) -> Bool {
  @empty_bins >= other.empty_bins
    and (@empty_bins > other.empty_bins or other.is_unscanned or not @is_unscanned)
    and (@empty_bins != 1 or other.empty_bins != 1 or @taken >= other.taken)
    and match (@last_card, other.last_card) {
      (none, others) => others is none
      (some(_), none) => other.empty_bins == 0
      (some(own), some(others)) => own <= others or (@empty_bins == 2 and not @is_unscanned)
    }
}

proof fn past_never_adds_stock(past: [Event], history: [Event], bin_size: Int) {
  require (past + history).sorted((a, b) => comes_before(a, b))

  claim tally(past + history, bin_size).is_ahead_of(tally(history, bin_size))

  if history.last() is some(last) {
    earlier = history[..history.size - 1]
    past_never_adds_stock(past, earlier, bin_size)
    last_card_is_real(past + earlier, bin_size, last.at)
  }
}

proof fn last_card_is_real(history: [Event], bin_size: Int, now: Moment) {
  require every event in history { event.at <= now }

  spec total = tally(history, bin_size)
  claim if total.last_card is some(at) {
    at <= now and (total.empty_bins == 2 or not total.is_unscanned)
  }
}
