// What a tally shows, by induction over the events.

part of history

proof fn card_is_counted(history: [Event], bin_size: Int, card: Event, now: Moment) {
  require history.sorted((a, b) => a.at.micros() < b.at.micros())
  require history.has(card) and card.change is :empty
  require every event in history { not (event.change is :refill and card.at <= event.at) }

  spec total = tally(history, bin_size)
  claim total.empty_bins == 2
    or (total.empty_bins == 1
      and total.taken >= picked_between(history, card.at.micros(), now.micros()))

  earlier = history[..history.size - 1]
  if earlier.has(card) { card_is_counted(earlier, bin_size, card, now) }
}

proof fn empty_bins_have_causes(history: [Event], bin_size: Int, now: Moment) {
  require every event in history { event.at <= now }

  claim if tally(history, bin_size).empty_bins > 0 {
    tally(history, bin_size).since <= now and any event in history { event.change is :empty }
  }
}
