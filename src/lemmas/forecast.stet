// How the empty times of two stocks compare.

part of forecast

proof fn less_stock_never_lasts_longer(stock: Stock, less: Stock, rate: Rate, now: Moment) {
  require match (stock, less) {
    (:two_bins, _) => true
    (:second_bin(left), :second_bin(fewer)) => fewer <= left
    (:second_bin(_), :ran_out(at)) => at <= now
    (:ran_out(at), :ran_out(sooner)) => sooner <= at
    else => false
  }

  claim if stock.empty_at(rate, now) is some(before) {
    less.empty_at(rate, now) is some(after) and after <= before
  }
}
