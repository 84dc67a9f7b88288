// A forecast for tests of planning, which reads only its slot's id and unloading, its stock and its
// empty time.
pub fn fake_forecast(id: Str, unloading: WorkTime, stock: Stock, empty_at: Moment?) -> Forecast {
  Forecast {
    slot: Slot { id, bin_size: 1, unloading },
    stock,
    rate: Rate { parts: 1, per: 1h },
    is_usual_rate: false,
    empty_at,
  }
}
