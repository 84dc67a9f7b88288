// A floor where every leg takes a minute, unless it's listed by the place that it leads to.
pub type FakeFloor { pub legs: Map<Place, Duration> = Map() }

pub FakeFloor is Travel {
  fn time(self, _runner: Str, _from: Place, to: Place) -> Duration { @legs.get(to) else 1m }
}

pub fn route(runner: Str, cart_bins: Bins, slots: [Text]) -> Route {
  Route { runner, cart_bins, at_dock: Moment.epoch(), loading: 0s, slots }
}
