// A supermarket in whole minutes, as the models of the planner and of late bins see it, and how it
// becomes the planner's input. Each model draws its own markets, and walks them by itself.

import /src/forecast { Forecast, Stock, fake_forecast }
import /src/routes { Course, Place, Route, Travel, time_routes }

// A rack's id is its index. `reach` is the walk to it from the place before it on any route.
pub data Rack { empty_bins: Int, lasts: Int?, unloading: Int, reach: Int }

// A runner's id is their index too. `slowness` multiplies each of their walks.
pub data Runner { cart_bins: Int, free_at: Int, loading: Int, path: List<Int>, slowness: Int = 1 }

pub data Market { racks: List<Rack>, runners: List<Runner>, walk_home: Int }

// The time that's this many minutes from now.
pub fn moment(minutes: Int) -> Moment { Moment.epoch() + 1m * minutes }

pub fn Market.is_in_time(self, rack: Int, at: Int) -> Bool {
  lasts = @racks[rack].lasts else return true
  at < lasts
}

pub fn Market.forecasts(self) -> List<Forecast> {
  List.filled_by(@racks.size, index => {
    rack = @racks[index]
    fake_forecast("{index}", 1m * rack.unloading, rack.stock(), rack.lasts.map(moment))
  })
}

fn Rack.stock(self) -> Stock {
  match (@empty_bins, @lasts) {
    (0, _) => :two_bins
    (2, some(lasts)) => :ran_out(moment(lasts))
    else => :second_bin(1)
  }
}

pub fn Market.courses(self) -> List<Course> {
  laps = List.filled_by(@runners.size, index => Route {
    runner: "{index}",
    cart_bins: u32(@runners[index].cart_bins),
    at_dock: moment(@runners[index].free_at),
    loading: 1m * @runners[index].loading,
    slots: @runners[index].path.map(rack => "{rack}"),
  })

  with Travel = self {
    time_routes(laps, @forecasts().map(forecast => forecast.slot), moment(0))
  }
}

Market is Travel {
  fn time(self, runner: Str, _from: Place, to: Place) -> Duration {
    walk = if to is :slot(id) { @racks[index_of(id)].reach } else { @walk_home }
    1m * walk * @runners[index_of(runner)].slowness
  }
}

fn index_of(id: Str) -> Int { id.to_int() else panic("an id is an index") }
