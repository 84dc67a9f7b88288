// Compares the late bins with a slow model, which tries every way and walks each loop a step at a
// time, in whole minutes. It's written from README.md and NOTES.md. It takes the plan without late
// bins from the planner, and calls none of the library's other code.

import random
import /src/planner { Unsaveable, assign, assign_with_late_bins }
import /src/timetable { LateBin, Loop, Stop, Timetable }
import ./markets { Market, Rack, Runner, moment }

// The numbers are small and often zero, so that there are many ties. A few racks are slow to
// unload, and a route may pass a rack more than once.
fn random_market(seed: Int) -> Market {
  var rng = random.new(seed)
  size = 1 + rng.below(12)
  (longest_life, heaviest, farthest) = (size * (1 + rng.below(10)), rng.below(12), rng.below(3))
  racks = List.filled_by(size, _ => {
    (empty_bins, lasts): (Int, Int?) = match rng.below(12) {
      0 => (0, none)
      1 => (1, none)
      2 | 3 => (2, -rng.below(4))
      else => (1, rng.below(longest_life))
    }

    unloading = rng.below(2 + if rng.below(3) == 0 { heaviest } else { 0 })
    Rack { empty_bins, lasts, unloading, reach: rng.below(1 + farthest) }
  })

  runners = List.filled_by(1 + rng.below(3), _ => {
    var path = List.filled_by(size, rack => Int(rack)).filter(_ => rng.below(4) > 0)
    for _ in 0..rng.below(4) { path.push(rng.below(size)) }
    rng.shuffle(edit path)
    Runner { cart_bins: 1 + rng.below(4), free_at: rng.below(6) - 2, loading: rng.below(2), path }
  })

  Market { racks, runners, walk_home: rng.below(3) }
}

// `turn` numbers the late bins as they're placed. A stop has none.
data Bin { rack: Size, position: Size, turn: Int? }

// One runner's loops, as the bins that each carries.
type Loads = List<List<Bin>>

data Walked { departs: Int, unloaded: List<(Bin, Int)>, returns: Int }

fn Market.walk(self, runner: Runner, loads: Loads) -> List<Walked> {
  var clock = max(runner.free_at, 0), walked = List<Walked>()
  for load in loads {
    clock += runner.loading
    departs = clock
    var unloaded = List<(Bin, Int)>()
    for position, rack in runner.path {
      clock += @racks[rack].reach * runner.slowness
      for bin in load {
        if bin.position != position { continue }
        clock += @racks[rack].unloading
        unloaded.push((bin, clock))
      }
    }

    clock += @walk_home * runner.slowness
    walked.push(Walked { departs, unloaded, returns: clock })
  }

  walked
}

fn Market.is_allowed(self, runner: Runner, loads: Loads) -> Bool {
  loads.all(load => load.size <= runner.cart_bins) and @walk(runner, loads).all(lap => {
    lap.unloaded.all(((bin, at)) => bin.turn is not none or @is_in_time(bin.rack, at))
  })
}

// Puts a bin on the loop at this index, which may be a new last one.
fn loaded(loads: Loads, index: Int, bin: Bin) -> Loads {
  var more = copy loads
  if index == loads.size { more.push([bin]) } else { more[index].push(bin) }
  more
}

// The allowed way to take a bin on the loop at this index, if there is one.
fn Market.way(self, runner: Runner, loads: Loads, index: Int, bin: Bin, is_first: Bool) -> Loads? {
  var changed = loaded(loads, index, bin)
  if changed[index].size <= runner.cart_bins {
    return if @is_allowed(runner, changed) { changed } else { none }
  }

  if not is_first { return none }
  stops = loads[index].filter(other => other.turn is none)
  moved = try stops.max_by(stop => (@racks[stop.rack].lasts else Int.max_value(), stop.rack))
  changed[index].retain(other => other != moved)
  for later in index + 1..=loads.size {
    way = loaded(changed, later, moved)
    if @is_allowed(runner, way) { return way }
  }

  none
}

fn Market.place(self, edit plan: List<Loads>, rack: Size, turn: Int, is_first: Bool) {
  // These are in the order that breaks ties.
  var ways = List<(Int, Size, Loads)>()
  for who, runner in @runners {
    for index in 0..=plan[who].size {
      for position, passed in runner.path {
        if passed != rack { continue }
        way = @way(runner, plan[who], index, Bin { rack, position, turn }, is_first) else continue
        for (bin, at) in @walk(runner, way)[index].unloaded {
          if bin.turn == turn { ways.push((at, who, way)) }
        }
      }
    }
  }

  ways.sort_by(way => way.0)
  if ways.first() is some((_, who, way)) { plan[who] = way }
}

fn Market.loop_for(self, walked: Walked) -> Loop {
  var lap = Loop {
    departs_at: moment(walked.departs),
    returns_at: moment(walked.returns),
    stops: [],
  }

  for (bin, at) in walked.unloaded {
    (slot, slot_index, position, restocked_at) = ("{bin.rack}", bin.rack, bin.position, moment(at))
    if @is_in_time(bin.rack, at) {
      margin = @racks[bin.rack].lasts.map(lasts => 1m * (lasts - at))
      lap.stops.push(Stop { slot, slot_index, position, restocked_at, margin })
    } else {
      lap.late_bins.push(LateBin { slot, slot_index, position, restocked_at })
    }
  }

  lap
}

fn Market.expected(self) -> (List<Timetable>, List<Unsaveable>) {
  (stops_only, given_up) = assign(@forecasts(), @courses())
  var plan = stops_only.map(timetable => timetable.loops.map(lap => {
    lap.stops.map(stop => Bin { rack: stop.slot_index, position: stop.position, turn: none })
  }))

  racks = given_up.map(lost => lost.slot_index)
  firsts = racks.sorted_by(rack => (@racks[rack].lasts else Int.max_value(), rack))
  for turn, rack in firsts + firsts.filter(rack => @racks[rack].empty_bins == 2) {
    @place(edit plan, rack, turn, is_first: turn < firsts.size)
  }

  walks = List.filled_by(@runners.size, who => @walk(@runners[who], plan[who]))
  unloaded = walks.join([]).flat_map(lap => lap.unloaded)
  var unsaveable = List<Unsaveable>()
  for lost in given_up {
    rack = lost.slot_index
    earliest = unloaded.filter(((bin, _)) => bin.rack == rack).map(((_, at)) => at).min()
    match (earliest, @racks[rack].lasts) {
      (none, _) => unsaveable.push(Unsaveable { ..lost, shortfall: :no_route })
      (some(at), some(lasts)) if at >= lasts => {
        unsaveable.push(Unsaveable { ..lost, shortfall: :minutes(max(at - lasts, 1)) })
      }
      else => {}
    }
  }

  timetables = List.filled_by(@runners.size, who => Timetable {
    runner: "{who}",
    loops: walks[who].map(walked => @loop_for(walked)),
  })

  (timetables, unsaveable)
}

fn check_market(seed: Int) {
  market = random_market(seed)
  expect (seed, assign_with_late_bins(market.forecasts(), market.courses()))
    == (seed, market.expected())
}

test "late bins go where the rules say" {
  for seed in 0..4000 { check_market(seed) }
}

// `stet test --for` keeps this one looking at new markets.
test "late bins go where the rules say, with any seed" (seed: Int) { check_market(seed) }

// In these markets a late bin is in time after all. They came from a search of four million.
const rare_seeds = [347_365, 669_041, 1_016_096, 1_538_023, 2_022_565, 2_705_911, 2_798_927]

test "a late bin that's in time after all saves its slot" {
  for seed in rare_seeds {
    check_market(seed)
    market = random_market(seed)
    expect market.expected().1.size < assign(market.forecasts(), market.courses()).1.size
  }
}
