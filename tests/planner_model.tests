// Compares the planner with a slow model that walks each loop a step at a time, in whole minutes.
// The model is written from SPEC.md, and calls none of the library's code.

import random
import /src/planner { Shortfall, Unsaveable, assign }
import /src/timetable { Timetable }
import ./markets { Market, Rack, Runner, moment }

// The numbers are small, so that there are many ties and near misses.
fn random_market(seed: Int, size: Int) -> Market {
  var rng = random.new(seed)
  racks = List.filled_by(size, _ => Rack {
    empty_bins: if rng.below(8) > 0 { 1 } else { 0 },
    lasts: if rng.below(8) == 0 { none } else { rng.below(6 * size) - 1 },
    unloading: rng.below(4),
    reach: rng.below(3),
  })

  runners = List.filled_by(1 + rng.below(2), _ => {
    var path = List.filled_by(size, index => Int(index)).filter(_ => rng.below(4) > 0)
    rng.shuffle(edit path)
    Runner { cart_bins: 1 + rng.below(3), free_at: rng.below(6) - 2, loading: rng.below(2), path }
  })

  Market { racks, runners, walk_home: rng.below(4) }
}

// A few racks are slow to unload and some runners are slow to walk, so it often pays to move a
// slot.
fn uneven_market(seed: Int, size: Int) -> Market {
  var rng = random.new(seed)
  (longest_life, heaviest, farthest) = (size * (1 + rng.below(10)), rng.below(20), rng.below(3))
  racks = List.filled_by(size, _ => Rack {
    empty_bins: 1,
    lasts: rng.below(longest_life),
    unloading: rng.below(2 + if rng.below(3) == 0 { heaviest } else { 0 }),
    reach: rng.below(1 + farthest),
  })

  runners = List.filled_by(1 + rng.below(3), _ => {
    var path = List.filled_by(size, index => Int(index)).filter(_ => rng.below(4) > 0)
    rng.shuffle(edit path)
    (cart_bins, free_at) = (1 + rng.below(4), rng.below(6) - 2)
    Runner { cart_bins, free_at, loading: rng.below(2), path, slowness: 1 + rng.below(2) }
  })

  Market { racks, runners, walk_home: rng.below(4) }
}

// In these uneven markets, a move makes room for a slot whose turn has passed. That's so rare that
// they came from a search of eight million.
const rare_seeds = [15_284, 185_267, 347_987, 767_795, 3_415_085, 4_448_000, 6_045_367, 6_210_693]

// In these, it comes too late to save the slot, but shortens its wait.
const shortening_seeds = [96_417, 96_967, 119_374, 129_476]

// Runs a check on 2,000 markets of each kind, and the rare ones. It's given the seed to report.
fn each_market(check: fn(Int, Market)) {
  for seed in 0..2000 {
    check(seed, random_market(seed, 1 + seed % 12))
    check(seed, uneven_market(seed, 1 + seed % 12))
  }

  for seed in rare_seeds[..] + shortening_seeds[..] {
    check(seed, uneven_market(seed, 6 + seed % 12))
  }
}

fn Market.plan(self) -> (List<Timetable>, List<Unsaveable>) { assign(@forecasts(), @courses()) }

// Each runner's loops, as the racks that each serves.
type Loads = List<List<List<Int>>>

data Walked { departs: Int, stops: List<(Int, Int)>, returns: Int }

fn Market.walk(self, runner: Runner, loads: [List<Int>]) -> List<Walked> {
  var clock = max(runner.free_at, 0), walked = List<Walked>()
  for load in loads {
    clock += runner.loading
    departs = clock
    var stops = List<(Int, Int)>()
    for rack in runner.path {
      clock += @racks[rack].reach * runner.slowness
      if not load.has(rack) { continue }
      clock += @racks[rack].unloading
      stops.push((rack, clock))
    }

    clock += @walk_home * runner.slowness
    walked.push(Walked { departs, stops, returns: clock })
  }

  walked
}

fn Market.works(self, runner: Runner, loads: [List<Int>]) -> Bool {
  loads.all(load => load.size <= runner.cart_bins and load.all(rack => runner.path.has(rack)))
    and @walk(runner, loads).all(lap => lap.stops.all(((rack, at)) => @is_in_time(rack, at)))
}

// Every working way to add a rack to a loop, or to give it a loop of its own before or after any.
fn Market.ways_to_add(self, loads: Loads, rack: Int) -> List<Loads> {
  var ways = List<Loads>()
  for who, runner in @runners {
    for at in 0..=loads[who].size {
      var alone = loads
      alone[who].insert(at, [rack])
      if @works(runner, alone[who]) { ways.push(alone) }
      if at == loads[who].size { continue }

      var joined = loads
      joined[who][at].push(rack)
      if @works(runner, joined[who]) { ways.push(joined) }
    }
  }

  ways
}

// The most racks from this index on that any plan could add to these loads.
fn Market.most_saved(self, loads: Loads, rack: Int) -> Int {
  if rack == @racks.size { return 0 }
  var most = @most_saved(loads, rack + 1)
  if @racks[rack].empty_bins == 0 { return most }
  for way in @ways_to_add(loads, rack) {
    if most == @racks.size - rack { break }
    most = max(most, 1 + @most_saved(way, rack + 1))
  }

  most
}

fn loads_of(timetables: [Timetable]) -> Loads {
  timetables.map(each => each.loops.map(lap => lap.stops.map(stop => Int(stop.slot_index))))
}

fn check_times(market: Market, runner: Runner, timetable: Timetable, loads: [List<Int>]) {
  expect market.works(runner, loads)
  for index, walked in market.walk(runner, loads) {
    lap = timetable.loops[index]
    expect not lap.stops.is_empty()
    expect (lap.departs_at, lap.returns_at) == (moment(walked.departs), moment(walked.returns))
    expect lap.stops.map(stop => (stop.slot, stop.restocked_at, stop.margin))
      == walked.stops.map(((rack, at)) => {
        ("{rack}", moment(at), market.racks[rack].lasts.map(lasts => 1m * (lasts - at)))
      })
  }
}

test "a plan can be walked as it's written, and accounts for each slot" {
  each_market((_, market) => {
    (timetables, unsaveable) = market.plan()
    loads = loads_of(timetables)
    for who, runner in market.runners { check_times(market, runner, timetables[who], loads[who]) }

    listed = loads.join([]).join([]) + unsaveable.map(lost => Int(lost.slot_index))
    for index, rack in market.racks {
      expect listed.count(other => other == index) == if rack.empty_bins > 0 { 1 } else { 0 }
    }
  })
}

test "no unsaveable slot could be added to the plan" {
  each_market((seed, market) => {
    (timetables, unsaveable) = market.plan()
    for lost in unsaveable {
      expect (seed, market.ways_to_add(loads_of(timetables), lost.slot_index)) == (seed, [])
    }
  })
}

// When each runner who passes a rack would restock it, on a loop of its own after these loads.
fn Market.trips_alone(self, loads: Loads, rack: Int) -> List<Int> {
  var times = List<Int>()
  for who, runner in @runners {
    for (_, at) in @walk(runner, loads[who] + [[rack]])[loads[who].size].stops { times.push(at) }
  }

  times
}

test "a shortfall is between going there first and going there after everything else" {
  each_market((_, market) => {
    (timetables, unsaveable) = market.plan()
    for lost in unsaveable {
      soonest =
        market.trips_alone(market.runners.map(_ => List<List<Int>>()), lost.slot_index).min()
      latest = market.trips_alone(loads_of(timetables), lost.slot_index).min()
      match (soonest, latest, market.racks[lost.slot_index].lasts) {
        (some(first), some(last), some(lasts)) => {
          expect lost.shortfall is :minutes(short)
            and max(first - lasts, 1) <= short <= max(last - lasts, 1)
        }
        else => { expect soonest is none and lost.shortfall == :no_route }
      }
    }
  })
}

// The latest that any cart could leave the dock with just this rack's bin, and then the rack's
// place in the list. The smaller is the more urgent. A rack that has no such time is the least
// urgent.
fn Market.urgency(self, rack: Int) -> (Int, Int) {
  trips = @runners.map(runner => @walk(runner, [[rack]])[0])
  quickest = trips.flat_map(trip => trip.stops.map(((_, at)) => at - trip.departs)).min()
  match (@racks[rack].lasts, quickest) {
    (some(lasts), some(time)) => (lasts - time, rack)
    else => (Int.max_value(), rack)
  }
}

// The soonest that a rack could be restocked, late or not, with the more urgent racks on time.
// Their loops come from the planner, and every way to fit this one in among them is tried here.
// So is joining one of the finished plan's loops, or following them.
fn Market.soonest_delivery(self, rack: Int, finished: Loads) -> Int? {
  var ahead = copy self
  for index, edit other in ahead.racks {
    if @urgency(index) >= @urgency(rack) { other.empty_bins = 0 }
  }

  ahead.racks[rack].lasts = none
  ways = ahead.ways_to_add(loads_of(ahead.plan().0), rack)
    + ahead.ways_to_add(finished, rack).filter(way => not goes_alone_ahead(way, rack))

  var times = List<Int>()
  for way in ways {
    for who, runner in @runners {
      for (served, at) in @walk(runner, way[who]).flat_map(lap => lap.stops) {
        if served == rack { times.push(at) }
      }
    }
  }

  times.min()
}

fn goes_alone_ahead(way: Loads, rack: Int) -> Bool {
  way.any(loads => loads.find([rack]) is some(at) and at < loads.size - 1)
}

test "a shortfall is the wait for the soonest delivery that keeps more urgent slots on time" {
  each_market((seed, market) => {
    (timetables, unsaveable) = market.plan()
    for lost in unsaveable {
      rack = lost.slot_index
      soonest = market.soonest_delivery(rack, loads_of(timetables))
      expected: Shortfall = match (soonest, market.racks[rack].lasts) {
        (some(at), some(lasts)) if at >= lasts => :minutes(max(at - lasts, 1))
        (some(_), _) => panic("seed {seed} gave up on a slot that could be served in time")
        (none, _) => :no_route
      }

      expect (seed, rack, lost.shortfall) == (seed, rack, expected)
    }
  })
}

test "few plans give up on more slots than the best possible plan" {
  var worse = 0
  for seed in 0..1000 {
    market = random_market(seed, 5)
    saved = loads_of(market.plan().0).join([]).join([]).size
    most = market.most_saved(market.runners.map(_ => List<List<Int>>()), 0)
    expect saved <= most
    if saved < most { worse += 1 }
  }

  // The planner doesn't try every plan, so this is a measurement, kept so that it can't get worse.
  expect worse <= 5
}

// A busy market where every rack can be saved, since each lasts a little longer than one plan
// needs. Each runner has their own racks in that plan, and passes some of the others' too.
fn saveable_market(seed: Int, size: Int, runner_count: Int) -> Market {
  var rng = random.new(seed)
  racks = List.filled_by(size, _ => Rack {
    empty_bins: 1,
    lasts: none,
    unloading: 1 + rng.below(3),
    reach: 1,
  })

  owners = List.filled_by(size, _ => rng.below(runner_count))
  indexes = List.filled_by(size, index => Int(index))

  var market = Market { racks, runners: [], walk_home: 1 }
  for who in 0..runner_count {
    path = indexes.filter(rack => owners[rack] == who or rng.below(runner_count) == 0)
    runner = Runner { cart_bins: 6, free_at: 0, loading: 0, path }
    var own = indexes.filter(rack => owners[rack] == who)
    rng.shuffle(edit own)
    loads = own.chunks(runner.cart_bins).map(load => copy load)
    for (rack, at) in market.walk(runner, loads).flat_map(lap => lap.stops) {
      market.racks[rack].lasts = at + 1 + rng.below(20)
    }

    expect market.works(runner, loads)
    market.runners.push(runner)
  }

  market
}

// These are measurements too, and README.md quotes them.
test "a busy market that could all be saved loses no more slots than it used to" {
  (size, runner_count, most_markets, most_slots) =
    each((30, 1, 0, 0), (30, 3, 16, 19), (100, 5, 79, 115))
  lost = List.filled_by(100, seed => saveable_market(seed, size, runner_count).plan().1.size)
  expect lost.count(count => count > 0) <= most_markets
  expect lost.sum() <= most_slots
}
