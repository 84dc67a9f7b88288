// Worked examples of usual rates, from the lines of the logs to the plan. It's 08:00, and the
// window is 30 minutes. Slots A, B and C have bins of 100 and take 30 seconds to unload. Ann passes
// them in that order with a cart of 1, and each leg is a minute.

import system { FakeDisk }
import /refill { Plan, plan_refills, plan_refills_with_late_bins }
import /src/forecast { Rate, Slot, UsualRate }
import /src/planner { Shortfall }
import /src/routes { FakeFloor, Travel, route }
import ./log_lines { at, card, pick, write_log }

with Travel = FakeFloor {}, Fs, Disk, FileInfo, FileControl = FakeDisk.new()

const ids: List<Text> = ["A", "B", "C"]
const four_a_minute: UsualRate = Rate { parts: 4, per: 1m }

fn quiet(id: Str, left: Int) -> Text { card("07:00:00", id) + pick("07:10:00", 100 - left, id) }

// Every slot is given the same usual rate.
fn plan_of(
  lines: [Text],
  usual_rate: UsualRate? = four_a_minute,
  with_late_bins: Bool = false,
) -> Plan {
  write_log("line.csv", lines)
  slots = ids.map(id => Slot { id, bin_size: 100, unloading: 30s, usual_rate })
  if with_late_bins {
    plan_refills_with_late_bins("logs", slots, [route("Ann", 1, ids)], at("08:00:00"), 30m)
  } else {
    plan_refills("logs", slots, [route("Ann", 1, ids)], at("08:00:00"), 30m)
  }
}

// A's rate, whether that's its usual one, and its empty time.
fn outlook(plan: Plan) -> (Rate, Bool, Moment?) {
  forecast = plan.forecasts[0]
  (forecast.rate, forecast.is_usual_rate, forecast.empty_at)
}

fn stops(plan: Plan) -> List<(Text, Moment, Duration?)> {
  plan.timetables[0].loops
    .flat_map(lap => lap.stops)
    .map(stop => (stop.slot, stop.restocked_at, stop.margin))
}

fn shortfalls(plan: Plan) -> List<(Text, Shortfall)> {
  plan.unsaveable.map(lost => (lost.slot, lost.shortfall))
}

test "a quiet slot empties at its usual rate" {
  plan = plan_of([quiet("A", 40)], with_late_bins: each(false, true))
  expect outlook(plan) == (four_a_minute, true, at("08:10:00"))
  expect stops(plan) == [("A", at("08:01:30"), 8m + 30s)]
}

test "a quiet slot with no usual rate has no empty time or margin" {
  plan = plan_of([quiet("A", 40)], usual_rate: none)
  expect outlook(plan) == (Rate { parts: 0, per: 30m }, false, none)
  expect stops(plan) == [("A", at("08:01:30"), none)]
}

test "usual rates put the quiet slot with the least left first" {
  lines = [quiet("A", 12), quiet("C", 80)]
  plan = plan_of(lines)
  expect stops(plan) == [("A", at("08:01:30"), 1m + 30s), ("C", at("08:08:00"), 12m)]
  expect plan.timetables[0].loops.map(lap => lap.departs_at) == [at("08:00:00"), at("08:04:30")]

  expect stops(plan_of(lines, usual_rate: none))
    == [("C", at("08:03:30"), none), ("A", at("08:06:00"), none)]
}

test "a quiet slot can be unsaveable, and get a late bin" {
  plan = plan_of([quiet("C", 8)])
  expect plan.forecasts[2].empty_at == at("08:02:00")
  expect shortfalls(plan) == [("C", :minutes(2))]
  expect plan.timetables[0].loops.is_empty()

  late = plan_of([quiet("C", 8)], with_late_bins: true)
  bins = late.timetables[0].loops.flat_map(lap => lap.late_bins)
  expect bins.map(bin => (bin.slot, bin.restocked_at)) == [("C", at("08:03:30"))]
  expect shortfalls(late) == [("C", :minutes(2))]
}

test "a busy slot has the rate of its picks" {
  plan = plan_of([pick("07:35:00", 180), card("07:40:00"), pick("07:59:00", 60)])
  expect outlook(plan) == (Rate { parts: 240, per: 30m }, false, at("08:05:00"))
  expect stops(plan) == [("A", at("08:01:30"), 3m + 30s)]
}

test "an empty time at the usual rate is rounded down" {
  plan = plan_of([quiet("A", 10)], usual_rate: Rate { parts: 7, per: 1h })
  expect outlook(plan) == (Rate { parts: 7, per: 1h }, true, at("09:25:42.857142"))
}

test "a pick at the window's start, or of no parts, leaves a slot quiet" {
  plan = plan_of([card("07:00:00"), pick("07:30:00", 60), pick("07:45:00", 0)])
  expect outlook(plan) == (four_a_minute, true, at("08:10:00"))
}

test "a usual rate doesn't empty a first bin, or move the time that a slot ran out" {
  plan = plan_of([quiet("B", 0)])
  expect plan.forecasts[0].stock == :two_bins
  expect outlook(plan) == (four_a_minute, true, none)
  expect stops(plan).is_empty()

  expect plan.forecasts[1].stock == :ran_out(at("07:10:00"))
  expect shortfalls(plan) == [("B", :minutes(53))]
}

// At the rate of this pick alone, the 39 that are left would last 19.5 hours.
test "the first pick after a stop doesn't make a slot last longer" {
  plan = plan_of([quiet("A", 40), pick("07:59:00", 1)])
  expect outlook(plan) == (four_a_minute, true, at("08:09:45"))
}

test "picks take over once they're as fast as the usual rate" {
  lines = [pick("07:35:00", 59), card("07:40:00"), pick("07:45:00", 60)]
  expect outlook(plan_of(lines)) == (four_a_minute, true, at("08:10:00"))
  expect outlook(plan_of(lines + [pick("07:36:00", 1)]))
    == (Rate { parts: 120, per: 30m }, false, at("08:10:00"))
}

test "slow picks give the rate of a slot that has both bins, or has run out" {
  slow = Rate { parts: 1, per: 30m }
  expect outlook(plan_of([pick("07:59:00", 1)])) == (slow, false, none)
  expect outlook(plan_of([quiet("A", 1), pick("07:59:00", 1)])) == (slow, false, at("07:59:00"))
}
