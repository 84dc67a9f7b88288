//! Late bins, as Rust sees them, and for plants of 5,000 slots.

mod common;

use common::{now, route, slot, EvenFloor, LogFolder};
use std::fmt::Write;
use std::time::{Duration, Instant};
use stet_refill::stet::Micros;
use stet_refill::{LateBin, Plan, Route, Shortfall, Slot, Stock};

const SLOTS: usize = 5_000;

#[test]
fn late_bins_come_only_when_asked_for() {
    let folder = LogFolder::new("asked");
    folder.write("line.csv", "2027-01-07T07:40:00Z,A,,empty\n2027-01-07T07:55:00Z,A,100,pick\n");
    let slots = [slot("A"), slot("B")];
    let routes = [route("Ann", 2, &[slot("B"), slot("A")])];
    let floor = EvenFloor(Micros::from_secs(60));
    assert!(folder.plan(&slots, &routes, &floor).unwrap().timetables[0].loops.is_empty());

    let plan = folder.plan_with_late_bins(&slots, &routes, &floor);
    let bins = [150, 180].map(|seconds| LateBin {
        slot: "A".into(),
        slot_index: 0,
        position: 1,
        restocked_at: now() + Duration::from_secs(seconds),
    });
    assert_eq!(plan.timetables[0].loops[0].late_bins, bins);
    assert_eq!(plan.unsaveable[0].shortfall, Shortfall::Minutes(8));
}

/// Each slot has a card, and then this many of its 100 parts picked.
fn write_picks(folder: &LogFolder, parts: impl Fn(usize) -> usize) {
    let mut lines = String::new();
    for index in 0..SLOTS {
        writeln!(lines, "2027-01-07T07:40:00Z,S{index},,empty").unwrap();
        writeln!(lines, "2027-01-07T07:5{}:00Z,S{index},{},pick", index % 10, parts(index))
            .unwrap();
    }
    folder.write("line.csv", &lines);
}

/// The runner who stops at each slot.
fn runners(plan: &Plan) -> Vec<Option<&str>> {
    let mut runners = vec![None; SLOTS];
    for timetable in &plan.timetables {
        for stop in timetable.loops.iter().flat_map(|lap| &lap.stops) {
            assert!(stop.restocked_at < plan.forecasts[stop.slot_index].empty_at.unwrap());
            assert_eq!(runners[stop.slot_index].replace(timetable.runner.as_str()), None);
        }
    }
    runners
}

/// Fifty runners share the slots, in aisles that this many of them pass.
fn check_plant(name: &str, folder: &LogFolder, runners_per_aisle: usize, cart_bins: u32) {
    let slots: Vec<_> = (0..SLOTS)
        .map(|n| Slot { unloading: Micros::from_secs(5 + n as i64 % 7), ..slot(&format!("S{n}")) })
        .collect();
    let aisles: Vec<_> = slots.chunks(SLOTS / 50 * runners_per_aisle).collect();
    let routes: Vec<Route> = (0..50)
        .map(|n| route(&format!("R{n}"), cart_bins, aisles[n / runners_per_aisle]))
        .collect();
    let floor = EvenFloor(Micros::from_millis(100));

    let start = Instant::now();
    let without = folder.plan(&slots, &routes, &floor).unwrap();
    let (middle, plan) = (Instant::now(), folder.plan_with_late_bins(&slots, &routes, &floor));
    println!(
        "{name}, {runners_per_aisle} to an aisle, carts of {cart_bins}: {:.2?}, from {:.2?}",
        middle.elapsed(),
        middle - start
    );

    assert_eq!(plan.forecasts, without.forecasts);
    for (before, after) in runners(&without).into_iter().zip(runners(&plan)) {
        assert!(before.is_none() || before == after);
    }

    let mut owed = vec![0; SLOTS];
    for lost in &plan.unsaveable {
        let has_run_out = matches!(plan.forecasts[lost.slot_index].stock, Stock::RanOut(_));
        owed[lost.slot_index] = if has_run_out { 2 } else { 1 };
    }
    for lap in plan.timetables.iter().flat_map(|timetable| &timetable.loops) {
        assert!(lap.stops.len() + lap.late_bins.len() <= cart_bins as usize);
        lap.late_bins.iter().for_each(|bin| owed[bin.slot_index] -= 1);
    }
    assert_eq!(owed, [0; SLOTS]);
    assert_eq!(plan.unsaveable.len() + runners(&plan).iter().flatten().count(), SLOTS);
}

#[test]
fn a_large_plant_where_every_slot_has_run_out_gets_its_bins() {
    let folder = LogFolder::new("all-out");
    write_picks(&folder, |_| 100);
    for (runners_per_aisle, cart_bins) in [(1, 12), (50, 1), (50, 12), (50, 10_000)] {
        check_plant("all run out", &folder, runners_per_aisle, cart_bins);
    }
}

#[test]
fn a_large_plant_where_half_have_run_out_keeps_its_stops() {
    let folder = LogFolder::new("half-out");
    write_picks(&folder, |index| if index % 2 == 0 { 100 } else { 1 + index % 53 });
    for (runners_per_aisle, cart_bins) in [(2, 12), (50, 2), (50, 12)] {
        check_plant("half run out", &folder, runners_per_aisle, cart_bins);
    }
}
