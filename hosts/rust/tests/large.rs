//! Plans for a large plant: 5,000 slots that all need a bin, and a million logged events.

mod common;

use common::{route, slot, EvenFloor, LogFolder};
use std::fmt::Write;
use std::time::Instant;
use stet_refill::stet::Micros;
use stet_refill::{Route, Slot, Stock};

const SLOTS: usize = 5_000;

/// An hour's picks in each of eight logs, and then a card for every slot.
fn write_shift(folder: &LogFolder) {
    for hour in 0..8 {
        let mut lines = String::new();
        for minute in (0..50).step_by(2) {
            for index in 0..SLOTS {
                let parts = 1 + index % 37;
                writeln!(lines, "2027-01-07T{hour:02}:{minute:02}:00Z,S{index},{parts},pick")
                    .unwrap();
            }
        }
        folder.write(&format!("picks-{hour}.csv"), &lines);
    }

    let cards = (0..SLOTS).map(|index| format!("2027-01-07T07:59:00Z,S{index},,empty\n"));
    folder.write("cards.csv", &cards.collect::<String>());
}

fn check_plan(name: &str, folder: &LogFolder, slots: &[Slot], routes: &[Route]) {
    let start = Instant::now();
    let plan = folder.plan(slots, routes, &EvenFloor(Micros::from_millis(500))).unwrap();
    println!("{name}: {} unsaveable, in {:.2?}", plan.unsaveable.len(), start.elapsed());

    // Nine of each slot's picks are in the window, and none has followed its card.
    for (index, slot) in slots.iter().enumerate() {
        assert_eq!(plan.forecasts[index].rate.parts, 9 * (1 + index as u64 % 37));
        assert_eq!(plan.forecasts[index].stock, Stock::SecondBin(slot.bin_size));
    }

    let mut listed: Vec<_> = plan.unsaveable.iter().map(|lost| lost.slot_index).collect();
    for (timetable, route) in plan.timetables.iter().zip(routes) {
        assert!(!timetable.loops.is_empty());
        for lap in &timetable.loops {
            assert!(lap.stops.len() <= route.cart_bins as usize);
            for stop in &lap.stops {
                assert!(stop.restocked_at < plan.forecasts[stop.slot_index].empty_at.unwrap());
                listed.push(stop.slot_index);
            }
        }
    }

    listed.sort();
    assert!(listed.into_iter().eq(0..SLOTS));
}

#[test]
fn a_large_plant_is_planned() {
    let folder = LogFolder::new("large");
    write_shift(&folder);
    let slots: Vec<_> = (0..SLOTS).map(|index| slot(&format!("S{index}"))).collect();

    // Each slot is on two routes.
    let aisles = slots.chunks(200).flat_map(|aisle| [aisle, aisle]);
    let routes: Vec<_> =
        aisles.enumerate().map(|(n, aisle)| route(&format!("R{n}"), 12, aisle)).collect();
    check_plan("50 runners", &folder, &slots, &routes);

    // With too few runners, each slot that's given up on is first tried in every other's place.
    let slots: Vec<_> = slots.into_iter().map(|slot| Slot { bin_size: 1_500, ..slot }).collect();
    let routes: Vec<_> = (0..5).map(|n| route(&format!("R{n}"), 100, &slots)).collect();
    check_plan("5 runners who pass every slot", &folder, &slots, &routes);
}

/// Half of the slots have run out, and each of 1,200 others is saved by moving one to Bob's cart.
#[test]
fn many_moves_follow_many_lost_slots() {
    let folder = LogFolder::new("moves");
    let mut lines = String::new();
    for index in 0..SLOTS {
        let parts = if index < 2_400 { 50 } else { 100 };
        writeln!(lines, "2027-01-07T07:58:00Z,S{index},,empty").unwrap();
        writeln!(lines, "2027-01-07T07:59:00Z,S{index},{parts},pick").unwrap();
    }
    folder.write("line.csv", &lines);

    let slots: Vec<_> =
        (0..SLOTS).map(|n| Slot { unloading: Micros(0), ..slot(&format!("S{n}")) }).collect();
    let ann = Route { loading: Micros(17_900_000), ..route("Ann", 12, &slots) };
    let not_anns_own = [&slots[..1_200], &slots[2_400..]].concat();
    let bob = Route { loading: Micros::from_secs(1_799), ..route("Bob", 1_200, &not_anns_own) };

    let start = Instant::now();
    let plan = folder.plan(&slots, &[ann, bob], &EvenFloor(Micros(0))).unwrap();
    println!("1,200 moves: {} unsaveable, in {:.2?}", plan.unsaveable.len(), start.elapsed());
    assert!(plan.unsaveable.iter().map(|lost| lost.slot_index).eq(2_400..SLOTS));
}
