//! Prints the plan for a small supermarket, as of 08:00 UTC on 7 January 2027.

use std::time::{Duration, SystemTime, UNIX_EPOCH};
use stet_refill::stet::{self, BoxError, Micros};
use stet_refill::{plan_refills_with_late_bins, Forecast, Plan, Shortfall, Stock};
use stet_refill::{Place, Rate, Route, Slot, Travel};

/// The dock is two minutes from the racks, and each rack is a minute from the next.
struct Floor;

impl Travel for Floor {
    fn time(&self, _runner: String, from: Place, to: Place) -> Result<Micros, BoxError> {
        let at_dock = from == Place::Dock || to == Place::Dock;
        Ok(Micros::from_secs(if at_dock { 120 } else { 60 }))
    }
}

fn main() -> Result<(), BoxError> {
    let folder = std::env::args().nth(1).ok_or("usage: dashboard LOG_FOLDER")?;
    let now = UNIX_EPOCH + Duration::from_secs(1_799_308_800);
    let window = Micros::from_secs(30 * 60);

    let bin_sizes = [
        ("bolts", 200),
        ("washers", 500),
        ("clips", 50),
        ("seals", 40),
        ("hinges", 20),
        ("pins", 100),
    ];
    let slots = bin_sizes.map(|(id, bin_size)| Slot {
        id: id.into(),
        bin_size,
        unloading: Micros::from_secs(30),
        usual_rate: (id == "washers").then_some(Rate { parts: 10, per: Micros::from_secs(60) }),
    });
    let routes = [Route {
        runner: "Ann".into(),
        cart_bins: 2,
        at_dock: now,
        loading: Micros::from_secs(60),
        slots: slots.iter().map(|slot| slot.id.clone()).collect(),
    }];

    // An async program would await this on its own executor.
    let call = plan_refills_with_late_bins(&folder, &slots, &routes, now, window, &Floor);
    print(&stet::block_on(call)?)
}

fn print(plan: &Plan) -> Result<(), BoxError> {
    for timetable in &plan.timetables {
        for lap in &timetable.loops {
            let (departs, returns) = (clock(lap.departs_at)?, clock(lap.returns_at)?);
            println!("{} leaves at {departs}, and is back at {returns}", timetable.runner);
            // The runner reads the stops and the late bins as one list, in the route's order.
            let mut bins = Vec::new();
            for stop in &lap.stops {
                let margin = match stop.margin {
                    Some(margin) => format!("{:.1} min to spare", margin.0 as f64 / 60e6),
                    None => "not being picked".into(),
                };
                let note = margin + estimate_mark(&plan.forecasts[stop.slot_index]);
                bins.push((stop.position, stop.restocked_at, &stop.slot, note));
            }
            for bin in &lap.late_bins {
                bins.push((bin.position, bin.restocked_at, &bin.slot, "late bin".into()));
            }
            bins.sort();
            for (_, restocked_at, slot, note) in bins {
                println!("  {} {slot}, {note}", clock(restocked_at)?);
            }
        }
    }

    for lost in &plan.unsaveable {
        match lost.shortfall {
            Shortfall::Minutes(minutes) => {
                let mark = estimate_mark(&plan.forecasts[lost.slot_index]);
                println!("Can't save {}: {minutes} min short{mark}", lost.slot)
            }
            Shortfall::NoRoute => println!("Can't save {}: no route passes it", lost.slot),
        }
    }
    for slot in &plan.overdue_cards {
        println!("Check {slot}: its card is overdue");
    }
    for slot in &plan.unknown_slots {
        println!("Not in the slot list: {slot}");
    }
    for log in &plan.unfinished_logs {
        println!("Still being written: {log}");
    }
    Ok(())
}

/// A margin or a shortfall is an estimate if the empty time was projected at the usual rate.
fn estimate_mark(forecast: &Forecast) -> &'static str {
    match forecast.stock {
        Stock::SecondBin(_) if forecast.is_usual_rate => " (estimated from its usual rate)",
        _ => "",
    }
}

fn clock(time: SystemTime) -> Result<String, BoxError> {
    let seconds = time.duration_since(UNIX_EPOCH)?.as_secs();
    Ok(format!("{:02}:{:02}:{:02}", seconds / 3600 % 24, seconds / 60 % 60, seconds % 60))
}
