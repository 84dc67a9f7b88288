use std::time::{Duration, UNIX_EPOCH};
use stet_refill::stet::{self, BoxError, Micros};
use stet_refill::{plan_refills, Place, Route, Slot, Travel};

// You say how long each leg of a route takes to walk.
struct Floor;

impl Travel for Floor {
    fn time(&self, _runner: String, _from: Place, _to: Place) -> Result<Micros, BoxError> {
        Ok(Micros::from_secs(45))
    }
}

fn main() -> Result<(), BoxError> {
    // The sample logs end just before 08:00 UTC on 7 January 2027. Use the clock for live logs.
    let now = UNIX_EPOCH + Duration::from_secs(1_799_308_800);
    let window = Micros::from_secs(30 * 60);
    let slots = [("bolts", 200), ("hinges", 20), ("pins", 100)].map(|(id, bin_size)| Slot {
        id: id.into(),
        bin_size,
        unloading: Micros::from_secs(30),
        usual_rate: None,
    });
    let routes = [Route {
        runner: "Ann".into(),
        cart_bins: 6,
        at_dock: now,
        loading: Micros::from_secs(60),
        slots: vec!["bolts".into(), "hinges".into(), "pins".into()],
    }];

    let call = plan_refills("hosts/rust/logs", &slots, &routes, now, window, &Floor);
    let plan = stet::block_on(call)?;
    for lap in &plan.timetables[0].loops {
        println!("Ann leaves in {:?}", lap.departs_at.duration_since(now)?);
        for stop in &lap.stops {
            let margin = stop.margin.map(|margin| margin.0 / 1_000_000);
            println!("  {}, seconds to spare: {margin:?}", stop.slot);
        }
    }
    for lost in &plan.unsaveable {
        println!("Can't save {}, short by {:?}", lost.slot, lost.shortfall);
    }
    println!("Overdue cards: {:?}", plan.overdue_cards);
    println!("Not in the slot list: {:?}", plan.unknown_slots);
    println!("Still being written: {:?}", plan.unfinished_logs);
    Ok(())
}
