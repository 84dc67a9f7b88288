//! Usual rates, as Rust sees them, and for a plant of 5,000 quiet slots.

mod common;

use common::{now, route, slot, EvenFloor, LogFolder};
use std::fmt::Write;
use std::time::{Duration, Instant};
use stet_refill::stet::{self, Error, ErrorKind, Micros};
use stet_refill::{plan_refills_with_late_bins, Rate, Slot};

const MINUTE: Micros = Micros::from_secs(60);

/// A has had no picks in the window, and has 40 left.
const QUIET_LOG: &str = "2027-01-07T07:00:00Z,A,,empty\n2027-01-07T07:10:00Z,A,60,pick\n";

fn usually(id: &str, parts: u64, per: Micros) -> Slot {
    Slot { usual_rate: Some(Rate { parts, per }), ..slot(id) }
}

#[test]
fn a_forecast_says_whether_it_has_the_usual_rate() {
    let folder = LogFolder::new("usual");
    folder.write("line.csv", QUIET_LOG);
    let plan = folder.plan(&[usually("A", 4, MINUTE), slot("B")], &[], &EvenFloor(MINUTE)).unwrap();

    let (a, b) = (&plan.forecasts[0], &plan.forecasts[1]);
    assert_eq!((a.rate, a.is_usual_rate), (Rate { parts: 4, per: MINUTE }, true));
    assert_eq!(a.empty_at, Some(now() + Duration::from_secs(600)));
    assert_eq!((b.rate, b.is_usual_rate), (Rate { parts: 0, per: Micros::from_secs(1800) }, false));
}

#[test]
fn a_usual_rate_of_no_parts_or_no_time_is_rejected() {
    let folder = LogFolder::new("rejected");
    folder.write("line.csv", QUIET_LOG);
    let (path, window) = (folder.0.to_str().unwrap(), Micros::from_secs(1800));
    let floor = EvenFloor(MINUTE);

    for (parts, per) in [(0, MINUTE), (4, Micros(0)), (4, Micros::from_secs(-60))] {
        let slots = [usually("A", parts, per)];
        let routes = [route("Ann", 1, &slots)];
        let outcome = folder.plan(&slots, &routes, &floor);
        assert!(matches!(outcome, Err(Error::Call(e)) if e.kind == ErrorKind::InvalidArgument));

        let call = plan_refills_with_late_bins(path, &slots, &routes, now(), window, &floor);
        let outcome = stet::block_on(call);
        assert!(matches!(outcome, Err(Error::Call(e)) if e.kind == ErrorKind::InvalidArgument));
    }
}

/// Each slot is given as its usual rate the rate that its picks have when they're in the window.
#[test]
fn a_large_quiet_plant_is_planned_like_a_busy_one() {
    let parts = |index: usize| 1 + index as u64 % 99;
    let [busy, quiet] = ["07:50", "07:10"].map(|clock| {
        let mut lines = String::new();
        for index in 0..5_000 {
            writeln!(lines, "2027-01-07T07:00:00Z,S{index},,empty").unwrap();
            writeln!(lines, "2027-01-07T{clock}:00Z,S{index},{},pick", parts(index)).unwrap();
        }
        let folder = LogFolder::new(&clock.replace(':', "-"));
        folder.write("line.csv", &lines);
        folder
    });

    let slots: Vec<_> =
        (0..5_000).map(|n| usually(&format!("S{n}"), parts(n), Micros::from_secs(1800))).collect();
    let aisles = slots.chunks(200).flat_map(|aisle| [aisle, aisle]);
    let routes: Vec<_> =
        aisles.enumerate().map(|(n, aisle)| route(&format!("R{n}"), 12, aisle)).collect();
    let floor = EvenFloor(Micros::from_millis(500));

    let start = Instant::now();
    let plans = [&quiet, &busy].map(|folder| {
        [
            folder.plan(&slots, &routes, &floor).unwrap(),
            folder.plan_with_late_bins(&slots, &routes, &floor),
        ]
    });
    println!("four plans: {} unsaveable, in {:.2?}", plans[0][0].unsaveable.len(), start.elapsed());

    for (quiet, busy) in plans[0].iter().zip(&plans[1]) {
        assert!(quiet.forecasts.iter().all(|forecast| forecast.is_usual_rate));
        assert!(busy.forecasts.iter().all(|forecast| !forecast.is_usual_rate));
        assert!(!quiet.unsaveable.is_empty());
        assert_eq!((&quiet.timetables, &quiet.unsaveable), (&busy.timetables, &busy.unsaveable));
    }
}
