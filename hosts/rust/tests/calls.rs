//! What crosses between Rust and the library: plans, failures and bad values.

mod common;

use common::{now, route, slot, EvenFloor, LogFolder, Outcome};
use std::time::Duration;
use stet_refill::stet::{BoxError, Error, ErrorKind, Micros};
use stet_refill::{
    LayoutProblem, LogProblem, Place, PlanRefillsFailure, Rate, Route, Slot, Stock, Travel,
};

const MINUTE_APART: EvenFloor = EvenFloor(Micros::from_secs(60));

/// The 40 bolts that are left last 20 minutes.
const BOLTS_LOG: &str = "2027-01-07T07:40:00Z,bolts,,empty\n2027-01-07T07:50:00Z,bolts,60,pick\n";

fn folder_with_bolts(name: &str) -> LogFolder {
    let folder = LogFolder::new(name);
    folder.write("line.csv", BOLTS_LOG);
    folder
}

fn plan_bolts(folder: &LogFolder, floor: &impl Travel) -> Outcome {
    let slots = [slot("bolts")];
    folder.plan(&slots, &[route("Ann", 2, &slots)], floor)
}

fn margin_of(outcome: Outcome) -> Option<Micros> {
    outcome.unwrap().timetables[0].loops[0].stops[0].margin
}

fn kind_of(outcome: Outcome) -> ErrorKind {
    match outcome {
        Err(Error::Call(error)) => error.kind,
        other => panic!("expected a call error, and got {other:?}"),
    }
}

#[test]
fn a_plan_has_rust_times() {
    let plan = plan_bolts(&folder_with_bolts("plan"), &MINUTE_APART).unwrap();
    assert_eq!(plan.forecasts[0].empty_at, Some(now() + Duration::from_secs(1200)));

    let lap = &plan.timetables[0].loops[0];
    assert_eq!((lap.departs_at, lap.returns_at), (now(), now() + Duration::from_secs(150)));
    assert_eq!(lap.stops[0].restocked_at, now() + Duration::from_secs(90));
    assert_eq!(lap.stops[0].margin, Some(Micros::from_secs(1110)));
}

#[test]
fn the_window_sets_the_rate() {
    let folder = folder_with_bolts("window");
    // The one pick was ten minutes ago, which is just outside the shortest window.
    for (minutes, parts, seconds_left) in [(10, 0, None), (15, 60, Some(600)), (60, 60, Some(2400))]
    {
        let window = Micros::from_secs(minutes * 60);
        let plan = folder.plan_over(window, &[slot("bolts")], &[], &MINUTE_APART).unwrap();
        let forecast = &plan.forecasts[0];
        assert_eq!((forecast.rate.parts, forecast.rate.per), (parts, window));
        assert_eq!(forecast.empty_at, seconds_left.map(|left| now() + Duration::from_secs(left)));
    }
}

#[test]
fn a_plan_with_no_loops_still_has_its_warnings() {
    let folder = LogFolder::new("warnings");
    let picks = [("A", 101), ("C", 101), ("D", 101), ("B", 100)]
        .map(|(id, parts)| format!("2027-01-07T07:00:00Z,{id},{parts},pick\n"));
    folder.write("line.csv.1", &(picks.concat() + "2027-01-07T07:05:00Z,B,1,pi"));
    let usual_rate = Some(Rate { parts: 4, per: Micros::from_secs(60) });
    let slots = [Slot { usual_rate, ..slot("C") }, slot("A"), slot("B")];
    let routes = [route("Ann", 1, &[slot("A")])];

    for plan in [
        folder.plan(&slots, &routes, &MINUTE_APART).unwrap(),
        folder.plan_with_late_bins(&slots, &routes, &MINUTE_APART),
    ] {
        assert_eq!(plan.overdue_cards, ["C", "A"]);
        assert_eq!(plan.unknown_slots, ["D"]);
        assert_eq!(plan.unfinished_logs, ["line.csv.1"]);
        assert!(plan.timetables[0].loops.is_empty() && plan.unsaveable.is_empty());
    }
}

#[test]
fn a_negative_travel_time_aborts_the_call_and_only_that_call() {
    let folder = folder_with_bolts("negative");
    assert_eq!(kind_of(plan_bolts(&folder, &EvenFloor(Micros(-1)))), ErrorKind::Aborted);
    assert_eq!(
        margin_of(plan_bolts(&folder, &EvenFloor(Micros(0)))),
        Some(Micros::from_secs(1170))
    );
}

#[test]
fn the_callers_own_error_comes_back() {
    struct Unmapped;
    impl Travel for Unmapped {
        fn time(&self, _: String, _: Place, _: Place) -> Result<Micros, BoxError> {
            Err("not on the map".into())
        }
    }

    let Err(Error::Call(error)) = plan_bolts(&folder_with_bolts("unmapped"), &Unmapped) else {
        panic!("the call should have ended");
    };
    assert_eq!(error.cause.unwrap().to_string(), "not on the map");
}

#[test]
fn numbers_out_of_range_are_rejected() {
    let folder = folder_with_bolts("range");
    let bolts = slot("bolts");
    for (slot, cart_bins) in [
        (Slot { bin_size: 0, ..bolts.clone() }, 1),
        (Slot { unloading: Micros(-1), ..bolts.clone() }, 1),
        (bolts, 0),
    ] {
        let slots = [slot];
        let outcome = folder.plan(&slots, &[route("Ann", cart_bins, &slots)], &MINUTE_APART);
        assert_eq!(kind_of(outcome), ErrorKind::InvalidArgument);
    }

    let slots = [slot("bolts")];
    let ann = Route { loading: Micros(-1), ..route("Ann", 1, &slots) };
    assert_eq!(kind_of(folder.plan(&slots, &[ann], &MINUTE_APART)), ErrorKind::InvalidArgument);

    for window in [Micros(0), Micros(-1)] {
        let outcome = folder.plan_over(window, &slots, &[], &MINUTE_APART);
        assert_eq!(kind_of(outcome), ErrorKind::InvalidArgument);
    }
}

#[test]
fn failures_say_what_to_mend() {
    let folder = folder_with_bolts("failures");
    let outcome = folder.plan(&[slot("bolts"), slot("bolts")], &[], &MINUTE_APART);
    assert!(matches!(
        outcome,
        Err(Error::Failed(PlanRefillsFailure::LayoutProblem(LayoutProblem::RepeatedSlot(_))))
    ));

    folder.write("more.csv", "2027-01-07T07:51:00Z,bolts,,pick\n");
    let error = plan_bolts(&folder, &MINUTE_APART).unwrap_err();
    assert_eq!(error.to_string(), "more.csv, line 2: a pick needs a quantity");
    assert!(matches!(
        error,
        Error::Failed(PlanRefillsFailure::LogProblem(LogProblem::BadLine { .. }))
    ));
}

#[test]
fn a_subfolder_is_passed_over() {
    let folder = folder_with_bolts("subfolder");
    std::fs::create_dir(folder.0.join("old.csv")).unwrap();
    folder.write("old.csv/line.csv", BOLTS_LOG);
    assert_eq!(margin_of(plan_bolts(&folder, &MINUTE_APART)), Some(Micros::from_secs(1110)));
}

#[test]
#[cfg(unix)]
fn a_link_out_of_the_folder_is_refused() {
    let (source, folder) = (folder_with_bolts("source"), LogFolder::new("links"));
    std::os::unix::fs::symlink(source.0.join("line.csv"), folder.0.join("line.csv")).unwrap();
    assert!(matches!(
        plan_bolts(&folder, &MINUTE_APART),
        Err(Error::Failed(PlanRefillsFailure::LogProblem(LogProblem::Unreadable { .. })))
    ));
}

#[test]
#[cfg(unix)]
fn a_link_to_the_current_log_does_not_double_its_events() {
    let folder = folder_with_bolts("current");
    std::os::unix::fs::symlink("line.csv", folder.0.join("current.csv")).unwrap();
    let plan = plan_bolts(&folder, &MINUTE_APART).unwrap();
    assert_eq!(plan.forecasts[0].stock, Stock::SecondBin(40));
}

#[test]
fn calls_at_the_same_time_keep_to_their_own_floors() {
    let folder = &folder_with_bolts("threads");
    std::thread::scope(|scope| {
        for seconds in 0..8 {
            scope.spawn(move || {
                for _ in 0..50 {
                    let outcome = plan_bolts(folder, &EvenFloor(Micros::from_secs(seconds)));
                    assert_eq!(margin_of(outcome), Some(Micros::from_secs(1170 - seconds)));
                }
            });
        }
    });
}
