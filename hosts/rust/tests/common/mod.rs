// Each test file uses only some of these.
#![allow(dead_code)]

use std::fs;
use std::path::PathBuf;
use std::time::{Duration, SystemTime, UNIX_EPOCH};
use stet_refill::stet::{self, BoxError, Micros};
use stet_refill::{plan_refills, plan_refills_with_late_bins};
use stet_refill::{Place, Plan, PlanRefillsFailure, Route, Slot, Travel};

pub type Outcome = Result<Plan, stet::Error<PlanRefillsFailure>>;

/// A floor where every leg takes this long.
pub struct EvenFloor(pub Micros);

impl Travel for EvenFloor {
    fn time(&self, _runner: String, _from: Place, _to: Place) -> Result<Micros, BoxError> {
        Ok(self.0)
    }
}

/// 2027-01-07T08:00:00Z.
pub fn now() -> SystemTime {
    UNIX_EPOCH + Duration::from_secs(1_799_308_800)
}

pub fn slot(id: &str) -> Slot {
    Slot { id: id.into(), bin_size: 100, unloading: Micros::from_secs(30), usual_rate: None }
}

pub fn route(runner: &str, cart_bins: u32, slots: &[Slot]) -> Route {
    let slots = slots.iter().map(|slot| slot.id.clone()).collect();
    Route { runner: runner.into(), cart_bins, at_dock: now(), loading: Micros(0), slots }
}

/// A folder of logs, which is removed when it's dropped.
pub struct LogFolder(pub PathBuf);

impl LogFolder {
    pub fn new(name: &str) -> Self {
        let name = format!("{name}-{}", std::process::id());
        let path = PathBuf::from(env!("CARGO_TARGET_TMPDIR")).join(name);
        fs::create_dir_all(&path).unwrap();
        LogFolder(path)
    }

    pub fn write(&self, name: &str, lines: &str) {
        fs::write(self.0.join(name), format!("time,slot,quantity,event\n{lines}")).unwrap();
    }

    pub fn plan(&self, slots: &[Slot], routes: &[Route], floor: &impl Travel) -> Outcome {
        self.plan_over(Micros::from_secs(30 * 60), slots, routes, floor)
    }

    pub fn plan_with_late_bins(
        &self,
        slots: &[Slot],
        routes: &[Route],
        floor: &impl Travel,
    ) -> Plan {
        let (folder, window) = (self.0.to_str().unwrap(), Micros::from_secs(30 * 60));
        let call = plan_refills_with_late_bins(folder, slots, routes, now(), window, floor);
        stet::block_on(call).unwrap()
    }

    pub fn plan_over(
        &self,
        window: Micros,
        slots: &[Slot],
        routes: &[Route],
        floor: &impl Travel,
    ) -> Outcome {
        let folder = self.0.to_str().unwrap();
        stet::block_on(plan_refills(folder, slots, routes, now(), window, floor))
    }
}

impl Drop for LogFolder {
    fn drop(&mut self) {
        fs::remove_dir_all(&self.0).unwrap();
    }
}
