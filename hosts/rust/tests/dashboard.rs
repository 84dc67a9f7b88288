//! What the sample dashboard prints for logs that its own don't cover.

mod common;

use common::LogFolder;
use std::process::Command;

/// Washers and seals need bins, rivets aren't in the slot list, and the last line is cut short.
fn printed_after_picking(washers: u32) -> String {
    let folder = LogFolder::new(&format!("dashboard-{washers}"));
    let lines = format!(
        "2027-01-07T07:00:00Z,washers,,empty\n\
         2027-01-07T07:00:00Z,seals,,empty\n\
         2027-01-07T07:10:00Z,washers,{washers},pick\n\
         2027-01-07T07:50:00Z,rivets,1,pick\n\
         2027-01-07T07:5"
    );
    folder.write("line.csv", &lines);

    let output = Command::new(env!("CARGO_BIN_EXE_dashboard")).arg(&folder.0).output().unwrap();
    assert!(output.status.success());
    String::from_utf8(output.stdout).unwrap()
}

#[test]
fn a_shortfall_at_the_usual_rate_is_marked_as_an_estimate() {
    let expected = "\
Ann leaves at 08:01:00, and is back at 08:11:00
  08:04:30 washers, late bin
  08:07:00 seals, not being picked
Can't save washers: 4 min short (estimated from its usual rate)
Not in the slot list: rivets
Still being written: line.csv
";
    assert_eq!(printed_after_picking(490), expected);
}

#[test]
fn the_shortfall_of_a_slot_that_has_run_out_is_no_estimate() {
    let expected = "\
Ann leaves at 08:01:00, and is back at 08:11:00
  08:04:30 washers, late bin
  08:07:00 seals, not being picked
Ann leaves at 08:12:00, and is back at 08:21:30
  08:15:30 washers, late bin
Can't save washers: 55 min short
Not in the slot list: rivets
Still being written: line.csv
";
    assert_eq!(printed_after_picking(500), expected);
}
