// Writes logs on a fake disk, in the folder "logs". Every time is on 7 January 2027, in UTC.

import system { FakeDisk }
import time

with Fs, Disk, FileInfo, FileControl = FakeDisk.new()

pub const header = "time,slot,quantity,event\n"

// The clock reads like 07:40, 07:40:30 or 07:40:30.5.
pub fn at(clock: Str) -> Moment {
  seconds = if clock.count(":") == 1 { ":00" } else { "" }
  time.parse("2027-01-07T{clock}{seconds}Z") else panic("that isn't a time")
}

pub fn card(clock: Str, slot: Str = "A") -> Text { "{at(clock)},{slot},,empty\n" }
pub fn refill(clock: Str, slot: Str = "A") -> Text { "{at(clock)},{slot},,refill\n" }
pub fn pick(clock: Str, parts: Int, slot: Str = "A") -> Text { "{at(clock)},{slot},{parts},pick\n" }

pub fn write_log(name: Str, lines: [Text]) { Fs.write_file("logs/{name}", header + lines.join("")) }
