# Reviews

## 2027-01-07, at 8c1f81c
I found one bug, in README.md's rule for when a log may be removed. I found none in the planner or in usual rates.

Unless an example says otherwise, it's 08:00Z on 2027-01-07 and the window is 30 minutes. Slot A has bins of 100, takes 30 seconds to unload, and has no usual rate. Ann is at the dock with a cart of 1, no loading time and the route A, and each leg takes a minute.

### Bug: removing a log when README.md allows it can hide an empty bin
README.md says "Keep a log until the cards in it have been refilled." Take these two logs, each under the usual header:

    old.csv   2027-01-07T07:00:00Z,A,,empty

    new.csv   2027-01-07T07:35:00Z,A,100,pick
              2027-01-07T07:36:00Z,A,,empty
              2027-01-07T07:50:00Z,A,,refill
              2027-01-07T07:55:00Z,A,90,pick

The only card in old.csv was refilled at 07:50, so remove that log, and call `plan_refills`.

- **The right answer** is the one that both logs give. A ran out and has had one bin since, so it has 10 parts left, empties at 08:01:34, and has a stop at 08:01:30. SPEC.md says that a slot whose first bin is empty is on a loop or unsaveable.
- **The program** says that A has both bins. It has no stop, isn't unsaveable, and nothing warns.
- **The error carries on.** Add a pick of 10 and a card at 08:02, and call at 08:03. With both logs, A has run out. Without old.csv, it has 100 parts, and a stop with 13.5 minutes to spare.

The same advice can halve a rate. Put a card at 07:31, a refill at 07:35 and a pick of 90 at 07:45 in old.csv. Put a pick of 10 and a card at 07:50, and a pick of 80 at 07:58, in new.csv. A's margin is 1:50 with both logs, and 5:10 once old.csv is removed.

### For the owner to decide
README.md or NOTES.md allows each of these, and I saw each one. The first six can leave a slot short with no warning.

1. **Should a log that's rotated to `line.csv.1` be read, or at least named?** That's logrotate's usual name, and README.md says that logs may be rotated by renaming. With a card at 07:40 in that file and a pick of 90 at 07:50 in line.csv, A has both bins and no stop.
2. **Should picks warn of a card that was missed or late?** After picks of 100 and 95 and no card, A has both bins and no stop. With 100 at 07:40, 80 at 07:45 and the card at 07:50, it's thought to have 100 left, when it has 20. Times to the minute do the same to the picks in the card's minute.
3. **Should a refill that's scanned twice count once, as a card does?** Take cards at 07:00 and 07:20, a refill at 07:30:00 and a pick of 90 at 07:50. A has 10 left and a stop. Scan the refill again at 07:30:02, and it has both bins and no stop. Two bins from one cart look the same, though.
4. **Should events after `now` be reported?** A logger that writes local time as Z, an hour ahead, has its last hour ignored. A card at 08:40Z and a pick of 90 at 08:50Z leave A with both bins.
5. **Should a rate leave out a stop?** A has 20 left, and has been picked at 10 a minute for the five minutes since the line started again. It lasts 2 minutes, and is given 12, or 5 with a usual rate of 4 a minute.
6. **Should a quoted cell be able to span lines?** In an ignored column, a note of `"short` and a later one of `bolt 3/4"` hide the card on the line between them.
7. **Should slower picks give way to the usual rate?** This is NOTES.md's open question, and it can cost a slot its delivery. A has 5 left, and 2 were picked in the window. With no usual rate it has a stop, with 73.5 minutes to spare. With one of 4 a minute it's unsaveable, and `plan_refills` sends nobody.
8. **Should a card that's scanned again after 30 seconds still empty a full bin?** Cards at 07:58:00 and 07:58:30, with no picks, make A run out. It gets no stop, or two late bins if they're asked for.
9. **Should a hard link or a copy of a log count twice?** A has a card and then a pick of 60. With `current.csv` as a hard link to that log, it has run out, and gets no stop.
10. **Should a call try again when a log is gone for a moment?** With logs rotated by renaming every 30 ms or so, up to 4% of calls failed with "no such file or folder". NOTES.md says so, but README.md says only that logs may be rotated during a call.

### What I tried
All of it went through the released crate, from a Rust caller that isn't committed.
- The ticket's cases 1 to 7, and a usual rate of no parts.
- 175,000 random markets of up to 35 slots and 4 runners, with usual rates, many ties, repeated passes and shuffled logs, with late bins and without. A separate model agreed with every forecast, time and cart load. Without late bins, no unsaveable slot could have joined a loop or had one of its own.
- Byte order marks, line endings, blank lines, quotes, repeated headers and columns, odd quantities, offsets, a leap second, odd file names and links.
- About 14,000 calls while logs were being rotated. None that returned a plan lost or repeated an event.
- Extreme sizes, rates and times, a `Travel` that fails, panics or gives a negative time, and 16 calls at once.
- Up to 5,000 slots for 1 to 50 runners, many of them overloaded. The slowest plan took 12 s, and I didn't reach the minutes that README.md warns of.
