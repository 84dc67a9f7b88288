# Reviews

## 2027-01-07, at 8c1f81c
I found one bug, in README.md's rule for when a log may be removed. I found none in the planner or in usual rates.

Unless an example says otherwise, it's 08:00Z on 2027-01-07 and the window is 30 minutes. Slot A has bins of 100, takes 30 seconds to unload, and has no usual rate. Ann is at the dock with a cart of 1, no loading time and the route A, and each leg takes a minute.

### Bug: removing a log when README.md allows it can hide an empty bin
README.md says "Keep a log until the cards in it have been refilled." Take these two logs, each under the usual header:

    old.csv   2027-01-07T07:00:00Z,A,,empty

    new.csv   2027-01-07T07:35:00Z,A,100,pick
              2027-01-07T07:36:00Z,A,,empty
              2027-01-07T07:50:00Z,A,,refill
              2027-01-07T07:55:00Z,A,90,pick

The only card in old.csv was refilled at 07:50, so remove that log, and call `plan_refills`.

- **The right answer** is the one that both logs give. A ran out and has had one bin since, so it has 10 parts left, empties at 08:01:34, and has a stop at 08:01:30. SPEC.md says that a slot whose first bin is empty is on a loop or unsaveable.
- **The program** says that A has both bins. It has no stop, isn't unsaveable, and nothing warns.
- **The error carries on.** Add a pick of 10 and a card at 08:02, and call at 08:03. With both logs, A has run out. Without old.csv, it has 100 parts, and a stop with 13.5 minutes to spare.

The same advice can halve a rate. Put a card at 07:31, a refill at 07:35 and a pick of 90 at 07:45 in old.csv. Put a pick of 10 and a card at 07:50, and a pick of 80 at 07:58, in new.csv. A's margin is 1:50 with both logs, and 5:10 once old.csv is removed.

### For the owner to decide
README.md or NOTES.md allows each of these, and I saw each one. The first six can leave a slot short with no warning.

1. **Should a log that's rotated to `line.csv.1` be read, or at least named?** That's logrotate's usual name, and README.md says that logs may be rotated by renaming. With a card at 07:40 in that file and a pick of 90 at 07:50 in line.csv, A has both bins and no stop.
2. **Should picks warn of a card that was missed or late?** After picks of 100 and 95 and no card, A has both bins and no stop. With 100 at 07:40, 80 at 07:45 and the card at 07:50, it's thought to have 100 left, when it has 20. Times to the minute do the same to the picks in the card's minute.
3. **Should a refill that's scanned twice count once, as a card does?** Take cards at 07:00 and 07:20, a refill at 07:30:00 and a pick of 90 at 07:50. A has 10 left and a stop. Scan the refill again at 07:30:02, and it has both bins and no stop. Two bins from one cart look the same, though.
4. **Should events after `now` be reported?** A logger that writes local time as Z, an hour ahead, has its last hour ignored. A card at 08:40Z and a pick of 90 at 08:50Z leave A with both bins.
5. **Should a rate leave out a stop?** A has 20 left, and has been picked at 10 a minute for the five minutes since the line started again. It lasts 2 minutes, and is given 12, or 5 with a usual rate of 4 a minute.
6. **Should a quoted cell be able to span lines?** In an ignored column, a note of `"short` and a later one of `bolt 3/4"` hide the card on the line between them.
7. **Should slower picks give way to the usual rate?** This is NOTES.md's open question, and it can cost a slot its delivery. A has 5 left, and 2 were picked in the window. With no usual rate it has a stop, with 73.5 minutes to spare. With one of 4 a minute it's unsaveable, and `plan_refills` sends nobody.
8. **Should a card that's scanned again after 30 seconds still empty a full bin?** Cards at 07:58:00 and 07:58:30, with no picks, make A run out. It gets no stop, or two late bins if they're asked for.
9. **Should a hard link or a copy of a log count twice?** A has a card and then a pick of 60. With `current.csv` as a hard link to that log, it has run out, and gets no stop.
10. **Should a call try again when a log is gone for a moment?** With logs rotated by renaming every 30 ms or so, up to 4% of calls failed with "no such file or folder". NOTES.md says so, but README.md says only that logs may be rotated during a call.

### What I tried
All of it went through the released crate, from a Rust caller that isn't committed.
- The ticket's cases 1 to 7, and a usual rate of no parts.
- 175,000 random markets of up to 35 slots and 4 runners, with usual rates, many ties, repeated passes and shuffled logs, with late bins and without. A separate model agreed with every forecast, time and cart load. Without late bins, no unsaveable slot could have joined a loop or had one of its own.
- Byte order marks, line endings, blank lines, quotes, repeated headers and columns, odd quantities, offsets, a leap second, odd file names and links.
- About 14,000 calls while logs were being rotated. None that returned a plan lost or repeated an event.
- Extreme sizes, rates and times, a `Travel` that fails, panics or gives a negative time, and 16 calls at once.
- Up to 5,000 slots for 1 to 50 runners, many of them overloaded. The slowest plan took 12 s, and I didn't reach the minutes that README.md warns of.

## 2027-01-07, at e8e1ac4
I looked where the review above didn't, and found two more bugs: one in reading the folder, and one in a promise of README.md's. The bug above is still open. The examples have the same defaults as above.

### Bug: a log that's replaced during a call can be lost, or counted twice
NOTES.md says "If a log is added, renamed or replaced while the folder is being read, it's all read again." Take these logs, each under the usual header:

    archive.csv   no events

    filler.csv    2027-01-07T05:00:00Z,A,1,pick      a million times, to give you time to act

    line.csv      2027-01-07T07:40:00Z,A,,empty
                  2027-01-07T07:50:00Z,A,90,pick

Call `plan_refills`. While it has filler.csv open, copy line.csv over archive.csv, and then write line.csv again with just its header.

- **The right answer** is the one that calls before and after both give. A has 10 parts left, empties at 08:03:20, and has a stop at 08:01:30. Its events were in the folder the whole time. A failed call would do too.
- **The program** says that A has both bins. It has no stop, isn't unsaveable, and nothing warns. That was so in 20 calls of 20.
- **With other names, the events count twice.** Call the first two logs previous.csv and m-filler.csv. Then A's rate is 180, it ran out at 07:50, and nobody is sent to it.
- **New files in place of the old can do the same.** Remove archive.csv, copy line.csv to that name, remove line.csv, and create it again. On ext4, 19 calls of 20 lost the events. On tmpfs, none did.

Only a call that the change overlaps is wrong. Rotating by renaming, or by copying to a name that's new, gave no wrong plan.

### Bug: a pick that spans two bins gives more stock than README.md promises
README.md says that it's tested that the count "gives the stock that's really on the shelf, if each first bin's card is scanned as it empties, and each pick and refill is logged once". This log meets both conditions, for a slot that starts with two full bins:

    2027-01-07T07:35:00Z,A,90,pick
    2027-01-07T07:45:00Z,A,90,pick
    2027-01-07T07:45:00Z,A,,empty

- **The right answer,** by that sentence, is 20 parts left, and a margin of 1:50. The second pick took the first bin's last 10, and 80 from the second bin.
- **The program** says 100 parts, and a margin of 15:10.

The card isn't late, as in question 2 above, and the times aren't coarse. It happens whenever a pick is more than what's left in the first bin. In simulated shifts with picks of 7, 12 or 30, one forecast in seven had the wrong stock, by up to 20 parts too many. With picks that divide a bin exactly, none did. The program does follow README.md's rule for counting, and the ticket's case 4 expects that rule, so it may be the promise that's wrong.

### For the owner to decide
README.md or NOTES.md allows each of these, and I saw each one. They're numbered on from the list above.

11. **Should a caller be able to say which bins are already on a cart?** I ran shifts with two runners on one route, and made a new plan whenever either was at the dock. Of 3,490 bins, 1,368 came to a slot that had both bins by then. With one runner, none did.
12. **Should a slot with no empty time be able to use up another's margin?** Ann's route is B, A, and A empties at 08:03:01. B needs a bin, and has no empty time. With a cart of 1, A has 31 seconds to spare. With a cart of 2, she unloads at B first, and A has 1 second.
13. **Should a refill's quantity count?** A refill with a quantity of 0 is a full bin. After a card at 07:40, that refill at 07:45 and a pick of 90 at 07:50, A has both bins and no stop. A refill of 2 is one bin, so a slot that had run out is called run out again when it still has a full one.
14. **Should picks at a slot that's thought to have run out be reported?** They show that a refill wasn't logged. Take a card at 07:10, an unlogged refill, a pick of 100 and a card at 07:50, and a pick of 10 at 07:55. A has 90 left, but it's unsaveable, and `plan_refills` sends nobody.
15. **Should a small market be searched further?** Three slots are enough to lose one. A empties at 08:02, and B and C at 08:04. Ann has a cart of 1 and Bob a cart of 2, and both have the route A, B, C. Ann could save C, and Bob A and B. The plan gives A to Ann and C to Bob, and B is 3 minutes short.
16. **Is three minutes too long for a plan?** I reached the time that README.md warns of. Take 5,000 slots that all empty at 08:33, and 50 runners with carts of 100, who each pass them all, with legs of 0.1 s. That took 187 s, and left 2,350 unsaveable. With 2,000 slots that empty at 08:13, and carts of 30, it took 13 to 16 s, where README.md says up to 11.

### What I tried
All of it went through the released crate, from Rust callers that aren't committed.
- Six ways to rotate or replace a log during a call, and about 5,400 calls while a log was being appended to, in whole lines and in pieces. Appending never lost or changed an event.
- 48 shifts of eight hours against a simulated shelf, with runners who follow each new plan.
- 120,000 markets of 2 to 4 slots, built around a plan that saves them all. A lone runner always saved them all, and two lost a slot in 207 of 60,000. In 90,000 random ones, a bigger cart or one more runner never left more slots unsaveable.
- 70,000 calls in one process, with bad logs, a `Travel` that fails or panics, and short-lived threads. No memory, threads or open files leaked. A future that's sent to another thread, a call from inside `Travel`, and a stack of 32 KB all work.
- Relative, linked and invalid folder paths, absolute links, a pipe named .csv, UTF-16, trailing NULs, and slot ids such as `#1`, `NA` and `007`.
- A log of 4.6 GB, which took 24 s and 6 GB of memory, 100,000 logs, a million unknown slots, and the time for 1,600 kinds of busy market of 500 slots. The slowest of those took 1 s.
