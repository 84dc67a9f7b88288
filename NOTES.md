# Notes

## Rules that always hold
1. A slot that a loop stops at has its bin before its second bin's projected empty time, counting the walk along the route and all the unloading up to and at its stop, late bins' too.
2. No loop carries more bins than its cart holds, stops and late bins together.
3. Every slot whose first bin is empty is a stop on exactly one loop or listed as unsaveable, never both. No other slot is either. A late bin isn't a stop.
4. A slot's projected empty time never moves later when its rate of use rises, or when the logs have one more pick.
5. A runner is never sent out before now, before they're at the dock, or before they're back from their last loop and have loaded the cart.
6. The same input always gives the same plan, so no search has a time limit. Renaming logs, or moving whole lines within or between them, never changes a forecast, a loop, the unsaveable slots or the overdue cards.
7. A repeat of a card changes nothing, and a slot with a card and no refill at that time or since still needs a bin.
8. Late bins come only when they're asked for. Each unsaveable slot on a route then gets exactly one for each of its bins that's empty now, and no other slot gets any. A slot that's saved without them is still saved, by the same runner.
9. A usual rate never changes what a slot is thought to hold, or whether it needs a bin.
10. The overdue cards are exactly those that README.md defines, and are only a warning.
11. Removing logs as README.md allows never changes a forecast, then or later, with the same window.

## Other rules
### Reading the logs
- Hidden files and subfolders aren't read, and `.csv` may be in any case. A link that leads nowhere or out of the folder fails the call.
- A symbolic link is passed over if another log's name leads to the same file. A hard link is a copy, and any copy of a log doubles its picks and refills, while its cards are repeats.
- A log that's added during a call has the folder read again, as a renamed one does. Lines that are added don't, and a call may have some or all of them.
- A log's four columns are found by name, others are ignored, and cells are trimmed. A log that isn't empty needs that header, and its lines end in LF or CR LF.
- A log is strict CSV, even in the columns that are ignored: no two have the same name, and a cell with a quote in it is quoted. A quoted cell may span lines, and nothing inside it is an event. A log that ends past the first line of an open one fails the call.
- Only a pick's quantity is used, but any line's has to be blank or a count.
- A last line with no line ending counts if it reads as an event, and more writing couldn't change which. So one that ends in the slot, a pick's quantity or an offset such as +05 is left out as unfinished until its line ending comes.
- Times are read to the microsecond, so events that differ by less may count as at the same time.

### Forecasts
- The window leaves out its first instant and includes `now`. Later events are ignored.
- A slot starts with both bins. A second card before a refill means that the second bin is empty too, unless it's a repeat. A refill with no card outstanding doesn't change the stock, and a slot that ran out needs two.
- When the picks empty a second bin, the next card that isn't a repeat is taken to be that bin's, even after a refill, unless the slot has had both bins again. Only one card is waited for at a time.
- A slot whose rate is zero has no margin at its stop.
- A forecast gives a usual rate as the caller wrote it, and not per the window.
- Removing a log that parts a card from its repeat makes the repeat count, which can bring on the warning of an overdue card sooner.

### Loops and shortfalls
- A runner has one route, which is one-way, and may pass a slot more than once. Every loop walks all of it, and stops only where it has a bin to leave.
- Loops leave as early as they can, and no safety margin is kept.
- The more urgent slot is the one that a cart has to leave sooner for, by its quickest route. On a tie, it's the earlier in the slot list.
- Without late bins, a shortfall is measured to the soonest delivery that keeps the more urgent slots on time, as they were planned when its turn came. If joining or following the finished plan's loops would be sooner, it's measured to that.
- A shortfall is rounded up, and a bin that would come just as the slot empties is 1 minute short. For a slot that has run out, it counts from when it ran out.
- A route is refused as too long if a loop for each slot that it passes would run past the end of the calendar. With late bins, that's two loops for each.

### Late bins
- Slots take turns by their empty time, and then in the order of the slot list. All the first late bins are placed, and then the second ones.
- A late bin can go with any runner who passes its slot, at any pass. It joins a loop that has room, gets a new loop after the runner's last, or, if it's a first one, takes a stop's place on a full loop. Ties for the soonest go to the earlier route, then loop, then pass.
- Only a loop's stop with the latest empty time can give way. No empty time counts as latest, and on a tie it's the later in the slot list. It keeps its runner and its place on the route, and moves to the first later loop that has room and leaves every stop in time, or else to a new last loop.
- A late bin may hold up those that were placed before it, even one that would have been in time, but never takes their place.
