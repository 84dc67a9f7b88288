# Notes

## Open questions
None.

## Rules that always hold
1. A slot that a loop stops at has its bin before its second bin's projected empty time, counting the walk along the route and all the unloading up to and at its stop, late bins' too.
2. No loop carries more bins than its cart holds, stops and late bins together.
3. Every slot whose first bin is empty is a stop on exactly one loop or listed as unsaveable, never both. No other slot is either. A late bin isn't a stop.
4. A slot's projected empty time never moves later when its rate of use rises.
5. A runner is never sent out before now, before they're at the dock, or before they're back from their last loop and have loaded the cart.
6. Renaming logs, or moving whole lines within or between them, never changes a forecast, a loop, the unsaveable slots or the overdue cards.
7. A repeat of a card changes nothing, and a slot with a card and no refill at that time or since still needs a bin.
8. One more pick in the logs never makes a slot last longer.
9. The same input always gives the same plan, so no search has a time limit.
10. Late bins never cost a slot that's saved without them. It keeps its runner, and is restocked before it's empty.
11. When late bins are asked for, each unsaveable slot on a route gets exactly one for each of its bins that's empty now, and no other slot gets any. Otherwise there are none.
12. A slot with no usual rate has the rate of its picks in the window, even if that's none.
13. A usual rate never changes what a slot is thought to hold, or whether it needs a bin.
14. A slot's card is listed as overdue exactly when it's thought to have both bins, and has had more than its bin size picked since the latest of the start of the logs, its last card that wasn't a repeat, and its last refill that found it with both bins. That changes no forecast, loop or unsaveable slot.
15. Removing logs as README.md allows never changes a forecast, then or later, with the same window.

## Other rules
- Events after `now` are ignored. The window leaves out its first instant and includes `now`.
- Times are read to the microsecond, so events that differ by less may count as at the same time.
- A copy of a log doubles its picks and refills. Its cards are repeats.
- Removing a log that parts a card from its repeat makes the repeat count, which can bring on the warning of an overdue card sooner.
- A slot starts with both bins until its first card, so picks alone never empty a first bin. Another card before a refill means that the second bin is empty too, unless it's a repeat. A refill with no card outstanding changes nothing, and a slot that ran out needs two.
- When the picks empty a second bin, the next card that isn't a repeat is taken to be that bin's, even after a refill, unless the slot has had both bins again. Only one card is waited for at a time.
- A slot that has run out is always unsaveable, and its shortfall counts from when it ran out.
- A slot on its second bin with no recent picks and no usual rate has no empty time or margin. It's planned last.
- A slot with both bins, or one that has run out, has its usual rate only if no parts were picked in the window. Its empty time doesn't depend on its rate, so rule 8 isn't at stake.
- Picks that are exactly as fast as the usual rate give the rate, and it isn't marked as usual.
- A forecast gives a usual rate as the caller wrote it, and not per the window.
- A slot that needs a bin and is on no route is unsaveable, with `NoRoute` in place of minutes.
- Before late bins are placed, a slot isn't unsaveable if it could join a planned loop, or have one of its own before or after any, with nothing late.
- The more urgent slot is the one that a cart has to leave sooner for, by its quickest route. On a tie, it's the earlier in the slot list.
- Without late bins, a shortfall is measured to the soonest delivery that keeps the more urgent slots on time, as they were planned when its turn came. If joining or following the finished plan's loops would be sooner, it's measured to that. With them, it's measured to the slot's earliest late bin in the finished plan. It's rounded up, and a bin that would come just as the slot empties is 1 minute short.
- Late bins are added to the plan that's made without them. Slots take turns by their empty time, and then in the order of the slot list. All the first late bins are placed, and then the second ones.
- A late bin can go with any runner who passes its slot, at any pass. It joins a loop that has room, gets a new loop after the runner's last, or, if it's a first one, takes a stop's place on a full loop. It takes the way that unloads it soonest and leaves every stop in time. Ties go to the earlier route, then loop, then pass.
- Only a loop's stop with the latest empty time can give way. No empty time counts as latest, and on a tie it's the later in the slot list. It keeps its runner and its place on the route, and moves to the first later loop that has room and leaves every stop in time, or else to a new last loop.
- A late bin may hold up those that were placed before it, even one that would have been in time, but never takes their place. One that's in time in the finished plan is an ordinary stop, and its slot isn't unsaveable.
- Every loop has a list of late bins, which is empty unless they were asked for.
- A route is refused as too long if a loop for each slot that it passes would run past the end of the calendar. With late bins, that's two loops for each.
- Loops leave as early as they can, and no safety margin is kept: a stop may be only just in time.
- A route is a one-way lap from the dock back to the dock. Every loop walks all of it, and stops only where it has a bin to leave.
- A route may pass a slot more than once, and routes may share slots. A runner has one route.
- A log's four columns are found by name, others are ignored, and cells are trimmed. A log that isn't empty needs that header, and its lines end in LF or CR LF.
- A log is strict CSV, even in the columns that are ignored: no two have the same name, and a cell with a quote in it is quoted. A quoted cell may span lines, and nothing inside it is an event. A log that ends past the first line of an open one fails the call.
- Only a pick's quantity is used, so a refill is always one bin, but any line's has to be blank or a count.
- A last line with no line ending counts if it reads as an event, and more writing couldn't change which. So one that ends in the slot, a pick's quantity or an offset such as +05 is left out as unfinished until its line ending comes.
- Hidden files and subfolders aren't read, and `.csv` may be in any case. A folder with no logs, or a link that leads nowhere or out of the folder, fails the call.
- If a log is added, renamed, cut short or made anew while the folder is being read, it's all read again. The call fails if that happens five times running, or if a log is gone when its turn comes. Lines that are added don't count as a change, and a call may have some or all of them.
- A symbolic link is passed over if another log's name leads to the same file. A hard link counts as a copy.
