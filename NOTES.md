# Notes

## Open questions
SPEC.md leaves these open. Each says what the library does for now.

- **Who restocks an unsaveable slot?** The spec keeps it off every loop, so the plan sends nobody, even though the slot still needs its bin. The dashboard has to call for one.
- **May a runner cut a loop short?** No. A route is a one-way lap from the dock back to the dock, and each loop walks all of it, stopping only where it has a bin to leave.
- **What about a bin that's already on a cart?** The logs don't say, so a slot stays in the plan until its refill is logged.
- **What if a card isn't scanned, or is scanned twice?** Cards are taken at their word. Picks alone never empty a first bin, and a second card before a refill means that the second bin is empty too.
- **How recent is "recent"?** The caller gives a window. Idle time in it counts, so the rate reads low for one window after a break or the start of a shift.

## Rules that always hold
1. A slot on a loop has its bin before its second bin's projected empty time, counting the walk along the route and all the unloading up to and at its stop.
2. No loop carries more bins than its cart holds.
3. Every slot whose first bin is empty is on exactly one loop or listed as unsaveable, never both. No other slot is on either.
4. A slot's projected empty time never moves later when its rate of use rises.
5. A runner is never sent out before now, before they're at the dock, or before they're back from their last loop and have loaded the cart.
