// Times runners' loops, so that each two-bin slot is restocked before its second bin empties.
