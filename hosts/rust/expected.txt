Ann leaves at 08:01:00, and is back at 08:11:00
  08:05:30 clips, 2.0 min to spare
  08:08:00 hinges, late bin
Ann leaves at 08:12:00, and is back at 08:22:00
  08:15:30 washers, 24.5 min to spare (estimated from its usual rate)
  08:18:00 seals, 52.0 min to spare
Ann leaves at 08:23:00, and is back at 08:32:30
  08:25:30 bolts, 4.5 min to spare
Can't save hinges: 7 min short
Check pins: its card is overdue
