Ann leaves at 08:01:00, and is back at 08:10:00
  08:05:30 clips, 2.0 min to spare
  08:08:00 hinges, late bin
Ann leaves at 08:11:00, and is back at 08:20:00
  08:14:30 washers, 25.5 min to spare (estimated from its usual rate)
  08:17:00 seals, 53.0 min to spare
Ann leaves at 08:21:00, and is back at 08:29:30
  08:23:30 bolts, 6.5 min to spare
Can't save hinges: 7 min short
