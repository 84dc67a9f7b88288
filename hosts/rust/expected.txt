Ann leaves at 08:01:00, and is back at 08:10:00
  08:05:30 clips, 2.0 min to spare
  08:08:00 hinges, late bin
Ann leaves at 08:11:00, and is back at 08:20:00
  08:13:30 bolts, 16.5 min to spare
  08:17:00 seals, 53.0 min to spare
Can't save hinges: 7 min short
