Ann leaves at 08:01:00, and is back at 08:10:00
  08:03:30 bolts, 26.5 min to spare
  08:06:00 clips, 1.5 min to spare
Ann leaves at 08:11:00, and is back at 08:19:30
  08:16:30 seals, 53.5 min to spare
Can't save hinges: 7 min short
