time,slot,quantity,event
2027-01-07T07:35:00Z,bolts,40,pick
2027-01-07T07:35:00Z,bolts,,empty
2027-01-07T07:40:00Z,pins,100,pick
2027-01-07T07:42:00Z,clips,25,pick
2027-01-07T07:44:00Z,clips,,empty
2027-01-07T07:45:00Z,pins,95,pick
2027-01-07T07:50:00Z,bolts,80,pick
2027-01-07T07:57:00Z,clips,35,pick
