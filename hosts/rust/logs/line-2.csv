time,slot,quantity,event
2027-01-07T07:10:00Z,washers,,empty
2027-01-07T07:25:00Z,washers,,refill
2027-01-07T07:26:00Z,washers,,empty
2027-01-07T07:28:00Z,washers,100,pick
2027-01-07T07:40:00Z,seals,,empty
2027-01-07T07:45:00Z,hinges,10,pick
2027-01-07T07:46:00Z,hinges,,empty
2027-01-07T07:52:00Z,seals,12,pick
2027-01-07T07:58:00Z,hinges,19,pick
