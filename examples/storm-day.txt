# The escalation table, from the mildest stage to the gravest.
stage call   after 30m                  "Call on every channel"
stage ask    after 2h  poor 1h          "Ask the refugio and other parties"
stage search after 6h  poor 4h storm 2h "Send the search team"
stage rescue after 12h poor 8h storm 5h "Call out the rescue commission"
early 15m

2027-01-08
05:00 arrive Ana Ben Carla Dev Eli
06:00 depart Ana Ben Carla Dev as Summit every 8h calls 09:00 12:00 back 22:00 "East ridge"
06:10 deadzone Summit 11:00 to 14:00
08:50 checkin Summit; split Carla Dev as Lake every 4h "Down to the lake by the moraine"
12:45 checkin Dev  # He has lost sight of Carla.
13:20 done call Carla
14:00 weather storm
15:00 relay Summit heard 13:40 via Refugio
15:30 weather fair
16:30 checkin Dev
18:00 checkin Ana Ben Carla Dev; join Lake to Summit
21:30 return Summit
