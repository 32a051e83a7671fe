stage call   after 30m "Call on every channel"
stage search after 4h  "Send the search team"

2027-01-08
05:00 arrive Ana Ben Carla
06:00 depart Ana Ben as Summit every 4h "East ridge"
06:30 depart Carla as Lake every 3h "Shore path"
08:00 checkin Lake
10:15 relay Summit heard 09:40 via Refugio
