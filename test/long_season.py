#!/usr/bin/env python3
# Replays a log far longer than any real season: 100 people and about 100,000 entries. One party is
# never heard from, while camp keeps changing its plan and moving one of its people about.
import datetime
import os
import subprocess

start = datetime.date(2027, 1, 1)
days = 210
parties = [f"Party{n}" for n in range(20)]
lines = ['stage call after 30m "Call"', 'stage search after 4h storm 1h "Search"', str(start)]
for party in parties:
    members = " ".join(f"{party}-{n}" for n in range(5))
    lines += [f"00:00 arrive {members}", f"00:00 depart {members} as {party} every 2h \"Ridge\""]

for day in range(1, days + 1):
    lines.append(str(start + datetime.timedelta(days=day)))
    for hour in range(24):
        at = f"{hour:02}:00"
        lines += [f"{at} checkin {party}; plan {party} every 2h" for party in parties[1:]]
    lines.append("23:00 relay Party1 heard 22:00 via Hut; plan Party1 every 2h")
    lines.append(f'23:00 plan Party0 every 9h "Day {day}"')
    lines.append("23:00 deadzone Party0 23:00 to 23:59")
    lines.append(f"23:30 join Party0-0 to {parties[day % 2]}")

now = f"{start + datetime.timedelta(days=days)}T23:59"
result = subprocess.run(
    [os.environ["PROGRAM"], "--at", now], input="\n".join(lines), text=True, capture_output=True
)

assert result.returncode == 1, result.stderr
# Party0-0 was in Party1 until 23:30 on the last day, and so was heard at 23:00.
assert "4 overdue, 96 accounted for" in result.stdout.splitlines()[0], result.stdout
assert result.stdout.count("OVERDUE 5061h59m, stage 2 (search)") == 4, result.stdout
assert result.stdout.count("Ridge (when last heard)") == 4, result.stdout
