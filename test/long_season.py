#!/usr/bin/env python3
# Replays a log far longer than any real season: 100 people and about 100,000 entries. One party is
# never heard from, while camp keeps changing its plan and moving one of its people about.
import datetime
import os
import subprocess

start = datetime.date(2027, 1, 1)
days = 210
parties = [f"Party{n}" for n in range(20)]
lines = ['stage call after 30m "Call"', 'stage search after 4h storm 1h "Search"', str(start)]
for party in parties:
    members = " ".join(f"{party}-{n}" for n in range(5))
    lines += [f"00:00 arrive {members}", f"00:00 depart {members} as {party} every 2h \"Ridge\""]

for day in range(1, days + 1):
    lines.append(str(start + datetime.timedelta(days=day)))
    for hour in range(24):
        at = f"{hour:02}:00"
        lines += [f"{at} checkin {party}; plan {party} every 2h" for party in parties[1:]]
    lines.append("23:00 relay Party1 heard 22:00 via Hut; plan Party1 every 2h")
    lines.append(f'23:00 plan Party0 every 9h "Day {day}"')
    lines.append("23:00 deadzone Party0 23:00 to 23:59")
    lines.append(f"23:30 join Party0-0 to {parties[day % 2]}")



def board(log):
    now = f"{start + datetime.timedelta(days=days)}T23:59"
    result = subprocess.run(
        [os.environ["PROGRAM"], "--at", now], input="\n".join(log), text=True, capture_output=True
    )

    assert result.returncode == 1, result.stderr
    return result.stdout


shown = board(lines)
# Party0-0 was in Party1 until 23:30 on the last day, and so was heard at 23:00.
assert "4 overdue, 96 accounted for" in shown.splitlines()[0], shown
assert shown.count("OVERDUE 5061h59m, stage 2 (search)") == 4, shown
assert shown.count("Ridge (when last heard)") == 4, shown

# The same season, with two of Party2 reported every hour. Its check-ins end none of the reports.
troubled = []
for line in lines:
    if "checkin Party2;" in line:
        at = line.split()[0]
        troubled.append(f'{at} missing call Party2-0 "Lost"')
        troubled.append(f"{at} done call Party2")
        troubled.append(f'{at} hurt call Party2-1 "Worse"')
    troubled.append(line)

shown = board(troubled)
assert "1 missing, 1 hurt, 4 overdue, 94 accounted for" in shown.splitlines()[0], shown[:200]
assert shown.count("MISSING 5061h59m, stage 2 (search)") == 1
assert shown.count("Party2-0  Lost") == shown.count("Party2-1  Worse") == 24 * days
assert "Party0-4, Party2-1  " in shown.split("Do now")[1].splitlines()[1]

# The same season, with each check-in's plan followed by a dead zone, a split and a rejoin.
talkative = []
for line in lines:
    if " checkin " in line:
        at, party = line.split()[0], line.split()[2].rstrip(";")
        line += f"; deadzone {party} {at} to 23:59"
        line += f"; split {party}-4 as Scout every 1h; join Scout to {party}"
    talkative.append(line)

shown = board(talkative)
assert "4 overdue, 96 accounted for" in shown.splitlines()[0], shown
assert "Scout" not in shown, shown

# One message with 30,000 changes, in which Party0 is heard at last.
changes = "; split Party0-1 as Scout every 1h; plan Scout every 2h; join Scout to Party0" * 10_000
shown = board(lines + [f'23:45 checkin Party0{changes}; hurt call Party0-1 "Tired"'])
assert "1 hurt, 0 overdue, 99 accounted for" in shown.splitlines()[0], shown

# The same season, with each check-in relayed as well. Every hour Party0-1 is put in whichever of
# Party3 and Party4 is then heard, so none of those relays clears them.
echoed = []
for line in lines:
    if " checkin " in line:
        at, party = line.split()[0], line.split()[2].rstrip(";")
        if party in ["Party3", "Party4"]:
            if party != parties[3 + int(at[:2]) % 2]:
                continue
            line = f"{at} checkin {party}-0; join Party0-1 to {party}"
        echoed.append(line)
        line = f"{at} relay {party} heard {at} via Hut;{line.split(';')[1]}"
    echoed.append(line)

shown = board(echoed)
assert "4 overdue, 96 accounted for" in shown.splitlines()[0], shown
assert shown.count("OVERDUE 5061h59m, stage 2 (search)") == 4, shown
