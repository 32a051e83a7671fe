#!/usr/bin/env python3
# Replays logs far longer than any real season, with 100 people and about 100,000 entries or more.
# `season` writes the plain one, and each test below runs it or a variation on it.
import datetime
import os
import subprocess

START = datetime.date(2027, 1, 1)
DAYS = 210
PARTIES = [f"Party{n}" for n in range(20)]


def plain_checkin(at, party):
    return [f"{at} checkin {party}; plan {party} every 2h"]


# Party0 is never heard from, while camp keeps changing its plan and moving Party0-0 about. Each
# other party calls every hour, and `checkin` gives the lines for one such call.
def season(checkin=plain_checkin):
    log = ['stage call after 30m "Call"', 'stage search after 4h storm 1h "Search"', str(START)]
    for party in PARTIES:
        members = " ".join(f"{party}-{n}" for n in range(5))
        log += [f"00:00 arrive {members}", f'00:00 depart {members} as {party} every 2h "Ridge"']

    for day in range(1, DAYS + 1):
        log.append(str(START + datetime.timedelta(days=day)))
        for hour in range(24):
            for party in PARTIES[1:]:
                log += checkin(f"{hour:02}:00", party)
        log.append("23:00 relay Party1 heard 22:00 via Hut; plan Party1 every 2h")
        log.append(f'23:00 plan Party0 every 9h "Day {day}"')
        log.append("23:00 deadzone Party0 23:00 to 23:59")
        log.append(f"23:30 join Party0-0 to {PARTIES[day % 2]}")

    return log


# Returns the board at the end of the season, when someone always has an alert.
def board(log):
    now = f"{START + datetime.timedelta(days=DAYS)}T23:59"
    result = subprocess.run(
        [os.environ["PROGRAM"], "--at", now], input="\n".join(log), text=True, capture_output=True
    )

    assert result.returncode == 1, result.stderr
    return result.stdout


def test_a_silent_party_stays_overdue():
    shown = board(season())

    # Party0-0 was in Party1 until 23:30 on the last day, and so was heard at 23:00.
    assert "4 overdue, 96 accounted for" in shown.splitlines()[0], shown
    assert shown.count("OVERDUE 5061h59m, stage 2 (search)") == 4, shown
    assert shown.count("Ridge (when last heard)") == 4, shown


# Two of Party2 are reported every hour.
def test_a_partys_checkins_end_no_reports():
    def checkin(at, party):
        trouble = [
            f'{at} missing call Party2-0 "Lost"',
            f"{at} done call Party2",
            f'{at} hurt call Party2-1 "Worse"',
        ]
        return (trouble if party == "Party2" else []) + plain_checkin(at, party)

    shown = board(season(checkin))
    assert "1 missing, 1 hurt, 4 overdue, 94 accounted for" in shown.splitlines()[0], shown[:200]
    assert shown.count("MISSING 5061h59m, stage 2 (search)") == 1
    assert shown.count("Party2-0  Lost") == shown.count("Party2-1  Worse") == 24 * DAYS
    assert "Party0-4, Party2-1  " in shown.split("Do now")[1].splitlines()[1]


def test_every_checkin_has_several_changes():
    def checkin(at, party):
        return [
            f"{at} checkin {party}; plan {party} every 2h; deadzone {party} {at} to 23:59"
            f"; split {party}-4 as Scout every 1h; join Scout to {party}"
        ]

    shown = board(season(checkin))
    assert "4 overdue, 96 accounted for" in shown.splitlines()[0], shown
    assert "Scout" not in shown, shown


# Party0 is heard at last, in that message.
def test_one_message_has_30_000_changes():
    changes = "; split Party0-1 as Scout every 1h; plan Scout every 2h; join Scout to Party0"
    message = f'23:45 checkin Party0{changes * 10_000}; hurt call Party0-1 "Tired"'
    shown = board(season() + [message])
    assert "1 hurt, 0 overdue, 99 accounted for" in shown.splitlines()[0], shown


# Party3 and Party4 call in turns, and Party0-1 joins whichever is calling, so none of those relays
# clears them.
def test_every_checkin_is_relayed_as_well():
    def checkin(at, party):
        who, change = party, f"plan {party} every 2h"
        if party in ["Party3", "Party4"]:
            if party != PARTIES[3 + int(at[:2]) % 2]:
                return []
            who, change = f"{party}-0", f"join Party0-1 to {party}"
        return [
            f"{at} checkin {who}; {change}",
            f"{at} relay {party} heard {at} via Hut; {change}",
        ]

    shown = board(season(checkin))
    assert "4 overdue, 96 accounted for" in shown.splitlines()[0], shown
    assert shown.count("OVERDUE 5061h59m, stage 2 (search)") == 4, shown


test_a_silent_party_stays_overdue()
test_a_partys_checkins_end_no_reports()
test_every_checkin_has_several_changes()
test_one_message_has_30_000_changes()
test_every_checkin_is_relayed_as_well()
