#!/usr/bin/env python3
"""Closes every branch of a very large county for a year in the built program, $PROGRAM, spreads
one branch's returns, and checks the export against the rules. Then newer lists lose every exported
due date and deadline, and the next export has to correct them all. Then one branch reopens a week
early and hosts all of the others' reserved books. Then a branch that has every record is exported
by itself. Last, every branch reopens early."""
import collections
import csv
import datetime
import fcntl
import itertools
import os
import pty
import select
import struct
import subprocess
import termios
import time

BRANCHES, CHECKOUTS, PICKUPS, VAN_WEEKS, PROMISED = 50, 500_000, 50_000, 60, 6
MONDAY = datetime.date(2027, 1, 4)
LAST_CLOSED = 52 * 7  # Days are counted from MONDAY, which is the first closed one.


def iso(day):
    return (MONDAY + datetime.timedelta(day)).isoformat()


def is_open(day):
    return day % 7 != 6 and not 0 <= day <= LAST_CLOSED


def write(name, header, rows):
    with open(name, "w") as file:
        file.write("\n".join([header, *rows]))


write("hours.csv", "branch,mon,tue,wed,thu,fri,sat,sun",
      (f"B{branch}{',9-17' * 6},closed" for branch in range(BRANCHES)))
write("checkouts.csv", "id,branch,due",
      (f"C{n},B{n % BRANCHES},{iso(n // BRANCHES % 28)}" for n in range(CHECKOUTS)))
write("vans.csv", "id,branch,date,returns",
      (f"V{week},B{branch},{iso(week * 7 + 2)},10"
       for branch in range(BRANCHES) for week in range(VAN_WEEKS)))
write("pickups.csv", "id,branch,ready,van,deadline,open_days",
      (f"P{n},B{n % BRANCHES},{iso(-3)},,{iso(3)},{PROMISED}" for n in range(PICKUPS)))


def press(keyboard, keys, expected):
    """Types the keys, and waits for the program to draw the text."""
    start, output = time.monotonic(), b""
    os.write(keyboard, keys)
    while expected not in output:
        assert select.select([keyboard], [], [], 60)[0], (expected, output)
        output += os.read(keyboard, 65536)
    print(f"{expected.decode()}: {time.monotonic() - start:.2f} s")


def run(*steps, today=0):
    """Starts the program, presses each step's keys, and quits."""
    keyboard, terminal = pty.openpty()
    fcntl.ioctl(terminal, termios.TIOCSWINSZ, struct.pack("4H", 24, 80, 0, 0))
    program = subprocess.Popen(
        [os.environ["PROGRAM"], ".", "--date", iso(today)], stdin=terminal, stdout=terminal)
    os.close(terminal)
    try:
        for keys, expected in steps:
            press(keyboard, keys, expected)
        os.write(keyboard, b"q")
        try:
            while os.read(keyboard, 65536):
                pass
        except OSError:
            pass  # On Linux, this is how a read says that the program has closed the terminal.
        assert program.wait(60) == 0
    finally:
        program.kill()


run((b"", b"Expected"), (b"a" + b"]" * 52 + b"c", b"Reopens"), (b"+" * 9 + b"l", b"Which"),
    (b"ey", b"changes-0001.csv"))

day_of = {iso(day): day for day in range(500)}
counts, spread = collections.Counter(), collections.Counter()
with open("exports/changes-0001.csv") as file:
    for row in csv.DictReader(file):
        counts[row["kind"]] += 1
        if row["kind"] == "hours":
            continue
        was, now = day_of[row["was"]], day_of[row["now"]]
        assert was < now and is_open(now), row
        if row["kind"] == "pickup":
            assert sum(map(is_open, range(-3, now + 1))) == PROMISED, row
        elif row["branch"] == "B0":
            spread[now] += 1 if row["kind"] == "due" else 10

assert counts == {
    "due": CHECKOUTS, "pickup": PICKUPS, "van": 52 * BRANCHES, "hours": (52 * 6 + 1) * BRANCHES,
}, counts

# Two of the ten days also get a van that hasn't moved, and so isn't in the export.
totals = [count + (10 if day % 7 == 2 else 0) for day, count in spread.items()]
assert len(totals) == 10 and max(totals) - min(totals) <= 1, totals

LOST = iso(100)  # This is in the closure, and no exported row starts from it.
write("checkouts.csv", "id,branch,due", (f"C{n},B{n % BRANCHES},{LOST}" for n in range(CHECKOUTS)))
write("pickups.csv", "id,branch,ready,van,deadline,open_days",
      (f"P{n},B{n % BRANCHES},{iso(-3)},,{LOST},{PROMISED}" for n in range(PICKUPS)))
run((b"", b"corrects"), (b"l", b"Which"), (b"ey", b"changes-0002.csv"))

with open("exports/changes-0001.csv") as first, open("exports/changes-0002.csv") as second:
    told = (row for row in csv.DictReader(first) if row["kind"] in ("due", "pickup"))
    for row, correction in itertools.zip_longest(told, csv.DictReader(second)):
        assert correction == {**row, "was": LOST}, (row, correction)

SENT = LAST_CLOSED - 7  # a Monday
DOWN, UP = b"\x1b[B", b"\x1b[A"
run((b"", b"Reopens"), ((DOWN + b"n" + DOWN + b"\r") * (BRANCHES - 1) + b"l", b"Nothing"),
    (b"l" + UP * BRANCHES + b"]" * 51 + b" ]h9-17\r", b"receive"), (b"l", b"Which"),
    (b"ey", b"changes-0003.csv"))

with open("exports/changes-0003.csv") as file:
    transfers = [list(row.values()) for row in csv.DictReader(file) if row["kind"] != "hours"]
assert transfers == [["transfer", f"B{branch}", f"P{n}", iso(-3), iso(SENT), "B0"]
                     for branch in range(1, BRANCHES) for n in range(branch, PICKUPS, BRANCHES)]

# The lists still have the old branches. If the host stays closed after all, the books wait there.
run((b"", b"Reopens"), (b"]" * 51 + b"xl", b"Which"), (b"ey", b"changes-0004.csv"))

with open("exports/changes-0004.csv") as file:
    moved = [row for row in csv.DictReader(file) if row["kind"] != "hours"]
assert [row["id"] for row in moved] == [f"P{n}" for n in range(PICKUPS) if n % BRANCHES]
for row in moved:
    assert row["branch"] == "B0", row
    assert sum(map(is_open, range(SENT, day_of[row["now"]] + 1))) == PROMISED, row

# New records, all at B1. Its host's draft closure only stops b if it's on a day that matters.
write("checkouts.csv", "id,branch,due", (f"D{n},B1,{iso(n % 28)}" for n in range(CHECKOUTS)))
write("pickups.csv", "id,branch,ready,van,deadline,open_days",
      (f"Q{n},B1,{iso(-3)},,{iso(3)},{PROMISED}" for n in range(PICKUPS)))
run((b"", b"Reopens"), (b"]" * 51 + b" ]h9-17\r", b"receive"), (b"[cl", b"Which"),
    (b"l" + DOWN + b"eb", b"depends"), (UP + b"u]]]cl", b"Which"),
    (b"l" + DOWN + b"eb", b"changes-0005.csv"))
run((b"", b"Reopens"), (b"ey", b"changes-0006.csv"))


def count_rows(name):
    with open(f"exports/{name}") as file:
        return collections.Counter((row["kind"], row["branch"]) for row in csv.DictReader(file))


assert count_rows("changes-0005.csv") == {
    ("transfer", "B1"): PICKUPS, ("pickup", "B1"): PICKUPS, ("due", "B1"): CHECKOUTS,
}
assert count_rows("changes-0006.csv") == {("hours", "B0"): 9}

REOPENING = 26 * 7  # a Monday
run((b"", b"Reopens"), (b"ax", b"yesterday"), (b"l", b"Which"),
    (b"ey", b"changes-0007.csv"), today=REOPENING)

with open("exports/changes-0007.csv") as file:
    reopened = list(csv.DictReader(file))
assert all(row["kind"] == "hours" and day_of[row["id"]] >= REOPENING for row in reopened)
assert sum(row["id"] == iso(REOPENING) for row in reopened) == BRANCHES
