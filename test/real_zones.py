#!/usr/bin/env python3
"""Checks the built program against Python's zoneinfo, on the world's real rules.

Each zone's current rules are translated from the tz database's source. One zone then plays the old
edition and another the new, and zoneinfo says what every stretch and verdict should be.
"""
import calendar
import csv
import functools
import io
import os
import subprocess
import sys
import zoneinfo
from datetime import datetime, timezone
from pathlib import Path

FIRST_YEAR, LAST_YEAR = 2026, 2036
START = calendar.timegm((FIRST_YEAR, 1, 1, 0, 0, 0))
END = calendar.timegm((LAST_YEAR + 1, 1, 1, 0, 0, 0))
DAY = 86400


def full_name(short, names):
    return next(name for name in names if name.startswith(short))


def clock_text(text):
    return text if ":" in text else text + ":00"


def amount_text(text):
    return clock_text(text if text.startswith("-") else "+" + text)


def day_text(month, day):
    month = full_name(month, calendar.month_name)
    if day.startswith("last"):
        return f"the last {full_name(day[4:], calendar.day_name)} in {month}"
    for sign, word in (">=", "after"), ("<=", "before"):
        if sign in day:
            weekday, number = day.split(sign)
            return f"the {full_name(weekday, calendar.day_name)} on or {word} {month} {number}"
    return f"{month} {day}"


def rule_text(first, last, _, month, day, at, save, _letter):
    reference = {"u": " utc", "s": " standard"}.get(at[-1], "")
    years = {"o": f"in {first}", "ma": f"from {first}"}.get(last, f"from {first} through {last}")
    when = f"{day_text(month, day)} at {clock_text(at.rstrip('us'))}{reference}"
    return f"save {amount_text(save)} on {when} {years}\n"


def translate(source):
    """Returns the rules of one zone for each distinct set that's in force from FIRST_YEAR on."""
    rules, eras = {}, {}
    for words in map(str.split, source.splitlines()):
        if words[0] == "R":
            last_year = {"o": words[2], "ma": "9999"}.get(words[3], words[3])
            if int(last_year) >= FIRST_YEAR - 2:
                rules[words[1]] = rules.get(words[1], "") + rule_text(*words[2:])
        elif words[0] == "Z":
            zone = words[1]
            eras[zone] = [words[2:]]
        elif words[0] not in ("L", "#"):
            eras[zone].append(words)

    zones = {}
    for zone, lines in eras.items():
        if len(lines) == 1 or int(lines[-2][3]) < FIRST_YEAR:
            base, rule_set = lines[-1][:2]
            zones[f"base {amount_text(base)}\n{rules.get(rule_set, '')}"] = zone
    return {zone: text for text, zone in zones.items()}


def offset(zone, instant):
    return int(datetime.fromtimestamp(instant, zoneinfo.ZoneInfo(zone)).utcoffset().total_seconds())


@functools.cache
def transitions(zone):
    found = []
    for low in range(START, END, DAY):
        high = low + DAY
        if offset(zone, low) != offset(zone, high):
            while high - low > 1:
                middle = (low + high) // 2
                low, high = (middle, high) if offset(zone, middle) == offset(zone, low) else (low, middle)
            found.append(high)
    return found


def wall_text(seconds):
    return f"{datetime.fromtimestamp(seconds, timezone.utc):%Y-%m-%dT%H:%M:%S}"


def local_text(zone, instant):
    return datetime.fromtimestamp(instant, zoneinfo.ZoneInfo(zone)).isoformat()


def instants_showing(zone, wall):
    local = datetime.fromisoformat(wall_text(wall)).replace(tzinfo=zoneinfo.ZoneInfo(zone))
    readings = {int(local.replace(fold=fold).timestamp()) for fold in (0, 1)}
    return [wall_text(t) + "Z" for t in sorted(readings) if t + offset(zone, t) == wall]


def expected_stretches(old, new):
    edges = sorted({START, END, *transitions(old), *transitions(new)})
    return [
        [f"{old}>{new}", wall_text(start) + "Z", wall_text(end) + "Z"]
        + [local_text(zone, start)[19:] for zone in (old, new)]
        for start, end in zip(edges, edges[1:])
        if offset(old, start) != offset(new, start)
    ]


def expected_appointments(old, new):
    """Yields an appointment on each side of every edge of a transition, a gap or an overlap."""
    name = f"{old}>{new}"
    for zone in old, new:
        for at in transitions(zone):
            for instant in at - 1, at:
                was, now = local_text(old, instant), local_text(new, instant)
                verdict = "unchanged" if was == now else "shifted"
                yield ["i", name, "instant", wall_text(instant) + "Z", verdict, was, now]
                for wall in instant + offset(zone, at - 1), instant + offset(zone, at):
                    was, now = instants_showing(old, wall), instants_showing(new, wall)
                    verdict = "unchanged" if was == now else "shifted"
                    if not now:
                        verdict = "now impossible"
                    elif len(now) == 2 and len(was) < 2:
                        verdict = "newly ambiguous"
                    sides = [" or ".join(side) or "none" for side in (was, now)]
                    yield ["w", name, "wall", wall_text(wall), verdict, *sides]


def run(exit_code, *arguments):
    command = [os.environ["PROGRAM"], "old", "new", *arguments]
    result = subprocess.run(command, capture_output=True, text=True)
    assert result.returncode == exit_code, result.stderr
    return result.stdout


def reported_stretches():
    """Yields the listed stretches, cut to the years that are checked."""
    first, last = wall_text(START) + "Z", wall_text(END) + "Z"
    report = run(0, "--from", str(FIRST_YEAR), "--through", str(LAST_YEAR))
    report = report.replace("the start of 0000", first).replace("the end of 9999", last)
    for line in report.splitlines()[2:]:
        if " has " not in line:
            name, start, end, *offsets = line.split()
            yield [name, max(start, first), min(end, last), *offsets]


def compare(what, actual, expected):
    for got, wanted in zip(actual, expected):
        assert got == wanted, f"got {got}, but expected {wanted}"
    assert len(actual) == len(expected) > 1000, (len(actual), len(expected))
    print(len(actual), what, "agree")


def main():
    sources = [path for folder in zoneinfo.TZPATH if (path := Path(folder, "tzdata.zi")).exists()]
    if not sources:
        Path(os.environ["SKIP_FILE"]).write_text("the tz database's source isn't installed")
        sys.exit(0)

    zones = translate(sources[0].read_text())
    names = sorted(zones, key=lambda zone: offset(zone, START))
    pairs = [(old, new) for step in (0, 1, -1, 9) for old, new in zip(names, names[step:] + names[:step])]
    Path("old").write_text("".join(f"zone {old}>{new}\n{zones[old]}" for old, new in pairs))
    Path("new").write_text("".join(f"zone {old}>{new}\n{zones[new]}" for old, new in pairs))
    expected = [row for pair in pairs for row in expected_stretches(*pair)]
    compare("stretches", list(reported_stretches()), expected)

    expected = [row for pair in pairs for row in expected_appointments(*pair)]
    Path("booked").write_text("id,zone,pin,time\n" + "".join(",".join(row[:4]) + "\n" for row in expected))
    rows = list(csv.reader(io.StringIO(run(1, "booked", "--csv"))))[1:]
    compare("appointments", [row[:7] for row in rows], expected)
    assert len({row[4] for row in rows}) == 4, "every verdict should be tried"


main()
