#!/usr/bin/env python3
# Compares `identify` in the built program, $PROGRAM, with a plain model of its rules, and times it.
import collections
import os
import random
import subprocess

PROGRAM = os.environ["PROGRAM"]
SHEETS = 600
SMUDGED_SHEETS = 200
MAX_SECONDS = 1
GIVES = {"10": 1, "1?": 1, "?0": 1, "01": 0, "0?": 0, "?1": 0}

rng = random.Random(1)
times = []


def run(arguments, data):
    return subprocess.run([PROGRAM, *arguments], input=data, capture_output=True, text=True)


# This counts the processor's time, which other tests on the same machine don't add to.
def identify(text):
    before = os.times()
    done = run(["identify"], text)
    after = os.times()
    times.append(sum(after[2:4]) - sum(before[2:4]))
    assert times[-1] < MAX_SECONDS
    return done.returncode, done.stdout, done.stderr


# Here a sheet is a list of each lamp's twelve marks.
def written(sheet):
    shelves = [sheet[first : first + 16] for first in range(0, 64, 16)]
    lines = ["".join(marks[n] for marks in shelf) for n in range(12) for shelf in shelves]
    return "\n".join(lines) + "\n"


def pairs(marks):
    return [marks[2 * k : 2 * k + 2] for k in range(6)]


def fault(marks):
    if "1" not in marks and "00" in pairs(marks):
        return "dead"
    if "0" not in marks and "11" in pairs(marks):
        return "stuck on"
    return None


def places(marks):
    if fault(marks):
        return {}
    return {k: GIVES[pair] for k, pair in enumerate(pairs(marks)) if pair in GIVES}


def possible_bits(marks):
    given = places(marks).items()
    return {bit for bit in range(64) if all(bit >> k & 1 == one for k, one in given)}


def fitting_wiring(possible):
    lamp_at = {}

    def place(lamp, tried):
        for bit in possible[lamp]:
            if bit not in tried:
                tried.add(bit)
                if bit not in lamp_at or place(lamp_at[bit], tried):
                    lamp_at[bit] = lamp
                    return True
        return False

    return [lamp_at[bit] for bit in range(64)] if all(place(n, set()) for n in range(64)) else None


# Two wirings differ by rings of lamps, in which each takes the next one's bit.
def lamps_in_rings(possible, wiring):
    reach = [{wiring[bit] for bit in possible[lamp]} - {lamp} for lamp in range(64)]
    for middle in range(64):
        for lamp in range(64):
            if middle in reach[lamp]:
                reach[lamp] |= reach[middle]
    return {lamp for lamp in range(64) if lamp in reach[lamp]}


def check_group(possible, error):
    listed = error.removeprefix("cube: no wiring fits: look again at lamps ")
    group = [int(lamp) for lamp in listed.split(", ")]

    def has_too_few(lamps):
        return len(set().union(*(possible[lamp] for lamp in lamps))) < len(lamps)

    assert group == sorted(set(group)) and has_too_few(group)
    assert not any(has_too_few(set(group) - {lamp}) for lamp in group)


def expected_output(sheet, wiring):
    faulty = [lamp for lamp in range(64) if fault(sheet[lamp])]
    lowest_first = iter(faulty)
    wiring = [next(lowest_first) if lamp in faulty else lamp for lamp in wiring]
    output = ""
    for lamp, marks in enumerate(sheet):
        if fault(marks):
            output += f"# lamp {lamp} is {fault(marks)}, and takes bit {wiring.index(lamp)}\n"
        elif len(places(marks)) < 6:
            output += f"# lamp {lamp} is unclear, but must be bit {wiring.index(lamp)}\n"
    return output + " ".join(map(str, wiring)) + "\n"


def check(sheet):
    code, output, error = outcome = identify(written(sheet))
    working = {lamp for lamp in range(64) if not fault(sheet[lamp])}
    if not working:
        assert outcome == (1, "", "cube: no lamp is working: each is dead or stuck on\n"), sheet
        return "none working"

    for k in range(6):
        count = sum(pairs(sheet[lamp])[k] in ("00", "11") for lamp in working)
        if count > 16:
            match = f"pictures {2 * k + 1} and {2 * k + 2} match at {count} lamps"
            assert outcome == (1, "", f"cube: {match}, and may be out of step\n"), sheet
            return "out of step"

    possible = [possible_bits(marks) for marks in sheet]
    wiring = fitting_wiring(possible)
    if wiring is None:
        assert (code, output) == (1, ""), sheet
        check_group(possible, error)
        return "no fit"

    if doubts := sorted(working & lamps_in_rings(possible, wiring)):
        listed = ", ".join(map(str, doubts))
        named = f"lamp {listed} is" if len(doubts) == 1 else f"lamps {listed} are"
        assert outcome == (1, "", f"cube: {named} in doubt\n"), sheet
        return "in doubt"

    assert outcome == (0, expected_output(sheet, wiring), ""), sheet
    batch = run(["batch"], output)
    assert (batch.returncode, batch.stdout.count("\n")) == (0, 1), output
    return "settled"


def partly_seen(marks, unseen):
    return "".join("?" if rng.random() < unseen else mark for mark in marks)


def made_up_sheet():
    unseen = rng.choice([0, 0.1, 0.2, 0.3, 0.5, 0.7, 0.9])
    sheet = []
    for bit in rng.sample(range(64), 64):
        marks = "".join("10" if bit >> k & 1 else "01" for k in range(6))
        sheet.append(partly_seen(marks, unseen))
    for _ in range(rng.choice([0, 0, 1, 4, 30])):
        lamp, n = rng.randrange(64), rng.randrange(12)
        sheet[lamp] = sheet[lamp][:n] + rng.choice("01?") + sheet[lamp][n + 1 :]
    missed = rng.choice([0, unseen])
    for lamp in rng.sample(range(64), rng.choice([0, 0, 0, 1, 2, 5, 30, 63, 64])):
        sheet[lamp] = partly_seen(rng.choice("01") * 12, missed)
    return sheet


# Gives about 16 lamps the same mark in both pictures of a pair.
def smudged(sheet):
    for k in rng.sample(range(6), 2):
        for lamp in rng.sample(range(64), rng.randrange(14, 20)):
            sheet[lamp] = sheet[lamp][: 2 * k] + rng.choice(["00", "11"]) + sheet[lamp][2 * k + 2 :]
    return sheet


def check_made_up_sheets():
    outcomes = collections.Counter(check(made_up_sheet()) for _ in range(SHEETS))
    assert len(outcomes) == 4 and min(outcomes.values()) >= 30, outcomes
    print(f"made up: {dict(outcomes)}")


def check_smudged_sheets():
    outcomes = collections.Counter(check(smudged(made_up_sheet())) for _ in range(SMUDGED_SHEETS))
    assert 30 <= outcomes["out of step"] <= SMUDGED_SHEETS - 30, outcomes
    print(f"smudged: {dict(outcomes)}")


# These have far too many wirings to try, or near misses.
def check_hard_sheets():
    assert check(["?" * 12] * 64) == "in doubt"
    assert check(["?" * 12] * 32 + ["?" * 10 + "01"] * 32) == "in doubt"
    assert check(["?" * 12] * 31 + ["?" * 10 + "01"] * 33) == "no fit"


# A sheet's size has no limit.
def check_long_sheets():
    blank = written(["?" * 12] * 64)
    error = "cube: the sheet has 960000 lines of marks, and needs 48\n"
    assert identify(blank * 20_000) == (1, "", error)
    assert identify("," * 10_000_000 + "#" * 10_000_000 + "\n" + blank) == identify(blank)
    error = "cube: line 1000001: picture 2 is out of place\n"
    assert identify("# picture 1:\n" * 1_000_000 + "# picture 2:\n" + blank) == (1, "", error)


check_made_up_sheets()
check_smudged_sheets()
check_hard_sheets()
check_long_sheets()
print(f"the slowest took {max(times):.2f} s")
